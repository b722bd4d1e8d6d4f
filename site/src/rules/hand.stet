// The visitor's hand, and what an eel makes of it.
import ./eel { Eel }
import ./seabed { Spot }

// How much the water is disturbed. A moving hand stirs it by the units that it covers in a beat.
pub type Stir = Int where 0 <= it <= 400

pub const splash: Stir = 50
pub const digging: Stir = 200

// Eels this near get used to a hand, as long as it's stirring the water by no more than `calm`.
pub const company_range = 750
const calm = 20

// Stirring can't be felt from further than this.
const felt_range = 1200

pub data Hand { spot: Spot, stir: Stir = splash, travel: Stir = 0 }

pub fn Hand.move_to(edit self, spot: Spot, distance: Int) {
  @spot = spot
  @travel = (@travel + distance).clamp(0, 400)
  @stir = max(@stir, @travel)
}

pub fn Hand.dig(edit self) { @stir = max(@stir, digging) }

// The water settles a little with each beat.
pub fn Hand.settle(edit self) {
  @stir = @stir * 2 / 3
  @travel = 0
}

pub fn Hand.is_calm(self) -> Bool { @stir <= calm }

fn Hand.distance_to(self, target: Eel) -> Int { @spot.distance(target.site.spot()) }

// A wary eel won't stay out with even a still hand too close.
pub fn Hand.crowds(self, target: Eel) -> Bool {
  @distance_to(target) < 300 - 4 * target.trust.level()
}

spec fn is_within(distance: Int, near: Hand, target: Eel) -> Bool {
  near.spot.squared_distance(target.site.spot()) < distance * distance
}

// The limits on a fright. A still hand has to be within three sites of an eel whose trust is under
// 75%. Any other has to be within twelve, and the more an eel trusts it the harder it has to stir.
pub spec fn may_frighten(near: Hand, target: Eel) -> Bool {
  (is_within(300, near, target) and target.trust.level() < 75)
    or (is_within(1200, near, target) and near.stir > 12 + target.trust.level())
}

pub fn Hand.frightens(self, target: Eel) -> Bool {
  claim if result { may_frighten(self, target) }

  // An eel that has no trust does duck for a hand within three sites, or for digging within ten.
  claim if target.trust.level() == 0
      and (is_within(300, self, target) or (@stir >= 200 and is_within(1000, self, target))) {
    result
  }

  felt = @stir * max(0, felt_range - @distance_to(target)) / felt_range
  @crowds(target) or felt > 12 + 3 * target.trust.level() / 2
}

pub fn Hand.is_near(self, target: Eel) -> Bool { @distance_to(target) <= company_range }

pub fn Hand.keeps_company(self, target: Eel) -> Bool { @is_calm() and @is_near(target) }
