// One eel, and how its trust in the visitor grows.
import json { Json }
import ./needs { Percent }
import ./seabed { Site }

// How many specks make a day's meal.
pub const appetite = 3

// However long a visit lasts, an eel warms to the visitor by only this much in a day.
pub const daily_trust = 15

// A fright costs this much of the day's trust.
const fright_cost = 2

pub type Meals = Int where 0 <= it <= appetite
pub type Warmth = Int where 0 <= it <= daily_trust
pub type Day = Int where it >= 1

pub table Species | label: Str {
  spotted         | "Spotted garden eel"
  splendid        | "Splendid garden eel"
  freckled        | "Taylor's garden eel"
}

// A night's sleep makes the day's trust permanent. Until then, a fright can undo it.
pub type Trust { pub readonly earned: Percent = 0, pub readonly today: Warmth = 0 }

pub fn Trust.new(earned: Percent = 0) -> Trust { Trust { earned } }

pub fn Trust.level(self) -> Percent { min(@earned + @today, 100) }

pub fn Trust.can_grow(self) -> Bool { @today < daily_trust and @level() < 100 }

pub fn Trust.grow(edit self) {
  claim @earned == old @earned
  claim @level() == old @level() + (if old @can_grow() { 1 } else { 0 })

  if @can_grow() { @today += 1 }
}

pub fn Trust.shake(edit self) {
  // No fright takes away what was won on an earlier day.
  claim @earned == old @earned and @earned <= @level() <= old @level()

  @today = max(@today - fright_cost, 0)
}

pub fn Trust.sleep(edit self) {
  claim @level() == old @level() and @earned == @level()

  self = Trust { earned: @level() }
}

pub data Eel {
  species: Species,
  site: Site,  // Its one burrow.
  trust: Trust = Trust(),
  meals: Meals = 0,      // Today's.
  mate: Int? = none,     // A position in the colony.
  hatched: Day? = none,  // This is none for an eel that came as an adult.
  last_brood: Day? = none,
}

pub Species is Json
pub Trust is Json
pub Eel is Json

pub fn Eel.is_fed(self) -> Bool { @meals == appetite }

pub const days_to_grow = 3

pub fn Eel.is_young(self, today: Day) -> Bool {
  @hatched is some(day) and today - day < days_to_grow
}
