// Where an eel would move if its neighbors had no say, and who refuses.
part of colony

// The objector is the oldest eel who would lose by the move.
pub data Wish { site: Site, objector: Int, loss: Need }

// Whether no site tempts the eel more, the objector would lose just that by the move, and no older
// eel would lose anything.
pub spec fn is_true_wish(wish: Wish, tank: Colony, index: Int) -> Bool {
  opaque
  if not is_tempting(tank, index, wish.site) { return false }
  after = tank.moved(index, wish.site)
  (every site: Site {
    if is_tempting(tank, index, site) { tank.appeal(index, site) <= tank.appeal(index, wish.site) }
  })
    and 0 <= wish.objector < tank.eels.size
    and wish.objector != index
    and after.outlook(wish.objector).first_loss_from(tank.outlook(wish.objector)) == wish.loss
    and every i in 0..wish.objector { i == index or after.outlook(i).has_all_of(tank.outlook(i)) }
}

// The site that an eel would take if its neighbors had no say, if one of them refuses it.
pub fn Colony.wish(self, index: Int) -> Wish? {
  require 0 <= index < @eels.size
  claim if result is some(wish) { is_true_wish(wish, self, index) }

  // An eel that's tempted by any site either has a wish, or has a site that it's free to take.
  claim if result is none and any site: Site { is_tempting(self, index, site) } {
    any site: Site { is_worth_taking(self, index, site) }
  }

  site = try @favorite(index, @better_sites(index))
  after = @moved(index, site)
  for objector in 0..@eels.size {
    invariant every i in 0..objector {
      i == index or (after.outlook(i) returns _ and after.outlook(i).has_all_of(@outlook(i)))
    }

    if objector == index { continue }
    if after.outlook(objector).first_loss_from(@outlook(objector)) is some(loss) {
      return Wish { site, objector, loss }
    }
  }

  prove is_worth_taking(self, index, site)
  none
}
