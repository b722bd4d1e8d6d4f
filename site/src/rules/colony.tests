import json
import ./samples { burrows, colony_at, raise_dune, site }

test "a burrow that's taken is refused, and so is a 37th eel" {
  expect colony_at([site(3, 3), site(3, 3)]).eels.size == 1
  expect colony_at(seabed.all_sites).eels.size == 36
}

test "a saved colony is refused unless each mate is another eel, whose mate it is in turn" {
  var tank = colony_at([site(3, 3), site(3, 7), site(9, 5)])
  tank.pair(0, 1)
  saved = json.encode(tank)
  expect json.try_decode<Colony>(saved) == tank
  for wrong in ["-1", "0", "2", "3", "null"] {
    expect json.try_decode<Colony>(saved.replace(`"mate":1`, `"mate":` + wrong)) is none
  }
}

// The tests of moves and of wishes share these slow models.

// An eel's turn, worked out slowly from what the cards would show after each possible move.
fn plain_choice(tank: Colony, mover: Int, have_a_say: Bool = true) -> Site {
  (home, before) = (tank.eels[mover].site, tank.outlooks())
  var best = home, best_rank = plain_rank(tank, mover, home)
  for to in seabed.all_sites.filter(it => tank.is_free(it)) {
    if home.distance(to) > (if before[mover].is_content() { 225 } else { 600 }) { continue }
    after = tank.moved(mover, to)
    rank = plain_rank(after, mover, home)
    if rank <= best_rank { continue }
    is_harmless = before.size.all_below(i => {
      (had, has) = (before[i], after.outlook(i))
      i == mover or (has.room >= had.room and has.food >= had.food and has.lookout >= had.lookout)
    })

    if is_harmless or not have_a_say {
      best = to
      best_rank = rank
    }
  }

  best
}

fn plain_wish(tank: Colony, mover: Int) -> Wish? {
  to = plain_choice(tank, mover, have_a_say: false)
  if to == tank.eels[mover].site { return none }
  (before, after) = (tank.outlooks(), tank.moved(mover, to).outlooks())
  for i, had in before {
    if i == mover { continue }
    if after[i].room < had.room { return Wish { site: to, objector: i, loss: :room } }
    if after[i].food < had.food { return Wish { site: to, objector: i, loss: :food } }
    if after[i].lookout < had.lookout { return Wish { site: to, objector: i, loss: :lookout } }
  }

  none
}

// Comfort counts first, then nearness to a mate, and then the shortness of the swim.
fn plain_rank(tank: Colony, mover: Int, home: Site) -> (Int, Int, Int) {
  (one, card) = (tank.eels[mover], tank.outlook(mover))
  met = [Int(card.room), card.food, card.lookout].sorted()
  var apart = 0
  if one.mate is some(mate) and not one.site.is_beside(tank.eels[mate].site) {
    apart = one.site.distance(tank.eels[mate].site)
  }

  (3 * met[0] + met[1] + met[2], -apart, -home.distance(one.site))
}
