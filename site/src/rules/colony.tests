import json
import ./current { Strength }
import ./samples { burrows, colony_at, raise_dune, site }

test "a burrow that's taken is refused, and so is a 37th eel" {
  expect colony_at([site(3, 3), site(3, 3)]).eels.size == 1
  expect colony_at(seabed.all_sites).eels.size == 36
}

test "a content eel stays where it is" {
  var tank = colony_at([site(10, 3), site(10, 6)])
  expect not tank.resettle(0) and not tank.resettle(1)
}

test "an eel in another's wake sidesteps by as little as will feed it" {
  var tank = colony_at([site(6, 5), site(10, 5)])
  expect tank.outlook(1).food == 0
  expect tank.resettle(1)
  expect burrows(tank) == [site(6, 5), site(10, 4)] and tank.outlook(1).is_content()
}

test "once one crowded eel has moved, the other needn't" {
  var tank = colony_at([site(10, 5), site(10, 6)])
  expect tank.resettle(0) and not tank.resettle(1)
  expect burrows(tank) == [site(10, 4), site(10, 6)]
}

test "a lonely eel moves into sight of another, unless that's too far to swim" {
  var near = colony_at([site(2, 2), site(11, 5)])
  expect near.resettle(0) and near.outlook(0).is_content()
  var far = colony_at([site(2, 2), site(18, 5)])
  expect not far.resettle(0)
}

test "mates edge closer two sites at a time, and stop when they're side by side" {
  var tank = colony_at([site(10, 2), site(10, 7)])
  tank.pair(0, 1)
  expect tank.resettle(0)
  expect burrows(tank) == [site(10, 4), site(10, 7)]
  expect tank.resettle(1)
  expect burrows(tank) == [site(10, 4), site(10, 5)]
  expect not tank.resettle(0) and not tank.resettle(1)
}

test "an eel finds at its new burrow just what it expected" (sites: [Site; 8], flow: Current) {
  var tank = colony_at(sites)
  tank.flow = flow
  before = copy tank
  _ = tank.resettle(0)
  expect tank.outlook(0) == before.outlook_at(0, tank.eels[0].site)
}

test "an eel won't take a site that would cost a neighbor its food" {
  // The nearest sites that would feed eel 1 are a row to either side, and eel 2 is downstream of
  // one.
  var tank = colony_at([site(6, 5), site(10, 5), site(14, 4)])
  expect tank.appeal(1, site(10, 4)) > tank.appeal(1, site(10, 5))
  expect tank.resettle(1) and tank.eels[1].site == site(10, 6)
}

test "an eel wishes for the site that's refused it, and the oldest who would lose objects" {
  // Both of the eels in row 4 are downstream of the site that the first would like.
  (older, younger) = each((site(14, 4), site(18, 4)), (site(18, 4), site(14, 4)))
  var tank = colony_at([site(10, 5), site(6, 5), older, younger])

  // The one that's further downstream has no food to lose.
  expect tank.wish(0)
    == Wish { site: site(10, 4), objector: if older.column == 14 { 2 } else { 3 }, loss: :food }
  expect tank.wish(1) is none
}

test "in a crowded tank, each wish is the one that a plain reading of the cards would give" {
  set_time_limit(120s)
  var tank = samples.overcrowded()
  tank.flow.strength = each(Strength.all)
  wishes = List.filled_by(36, i => tank.wish(i))
  expect wishes == List.filled_by(36, i => plain_wish(tank, i))
  expect wishes.count(wish => wish is not none) >= 12
}

test "a saved colony is refused unless each mate is another eel, whose mate it is in turn" {
  var tank = colony_at([site(3, 3), site(3, 7), site(9, 5)])
  tank.pair(0, 1)
  saved = json.encode(tank)
  expect json.try_decode<Colony>(saved) == tank
  for wrong in ["-1", "0", "2", "3", "null"] {
    expect json.try_decode<Colony>(saved.replace(`"mate":1`, `"mate":` + wrong)) is none
  }
}

// An eel's turn, worked out slowly from what the cards would show after each possible move.
fn plain_choice(tank: Colony, mover: Int, have_a_say: Bool = true) -> Site {
  (home, before) = (tank.eels[mover].site, tank.outlooks())
  var best = home, best_rank = plain_rank(tank, mover, home)
  for to in seabed.all_sites.filter(it => tank.is_free(it)) {
    if home.distance(to) > (if before[mover].is_content() { 225 } else { 600 }) { continue }
    after = tank.moved(mover, to)
    rank = plain_rank(after, mover, home)
    if rank <= best_rank { continue }
    is_harmless = before.size.all_below(i => {
      (had, has) = (before[i], after.outlook(i))
      i == mover or (has.room >= had.room and has.food >= had.food and has.lookout >= had.lookout)
    })

    if is_harmless or not have_a_say {
      best = to
      best_rank = rank
    }
  }

  best
}

fn plain_wish(tank: Colony, mover: Int) -> Wish? {
  to = plain_choice(tank, mover, have_a_say: false)
  if to == tank.eels[mover].site { return none }
  (before, after) = (tank.outlooks(), tank.moved(mover, to).outlooks())
  for i, had in before {
    if i == mover { continue }
    if after[i].room < had.room { return Wish { site: to, objector: i, loss: :room } }
    if after[i].food < had.food { return Wish { site: to, objector: i, loss: :food } }
    if after[i].lookout < had.lookout { return Wish { site: to, objector: i, loss: :lookout } }
  }

  none
}

// Comfort counts first, then nearness to a mate, and then the shortness of the swim.
fn plain_rank(tank: Colony, mover: Int, home: Site) -> (Int, Int, Int) {
  (one, card) = (tank.eels[mover], tank.outlook(mover))
  met = [Int(card.room), card.food, card.lookout].sorted()
  var apart = 0
  if one.mate is some(mate) and not one.site.is_beside(tank.eels[mate].site) {
    apart = one.site.distance(tank.eels[mate].site)
  }

  (3 * met[0] + met[1] + met[2], -apart, -home.distance(one.site))
}

test "each eel in turn wishes for and takes the sites that a plain reading of the cards would pick" (
  sites: [Site; 7],
  dune: Site,
  flow: Current,
) {
  set_time_limit(120s)
  var tank = colony_at(sites[..each(3, 7)])
  tank.flow = flow
  raise_dune(edit tank, dune, handfuls: 6)
  for i in 1..min(tank.eels.size, 4) by 2 { tank.pair(i - 1, i) }
  for i in 0..tank.eels.size {
    expect tank.wish(i) == plain_wish(tank, i)
    expected = plain_choice(tank, i)
    _ = tank.resettle(i)
    expect tank.eels[i].site == expected
  }
}

test "a vacancy is in sight of an eel, clear of it, and neither in its wake nor upstream of it" {
  vacancies = colony_at([site(10, 5)]).vacancies()
  expect vacancies.has(site(10, 3)) and vacancies.has(site(15, 4)) and vacancies.has(site(5, 6))
  for refused in [site(10, 5), site(11, 6), site(14, 5), site(6, 5), site(16, 4)] {
    expect not vacancies.has(refused)
  }
}

test "an empty tank has no vacancy, and nor has a full one, though it has the sand for one" {
  expect Colony.empty().vacancies() == []
  corner = samples.block(0, 5, 0, 5)
  expect colony_at(corner[..35]).vacancies().has(site(2, 9)) and colony_at(corner).vacancies() == []
}

// Worked out slowly, from what the cards would show with a new eel at each site.
fn plain_vacancies(tank: Colony) -> List<Site> {
  before = tank.outlooks()
  seabed.all_sites.filter(at => {
    var after = copy tank
    if not after.admit(Eel { species: :freckled, site: at, hatched: 1 }) { return false }
    cards = after.outlooks()
    cards.last() == Outlook { room: 100, food: 100, lookout: 100 }
      and before.size.all_below(i => Need.all.all(need => cards[i].of(need) >= before[i].of(need)))
  })
}

test "the vacancies are those that a plain reading of the cards would find" (
  sites: [Site; 7],
  dune: Site,
  flow: Current,
) {
  set_time_limit(120s)
  var tank = colony_at(sites[..each(2, 7)])
  tank.flow = flow
  raise_dune(edit tank, dune, handfuls: 6)
  for i in 1..min(tank.eels.size, 4) by 2 { tank.pair(i - 1, i) }
  expect tank.vacancies() == plain_vacancies(tank)
}
