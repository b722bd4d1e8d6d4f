import ./current { Current }
import ./samples { colony_at, raise_dune, site }
import ./seabed { Site }

fn Visit.run(edit self, edit tank: Colony, seconds: Int) -> List<Warning> {
  var warnings = List<Warning>()
  for _ in 0..seconds * beats_per_second { warnings.append(@beat(edit tank).warnings) }
  warnings
}

// A visit in which everyone has come out.
fn settled(edit tank: Colony) -> Visit {
  var today = Visit(tank)
  _ = today.run(edit tank, 3)
  expect today.out_count() == tank.eels.size
  today
}

fn still_hand(at: Site) -> Hand { Hand { spot: at.spot(), stir: 0 } }

fn trusts(tank: Colony) -> List<Int> { tank.eels.map(one => one.trust.level()) }

const chain = [site(1, 5), site(6, 5), site(11, 5), site(16, 5)]

test "alarm runs down a line of eels, one neighbor in each beat" {
  var tank = colony_at(chain)
  var today = settled(edit tank)
  today.visitor = still_hand(site(0, 5))
  var counts = List<Int>(), warnings = List<Warning>()
  for _ in 0..4 {
    warnings.append(today.beat(edit tank).warnings)
    counts.push(today.out_count())
  }

  expect counts == [3, 2, 1, 0]
  expect warnings.map(warning => (warning.from, warning.to)) == [(0, 1), (1, 2), (2, 3)]
}

test "a dune stops the alarm, and so does a gap that's too wide to see across" {
  var walled = colony_at(chain)
  raise_dune(edit walled, site(8, 5))
  var tank = each(walled, colony_at([site(1, 5), site(6, 5), site(12, 5), site(16, 5)]))
  var today = settled(edit tank)
  today.visitor = still_hand(site(0, 5))
  _ = today.run(edit tank, 1)
  expect today.nerves.map(nerve => nerve is :out) == [false, false, true, true]
}

test "panic fades as it's passed on, so eels with some trust stop it" {
  var tank = colony_at(chain, trust: 60)
  var today = settled(edit tank)
  today.visitor = still_hand(site(1, 5))
  _ = today.run(edit tank, 1)
  expect today.nerves.map(nerve => nerve is :out) == [false, false, false, true]
}

test "an eel stays down while the hand is over it, and comes out once it has gone" {
  var tank = colony_at([site(5, 5)])
  var today = settled(edit tank)
  today.visitor = still_hand(site(5, 5))
  meals = tank.eels[0].meals
  _ = today.run(edit tank, 20)
  expect today.out_count() == 0 and tank.eels[0].meals == meals and trusts(tank) == [0]
  today.visitor = none
  _ = today.run(edit tank, 1)
  expect today.out_count() == 1
}

test "a still hand wins over a content eel twice as fast as a hungry one, and only nearby" {
  var tank = colony_at([site(5, 5), site(9, 5), site(19, 5)])
  var today = settled(edit tank)
  today.visitor = still_hand(site(7, 1))
  _ = today.run(edit tank, 4)
  expect trusts(tank) == [8, 4, 0]
  _ = today.run(edit tank, 20)
  expect trusts(tank) == [15, 15, 0]
}

test "an eel in another's wake eats only while that one is hiding" {
  var tank = colony_at([site(5, 5), site(15, 5)])
  var today = settled(edit tank)
  _ = today.run(edit tank, 30)
  expect tank.eels.map(one => one.meals) == [3, 0]
  tank.begin_next_day()
  today.visitor = still_hand(site(5, 5))
  _ = today.run(edit tank, 30)
  expect tank.eels.map(one => one.meals) == [0, 3]
}

test "a trusting eel tolerates a hand that moves gently right beside it, but not a swipe" {
  var tank = colony_at([site(5, 5)], trust: 100)
  var today = settled(edit tank)
  today.visitor = Hand { spot: site(5, 5).spot(), stir: 120 }
  _ = today.run(edit tank, 1)
  expect today.out_count() == 1
  today.visitor = Hand { spot: site(5, 5).spot(), stir: 300 }
  _ = today.run(edit tank, 1)
  expect today.out_count() == 0
}

test "a fright costs two points of the day's trust" {
  var tank = colony_at([site(5, 5), site(5, 8)])
  var today = settled(edit tank)
  today.visitor = still_hand(site(10, 6))
  _ = today.run(edit tank, 10)
  today.visitor = still_hand(site(5, 4))
  _ = today.run(edit tank, 1)
  expect trusts(tank) == [13, 13]
}

test "fresh water lacks just the specks that an eel or the sand would have stopped on their way" (
  sites: [Site; 12],
  dunes: [Site; 2],
  flow: Current,
) {
  set_time_limit(120s)
  var tank = colony_at(sites)
  tank.flow = flow
  for top in dunes { raise_dune(edit tank, top) }
  mouths = tank.eels.map(one => some(flow.mouth_at(tank.sand, one.site)))
  full = Visit(Colony.empty()).water
  unstopped = full.specks.filter(speck => {
    var place = Place { ..speck.place, along: -1200 }
    if plankton.first_mouth(place, speck.place.along + 1200, mouths) is not none { return false }
    while place.along <= speck.place.along and not flow.is_in_sand(tank.sand, place) {
      place.along += 1
    }

    place.along > speck.place.along
  })

  water = Visit(tank).water
  expect full.specks.size == 480 and water.specks == unstopped and water.next_id == full.next_id
}

test "the lee of a high ridge starts out with no food at the height of a mouth" {
  var tank = colony_at([site(16, 5)])
  for row in 0..=10 { raise_dune(edit tank, site(8, row)) }
  var today = Visit(tank)
  _ = today.run(edit tank, 20)
  expect tank.outlook(0).food == 0 and tank.eels[0].meals == 0
}
