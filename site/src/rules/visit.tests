import ./current { Current }
import ./needs { Percent }
import ./samples { colony_at, colony_of, raise_dune, site, wary_and_trusting, with_a_pair }
import ./seabed { Site }

fn Visit.run(edit self, edit tank: Colony, seconds: Int) -> List<Warning> {
  var warnings = List<Warning>()
  for _ in 0..seconds * beats_per_second { warnings.append(@beat(edit tank).warnings) }
  warnings
}

// A visit in which everyone has come out.
fn settled(edit tank: Colony) -> Visit {
  var today = Visit(tank)
  _ = today.run(edit tank, 3)
  expect today.out_count() == tank.eels.size
  today
}

fn still_hand(at: Site) -> Hand { Hand { spot: at.spot(), stir: 0 } }

fn trusts(tank: Colony) -> List<Int> { tank.eels.map(one => one.trust.level()) }

const chain = [site(1, 5), site(6, 5), site(11, 5), site(16, 5)]

test "alarm runs down a line of eels, one neighbor in each beat" {
  var tank = colony_at(chain)
  var today = settled(edit tank)
  today.visitor = still_hand(site(0, 5))
  var counts = List<Int>(), warnings = List<Warning>()
  for _ in 0..4 {
    warnings.append(today.beat(edit tank).warnings)
    counts.push(today.out_count())
  }

  expect counts == [3, 2, 1, 0]
  expect warnings.map(warning => (warning.from, warning.to)) == [(0, 1), (1, 2), (2, 3)]
}

test "a dune stops the alarm, and so does a gap that's too wide to see across" {
  var walled = colony_at(chain)
  raise_dune(edit walled, site(8, 5))
  var tank = each(walled, colony_at([site(1, 5), site(6, 5), site(12, 5), site(16, 5)]))
  var today = settled(edit tank)
  today.visitor = still_hand(site(0, 5))
  _ = today.run(edit tank, 1)
  expect today.nerves.map(nerve => nerve is :out) == [false, false, true, true]
}

test "panic fades as it's passed on, so eels with some trust stop it" {
  var tank = colony_at(chain, trust: 60)
  var today = settled(edit tank)
  today.visitor = still_hand(site(1, 5))
  _ = today.run(edit tank, 1)
  expect today.nerves.map(nerve => nerve is :out) == [false, false, false, true]
}

test "an eel stays down while the hand is over it, and comes out once it has gone" {
  var tank = colony_at([site(5, 5)])
  var today = settled(edit tank)
  today.visitor = still_hand(site(5, 5))
  meals = tank.eels[0].meals
  _ = today.run(edit tank, 20)
  expect today.out_count() == 0 and tank.eels[0].meals == meals and trusts(tank) == [0]
  today.visitor = none
  _ = today.run(edit tank, 1)
  expect today.out_count() == 1
}

test "a still hand wins over a content eel twice as fast as a hungry one, and only nearby" {
  var tank = colony_at([site(5, 5), site(9, 5), site(19, 5)])
  var today = settled(edit tank)
  today.visitor = still_hand(site(7, 1))
  _ = today.run(edit tank, 4)
  expect trusts(tank) == [8, 4, 0]
  _ = today.run(edit tank, 20)
  expect trusts(tank) == [15, 15, 0]
}

test "an eel in another's wake eats only while that one is hiding" {
  var tank = colony_at([site(5, 5), site(15, 5)])
  var today = settled(edit tank)
  _ = today.run(edit tank, 30)
  expect tank.eels.map(one => one.meals) == [3, 0]
  tank.begin_next_day()
  today.visitor = still_hand(site(5, 5))
  _ = today.run(edit tank, 30)
  expect tank.eels.map(one => one.meals) == [0, 3]
}

test "a trusting eel tolerates a hand that moves gently right beside it, but not a swipe" {
  var tank = colony_at([site(5, 5)], trust: 100)
  var today = settled(edit tank)
  today.visitor = Hand { spot: site(5, 5).spot(), stir: 120 }
  _ = today.run(edit tank, 1)
  expect today.out_count() == 1
  today.visitor = Hand { spot: site(5, 5).spot(), stir: 300 }
  _ = today.run(edit tank, 1)
  expect today.out_count() == 0
}

test "a fright costs two points of the day's trust" {
  var tank = colony_at([site(5, 5), site(5, 8)])
  var today = settled(edit tank)
  today.visitor = still_hand(site(10, 6))
  _ = today.run(edit tank, 10)
  today.visitor = still_hand(site(5, 4))
  _ = today.run(edit tank, 1)
  expect trusts(tank) == [13, 13]
}

// Puts a hand straight in and keeps it still for a second. Tells who bolted in each beat, and whose
// line ran to it.
fn Visit.reach_in(edit self, edit tank: Colony, at: Site) -> List<Text> {
  @visitor = Hand { spot: at.spot() }
  var story = List<Text>()
  for time in 0..beats_per_second {
    warnings = @beat(edit tank).warnings
    for i, nerve in @nerves {
      if nerve is :bolting(_) { story.push("{time}: {i} bolts") }
    }

    for warning in warnings {
      story.push("{time}: line from {warning.from} to {warning.to}")
    }
  }

  story
}

fn story_of(take start: Colony, hand_at: Site) -> List<Text> {
  var tank = start
  var today = settled(edit tank)
  today.reach_in(edit tank, hand_at)
}

test "an eel follows its mate down in the next beat, however much it trusts the hand" {
  expect story_of(wary_and_trusting(), site(10, 4))
    == ["0: 0 bolts", "1: 1 bolts", "1: line from 0 to 1"]
}

test "the follower comes up in its usual time, and stays up while its mate is still down" {
  var tank = wary_and_trusting()
  var today = settled(edit tank)
  _ = today.reach_in(edit tank, site(10, 4))
  for time in 10..100 {
    expect today.beat(edit tank).warnings == []
    expect today.nerves[0] is :hiding(_) and (today.nerves[1] is :out) == (time >= 40)
  }

  today.visitor = none
  expect today.run(edit tank, 2) == [] and today.out_count() == 2
  expect today.reach_in(edit tank, site(10, 4))
    == ["0: 0 bolts", "1: 1 bolts", "1: line from 0 to 1"]
}

test "a trusting eel doesn't follow a neighbor that isn't its mate" {
  expect story_of(colony_of([(site(10, 5), 40), (site(10, 6), 100)]), site(10, 4)) == ["0: 0 bolts"]
  others = with_a_pair([(site(10, 6), 100), (site(11, 6), 100), (site(10, 5), 40)])
  expect story_of(others, site(10, 4)) == ["0: 2 bolts"]
}

test "the elder follows the younger too, and they needn't be side by side" {
  expect story_of(with_a_pair([(site(10, 5), 100), (site(13, 7), 40)]), site(13, 6))
    == ["0: 1 bolts", "1: 0 bolts", "1: line from 1 to 0"]
}

test "a mate passes the panic on, faded by a step" {
  pair: List<(Site, Percent)> = [(site(4, 5), 40), (site(8, 5), 100)]
  followed: List<Text> = ["0: 0 bolts", "1: 1 bolts", "1: line from 0 to 1"]
  expect story_of(with_a_pair(pair + [(site(12, 5), 63)]), site(4, 4))
    == followed + ["2: 2 bolts", "2: line from 1 to 2"]
  expect story_of(with_a_pair(pair + [(site(12, 5), 64)]), site(4, 4)) == followed
}

test "an eel follows a mate that bolted for a neighbor" {
  tank = with_a_pair([(site(8, 5), 60), (site(8, 6), 100), (site(4, 5), 40)])
  expect story_of(tank, site(4, 4))
    == ["0: 2 bolts", "1: 0 bolts", "1: line from 2 to 0", "2: 1 bolts", "2: line from 0 to 1"]
}

test "following a mate costs two points of the day's trust, and none from an earlier day" {
  (gained, left) = each((15, 93), (1, 80), (0, 80))
  var tank = wary_and_trusting(earned: 80, today: gained)
  var today = settled(edit tank)
  expect trusts(tank) == [40, 80 + gained]
  _ = today.reach_in(edit tank, site(10, 4))
  expect today.out_count() == 0 and trusts(tank) == [40, left]
}

test "an eel doesn't follow a mate that's behind a dune, or too far off to see" {
  var walled = with_a_pair([(site(6, 5), 40), (site(11, 5), 100)])
  expect story_of(walled, site(6, 4)).has("1: 1 bolts")
  raise_dune(edit walled, site(8, 5))
  tank = each(walled, with_a_pair([(site(6, 5), 40), (site(12, 5), 100)]))
  expect story_of(tank, site(6, 4)) == ["0: 0 bolts"]
}

test "mates that the hand sends down together get no line, and pay once" {
  var tank = wary_and_trusting(earned: 0, today: 10)
  var today = settled(edit tank)
  expect today.reach_in(edit tank, site(10, 4)) == ["0: 0 bolts", "0: 1 bolts"]
  expect trusts(tank) == [40, 8]
}

test "an eel that a neighbor would send down anyway takes its line and its panic from that one" {
  var tank = with_a_pair([(site(8, 5), 100), (site(8, 6), 60), (site(4, 5), 40)])
  var today = settled(edit tank)
  today.nerves = [:bolting(58), :out, :bolting(70)]
  expect today.beat(edit tank).warnings == [Warning { from: 2, to: 1 }]
  expect today.nerves[1] == :bolting(64)
}

test "fresh water lacks just the specks that an eel or the sand would have stopped on their way" (
  sites: [Site; 12],
  dunes: [Site; 2],
  flow: Current,
) {
  set_time_limit(120s)
  var tank = colony_at(sites)
  tank.flow = flow
  for top in dunes { raise_dune(edit tank, top) }
  mouths = tank.eels.map(one => some(flow.mouth_at(tank.sand, one.site)))
  full = Visit(Colony.empty()).water
  unstopped = full.specks.filter(speck => {
    var place = Place { ..speck.place, along: -1200 }
    if plankton.first_mouth(place, speck.place.along + 1200, mouths) is not none { return false }
    while place.along <= speck.place.along and not flow.is_in_sand(tank.sand, place) {
      place.along += 1
    }

    place.along > speck.place.along
  })

  water = Visit(tank).water
  expect full.specks.size == 480 and water.specks == unstopped and water.next_id == full.next_id
}

test "the lee of a high ridge starts out with no food at the height of a mouth" {
  var tank = colony_at([site(16, 5)])
  for row in 0..=10 { raise_dune(edit tank, site(8, row)) }
  var today = Visit(tank)
  _ = today.run(edit tank, 20)
  expect tank.outlook(0).food == 0 and tank.eels[0].meals == 0
}
