// Small colonies for tests to start from.
import json
import ./colony { Colony }
import ./eel { Eel, Trust }
import ./needs { Percent }
import ./night
import ./seabed { Column, Row, Sand, Site }

pub fn site(column: Column, row: Row) -> Site { Site { column, row } }

pub fn block(left: Column, right: Column, front: Row, back: Row) -> List<Site> {
  seabed.all_sites.filter(it => left <= it.column <= right and front <= it.row <= back)
}

pub fn dune_at(top: Site, handfuls: Int) -> Sand {
  var sand = Sand.level()
  for _ in 0..handfuls { sand.heap(top.spot()) }
  sand
}

pub fn highest_site(sand: Sand) -> Site {
  seabed.all_sites.max_by(one => sand.height(one)) else panic("the bed has sites")
}

// A site that's named twice gets one eel.
pub fn colony_at(sites: [Site], trust: Percent = 0) -> Colony {
  colony_of(sites.map(one => (one, trust)))
}

// Each eel has its own trust, from earlier days.
pub fn colony_of(eels: [(Site, Percent)]) -> Colony {
  var result = Colony.empty()
  for (burrow, trust) in eels {
    _ = result.admit(Eel { species: :spotted, site: burrow, trust: Trust(trust) })
  }

  result
}

// The first two eels are mates.
pub fn with_a_pair(eels: [(Site, Percent)]) -> Colony {
  var result = colony_of(eels)
  result.pair(0, 1)
  result
}

// Noodle is wary, and its mate Tango is right behind it. Tango gained `today` of its trust today.
pub fn wary_and_trusting(earned: Percent = 100, today: Int = 0) -> Colony {
  var result = with_a_pair([(site(10, 5), 40), (site(10, 6), earned)])
  for _ in 0..today { result.reassure(1) }
  result
}

pub fn burrows(of: Colony) -> List<Site> { of.eels.map(one => one.site) }

pub fn raise_dune(edit of: Colony, top: Site, handfuls: Int = 13) {
  for _ in 0..handfuls { of.sand.heap(top.spot()) }
}

// No night passes, so nobody moves.
pub fn skip_to_day(edit of: Colony, day: Int) {
  while of.day < day { of.begin_next_day() }
}

// Single eels on level sand, in a gentle current to the back.
pub fn third_day(sites: [Site], trust: Percent = 0) -> Colony {
  var tank = colony_at(sites, trust)
  tank.flow.heading = 4
  skip_to_day(edit tank, 3)
  tank
}

pub fn feed_everyone(edit of: Colony) {
  for i in 0..of.eels.size {
    for _ in 0..eel.appetite { of.feed(i) }
  }
}

// A new tank, once all but Pickle and Fennel have eaten. Those two are in other eels' wakes.
pub fn first_evening() -> Colony {
  var tank = night.founders()
  feed_all_who_can_eat(edit tank)
  tank
}

pub fn feed_all_who_can_eat(edit of: Colony) {
  for i, outlook in of.outlooks() {
    if outlook.food == 0 { continue }
    for _ in 0..eel.appetite { of.feed(i) }
  }
}

// Three pairs and a single eel along the upstream glass, who have all eaten.
pub fn three_pairs(trust: Percent = 0) -> Colony {
  var tank = colony_at([0, 1, 4, 5, 9, 10, 7].map(row => site(0, row)), trust)
  for first in [0, 2, 4] { tank.pair(first, first + 1) }
  feed_everyone(edit tank)
  tank
}

// The next day, once all eight have eaten and can gain no more trust.
pub fn after_the_first_brood() -> Colony {
  var tank = three_pairs()
  _ = night.pass(edit tank)
  visit_everyone(edit tank)
  tank
}

pub fn visit_everyone(edit of: Colony) {
  feed_everyone(edit of)
  for i in 0..of.eels.size {
    for _ in 0..eel.daily_trust { of.reassure(i) }
  }
}

// Noodle can't edge closer to Tango without leaving Wicket's sight.
pub fn courting_in_a_brisk_current() -> Colony {
  var tank = colony_at([site(2, 4), site(0, 5), site(5, 0)])
  tank.flow.strength = :brisk
  tank.pair(0, 1)
  feed_everyone(edit tank)
  tank
}

// The colony of someone who has banked the sand, aimed the current up it and visited every day.
pub fn well_kept(days: Int) -> Colony {
  var kept = night.founders()
  kept.flow.heading = 3
  for _ in 0..3 {
    for column in 2..19 { kept.sand.heap(site(column, 9).spot()) }
  }

  raise_dune(edit kept, site(16, 9), handfuls: 4)
  for _ in 0..days {
    visit_everyone(edit kept)
    _ = night.pass(edit kept)
  }

  kept
}

// What the page saved after 20 such days, back when new eels settled at anyone's cost. It has 36
// eels, of which 14 are unhappy.
pub const overcrowded_save: Str = embed "overcrowded.json"

pub fn overcrowded() -> Colony { json.decode<Colony>(overcrowded_save) }
