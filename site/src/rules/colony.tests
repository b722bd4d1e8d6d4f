import json
import ./samples { burrows, colony_at, site }

test "a burrow that's taken is refused, and so is a 37th eel" {
  expect colony_at([site(3, 3), site(3, 3)]).eels.size == 1
  expect colony_at(seabed.all_sites).eels.size == 36
}

test "a content eel stays where it is" {
  var tank = colony_at([site(10, 3), site(10, 6)])
  expect not tank.resettle(0) and not tank.resettle(1)
}

test "an eel in another's wake sidesteps by as little as will feed it" {
  var tank = colony_at([site(6, 5), site(10, 5)])
  expect tank.outlook(1).food == 0
  expect tank.resettle(1)
  expect burrows(tank) == [site(6, 5), site(10, 4)] and tank.outlook(1).is_content()
}

test "once one crowded eel has moved, the other needn't" {
  var tank = colony_at([site(10, 5), site(10, 6)])
  expect tank.resettle(0) and not tank.resettle(1)
  expect burrows(tank) == [site(10, 4), site(10, 6)]
}

test "a lonely eel moves into sight of another, unless that's too far to swim" {
  var near = colony_at([site(2, 2), site(11, 5)])
  expect near.resettle(0) and near.outlook(0).is_content()
  var far = colony_at([site(2, 2), site(18, 5)])
  expect not far.resettle(0)
}

test "mates edge closer two sites at a time, and stop when they're side by side" {
  var tank = colony_at([site(10, 2), site(10, 7)])
  tank.pair(0, 1)
  expect tank.resettle(0)
  expect burrows(tank) == [site(10, 4), site(10, 7)]
  expect tank.resettle(1)
  expect burrows(tank) == [site(10, 4), site(10, 5)]
  expect not tank.resettle(0) and not tank.resettle(1)
}

test "an eel finds at its new burrow just what it expected" (sites: [Site; 8], flow: Current) {
  var tank = colony_at(sites)
  tank.flow = flow
  before = copy tank
  _ = tank.resettle(0)
  expect tank.outlook(0) == before.outlook_at(0, tank.eels[0].site)
}

test "an eel won't take a site that would cost a neighbor its food" {
  // The nearest sites that would feed eel 1 are a row to either side, and eel 2 is downstream of
  // one.
  var tank = colony_at([site(6, 5), site(10, 5), site(14, 4)])
  expect tank.appeal(1, site(10, 4)) > tank.appeal(1, site(10, 5))
  expect tank.resettle(1) and tank.eels[1].site == site(10, 6)
}

test "a saved colony is refused unless each mate is another eel, whose mate it is in turn" {
  var tank = colony_at([site(3, 3), site(3, 7), site(9, 5)])
  tank.pair(0, 1)
  saved = json.encode(tank)
  expect json.try_decode<Colony>(saved) == tank
  for wrong in ["-1", "0", "2", "3", "null"] {
    expect json.try_decode<Colony>(saved.replace(`"mate":1`, `"mate":` + wrong)) is none
  }
}
