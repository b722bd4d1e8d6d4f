import ../samples { burrows, colony_at, raise_dune, site }

test "a content eel stays where it is" {
  var tank = colony_at([site(10, 3), site(10, 6)])
  expect not tank.resettle(0) and not tank.resettle(1)
}

test "an eel in another's wake sidesteps by as little as will feed it" {
  var tank = colony_at([site(6, 5), site(10, 5)])
  expect tank.outlook(1).food == 0
  expect tank.resettle(1)
  expect burrows(tank) == [site(6, 5), site(10, 4)] and tank.outlook(1).is_content()
}

test "once one crowded eel has moved, the other needn't" {
  var tank = colony_at([site(10, 5), site(10, 6)])
  expect tank.resettle(0) and not tank.resettle(1)
  expect burrows(tank) == [site(10, 4), site(10, 6)]
}

test "a lonely eel moves into sight of another, unless that's too far to swim" {
  var near = colony_at([site(2, 2), site(11, 5)])
  expect near.resettle(0) and near.outlook(0).is_content()
  var far = colony_at([site(2, 2), site(18, 5)])
  expect not far.resettle(0)
}

test "mates edge closer two sites at a time, and stop when they're side by side" {
  var tank = colony_at([site(10, 2), site(10, 7)])
  tank.pair(0, 1)
  expect tank.resettle(0)
  expect burrows(tank) == [site(10, 4), site(10, 7)]
  expect tank.resettle(1)
  expect burrows(tank) == [site(10, 4), site(10, 5)]
  expect not tank.resettle(0) and not tank.resettle(1)
}

test "an eel finds at its new burrow just what it expected" (sites: [Site; 8], flow: Current) {
  var tank = colony_at(sites)
  tank.flow = flow
  before = copy tank
  _ = tank.resettle(0)
  expect tank.outlook(0) == before.outlook_at(0, tank.eels[0].site)
}

test "an eel won't take a site that would cost a neighbor its food" {
  // The nearest sites that would feed eel 1 are a row to either side, and eel 2 is downstream of
  // one.
  var tank = colony_at([site(6, 5), site(10, 5), site(14, 4)])
  expect tank.appeal(1, site(10, 4)) > tank.appeal(1, site(10, 5))
  expect tank.resettle(1) and tank.eels[1].site == site(10, 6)
}

test "each eel in turn wishes for and takes the sites that a plain reading of the cards would pick" (
  sites: [Site; 7],
  dune: Site,
  flow: Current,
) {
  set_time_limit(120s)
  var tank = colony_at(sites[..each(3, 7)])
  tank.flow = flow
  raise_dune(edit tank, dune, handfuls: 6)
  for i in 1..min(tank.eels.size, 4) by 2 { tank.pair(i - 1, i) }
  for i in 0..tank.eels.size {
    expect tank.wish(i) == plain_wish(tank, i)
    expected = plain_choice(tank, i)
    _ = tank.resettle(i)
    expect tank.eels[i].site == expected
  }
}
