// What the diary says of a night. Where the eels move is tested with the rules.
import ./rules/current { Current }
import ./rules/needs { Outlook }
import ./rules/night
import ./rules/samples { burrows, colony_at, raise_dune, site, with_a_pair }
import ./rules/seabed { Site }

// These are the fourth and sixth evenings of a tank that was left alone, back when new eels settled
// at anyone's cost.
test "in a crowded tank, starving eels that only join their mates are said to" {
  var sites: List<Site> = [
    site(5, 3), site(12, 2), site(10, 6), site(14, 8), site(12, 4), site(5, 7), site(15, 9),
    site(1, 7), site(15, 0), site(12, 8), site(7, 10),
  ]

  expect unfed_night(sites).has("Pickle moved to find more food.")
  sites[3] = site(15, 5)
  expect unfed_night(sites + [site(2, 1), site(0, 4)]) == [
    "Clementine edged closer to its mate.",
    "Spigot edged closer to its mate.",
    "Tango and 2 others couldn't get a better site.",
  ]
}

fn unfed_night(sites: [Site]) -> List<Text> {
  var tank = colony_at(sites)
  for (first, second) in [(0, 5), (1, 4), (3, 6)] { tank.pair(first, second) }
  diary(night.pass(edit tank))
}

test "the pairs who found no vacancy share a line, after the new eels and before the passing one" {
  var tank = samples.three_pairs()
  expect diary(night.pass(edit tank)) == [
    "Udon hatched, a child of Noodle.",
    "2 pairs found no vacancy for their young.",
    "A passing eel found no vacancy, and drifted on.",
  ]
}

test "a lonely eel that still sees nobody has only edged closer to its mate" {
  var tank = with_a_pair([(site(8, 0), 0), (site(18, 8), 0)])
  expect diary(night.pass(edit tank))
    == ["Noodle edged closer to its mate.", "Tango moved to be in sight of a neighbor."]
  expect burrows(tank) == [site(13, 3), site(14, 4)]
}

test "a starving eel that gains only a lookout isn't said to have found food" {
  var tank = with_a_pair([(site(0, 7), 0), (site(17, 7), 0)])
  expect diary(night.pass(edit tank))
    == ["Noodle edged closer to its mate.", "Tango moved to be in sight of a neighbor."]
  expect burrows(tank) == [site(6, 7), site(11, 7)] and tank.outlook(1).food == 0
}

test "a small gain is the reason, though a worse want remains" {
  var tank = colony_at([site(3, 7), site(16, 6)])
  tank.flow.strength = :lazy
  expect tank.outlook(1).food == 80
  expect diary(night.pass(edit tank))
    == ["Tango moved to find more food.", "Noodle couldn't get a better site."]
  expect burrows(tank) == [site(3, 7), site(16, 5)] and tank.outlook(1).food == 100
}

test "of several gains the reason is the one that was lowest, and food comes before lookout" {
  (from, to) = each((site(6, 5), site(7, 4)), (site(12, 5), site(10, 4)))
  var tank = colony_at([from, site(5, 5)])
  expect diary(night.pass(edit tank)) == ["Noodle moved to find more food."]
  expect burrows(tank) == [to, site(5, 5)]
}

fn true_reason(had: Outlook, expected: Outlook) -> Text {
  var reason: Text = "edged closer to its mate", lowest = 100
  for (before, after, phrase) in [
    (had.room, expected.room, "moved to have more room"),
    (had.food, expected.food, "moved to find more food"),
    (had.lookout, expected.lookout, "moved to be in sight of a neighbor"),
  ] {
    if after > before and before < lowest {
      reason = phrase
      lowest = before
    }
  }

  reason
}

test "the diary tells every move by what it gained at that moment" (
  sites: [Site; 8],
  dune: Site,
  flow: Current,
) {
  var tank = colony_at(sites[..each(2, 8)])
  tank.flow = flow
  raise_dune(edit tank, dune)
  for i in 1..min(tank.eels.size, 6) by 2 { tank.pair(i - 1, i) }

  // Nobody has eaten, so the night has nothing but moves, which this replays one by one.
  var replay = copy tank, expected = List<Text>()
  for i in 0..replay.eels.size {
    had = replay.outlook(i)
    if replay.resettle(i) {
      expected.push("{name(i)} {true_reason(had, replay.outlook(i))}.")
    }
  }

  told = diary(night.pass(edit tank))
  expect told.filter(line => line.contains(" moved ") or line.contains(" edged ")) == expected
  expect burrows(tank) == burrows(replay)
}
