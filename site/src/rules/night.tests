import ./current { Current }
import ./samples { burrows, colony_at, feed_everyone, raise_dune, site, with_a_pair }
import ../words

fn good_day(edit tank: Colony) -> List<Event> {
  feed_everyone(edit tank)
  pass(edit tank)
}

test "nothing happens to content eels that haven't eaten" {
  var tank = colony_at([site(10, 3), site(10, 6)])
  expect pass(edit tank) == [] and tank.day == 2
}

test "unhappy eels move whether or not they've eaten, and say why" {
  var tank = colony_at([site(6, 5), site(10, 5)])
  expect pass(edit tank)
    == [:moved(Move { mover: 1, from: site(10, 5), to: site(10, 4), reason: :food })]
}

test "an eel with nowhere better to go stays" {
  var tank = colony_at([site(10, 5)])
  expect pass(edit tank) == [:stuck(0)] and tank.outlook(0).complaint() == :lookout
}

test "an eel doesn't settle right upstream of its mate, though that would give both a lookout" {
  var tank = with_a_pair([(site(0, 2), 0), (site(7, 0), 0)])
  told = words.diary(pass(edit tank))
  expect burrows(tank) == [site(5, 1), site(6, 0)]
  expect told == ["Noodle moved to be in sight of a neighbor.", "Tango edged closer to its mate."]
}

test "an eel doesn't cut a neighbor's food, though that would give the neighbor room" {
  var tank = colony_at([site(2, 2), site(2, 1)])
  tank.flow.strength = :lazy
  told = words.diary(pass(edit tank))
  expect burrows(tank) == [site(2, 3), site(2, 1)] and tank.outlook(1).food == 100
  expect told == ["Noodle moved to have more room."]
}

test "an eel doesn't give up food to be nearer its mate" {
  var tank = colony_at([site(19, 5), site(6, 9), site(8, 1)])
  tank.pair(0, 1)
  tank.flow.heading = 2
  told = words.diary(pass(edit tank))
  expect burrows(tank) == [site(14, 5), site(11, 6), site(9, 2)] and tank.outlook(0).food == 100
  expect told == [
    "Noodle edged closer to its mate.",
    "Tango moved to be in sight of a neighbor.",
    "Wicket moved to be in sight of a neighbor.",
  ]
}

test "an eel takes a site with more food over one that's nearer its mate" {
  var tank = with_a_pair([(site(0, 1), 0), (site(18, 0), 0)])
  tank.flow.strength = :lazy
  told = words.diary(pass(edit tank))
  expect burrows(tank) == [site(6, 1), site(13, 3)] and tank.outlook(1).food == 100
  expect told == ["Noodle edged closer to its mate.", "Tango moved to find more food."]
}

test "two thriving eels pair, edge together and have young every third night" {
  var tank = colony_at([site(10, 3), site(10, 6)], trust: 40)
  events = good_day(edit tank)
  expect events[0] == :paired(0, 1) and events.last() == :arrived(2)
  expect burrows(tank)[..2] == [site(10, 5), site(10, 6)]
  expect tank.eels[2].trust.level() == 20 and tank.eels.all(one => one.meals == 0)

  var birthdays = List<Int>()
  for _ in 0..4 {
    for event in good_day(edit tank) {
      if event is :hatched(child, 0) {
        birthdays.push(tank.day)
        expect tank.eels[child].trust.level() == 30 and tank.eels[child].is_young(tank.day)
      }
    }
  }

  expect birthdays == [3, 6]
}

test "eels don't pair with another kind, or through a dune" {
  var mixed = colony_at([site(10, 3)])
  _ = mixed.admit(Eel { species: :splendid, site: site(10, 6) })
  expect nearest_couple(mixed, [true, true]) is none

  var parted = colony_at([site(10, 3), site(10, 8)])
  expect nearest_couple(parted, [true, true]) == some((0, 1))
  raise_dune(edit parted, site(10, 5))
  expect nearest_couple(parted, [true, true]) is none
}

test "of several who could pair, the nearest two do" {
  tank = colony_at([site(10, 1), site(10, 5), site(10, 7)])
  expect nearest_couple(tank, [true, true, true]) == some((1, 2))
  expect nearest_couple(tank, [true, true, false]) == some((0, 1))
}

test "a young eel doesn't court until it's three days old" {
  var tank = colony_at([site(10, 3)])
  _ = tank.admit(Eel { species: :spotted, site: site(10, 6), hatched: 1 })
  for _ in 0..3 {
    expect nearest_couple(tank, [true, true]) is none
    tank.begin_next_day()
  }

  expect nearest_couple(tank, [true, true]) == some((0, 1))
}

expect is_inviting([true, false]) and not is_inviting([true, false, false])

test "the night's events account for every change of burrow" (sites: [Site; 12], flow: Current) {
  var tank = colony_at(sites)
  tank.flow = flow
  for _ in 0..3 {
    var expected = burrows(tank), movers = Set<Int>()
    for event in good_day(edit tank) {
      match event {
        :moved(move) => {
          expect expected[move.mover] == move.from and not expected.has(move.to)
          expect not movers.has(move.mover)
          movers.add(move.mover)
          expected[move.mover] = move.to
        }
        :hatched(added, _) | :arrived(added) => expected.push(tank.eels[added].site)
        else => continue
      }
    }

    expect burrows(tank) == expected
  }
}

test "the founders start out with something to complain of" {
  expect founders().outlooks().map(outlook => outlook.complaint())
    == [none, none, :room, :food, none, none, :food]
}

test "a new tank's first newcomer settles where it starves nobody" {
  var tank = samples.first_evening()
  expect tank.eels.map(one => one.meals) == [3, 3, 3, 0, 3, 3, 0]
  expect pass(edit tank).last() == :arrived(7) and tank.eels[7].site == site(7, 0)
  expect tank.outlooks().all(outlook => outlook.is_content())
}

test "a newcomer counts the eel that has just hatched" {
  var tank = colony_at([site(10, 5), site(10, 6)])
  tank.pair(0, 1)
  expect good_day(edit tank) == [:hatched(2, 0), :arrived(3)]
  expect burrows(tank) == [site(10, 5), site(10, 6), site(10, 3), site(8, 10)]
}

test "parents who found no vacancy try again the next night, and a dune makes room for their young" {
  var tank = samples.three_pairs()
  expect pass(edit tank) == [:hatched(7, 0), :childless(2, 3), :childless(4, 5), :drifted_on]
  expect tank.eels[7].site == site(2, 2) and tank.vacancies() == []

  raise_dune(edit tank, site(5, 7), handfuls: 5)
  expect good_day(edit tank) == [:hatched(8, 2), :hatched(9, 4), :drifted_on]
  expect burrows(tank)[8..] == [site(4, 6), site(4, 8)]
}

test "of the vacancies nearest its elder parent, a hatchling takes the frontmost, then the leftmost" {
  (heading, younger, expected) =
    each((0, site(11, 6), site(10, 3)), (4, site(11, 4), site(8, 5)), (0, site(11, 4), site(10, 7)))

  var tank = colony_at([site(10, 5), younger])
  tank.flow.heading = heading
  tank.pair(0, 1)
  expect good_day(edit tank)[0] == :hatched(2, 0) and tank.eels[2].site == expected
}

test "with care, a colony grows as far as its sand allows, and every eel is content at every dawn" {
  set_time_limit(120s)
  (heading, passes, size, last_night) = each((0, 0, 9, 2), (4, 0, 16, 7), (4, 5, 28, 13))
  var tank = founders()
  tank.flow.heading = heading
  for _ in 0..passes {
    for column in 0..21 { tank.sand.heap(site(column, 10).spot()) }
  }

  for night in 1..=30 {
    samples.feed_all_who_can_eat(edit tank)
    _ = pass(edit tank)
    expect if night < last_night { tank.eels.size < size } else { tank.eels.size == size }
    expect tank.outlooks().all(outlook => outlook.is_content())
  }
}

test "nobody is turned away once the tank holds 36, even if it filled that night" {
  set_time_limit(120s)
  size = each(35, 36)

  // The front rows are packed, and there's open sand behind them for two pairs.
  var tank =
    colony_at([site(0, 6), site(0, 7), site(0, 9), site(0, 10)] + seabed.all_sites[..size - 4])

  tank.pair(0, 1)
  tank.pair(2, 3)
  expect add_eels(edit tank, [0, 2], true) == if size == 35 { [:hatched(35, 0)] } else { [] }
}

test "a new eel is content at dawn, and everyone has what they'd have had without it" (
  sites: [Site; 4],
  dune: Site,
  flow: Current,
) {
  set_time_limit(120s)
  var tank = colony_at(sites)
  tank.flow = flow
  raise_dune(edit tank, dune, handfuls: 6)
  for _ in 0..4 {
    residents = tank.eels.size
    _ = good_day(edit tank)
    dawn = tank.outlooks()
    for new in residents..tank.eels.size {
      expect dawn[new].is_content()
      for i, had in as_found_by(tank, new).outlooks() { expect dawn[i].has_all_of(had) }
    }
  }
}

// The tank with just the eels that are older than this one.
fn as_found_by(tank: Colony, new: Int) -> Colony {
  var found = colony_at(burrows(tank)[..new])
  found.sand = tank.sand
  found.flow = tank.flow
  for i in 0..new {
    if tank.eels[i].mate is some(mate) and i < mate { found.pair(i, mate) }
  }

  found
}
