import ./current { Current }
import ./samples { burrows, colony_at, feed_everyone, raise_dune, site }

fn good_day(edit tank: Colony) -> List<Event> {
  feed_everyone(edit tank)
  pass(edit tank)
}

test "nothing happens to content eels that haven't eaten" {
  var tank = colony_at([site(10, 3), site(10, 6)])
  expect pass(edit tank) == [] and tank.day == 2
}

test "unhappy eels move whether or not they've eaten, and say why" {
  var tank = colony_at([site(6, 5), site(10, 5)])
  expect pass(edit tank)
    == [:moved(Move { mover: 1, from: site(10, 5), to: site(10, 4), reason: :food })]
}

test "an eel with nowhere better to go stays" {
  var tank = colony_at([site(10, 5)])
  expect pass(edit tank) == [:stuck(0, :lookout)]
}

test "two thriving eels pair, edge together and have young every third night" {
  var tank = colony_at([site(10, 3), site(10, 6)], trust: 40)
  events = good_day(edit tank)
  expect events[0] == :paired(0, 1) and events.last() == :arrived(2)
  expect burrows(tank)[..2] == [site(10, 5), site(10, 6)]
  expect tank.eels[2].trust.level() == 20 and tank.eels.all(one => one.meals == 0)

  var birthdays = List<Int>()
  for _ in 0..4 {
    for event in good_day(edit tank) {
      if event is :hatched(child, 0) {
        birthdays.push(tank.day)
        expect tank.eels[child].trust.level() == 30 and tank.eels[child].is_young(tank.day)
      }
    }
  }

  expect birthdays == [3, 6]
}

test "eels don't pair with another kind, or through a dune" {
  var mixed = colony_at([site(10, 3)])
  _ = mixed.admit(Eel { species: :splendid, site: site(10, 6) })
  expect nearest_couple(mixed, [true, true]) is none

  var parted = colony_at([site(10, 3), site(10, 8)])
  expect nearest_couple(parted, [true, true]) == some((0, 1))
  raise_dune(edit parted, site(10, 5))
  expect nearest_couple(parted, [true, true]) is none
}

test "of several who could pair, the nearest two do" {
  tank = colony_at([site(10, 1), site(10, 5), site(10, 7)])
  expect nearest_couple(tank, [true, true, true]) == some((1, 2))
  expect nearest_couple(tank, [true, true, false]) == some((0, 1))
}

test "a young eel doesn't court until it's three days old" {
  var tank = colony_at([site(10, 3)])
  _ = tank.admit(Eel { species: :spotted, site: site(10, 6), hatched: 1 })
  for _ in 0..3 {
    expect nearest_couple(tank, [true, true]) is none
    tank.begin_next_day()
  }

  expect nearest_couple(tank, [true, true]) == some((0, 1))
}

expect is_inviting([true, false]) and not is_inviting([true, false, false])

test "the night's events account for every change of burrow" (sites: [Site; 12], flow: Current) {
  var tank = colony_at(sites)
  tank.flow = flow
  for _ in 0..3 {
    var expected = burrows(tank), movers = Set<Int>()
    for event in good_day(edit tank) {
      match event {
        :moved(move) => {
          expect expected[move.mover] == move.from and not expected.has(move.to)
          expect not movers.has(move.mover)
          movers.add(move.mover)
          expected[move.mover] = move.to
        }
        :hatched(added, _) | :arrived(added) => expected.push(tank.eels[added].site)
        else => continue
      }
    }

    expect burrows(tank) == expected
  }
}

test "the founders start out with something to complain of" {
  expect founders().outlooks().map(outlook => outlook.complaint())
    == [none, none, :room, :food, none, none, :food]
}
