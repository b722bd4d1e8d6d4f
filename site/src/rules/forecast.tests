import ./current { Current }
import ./eel { Species, Trust }
import ./needs { Percent }
import ./samples { block, burrows, colony_at, feed_everyone, raise_dune, site }

fn Forecast.arrows(self) -> List<(Int, Site)> { @moves().map(move => (move.mover, move.to)) }

test "on a new tank's first evening, four will move, one will settle and Spigot is refused" {
  tonight = of(samples.first_evening())
  expect tonight.arrows() == [(0, site(5, 3)), (2, site(10, 6)), (3, site(12, 8)), (6, site(15, 9))]
  expect tonight.vacancies.size == 28
  expect tonight.new_burrows == [site(7, 0)] and tonight.turned_away == 0

  // Spigot has a mate only by that night's courtship.
  expect tonight.plans[5] == :refused(Wish { site: site(5, 5), objector: 4, loss: :food })
  expect tonight.plans[1] == :stay
}

test "in a lazy current, that evening has other moves and no vacancy" {
  var tank = samples.first_evening()
  tank.flow.strength = :lazy
  tonight = of(tank)
  expect tonight.arrows()
    == [(0, site(5, 3)), (1, site(10, 1)), (2, site(11, 9)), (6, site(15, 10))]
  expect tonight.vacancies == [] and tonight.new_burrows == [] and tonight.turned_away == 0
  expect tonight.plans[3] == :refused(Wish { site: site(12, 5), objector: 4, loss: :food })
}

test "one hatchling uses up eight vacancies, and a dune makes six more" {
  var tank = samples.three_pairs()
  expect of(tank) == Forecast {
    plans: List.filled(7, Plan.stay),
    vacancies: block(2, 5, 2, 3),
    new_burrows: [site(2, 2)],
    turned_away: 3,
  }

  _ = night.pass(edit tank)
  feed_everyone(edit tank)
  expect of(tank).vacancies == []
  raise_dune(edit tank, site(5, 7), handfuls: 5)
  tonight = of(tank)
  expect tonight.vacancies == block(4, 5, 6, 8)
  expect tonight.new_burrows == [site(4, 6), site(4, 8)] and tonight.turned_away == 1
}

test "a wish is of the tank at the eel's turn, before those who are younger have moved" {
  expect of(samples.courting_in_a_brisk_current()).plans[..2] == [
    :refused(Wish { site: site(1, 4), objector: 2, loss: :lookout }),
    :move(Move { mover: 1, from: site(0, 5), to: site(1, 5), reason: none }),
  ]
}

expect of(colony_at([site(0, 0), site(20, 10)])).plans == [:stuck, :stuck]

test "an eel that's unhappy now isn't stuck if an older one's move will content it" {
  tank = colony_at([site(10, 5), site(10, 6)])
  expect not tank.outlook(1).is_content() and of(tank).plans[1] == :stay
}

test "a full tank has no vacancy, and turns nobody away" {
  var tank = samples.overcrowded()
  feed_everyone(edit tank)
  tonight = of(tank)
  expect tonight.vacancies == [] and tonight.new_burrows == [] and tonight.turned_away == 0
}

test "the night does what was forecast, however trust rises and falls before midnight" (
  eels: [(Site, Species, Percent); 6],
  dune: Site,
  flow: Current,
  unfed: u8,
) {
  set_time_limit(120s)
  var tank = Colony.empty()
  for (at, species, trust) in eels {
    _ = tank.admit(Eel { species, site: at, trust: Trust(trust) })
  }

  tank.flow = flow
  raise_dune(edit tank, dune, handfuls: 6)
  for _ in 0..4 {
    for i in 0..tank.eels.size {
      for _ in 0..(if i == Int(unfed) % 8 { 2 } else { 3 }) { tank.feed(i) }
    }

    tonight = of(tank.without_trust())
    for i in 0..tank.eels.size {
      for _ in 0..3 * i { tank.reassure(i) }
      tank.frighten(i)
    }

    var expected = burrows(tank)
    for move in tonight.moves() { expected[move.mover] = move.to }
    events = night.pass(edit tank)
    expect burrows(tank) == expected + tonight.new_burrows
    expect events.filter(it => it is :moved(_)) == tonight.moves().map(move => Event.moved(move))
    expect events.count(it => it is :childless(_, _) | :drifted_on) == tonight.turned_away
    expect tonight.new_burrows.first() is none or tonight.vacancies.has(tonight.new_burrows[0])
    expect tonight.turned_away == 0 or tank.vacancies() == []
    for i, plan in tonight.plans {
      is_stuck = events.any(it => it is :stuck(resident) and resident == i)
      expect plan is :refused(_) or is_stuck == (plan == :stuck)
    }
  }
}
