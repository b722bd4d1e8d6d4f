import ./rules/eel { Eel }
import ./rules/samples { colony_at, site }

test "an eel is single, courting, settled or still growing" {
  var tank = colony_at([site(1, 1), site(5, 1), site(9, 1), site(10, 2), site(15, 1)])
  tank.pair(0, 1)
  tank.pair(2, 3)
  _ = tank.admit(Eel { species: :spotted, site: site(19, 1), hatched: 1 })
  expect [0, 1, 3, 4, 5].map(i => family(tank, i))
    == ["Courting Tango", "Courting Noodle", "Settled beside Wicket", "Single", "Still growing"]
  for _ in 0..3 { tank.begin_next_day() }
  expect family(tank, 5) == "Single"
}
