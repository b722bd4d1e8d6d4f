import ./samples { site }

fn level(take burrows: List<Site>) -> Layout {
  Layout { sand: Sand.level(), flow: Current {}, burrows }
}

test "the food map shows a wake downstream of an eel, and nowhere else" {
  map = level([site(17, 5)]).food_map()
  expect map.size == 230
  expect map.filter(((_, food)) => food < 100)
    == [(site(18, 5), 0), (site(19, 5), 0), (site(20, 5), 0)]
}

expect level([site(1, 1), site(9, 1), site(5, 1), site(20, 9)]).sight_lines() == [(0, 2), (1, 2)]
