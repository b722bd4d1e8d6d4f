const middle = Site { column: 10, row: 5 }

expect all_sites.size == 231 and Set.of(all_sites).size == 231
expect Site { column: 0, row: 0 }.distance(Site { column: 3, row: 4 }) == 500
expect Spot.nearest(-40, 1200) == Spot { x: 0, y: 1000 }

test "a site has eight others beside it" {
  expect all_sites.count(site => site.is_beside(middle)) == 8
}

test "heaping makes a round dune, and leaves distant sand alone" {
  var sand = Sand.level()
  for _ in 0..5 { sand.heap(middle.spot()) }
  expect sand.height(middle) == 180
  expect sand.height(Site { column: 12, row: 5 }) == 80
  expect sand.height(Site { column: 10, row: 3 }) == 80
  expect sand.height(Site { column: 13, row: 5 }) == level_sand
}

test "the sand slopes evenly between sites" {
  var sand = Sand.level()
  for _ in 0..5 { sand.heap(middle.spot()) }
  expect sand.height_at(Spot { x: 1250, y: 500 }) == 70
  expect sand.height_at(Spot { x: 1000, y: 275 }) == 75
}

test "a dune stops growing at the limit, and a hollow stops at the glass" {
  var sand = Sand.level()
  for _ in 0..30 { sand.heap(middle.spot()) }
  expect sand.height(middle) == highest_sand
  for _ in 0..30 { sand.scoop(middle.spot()) }
  expect sand.height(middle) == 0
}

test "heaping never lowers sand, and scooping never raises it" (digs: [(Spot, Bool)]) {
  var sand = Sand.level()
  for (spot, is_heap) in digs {
    before = copy sand
    if is_heap { sand.heap(spot) } else { sand.scoop(spot) }
    for site in all_sites {
      change = sand.height(site) - before.height(site)
      expect if is_heap { change >= 0 } else { change <= 0 }
      expect sand.height_at(site.spot()) == sand.height(site)
    }
  }
}

test "digging works between sites too" (spot: Spot) {
  var sand = Sand.level()
  for _ in 0..40 { sand.heap(spot) }
  expect sand.height_at(spot) > 300
}
