import ../rules/current { Current }
import ../rules/seabed { Site }

test "pointing at a site on level sand picks that site" (site: Site) {
  expect spot_at(Sand.level(), above(Sand.level(), site.spot())).distance(site.spot()) <= 6
}

test "pointing at the top of a dune picks the dune, and not the sand behind it" {
  var sand = Sand.level()
  top = Spot { x: 600, y: 400 }
  for _ in 0..13 { sand.heap(top) }
  expect spot_at(sand, above(sand, top) + Point { y: 1.0 }).distance(top) <= 100
}

expect spot_at(Sand.level(), Point { x: 500.0, y: 0.0 }) == Spot { x: 1000, y: 1000 }
expect spot_at(Sand.level(), Point { x: -50.0, y: 900.0 }) == Spot { x: 0, y: 0 }

test "every site is in the picture, with room for its eel on the highest sand" (site: Site) {
  (x, y) = (F64(site.spot().x), F64(site.spot().y))
  expect 30.0 < project(x, y, 0.0).x < width - 30.0 and project(x, y, 0.0).y < height - 10.0
  expect project(x, y, F64(seabed.highest_sand) + 300.0).y > 10.0
}

// The rules turn a site into a place in whole numbers, and the picture turns it back with floats.
test "in every current, a speck that reaches a mouth is drawn over that eel's burrow" {
  for heading in 0..current.heading_count {
    flow = Current { heading }
    for site in seabed.all_sites {
      mouth = flow.mouth_at(Sand.level(), site)
      (x, y) = from_flow(flow.angle(), F64(mouth.along), F64(mouth.across))
      expect (x - F64(site.column * 100)).hypot(y - F64(site.row * 100)) < 3.0
    }
  }
}
