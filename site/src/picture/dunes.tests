import ../rules/seabed { Site }

// Each strip is painted down to the next, so there's sand all the way to the edge of the last.
fn reaches_the_bottom(sand: Sand) -> Bool {
  relief = Relief(sand)
  not column_count.any_below(column => relief.point(strip_count - 1, column).y < camera.height)
}

test "however the bed is dug, the sand reaches the bottom of the picture" (
  digs: List<(Site, Bool)>,
) {
  var sand = Sand.level()
  for (site, is_heap) in digs {
    for _ in 0..13 {
      if is_heap { sand.heap(site.spot()) } else { sand.scoop(site.spot()) }
    }
  }

  expect reaches_the_bottom(sand)
}

// Higher sand is drawn higher up, so no bed can fall further short than this one.
test "a bed that's heaped to the full everywhere reaches the bottom of the picture" {
  var sand = Sand.level()
  for site in seabed.all_sites {
    for _ in 0..13 { sand.heap(site.spot()) }
  }

  expect seabed.all_sites.all(site => sand.height(site) == seabed.highest_sand)
  expect reaches_the_bottom(sand)
}
