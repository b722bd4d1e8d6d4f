import ./samples { dune_at, site }
import ./seabed

test "on level sand, only distance hides one eel from another" (a: Site, b: Site) {
  (across, back) = (a.column - b.column, a.row - b.row)
  expect can_see(Sand.level(), a, b) == (1 <= across * across + back * back <= 30)
}

test "a tall dune hides the eels on either side of it, and a low one doesn't" {
  expect can_see(dune_at(site(10, 5), 3), site(8, 5), site(13, 5))
  expect not can_see(dune_at(site(10, 5), 13), site(8, 5), site(13, 5))
}

test "an eel on top of a dune sees down both sides" {
  sand = dune_at(site(10, 5), 13)
  expect can_see(sand, site(10, 5), site(5, 5)) and can_see(sand, site(10, 5), site(15, 5))
}

// This walks the whole line in small steps, where the rule only checks a few points of it.
fn deepest_burial(sand: Sand, a: Site, b: Site) -> Int {
  var deepest = -1000
  for step in 0..=100 {
    spot = Spot {
      x: a.column * (100 - step) + b.column * step,
      y: a.row * (100 - step) + b.row * step,
    }

    eyes = (sand.height(a) * (100 - step) + sand.height(b) * step) / 100 + 110
    deepest = max(deepest, sand.height_at(spot) - eyes)
  }

  deepest
}

test "sight agrees with a finer walk along the line, unless that just grazes a crest" (
  tops: [Site; 3],
  a: Site,
) {
  var sand = Sand.level()
  for top in tops {
    for _ in 0..13 { sand.heap(top.spot()) }
  }

  for b in seabed.all_sites {
    if a == b or not is_in_range(a, b) { continue }
    burial = deepest_burial(sand, a, b)
    if burial > 15 { expect not can_see(sand, a, b) }
    if burial < -2 { expect can_see(sand, a, b) }
  }
}
