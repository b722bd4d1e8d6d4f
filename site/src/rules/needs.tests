import ./plankton { Plankton }
import ./samples { dune_at, site }

fn among(take strangers: List<Site>, flow: Current = Current {}) -> Outlook {
  outlook(Sand.level(), flow, site(10, 5), Company { strangers })
}

expect among([]) == Outlook { room: 100, food: 100, lookout: 0 }
expect among([]).complaint() == :lookout
expect among([site(10, 7)]).is_content() and among([site(10, 7)]).complaint() is none

test "a close neighbor crowds an eel, and more so in a faster current" {
  expect among([site(14, 5), site(11, 6)], Current { strength: :lazy }).room == 100
  expect among([site(14, 5), site(11, 6)], Current { strength: :gentle }).room == 70
  expect among([site(14, 5), site(11, 6)], Current { strength: :brisk }).room == 50
}

test "a mate doesn't crowd an eel, and keeps watch for it" {
  expect outlook(Sand.level(), Current {}, site(10, 5), Company { mate: site(10, 6) }).is_content()
}

test "turning the current around swaps who goes without" {
  expect among([site(7, 5)]).food == 0 and among([site(7, 5)]).complaint() == :food
  expect among([site(7, 5)], Current { heading: 8 }).food == 100
  expect among([site(13, 5)], Current { heading: 8 }).food == 0
}

test "two neighbors upstream, a row to each side, leave only the middle fifth" {
  expect among([site(7, 4), site(7, 6)]).food == 40
  expect among([site(7, 4), site(7, 6)], Current { strength: :brisk }).food == 57
}

test "an eel on a dune feeds above the heads of those upstream" {
  sand = dune_at(site(10, 5), 5)
  expect outlook(sand, Current {}, site(10, 5), Company { strangers: [site(6, 5)] }).food == 100
}

test "the food that eels expect is close to what they really catch" (
  flow: Current,
  sites: [Site; 6],
  dunes: [Site; 2],
) {
  set_time_limit(120s)
  var sand = Sand.level()
  for top in dunes {
    for _ in 0..9 { sand.heap(top.spot()) }
  }

  mouths = all_different(sites).map(each_site => flow.mouth_at(sand, each_site))
  for i, caught in percents_caught(sand, flow, mouths) {
    // The lines of drift are a fifth of a reach apart across, and a quarter up and down.
    expect (caught - share(sand, flow, mouths[i], mouths)).abs() <= 25
  }
}

fn all_different(sites: [Site]) -> List<Site> { seabed.all_sites.filter(one => sites.has(one)) }

// What each mouth catches, out of the 100 specks that are bound for it: 3 in 160 of 5,333.
fn percents_caught(sand: Sand, flow: Current, mouths: [Place]) -> List<Int> {
  var water = Plankton(flow, sand, mouths), eaten = List.filled(mouths.size, 0)
  first_counted = water.next_id
  feeding = mouths.map(mouth => some(mouth))
  while water.next_id < first_counted + 6000 {
    water.replenish(flow)
    for caught in water.drift(flow, sand, feeding) {
      if first_counted <= caught.speck.id < first_counted + 5333 { eaten[caught.eater] += 1 }
    }
  }

  eaten
}

test "of several losses, the first of room, food and lookout is named, however small it is" {
  had = Outlook { room: 80, food: 80, lookout: 100 }
  expect Outlook { room: 79, food: 0, lookout: 0 }.first_loss_from(had) == :room
  expect Outlook { room: 100, food: 79, lookout: 0 }.first_loss_from(had) == :food
  expect Outlook { room: 80, food: 80, lookout: 0 }.first_loss_from(had) == :lookout
  expect had.first_loss_from(had) is none
}
