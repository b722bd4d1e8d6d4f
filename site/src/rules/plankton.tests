import ./seabed { Site }

// How many specks each mouth catches in a minute.
fn meals(flow: Current, sand: Sand, mouths: [Place?]) -> List<Int> {
  var plankton = Plankton(flow, sand, []), eaten = List.filled(mouths.size, 0)
  for beat in 0..900 {
    plankton.replenish(flow)
    for caught in plankton.drift(flow, sand, mouths) {
      // The water starts out full, so this waits until all of that has gone by.
      if beat >= 300 { eaten[caught.eater] += 1 }
    }
  }

  eaten
}

fn mouth(along: Int, across: Int = 0, height: Int = 250) -> Place? {
  Place { along, across, height }
}

// In a minute 1,800 specks enter a cross section of 2,400 by 480, and a mouth covers 180 by 120.
test "an eel alone in a gentle current catches about 34 specks a minute" {
  expect 31 <= meals(Current {}, Sand.level(), [mouth(0)])[0] <= 37
}

test "an eel right behind another gets nothing, however close or far" {
  alone = meals(Current {}, Sand.level(), [mouth(0)])[0]
  behind = mouth(each(1, 7, 15, 100, 1000))
  expect meals(Current {}, Sand.level(), [behind, mouth(0)]) == [0, alone]
  expect meals(Current {}, Sand.level(), [mouth(0), behind]) == [alone, 0]
}

test "food passes an eel that's hiding, or that stands lower or to one side" {
  alone = meals(Current {}, Sand.level(), [mouth(300)])[0]
  for ahead in [none, mouth(0, height: 130), mouth(0, across: 180)] {
    expect meals(Current {}, Sand.level(), [ahead, mouth(300)])[1] == alone
  }
}

test "two eels abreast never both get the same speck" {
  speck = Place { along: -5, across: 50, height: 250 }
  expect first_mouth(speck, 15, [mouth(0, across: 100), mouth(0)]) == 1
}

test "specks settle on a tall dune, and don't reach its lee" {
  var sand = Sand.level()
  for row in 3..=7 {
    for _ in 0..13 { sand.heap(Site { column: 8, row }.spot()) }
  }

  expect meals(Current {}, sand, [mouth(500)]) == [0]
}

test "the water holds as many specks at any speed" (strength: current.Strength) {
  var plankton = Plankton(Current { strength }, Sand.level(), [])
  for _ in 0..400 {
    plankton.replenish(Current { strength })
    _ = plankton.drift(Current { strength }, Sand.level(), [])
  }

  // There's one for every 5 units: 2,400 across the tank, and on average 200 of lag.
  expect 515 <= plankton.specks.size <= 525
}
