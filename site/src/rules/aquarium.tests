import ./samples { colony_at, site }
import ./seabed { Site }
import ../words

fn Aquarium.run(edit self, beats: Int) {
  for _ in 0..beats { _ = @tick() }
}

test "asking for night twice brings one, with every eel down from dusk until day" {
  var playing = Aquarium(night.founders())
  playing.run(40)
  expect playing.today.out_count() == 7
  playing.begin_night()
  var days = List<Int>()
  while playing.phase != :day {
    playing.begin_night()
    playing.run(1)
    days.push(playing.colony.day)
    expect playing.today.out_count() == 0
  }

  expect days == List.filled(10, 1) + List.filled(34, 2)
  expect playing.colony.eels[3].site == site(12, 8)
  playing.run(30)
  expect playing.today.out_count() == 7 and playing.colony.day == 2
}

test "an eel that arrives in the night comes out with the rest" {
  var tank = colony_at([site(10, 3), site(10, 6)])
  samples.feed_everyone(edit tank)
  var playing = Aquarium(tank)
  playing.begin_night()
  playing.run(80)
  expect playing.colony.eels.size == 3 and playing.today.out_count() == 3
}

test "mates go to bed with no warning, and keep the day's trust" {
  var playing = Aquarium(samples.wary_and_trusting(earned: 80, today: 15))
  playing.run(30)
  expect playing.today.out_count() == 2
  playing.begin_night()
  for _ in 0..80 { expect playing.tick().warnings == [] }
  expect playing.colony.day == 2 and playing.colony.eels[1].trust.level() == 95
}

test "two eels duck together from the morning after they begin courting" {
  var tank = samples.colony_of([(site(10, 3), 40), (site(10, 7), 100)])
  samples.feed_everyone(edit tank)
  var playing = Aquarium(tank)
  is_next_day = each(false, true)
  if is_next_day { playing.begin_night() }
  playing.run(80)
  expect (playing.colony.eels[1].mate == 0) == is_next_day and playing.today.nerves[1] is :out
  playing.set_hand(Hand { spot: playing.colony.eels[0].site.spot() })
  playing.run(2)
  expect (playing.today.nerves[1] is :bolting(_)) == is_next_day
}

test "a smaller colony from another tab clears the choice of an eel that it lacks" {
  var playing = Aquarium(night.founders())
  playing.select(6)
  expect not playing.follow(colony_at([site(10, 3), site(10, 6)]))
  playing.run(40)
  expect playing.selected is none and playing.today.out_count() == 2
}

test "a change of current in another tab disturbs nobody" {
  var playing = Aquarium(night.founders())
  playing.select(6)
  playing.run(40)
  var theirs = copy playing.colony
  theirs.flow.strength = :brisk
  expect playing.follow(theirs)
  expect playing.colony == theirs and playing.selected == 6 and playing.today.out_count() == 7
}

test "neither starting over nor taking on another tab's colony feeds an eel in another's wake" {
  var playing = Aquarium(colony_at([site(10, 3)]))
  playing.run(40)
  is_starting_over = each(true, false)
  if is_starting_over {
    playing.start_over()
  } else {
    _ = playing.follow(colony_at([site(2, 5), site(7, 5)]))
  }

  // Of the founders, Fennel is ten sites behind Spigot.
  playing.run(200)
  (ahead, behind) = if is_starting_over { (5, 6) } else { (0, 1) }
  expect playing.colony.eels[ahead].meals == 3 and playing.colony.eels[behind].meals == 0
}

test "a new tank's first six nights, with the hand out and half a minute of each day" {
  var playing = Aquarium(night.founders())
  var diaries = List<List<Text>>(), moves = List<List<Site>>()
  for _ in 0..6 {
    for _ in 0..30 * visit.beats_per_second { _ = playing.tick() }
    playing.begin_night()
    while playing.phase != :day { _ = playing.tick() }
    events = playing.last_night else panic("a night has passed")
    diaries.push(words.diary(events))
    moves.push(events.filter_map(event => if event is :moved(move) { some(move.to) } else { none }))
  }

  expect moves == [
    [site(5, 3), site(10, 6), site(12, 8), site(15, 9)],
    [site(14, 8)],
    [site(12, 2), site(12, 4)],
    [],
    [],
    [],
  ]

  no_vacancy = "Pickle and Fennel found no vacancy for their young. A passing eel found no vacancy, and drifted on."
  expect diaries.map(lines => lines.join(" ")) == [
    "Noodle and Spigot began courting. Noodle edged closer to its mate. Wicket moved to have more room. Pickle moved to find more food. Fennel moved to find more food. Udon drifted in and dug a burrow.",
    "Pickle and Fennel began courting. Pickle edged closer to its mate. Bootlace drifted in and dug a burrow.",
    "Tango and Clementine began courting. Tango edged closer to its mate. Clementine edged closer to its mate. {no_vacancy}",
    no_vacancy,
    no_vacancy,
    no_vacancy,
  ]
}
