import ./current { Current }
import ./night
import ./samples { colony_at, site }
import ./seabed { Site }

expect stage(5, 100) == :bare and stage(36, 9) == :bare and stage(6, 10) == :heads
expect stage(19, 80) == :garden and stage(20, 79) == :garden and stage(20, 80) == :meadow
expect Stage.bare.next() == :heads and Stage.meadow.next() is none

fn hold_hand(edit tank: Colony, edit today: Visit, at: Site, seconds: Int) -> Advice {
  today.visitor = Hand { spot: at.spot(), stir: 0 }
  for _ in 0..seconds * 10 { _ = today.beat(edit tank) }
  advice(tank, today, tank.outlooks())
}

test "the advice leads through a day" {
  var tank = colony_at([site(5, 3), site(5, 6)])
  var today = Visit(tank)
  expect advice(tank, today, tank.outlooks()) == :reach_in
  expect hold_hand(edit tank, edit today, site(10, 4), 0) == :hold_still
  expect hold_hand(edit tank, edit today, site(5, 4), 5) == :back_off
  expect hold_hand(edit tank, edit today, site(19, 4), 2) == :move_on
  expect hold_hand(edit tank, edit today, site(10, 4), 2) == :keep_still
  expect hold_hand(edit tank, edit today, site(10, 4), 15) == :end_the_day
}

test "once they trust the hand, the advice is about meals and then about complaints" {
  var tank = colony_at([site(5, 3), site(9, 3)], trust: 100)
  var today = Visit(tank)
  expect advice(tank, today, tank.outlooks()) == :let_them_eat
  expect hold_hand(edit tank, edit today, site(10, 4), 15) == :provide(:food)
}

fn last_advice(tank: Colony) -> Advice {
  advice(tank, Visit(tank), tank.outlooks(), forecast.of(tank))
}

test "a lack of vacancies changes only the advice to end the day" {
  var tank = samples.three_pairs(trust: 100)
  expect last_advice(tank) == :end_the_day
  _ = night.pass(edit tank)
  expect forecast.of(tank).vacancies == [] and last_advice(tank) == :reach_in
  expect last_advice(samples.after_the_first_brood()) == :make_a_vacancy
}

test "a tank of 36 isn't told to make a vacancy" {
  var tank = colony_at(seabed.all_sites[..36], trust: 100)
  samples.feed_everyone(edit tank)
  all_content = List.filled(36, Outlook { room: 100, food: 100, lookout: 100 })
  expect advice(tank, Visit(tank), all_content, forecast.of(tank)) == :end_the_day
}

// Visits both halves of the tank each day for two weeks, and gives the best stage that it reaches.
fn best_stage(take start: Colony) -> Stage {
  var tank = start, best = 0
  for _ in 0..14 {
    var today = Visit(tank)
    for column in [5, 15] { _ = hold_hand(edit tank, edit today, site(column, 5), 12) }
    best = max(best, Int(stage(tank.outlooks().count(it => it.is_content()), tank.trust())))
    _ = night.pass(edit tank)
  }

  Stage.all[best]
}

test "patience alone makes no garden, but with a crosswise current and a bank it makes a meadow" {
  var tank = night.founders()
  expect best_stage(tank) == :heads
  tank.flow = Current { heading: 4 }
  for _ in 0..5 {
    for column in 0..21 { tank.sand.heap(site(column, 10).spot()) }
  }

  expect best_stage(tank) == :meadow
}
