test "trust grows by 15 a day at most, so it takes a week to win" {
  var trust = Trust(), levels = List<Int>()
  for _ in 0..8 {
    for _ in 0..50 { trust.grow() }
    levels.push(trust.level())
    trust.sleep()
  }

  expect levels == [15, 30, 45, 60, 75, 90, 100, 100]
}

test "frights undo today's trust, but not yesterday's" {
  var trust = Trust(40)
  for _ in 0..5 { trust.grow() }
  trust.shake()
  expect trust.level() == 43
  for _ in 0..9 { trust.shake() }
  expect trust.level() == 40
}
