import ../current { Strength }
import ../samples { colony_at, site }

test "an eel wishes for the site that's refused it, and the oldest who would lose objects" {
  // Both of the eels in row 4 are downstream of the site that the first would like.
  (older, younger) = each((site(14, 4), site(18, 4)), (site(18, 4), site(14, 4)))
  var tank = colony_at([site(10, 5), site(6, 5), older, younger])

  // The one that's further downstream has no food to lose.
  expect tank.wish(0)
    == Wish { site: site(10, 4), objector: if older.column == 14 { 2 } else { 3 }, loss: :food }
  expect tank.wish(1) is none
}

test "in a crowded tank, each wish is the one that a plain reading of the cards would give" {
  set_time_limit(120s)
  var tank = samples.overcrowded()
  tank.flow.strength = each(Strength.all)
  wishes = List.filled_by(36, i => tank.wish(i))
  expect wishes == List.filled_by(36, i => plain_wish(tank, i))
  expect wishes.count(wish => wish is not none) >= 12
}
