import test_tabs { BrowserTab, css, wait }
import ./screens { at, diary, glass, hint, open_tank, point_at }

with test_tabs

fn header(tab: BrowserTab) -> Text { tab.texts(css(".tally li")).join(" · ") }

test "a first day goes as README.md shows it" {
  set_time_limit(180s)
  tab = open_tank()
  wait(16s)
  expect header(tab) == "Day 1 · 7 of 7 out · 5 fed · 4 content · 0% trust"

  point_at(tab, at(9, 9))
  wait(1s)
  expect header(tab) == "Day 1 · 0 of 7 out · 5 fed · 4 content · 0% trust"

  wait(24s)
  expect header(tab) == "Day 1 · 7 of 7 out · 5 fed · 4 content · 15% trust"
  expect hint(tab).starts_with("Many are underfed.")

  tab.press("5")
  wait(400ms)
  expect tab.texts(css(".tonight p")) == ["4 will move, 1 will settle and 0 will be turned away."]

  tab.press("n")
  tab.hover(css("h1"))
  wait(5s)
  expect tab.is_visible("Your tank has become a few wary heads.")
  expect diary(tab) == [
    "Noodle and Spigot began courting.",
    "Noodle edged closer to its mate.",
    "Wicket moved to have more room.",
    "Pickle moved to find more food.",
    "Fennel moved to find more food.",
    "Udon drifted in and dug a burrow.",
  ]

  wait(20s)
  expect header(tab) == "Day 2 · 8 of 8 out · 8 fed · 8 content · 14% trust"
}

test "nothing that's clicked or typed at random breaks the page" {
  set_time_limit(180s)
  tab = open_tank()
  tab.run_random_steps(40)
  expect tab.count(glass()) == 1
}
