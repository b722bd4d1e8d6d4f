import test_tabs { BrowserTab, css, open_tab, wait }
import ./rules/samples { colony_at, site }
import ./screens { choose, day, open_saved, store_colony, stored_colony }
import ./words

with test_tabs

fn plan(tab: BrowserTab) -> List<Text> { tab.texts(css(".resident .plan")) }

fn plan_of(tab: BrowserTab, name: Str) -> Text {
  choose(tab, name)
  plan(tab).join(" ")
}

test "each card says what its eel will do tonight, and follows the current" {
  set_time_limit(120s)
  tab = open_saved(samples.first_evening())
  wait(200ms)
  expect plan_of(tab, "Noodle") == "Tonight: will edge closer to its mate."
  expect plan_of(tab, "Wicket") == "Tonight: will move to have more room."
  expect plan_of(tab, "Tango") == "Tonight: will stay."
  expect plan_of(tab, "Spigot") == "Tonight: would move, but Clementine would lose food."
  expect plan_of(tab, "Pickle") == "Tonight: will move to find more food."
  tab.click("Lazy")
  wait(200ms)
  expect plan(tab) == ["Tonight: would move, but Clementine would lose food."]
  tab.click("Gentle")
  wait(200ms)
  expect plan(tab) == ["Tonight: will move to find more food."]
}

test "a card tells of a lookout that would be lost, and follows another tab's colony" {
  set_time_limit(120s)
  tab = open_saved(samples.courting_in_a_brisk_current())
  wait(200ms)
  expect plan_of(tab, "Noodle") == "Tonight: would move, but Wicket would lose lookout."
  expect plan_of(tab, "Tango") == "Tonight: will edge closer to its mate."

  store_colony(tab, colony_at([site(0, 0), site(20, 10)]))
  wait(200ms)
  for name in ["Noodle", "Tango"] {
    expect plan_of(tab, name) == "Tonight: can find no better site."
  }
}

test "until a larger colony from another tab has its own forecast, no card has one" {
  set_time_limit(120s)
  tab = open_saved(colony_at([site(10, 5)]))
  wait(200ms)
  store_colony(tab, colony_at([site(2, 2), site(11, 5)]))
  choose(tab, "Tango")
  expect tab.count(css(".resident .gauge")) == 5 and plan(tab) == []
  wait(200ms)
  expect plan_of(tab, "Noodle") == "Tonight: will move to be in sight of a neighbor."
}

test "the forecast follows meals, is hidden from dusk until morning, and is then of the next night" {
  set_time_limit(120s)
  tab = open_saved(colony_at([site(10, 3), site(10, 6)]))
  wait(200ms)
  expect plan_of(tab, "Noodle") == "Tonight: will stay."
  wait(20s)
  expect plan(tab) == ["Tonight: will edge closer to its mate."]
  tab.click("Let night fall")
  for _ in 0..10 {
    expect plan(tab) == []
    wait(400ms)
  }

  wait(1s)
  expect day(tab) == "Day 2" and plan(tab) == ["Tonight: will stay."]
}

test "when two tabs change the tank at once, both end with the forecast of what was kept" {
  set_time_limit(120s)
  first = open_saved(samples.first_evening())
  second = open_tab("/")
  second.set_frame_rate(5)
  for tab in [first, second] { choose(tab, "Pickle") }
  first.click("Brisk")
  second.click("Turn the current clockwise")
  first.click("Turn the current counterclockwise")
  second.click("Lazy")
  wait(1s)
  kept = words.plan(forecast.of(stored_colony(first)).plans[3])
  expect plan(first) == [kept] and plan(second) == [kept]
  expect kept == "Tonight: would move, but Clementine would lose food."
}

test "the guide explains vacancies, wishes, each mark and the key" {
  set_time_limit(120s)
  tab = open_saved(samples.first_evening())
  tab.click("Guide")
  for phrase in ["Make a vacancy", "See who refuses", "Look ahead", "Show tonight"] {
    expect tab.has_text(css(".guide"), phrase)
  }

  expect tab.texts(css(".guide .legend li"))
    == ["Vacancy", "Will move", "New eel", "Refused wish", "Objector"]
}
