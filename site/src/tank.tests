import json
import test_tabs { css, open_blank_tab, wait }
import ./rules/colony { Colony }
import ./rules/samples { colony_at, raise_dune, site }
import ./rules/seabed
import ./screens { at, click_at, day, open_saved, open_tank, pass_night, tally }

with test_tabs

test "the colony, its sand and its current are there after a reload" {
  set_time_limit(120s)
  tab = open_tank()
  pass_night(tab)
  tab.click("Brisk")
  tab.click("Heap")
  click_at(tab, at(3, 3))
  tab.reload()
  expect day(tab) == "Day 2" and tab.attribute("Brisk", "aria-pressed") == "true"
  kept = json.decode<Colony>(tab.stored(:local, "colony") else "")
  expect kept.sand.height(site(3, 3)) > 75 and kept.eels[3].site == site(12, 8)
}

test "a saved colony with two eels in one burrow is refused" {
  set_time_limit(120s)
  good = json.encode(colony_at([site(3, 3), site(3, 7)]))
  (text, count) = each((good, "2"), (good.replace(`"row":7`, `"row":3`), "7"), ("nonsense", "7"))
  tab = open_blank_tab()
  tab.store(:local, "colony", text)
  tab.visit("/")
  expect tally(tab, "out") == "0 of {count} out"
}

test "two tabs share one tank" {
  set_time_limit(120s)
  first = open_tank()
  second = open_tank()
  second.click("Roll call")
  second.click("Fennel")
  first.click("Lazy")
  pass_night(first)
  expect day(second) == "Day 2" and second.attribute("Lazy", "aria-pressed") == "true"
  second.click("Brisk")
  wait(2s)
  expect day(first) == "Day 2" and first.attribute("Brisk", "aria-pressed") == "true"
}

test "starting over asks first, and works in the middle of a night" {
  set_time_limit(120s)
  var large = colony_at(seabed.all_sites[..12], trust: 50)
  raise_dune(edit large, site(5, 5))
  tab = open_saved(large)
  tab.click("Start over")
  tab.click("Cancel")
  expect tally(tab, "trust") == "50% trust"

  tab.click("Roll call")
  tab.click("Marzipan")
  tab.click("Let night fall")
  wait(2s)
  tab.click("Start over")
  tab.click("Start a new tank")
  wait(5s)
  expect day(tab) == "Day 1" and tally(tab, "out") == "7 of 7 out"
  expect tab.count(css(".diary")) == 0 and tab.texts(css(".resident h2")) == ["The residents"]
  tab.reload()
  expect tally(tab, "trust") == "0% trust"
}

test "the tank carries on when the browser has no room to save it" {
  set_time_limit(120s)
  tab = open_tank()
  tab.set_storage_full(true)
  tab.click("Brisk")
  pass_night(tab)
  expect day(tab) == "Day 2" and tab.attribute("Brisk", "aria-pressed") == "true"
}
