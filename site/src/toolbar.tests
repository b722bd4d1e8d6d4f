import test_tabs { open_tab }
import ./screens { current_label, open_tank }

with test_tabs

test "the buttons turn the current, and set its strength" {
  set_time_limit(120s)
  tab = open_tank()
  tab.click("Turn the current clockwise")
  expect current_label(tab) == "Current, to the front right"
  for _ in 0..5 { tab.click("Turn the current counterclockwise") }
  expect current_label(tab) == "Current, to the back"

  tab.click("Lazy")
  expect tab.attribute("Lazy", "aria-pressed") == "true"
  expect tab.attribute("Gentle", "aria-pressed") == "false"
}

test "the label names each of the current's 16 headings" {
  set_time_limit(120s)
  tab = open_tab("/")
  for (way, turns) in [
    ("back right", 3), ("back", 1), ("back left", 3), ("left", 1),
    ("front left", 3), ("front", 1), ("front right", 3), ("right", 1),
  ] {
    for _ in 0..turns {
      tab.click("Turn the current counterclockwise")
      expect current_label(tab) == "Current, to the {way}"
    }
  }
}
