import test_tabs
import ./screens { current_label, open_tank }

with test_tabs

test "the buttons turn the current, and set its strength" {
  set_time_limit(120s)
  tab = open_tank()
  tab.click("Turn the current clockwise")
  expect current_label(tab) == "Current, to the front right"
  for _ in 0..5 { tab.click("Turn the current counterclockwise") }
  expect current_label(tab) == "Current, to the back"

  tab.click("Lazy")
  expect tab.attribute("Lazy", "aria-pressed") == "true"
  expect tab.attribute("Gentle", "aria-pressed") == "false"
}
