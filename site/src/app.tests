import test_tabs
import ./screens { glass, open_tank }

with test_tabs

test "nothing that's clicked or typed at random breaks the page" {
  set_time_limit(180s)
  tab = open_tank()
  tab.run_random_steps(40)
  expect tab.count(glass()) == 1
}
