import test_tabs { css, open_tab, wait }
import ./screens { at, shows_orange }

with test_tabs

test "the tank has blue water above and pale sand below" {
  tab = open_tab("/")
  wait(100ms)
  expect tab.texts(css("h1")) == ["A Lawn of Eels"]
  water = tab.color_at(css("canvas"), 900.0, 40.0)
  sand = tab.color_at(css("canvas"), 460.0, 580.0)
  expect water.b > water.r + 60 and sand.r > sand.b + 20
}

test "the eels rise from their own burrows" {
  tab = open_tab("/")
  wait(100ms)
  expect not shows_orange(tab, at(10, 2))
  tab.set_frame_rate(5)
  wait(4s)
  expect shows_orange(tab, at(10, 2)) and shows_orange(tab, at(14, 4))
  expect not shows_orange(tab, at(9, 2))
}
