import test_tabs { css, open_tab, wait }

with test_tabs

test "the tank has blue water above and pale sand below" {
  tab = open_tab("/")
  wait(100ms)
  expect tab.texts(css("h1")) == ["A Lawn of Eels"]
  water = tab.color_at(css("canvas"), 900.0, 40.0)
  sand = tab.color_at(css("canvas"), 460.0, 580.0)
  expect water.b > water.r + 60 and sand.r > sand.b + 20
}
