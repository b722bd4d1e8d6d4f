import test_tabs { css, open_tab }

with test_tabs

test "the page has its title" {
  tab = open_tab("/")
  expect tab.texts(css("h1")) == ["A Lawn of Eels"]
}
