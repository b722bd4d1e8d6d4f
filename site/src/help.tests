import test_tabs { css, open_tab, wait }
import ./rules/samples { colony_at, site }
import ./screens { day, open_saved, open_tank }

with test_tabs

test "N brings the night once, and ? opens the guide" {
  set_time_limit(120s)
  tab = open_tank()
  tab.press("n")
  wait(2s)
  tab.press("n")
  wait(6s)
  expect day(tab) == "Day 2"
  tab.press("?")
  expect tab.is_visible("Be patient")
  expect tab.has_text(css(".guide"), "drifts past an eel in its burrow is still anybody's")
  tab.click("Close")
  expect not tab.is_visible("Be patient")
}

test "Guide says that mates duck together" {
  set_time_limit(120s)
  tab = open_tab("/")
  tab.click("Guide")
  expect tab.has_text(
    css(".guide"),
    "day's trust. An eel that sees its mate bolt follows it down, however much it trusts you.",
  )
}

test "the guide explains each sign" {
  set_time_limit(120s)
  tab = open_saved(colony_at([site(10, 5)]), width: 360)
  wait(200ms)
  tab.click("Guide")
  expect tab.texts(css(".signs li")) == [
    "Crowded. Two arrows press in: it needs room.",
    "Underfed. An empty bowl: it needs food.",
    "Lonely. An eye: it needs a neighbor in sight.",
  ]

  expect tab.count(css(".signs li svg path")) == 3
}

test "the guide explains vacancies, wishes, each mark and the key" {
  set_time_limit(120s)
  tab = open_saved(samples.first_evening())
  tab.click("Guide")
  for phrase in ["Make a vacancy", "See who refuses", "Look ahead", "Show tonight"] {
    expect tab.has_text(css(".guide"), phrase)
  }

  expect tab.texts(css(".guide .legend li"))
    == ["Vacancy", "Will move", "New eel", "Refused wish", "Objector"]
}
