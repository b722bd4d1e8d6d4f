import test_tabs { css }
import ./screens { card, open_tank }

with test_tabs

test "the roll call lists every eel, and leads to its card" {
  set_time_limit(120s)
  tab = open_tank()
  tab.click("Lazy")
  tab.click("Roll call")

  // A lazy current calls for 140 of room, and for 75% of the food in reach. A neighbor that's
  // upstream and one row over takes 40% of that.
  expect tab.texts(css("tbody tr")) == [
    "Noodle Content 100 100 0 Single",
    "Tango Underfed 100 80 0 Single",
    "Wicket Crowded 71 80 0 Single",
    "Pickle Underfed 71 0 0 Single",
    "Clementine Underfed 100 80 0 Single",
    "Spigot Content 100 100 0 Single",
    "Fennel Underfed 100 0 0 Single",
  ]

  tab.click("Wicket")
  expect tab.count(css("dialog")) == 0 and card(tab) == "Wicket"
}

test "sorted by food, the roll call still leads to the card of the eel that's pressed" {
  set_time_limit(120s)
  tab = open_tank()
  tab.click("Roll call")
  tab.click("Food %")
  names = tab.texts(css("tbody button"))
  expect names == ["Pickle", "Fennel", "Noodle", "Tango", "Wicket", "Clementine", "Spigot"]
  tab.click(names[1])
  expect tab.count(css("dialog")) == 0 and card(tab) == "Fennel"
}
