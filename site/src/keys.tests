// The keyboard.
import test_tabs { css, open_tab }
import ./pages { drawn, open_with, point_at, press_at, saved_plan }
import ./rules/sites { two_houses }

with test_tabs

test "the arrows move the selected part, and Delete removes it" {
  tab = open_with(two_houses())
  tab.click(drawn("New", ".slope"))
  tab.press("left")
  tab.press("shift+up")
  expect (tab.value("Center, east"), tab.value("Center, north")) == ("-3.10", "1.00")
  tab.press("delete")
  expect saved_plan(tab).parts.size == 2
  for _ in 0..3 { tab.press("ctrl+z") }
  expect saved_plan(tab) == two_houses()
}

test "keys that are typed in a field leave the plan alone" {
  tab = open_with(two_houses())
  tab.click(drawn("New", ".slope"))
  for key in ["backspace", "delete", "left", "s"] { tab.press_in("Name", key) }
  expect tab.count(css(".house")) == 2 and tab.value("Center, east") == "-3.00"
  expect tab.attribute("Winter", "aria-pressed") == "true"
}

test "Escape puts back a part in the middle of a drag" {
  plan = two_houses()
  tab = open_with(plan)
  press_at(tab, plan, 700.0, 0.0)
  point_at(tab, plan, 500.0, 0.0)
  expect tab.texts(css(".distance")) == ["4.88 m"]
  tab.press("escape")
  point_at(tab, plan, 400.0, 0.0)
  tab.pointer_up()
  expect tab.texts(css(".distance")) == ["6.62 m"] and tab.is_disabled("Undo")
}

test "a part that's deleted in the middle of a drag stays deleted" {
  plan = two_houses()
  tab = open_with(plan)
  press_at(tab, plan, 700.0, 0.0)
  point_at(tab, plan, 500.0, 0.0)
  tab.press("backspace")
  tab.pointer_up()
  expect saved_plan(tab).parts.keys() == [1, 2, 3]
}

test "Escape puts a tool down" {
  tab = open_with(two_houses())
  tab.click("Add a fence")
  tab.press("escape")
  expect tab.is_visible("Ways to close this view")
}

test "S switches the season, and N goes round the views" {
  tab = open_tab("/")
  tab.press("s")
  expect tab.attribute("Summer", "aria-pressed") == "true"
  for _ in 0..8 { tab.press("n") }
  expect tab.texts(css(".sight-badge.current")) == ["2"]
}

test "the help lists the keys" {
  tab = open_tab("/")
  tab.click("How it works")
  expect tab.is_visible("Switch the season")
  tab.click("Close")
  expect not tab.is_visible("Switch the season")
}
