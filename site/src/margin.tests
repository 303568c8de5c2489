// The safety margin.
import json
import test_tabs { css, open_tab }
import ./pages { enter, open_with, saved_plan }
import ./rules/sites { face_to_face, margin_at }

with test_tabs

test "the margin starts at 0, in the example and in an earlier plan" {
  tab = open_tab("/")
  tab.click("Rules")
  expect tab.value("Safety margin") == "0.00"

  earlier = json.encode(face_to_face()).replace(`"safety_margin":0,`, "")
  expect not earlier.contains("margin")
  tab.store(:local, "plan", earlier)
  tab.reload()
  tab.click("Rules")
  expect tab.is_visible("Untitled site") and tab.value("Safety margin") == "0.00"
}

test "the margin is saved, and is one step to undo" {
  tab = open_with(face_to_face())
  tab.click("Rules")
  enter(tab, "Safety margin", "0.07")
  expect saved_plan(tab) == margin_at(face_to_face(), 7)
  tab.click("Undo")
  expect tab.value("Safety margin") == "0.00" and tab.is_disabled("Undo")
  tab.click("Redo")
  tab.reload()
  tab.click("Rules")
  expect tab.value("Safety margin") == "0.07"
}

test "a margin that's out of range, or isn't in whole centimeters, is turned down" {
  range = "Not changed. Safety margin has to be from 0.00 m to 0.30 m."
  (typed, notice) =
    each(("0.31", range), ("-0.01", range), ("0.105", "Safety margin: This isn't valid."))
  tab = open_with(margin_at(face_to_face(), 30))
  tab.click("Rules")
  enter(tab, "Safety margin", typed)
  tab.press("tab")
  expect saved_plan(tab) == margin_at(face_to_face(), 30) and tab.value("Safety margin") == "0.30"
  expect tab.has_text(css("body"), notice)
}
