// Escape windows.
import json
import test_tabs { css, open_blank_tab }
import ./pages { drawn, inspect, saved_plan }
import ./rules/sites { bedroom, face_to_face, kitchen, marked, obscured, window_of }

with test_tabs

test "any window can be marked, which the plan shows, and which is saved and can be undone" {
  (home, name, id) = each(("Home", "Bedroom", bedroom), ("No. 9", "Kitchen", kitchen))
  tab = inspect(face_to_face(), [home, name])
  tab.click("Escape window")
  expect tab.count(drawn("{home} · {name}", ".escape")) == 1
    and tab.count(css(".plan .escape")) == 1
  expect saved_plan(tab) == marked(face_to_face(), id)
  tab.click("Undo")
  expect tab.count(css(".plan .escape")) == 0 and not tab.is_checked("Escape window")
}

test "Repeat copies a window's mark and its obscured glass" {
  tab = inspect(marked(obscured(face_to_face(), bedroom, 120), bedroom), ["Home"])
  tab.click("Repeat")
  twin = window_of(saved_plan(tab), 6)
  expect (twin.mount.house, twin.obscured, twin.is_escape) == (5, 120, true)
}

test "an earlier plan opens clear and unmarked, with an escape sill height of 1.10 m" {
  earlier = json.encode(face_to_face())
    .replace(`,"obscured":0,"is_escape":false`, "")
    .replace(`"escape_sill":110,`, "")
  expect not earlier.contains("escape") and not earlier.contains("obscured")

  tab = open_blank_tab()
  tab.store(:local, "plan", earlier)
  tab.visit("/")
  expect tab.is_visible("1 overlooking view")
    and tab.count(css(".plan :is(.escape, .obscured)")) == 0
  tab.click("Rules")
  expect tab.value("Escape sill height") == "1.10"
}
