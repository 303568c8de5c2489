// People who are further inside a room.
import json
import test_tabs { css }
import ./pages { open_saved, open_with, set_rule }
import ./rules/sites { facing_kitchen }

with test_tabs

test "someone who's a meter inside a kitchen with a high sill is overlooked" {
  tab = open_with(facing_kitchen(200, 240))
  expect tab.texts(css(".places span")) == ["overlooks No. 9 · Kitchen"]
  expect tab.texts(css(".offer h3"))[0] == "Raise the sill"
  expect tab.texts(css(".figure"))[0] == "1.40 m"
}

test "the section and the plan show the person where they stand, deep in the room" {
  // The first row that's seen is 2.04 m inside, which is 8.64 m across from the eye and 2.8 m down.
  tab = open_with(facing_kitchen(230, 260, gap: 600))
  expect tab.texts(css(".distance")) == ["9.08 m"]
  expect tab.count(css(".person[transform^='translate(864 ']")) == 1
  expect tab.attribute(css(".current .worst"), "d") == "M-60,-60 L804,-60"
}

test "a plan that was saved before rooms had a depth opens with one of 3 m" {
  plan = facing_kitchen(200, 240)
  earlier = json.encode(plan).replace(`"room_depth":300,`, "")
  expect not earlier.contains("room_depth")

  tab = open_saved(earlier)
  expect tab.texts(css(".places span")) == ["overlooks No. 9 · Kitchen"]
  tab.click("Rules")
  expect tab.value("Room depth") == "3.00"
}

test "the room depth decides the sill, and whether anyone is seen" {
  tab = open_with(facing_kitchen(200, 240))
  set_rule(tab, "Room depth", "0.9")
  expect tab.texts(css(".figure"))[0] == "1.35 m"
  set_rule(tab, "Room depth", "0.6")
  expect tab.is_visible("Nobody is overlooked")
}

test "the report says how deep the rooms were checked" {
  (depth, words) = each(
    (450, "Private rooms are checked to a depth of 4.50 m."),
    (30, "The room depth is 0.30 m, so private rooms are checked only at 0.60 m from the glass."),
  )

  tab = open_with(sites.rooms_to(facing_kitchen(200, 240), depth))
  tab.click("Report")
  expect tab.has_text(css(".report > p"), words)
}
