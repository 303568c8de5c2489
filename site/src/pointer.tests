// Dragging parts, and moving about the plan.
import json
import test_tabs { css, open_tab }
import ./pages { drawn, open_with, pixel_of, point_at, press_at, saved_plan }
import ./rules/sites { plus, two_houses }

with test_tabs

test "views follow a dragged patio, and the whole drag is one step to undo" {
  plan = two_houses()
  tab = open_with(plan)
  press_at(tab, plan, 700.0, 0.0)
  point_at(tab, plan, 600.0, 0.0)
  point_at(tab, plan, 500.0, 0.0)

  // The nearest spot is now 4 m across and 2.8 m down.
  expect tab.texts(css(".distance")) == ["4.88 m"] and saved_plan(tab) == plan
  tab.pointer_up()
  expect tab.value("Center, east") == "4.90" and saved_plan(tab) != plan
  tab.click("Undo")
  expect saved_plan(tab) == plan and tab.is_disabled("Undo")
}

test "a click selects a part without moving it, and a click on the ground lets it go" {
  plan = two_houses()
  tab = open_with(plan)
  tab.click(drawn("New · Bedroom", ".outline"))
  expect tab.value("Name") == "Bedroom" and tab.is_disabled("Undo")
  press_at(tab, plan, 300.0, 600.0)
  tab.pointer_up()
  expect tab.is_visible("Ways to close this view")
}

test "a corner handle resizes a house, which stops short of losing its window" {
  plan = two_houses()
  tab = open_with(plan)
  tab.click(drawn("New", ".roof"))
  press_at(tab, plan, 0.0, 400.0)
  point_at(tab, plan, 100.0, 200.0)
  point_at(tab, plan, 100.0, -100.0)
  tab.pointer_up()
  expect (tab.value("Width"), tab.value("Depth")) == ("7.00", "6.00")
}

test "a second finger puts back what the first was dragging" {
  plan = two_houses()
  tab = open_with(plan)
  (x, y) = pixel_of(tab, plan, 700.0, 0.0)
  tab.finger_down(css("#plan"), x, y)
  tab.finger_move(css("#plan"), x - 40.0, y)
  expect tab.texts(css(".distance")) != ["6.62 m"]
  tab.finger_down(css("#plan"), x, y + 80.0, finger: 2)
  tab.finger_up()
  tab.finger_up(finger: 2)
  expect tab.texts(css(".distance")) == ["6.62 m"] and saved_plan(tab) == plan
}

test "a drop doesn't erase what another tab saved during the drag" {
  plan = two_houses()
  tab = open_with(plan)
  press_at(tab, plan, 700.0, 0.0)
  point_at(tab, plan, 500.0, 0.0)
  tab.store(:local, "plan", json.encode(plus(plan, sites.fence(240, 180))))
  tab.pointer_up()
  expect saved_plan(tab).parts.size == 5
}

test "dragging the ground pans, and the scale bar is true at any zoom" {
  plan = two_houses()
  tab = open_with(plan)
  before = tab.bounding_box(drawn("New", ".roof"))
  tab.point_at(css("#plan"), 200.0, 20.0)
  tab.pointer_down()
  tab.point_at(css("#plan"), 260.0, 20.0)
  tab.pointer_up()
  expect tab.bounding_box(drawn("New", ".roof")).x.is_near(before.x + 60.0, 0.5)

  tab.click("Zoom out")
  expect tab.texts(css(".bar")) == ["5 m"]
  six_meters = tab.bounding_box(drawn("New", ".roof")).width
  expect six_meters.is_near(before.width / 2.0, 0.5)
  expect tab.bounding_box(css(".bar")).width.is_near(six_meters * 5.0 / 6.0, 0.5)
}

test "Show all and the 0 key each bring back the whole plan" {
  tab = open_with(two_houses())
  drawing = css(".plan .stage > svg:first-child")
  whole = tab.attribute(drawing, "viewBox")
  tab.click("Zoom in")
  expect tab.attribute(drawing, "viewBox") != whole
  if each(true, false) { tab.click("Show all") } else { tab.press("0") }
  expect tab.attribute(drawing, "viewBox") == whole
}

test "a number on the plan chooses its view" {
  tab = open_tab("/")
  tab.click(css(".sight-badge", text: "2"))
  expect tab.is_visible("Birch · Balcony → No. 16 · Patio")
}
