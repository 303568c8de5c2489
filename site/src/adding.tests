// Adding parts with the tools.
import test_tabs { BrowserTab, css }
import ./pages { drawn, open_with, point_at, press_at, saved_plan }
import ./rules/site_plan { Plan }
import ./rules/sites { two_houses }

with test_tabs

fn add(tab: BrowserTab, fitted: Plan, tool: Str, x: F64, y: F64) {
  tab.click(tool)
  press_at(tab, fitted, x, y)
  tab.pointer_up()
}

test "a site is drawn from nothing, and its view is found" {
  plan = Plan.empty()
  tab = open_with(plan)
  add(tab, plan, "Add a new home", -350.0, 0.0)
  add(tab, plan, "Add a neighbor's house", 1200.0, 0.0)
  add(tab, plan, "Add a private patio", 700.0, 0.0)
  add(tab, plan, "Add an upstairs window", 20.0, 0.0)
  expect tab.texts(css(".places span")) == ["overlooks Neighbor · Patio"]

  // The eye is at x = -60, and the patio's nearest spot at x = 525 and 2.8 m lower.
  expect tab.texts(css(".distance")) == ["6.49 m"]
}

test "a new patio is a neighbor's if their house is nearest, and else nobody's, and is protected" {
  plan = sites.facing_kitchen(230, 260, gap: 1400)
  (x, owner, name) = each((600.0, none, "Patio"), (800.0, some(sites.neighbor), "No. 9 · Patio"))
  tab = open_with(plan)
  add(tab, plan, "Add a private patio", x, 0.0)
  expect saved_plan(tab).home_of(5) == owner
  expect tab.texts(css(".places span")) == ["overlooks {name}"]
}

test "a saved patio stays a new home's" {
  var plan = two_houses()
  if edit plan.parts[sites.patio].shape is :patio(patio) { patio.home = sites.new_home }
  tab = open_with(plan)
  expect tab.is_visible("Nobody is overlooked") and tab.count(drawn("New · Patio")) > 0
}

test "a fence is drawn by a drag" {
  plan = two_houses()
  tab = open_with(plan)
  tab.click("Add a fence")
  press_at(tab, plan, 300.0, -500.0)
  point_at(tab, plan, 400.0, 500.0)
  tab.pointer_up()
  expect tab.attribute(drawn("Fence", ".fence"), "d") == "M300,-500 L400,500"
  expect tab.value("Height") == "1.80"
}

test "a part is tried under the pointer, and isn't kept if the pointer leaves" {
  plan = two_houses()
  tab = open_with(plan)
  tab.click("Add a balcony")
  point_at(tab, plan, 50.0, -250.0)
  expect tab.is_visible("2 overlooking views")
  tab.hover("Cancel")
  expect tab.is_visible("1 overlooking view") and saved_plan(tab) == plan
}

test "a rule that's entered while a part is being tried doesn't keep that part" {
  plan = two_houses()
  tab = open_with(plan)
  tab.click("Rules")
  tab.click("Add a balcony")
  tab.type("Privacy distance", "9")
  point_at(tab, plan, 50.0, -250.0)
  tab.press("enter")
  expect saved_plan(tab).settings.reach == 900 and saved_plan(tab).parts == plan.parts
}

test "a window with no wall is turned down, and the tool stays in hand" {
  tab = open_with(Plan.empty())
  tab.click("Add a window")
  tab.press("enter")
  expect tab.is_visible("Not added. It needs a wall, so add a house first.")
  expect tab.attribute("Add a window", "aria-pressed") == "true"
}

test "a home is added by the keyboard, and repeated" {
  tab = open_with(Plan.empty())
  tab.click("Add a new home")
  tab.press("enter")
  tab.click("Repeat")
  expect tab.texts(css(".house-name")) == ["Home", "Home 2"]
    and tab.value("Center, east") == "10.00"
}

test "a house at the site's east edge isn't repeated" {
  plan = sites.plus(Plan.empty(), :house(sites.house(19_500)), "Last")
  tab = open_with(plan)
  tab.click(drawn("Last", ".slope"))
  tab.click("Repeat")
  expect tab.is_visible("Not added. There's no room to the east of it.") and saved_plan(tab) == plan
}
