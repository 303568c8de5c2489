// The rules that the designer enters.
import test_tabs { BrowserTab, css, wait }
import ./pages { enter, open_with, saved_plan }
import ./rules/example { example }
import ./rules/site_plan { Plan }
import ./rules/sites { two_houses }

with test_tabs

fn open_rules(plan: Plan) -> BrowserTab {
  tab = open_with(plan)
  tab.click("Rules")
  tab
}

test "a screen is offered as soon as the limit allows it" {
  tab = open_rules(two_houses())
  enter(tab, "Screen height limit", "2.69")
  expect tab.texts(css(".figure")) == ["1.50 m", "1.50 m"]
  enter(tab, "Screen height limit", "2.7")
  expect tab.texts(css(".figure")) == ["1.50 m", "2.70 m", "1.50 m"]
}

test "lowering the limit takes a previewed screen away" {
  tab = open_rules(two_houses())
  enter(tab, "Screen height limit", "3")
  tab.click("Preview: Screen beside No. 9 · Patio")
  expect tab.count(css(".plan path.screen")) == 1
  enter(tab, "Screen height limit", "2")
  expect tab.count(css(".plan path.screen")) == 0
}

test "a screen isn't applied by the click that leaves a lower limit" {
  tab = open_rules(two_houses())
  enter(tab, "Screen height limit", "3")
  tab.type("Screen height limit", "2")
  tab.click("Apply: Screen beside No. 9 · Patio")
  expect saved_plan(tab).settings.screen_limit == 200 and saved_plan(tab).parts.size == 4
}

test "the privacy distance decides whether a view counts" {
  tab = open_rules(two_houses())
  enter(tab, "Privacy distance", "6.62")
  expect tab.is_visible("Ways to close this view")
  enter(tab, "Privacy distance", "6.61")
  expect not tab.is_visible("Ways to close this view")
}

test "a taller person, or one who's nearer the glass, needs a higher sill" {
  tab = open_rules(two_houses())
  enter(tab, "Eye height", "1.85")
  expect tab.texts(css(".figure")) == ["1.70 m", "1.70 m"]

  // The flattest line now drops 2.8 m in 8.6 m, which is 6.5 cm before the glass.
  enter(tab, "Distance from the glass", "0.2")
  expect tab.texts(css(".figure")) == ["1.80 m", "1.80 m"]
}

test "the new homes can be left out" {
  tab = open_rules(sites.both_new(two_houses()))
  expect tab.is_visible("Ways to close this view")
  tab.click("Protect the new homes from each other")
  expect not tab.is_visible("Ways to close this view")
}

test "each end of a rule's range is accepted, and what's past it is turned down" {
  rule = each(Rule.limit, Rule.escape, Rule.margin, Rule.reach, Rule.eye, Rule.glass, Rule.room)
  tab = open_rules(two_houses())
  for end in [rule.least, rule.most] {
    enter(tab, rule.label, end)
    expect tab.value(rule.label) == end
  }

  enter(tab, rule.label, "31")
  expect tab.is_visible("Not changed. {rule.label} has to be from {rule.least} m to {rule.most} m.")
  expect tab.value(rule.label) == rule.most
}

table Rule | label: Str                | least: Str | most: Str {
  limit    | "Screen height limit"     | "0.50"     | "6.00"
  escape   | "Escape sill height"      | "0.50"     | "1.50"
  margin   | "Safety margin"           | "0.00"     | "0.30"
  reach    | "Privacy distance"        | "3.00"     | "30.00"
  eye      | "Eye height"              | "1.20"     | "2.00"
  glass    | "Distance from the glass" | "0.10"     | "1.50"
  room     | "Room depth"              | "0.10"     | "6.00"
}

test "a blank limit or a blank name changes nothing" {
  tab = open_rules(two_houses())
  enter(tab, "Screen height limit", "")
  enter(tab, "Site name", "  ")
  expect saved_plan(tab) == two_houses()
  expect tab.value("Screen height limit") == "2.40" and tab.value("Site name") == "Untitled site"
}

test "the caution about a fire escape goes by the escape sill height" {
  tab = open_rules(sites.face_to_face(280))
  expect tab.value("Escape sill height") == "1.10"
  enter(tab, "Escape sill height", "1.34")
  expect tab.texts(css(".caution")) == ["It may be too high for a fire escape."]
  enter(tab, "Escape sill height", "1.35")
  expect tab.count(css(".caution")) == 0
}

test "the warnings are above the fields, and in sight even if the list of views was scrolled" {
  tab = open_with(sites.escape_sill_at(example(), 80))
  tab.resize(1280, 720)
  tab.scroll_by(css(".list-body"), 0.0, 400.0)
  wait(1s)
  expect tab.bounding_box(css(".plan-warning")).y < 0.0
  tab.click("Rules")
  (panel, warning) = (tab.bounding_box(css(".list-body")), tab.bounding_box(css(".plan-warning")))
  expect panel.y <= warning.y and warning.y + warning.height <= panel.y + panel.height
  expect warning.y + warning.height <= tab.bounding_box(css(".settings")).y
}
