// What the page does at some of the limits that README.md gives. If one of these is ever lifted,
// change README.md along with its test.
import test_tabs { css }
import ./pages {
  check_land, fix_them_all, inspect, offers, open_whole_report, open_with, saved_plan, set_rule,
}
import ./rules/parts { Footprint, Patio, Peg }
import ./rules/site_plan { Plan }
import ./rules/sites {
  altering, bedroom, face_to_face, fence, house, neighbor, new_home, plus, window,
}

with test_tabs

fn home_alone(depth: Int = 600) -> Plan {
  plus(Plan.empty(), :house(house(-300, depth: depth)), "Home")
}

test "a fence names a neighbor if it's 1 m from their window, and not if it's nearer" {
  (x, caution, built) = each(
    (300, "No. 9 would have to agree.", "Screen outside Home · Bedroom"),
    (350, check_land, "Screen along the fence"),
  )

  tab = open_with(plus(face_to_face(), fence(x, 120, from: -600, to: 600)))
  size = "1.65 m high and 1.70 m long. It adds 0.8 m²."
  expect offers(tab, also: ".detail, .caution")
    .has("Screen along the fence | 1.65 m | {size} | {caution}")
  fix_them_all(tab)
  expect tab.texts(css(".fixes-made li strong")) == [built]
}

test "a raised patio's own floor hides none of it" {
  footprint = Footprint { center: Peg { x: 500, y: 0 }, width: 600, depth: 600 }
  plan = plus(home_alone(), window(new_home, :east, 0, along: 240), "Bedroom")
  tab = open_with(plus(plan, :patio(Patio { footprint, floor: 280 }), "Terrace"))
  expect tab.texts(css(".distance")) == ["3.34 m"]
  expect tab.texts(css(".share")) == ["In summer: 100% seen", "In winter: 100% seen"]
  detail = "That's from the floor of Home · Bedroom. No clear glass is left."
  expect offers(tab, also: ".detail") == ["Obscure the glass | 2.10 m | {detail}"]
  expect tab.is_visible("A screen would have to be 2.85 m high, which is over the 2.40 m limit.")
}

test "Fix them all keeps a screen that its next fix makes needless" {
  set_time_limit(120s)
  tab = open_with(plus(face_to_face(), window(neighbor, :west, 280, along: 240), "Bedroom"))
  fix_them_all(tab)
  expect tab.texts(css(".fixes-made li :is(strong, .size)"))
    == ["Screen outside Home · Bedroom", "1.65 m", "Obscure the glass", "2.00 m"]
  open_whole_report(tab)
  expect tab.texts(css(".schedule tbody td"))
    == ["Home · Bedroom", "0.90 m", "2.10 m", "2.00 m", "No"]
  expect tab.texts(css(".screens tbody td")) == ["Privacy screen", "S1", "1.65 m", "1.70 m"]
}

test "a wing overlooks its own house's patio, unless the new homes aren't protected" {
  wing = 2
  var plan =
    plus(home_alone(depth: 1000), :house(house(200, y: -300, width: 400, depth: 400)), "Wing")
  plan = plus(plan, window(wing, :south, 0, along: 140), "Study")
  footprint = Footprint { center: Peg { x: 300, y: 300 }, width: 300, depth: 300 }
  tab = open_with(plus(plan, :patio(Patio { footprint, home: new_home }), "Patio"))
  expect tab.texts(css(".finding :is(.places > *, .distance)"))
    == ["Wing · Study", "overlooks Home · Patio", "3.35 m"]
  expect offers(tab, also: ".detail, .caution")
    .has("Screen beside Home · Patio | 1.65 m | 1.65 m high and 2.85 m long. It adds 4.7 m².")
  tab.click("Rules")
  tab.click("Protect the new homes from each other")
  tab.click("Views")
  expect tab.is_visible("Nobody is overlooked")
}

test "nobody looks out of a window whose top is under the eye height" {
  tab = open_with(altering(face_to_face(), bedroom, it => it.head = 150))
  expect tab.is_visible("Nobody is overlooked")
  set_rule(tab, "Eye height", "1.20")
  expect tab.texts(css(".distance")) == ["5.20 m"]
  expect tab.texts(css(".share")) == ["In summer: 100% seen", "In winter: 100% seen"]
  expect offers(tab) == [
    "Raise the sill | 1.20 m",
    "Screen outside Home · Bedroom | 1.20 m",
    "Screen outside No. 9 · Kitchen | 1.20 m",
    "Obscure the glass | 1.20 m",
  ]
}

test "Repeat puts a copy across a fence, with no warning" {
  tab = inspect(plus(home_alone(), fence(500, 180, from: -600, to: 600)), ["Home"])
  tab.click("Repeat")
  expect saved_plan(tab).name_of(3) == "Home 2" and saved_plan(tab).house(3) == house(600)
  tab.click("Views")
  expect tab.count(css(".plan-warning, .toast")) == 0
}
