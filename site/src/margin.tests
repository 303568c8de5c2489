// The safety margin.
import json
import test_tabs { css, open_tab }
import ./pages {
  check_land, enter, fix_them_all, offers, open_whole_report, open_with, saved_plan, set_rule,
}
import ./rules/parts { Balcony, Mount, Screens }
import ./rules/sites {
  altering, bedroom, face_to_face, fence, limited, margin_at, new_home, obscured, plus, replacing,
}

with test_tabs

test "the margin starts at 0, in the example and in an earlier plan" {
  tab = open_tab("/")
  tab.click("Rules")
  expect tab.value("Safety margin") == "0.00"

  earlier = json.encode(face_to_face()).replace(`"safety_margin":0,`, "")
  expect not earlier.contains("margin")
  tab.store(:local, "plan", earlier)
  tab.reload()
  tab.click("Rules")
  expect tab.is_visible("Untitled site") and tab.value("Safety margin") == "0.00"
}

test "the margin is saved, and is one step to undo" {
  tab = open_with(face_to_face())
  tab.click("Rules")
  enter(tab, "Safety margin", "0.07")
  expect saved_plan(tab) == margin_at(face_to_face(), 7)
  tab.click("Undo")
  expect tab.value("Safety margin") == "0.00" and tab.is_disabled("Undo")
  tab.click("Redo")
  tab.reload()
  tab.click("Rules")
  expect tab.value("Safety margin") == "0.07"
}

test "a margin that's out of range, or isn't in whole centimeters, is turned down" {
  range = "Not changed. Safety margin has to be from 0.00 m to 0.30 m."
  (typed, notice) =
    each(("0.31", range), ("-0.01", range), ("0.105", "Safety margin: This isn't valid."))
  tab = open_with(margin_at(face_to_face(), 30))
  tab.click("Rules")
  enter(tab, "Safety margin", typed)
  tab.press("tab")
  expect saved_plan(tab) == margin_at(face_to_face(), 30) and tab.value("Safety margin") == "0.30"
  expect tab.has_text(css("body"), notice)
}

test "the view stays as it is, and each offer is higher and says by how much" {
  tab = open_with(face_to_face())
  expect tab.texts(css(".figure")) == ["1.65 m", "1.65 m", "1.65 m", "1.65 m"]
  expect not tab.has_text(css(".fix-panel"), "margin")
  set_rule(tab, "Safety margin", "0.10")
  expect tab.texts(css(".distance")) == ["5.20 m"]
  expect tab.texts(css(".share")) == ["In summer: 100% seen", "In winter: 100% seen"]
  screen = "1.75 m | 1.75 m high and 1.70 m long. It adds 3.0 m²."
  expected: List<Text> = [
    "Raise the sill | 1.75 m | That's 0.85 m higher than now, from the floor of Home · Bedroom.",
    "Screen outside Home · Bedroom | {screen}",
    "Screen outside No. 9 · Kitchen | {screen}",
    "Obscure the glass | 1.75 m | That's from the floor of Home · Bedroom. 0.35 m of clear glass is left.",
  ]
  expect offers(tab, also: ".detail") == expected.map(it => "{it} That includes a 0.10 m margin.")
}

test "a sill that stops under the window's top says how much margin it has" {
  tab = open_with(margin_at(face_to_face(), 30))
  expect tab.texts(css(".figure")) == ["1.80 m", "1.95 m", "1.95 m", "1.95 m"]
  expect offers(tab, also: ".detail")[0].ends_with("That includes a 0.15 m margin.")
  expect offers(tab, also: ".detail")[1..].all(it => it.ends_with("That includes a 0.30 m margin."))
}

test "glass stops at the window's top, and says nothing of a margin if none fits" {
  (head, figure, margin) =
    each((210, "2.10 m", " That includes a 0.10 m margin."), (198, "1.98 m", ""))
  tab = open_with(margin_at(altering(face_to_face(0, 280), bedroom, it => it.head = head), 15))
  detail = "That's from the floor of Home · Bedroom. No clear glass is left.{margin}"
  expect offers(tab, also: ".detail") == ["Obscure the glass | {figure} | {detail}"]
}

test "a screen is built with its margin, and gets nothing added once it's lowered by that" {
  set_time_limit(120s)
  tab = open_with(margin_at(plus(face_to_face(), fence(80, 90)), 7))
  detail = "1.72 m high and 1.70 m long. It adds 1.4 m². That includes a 0.07 m margin."
  expect offers(tab, also: ".detail").has("Screen along the fence | 1.72 m | {detail}")
  fix_them_all(tab)
  expect tab.texts(css(".fixes-made p")) == ["{detail} {check_land}"]

  expect saved_plan(tab).parts[6].shape.screen_height() == 172
  for (height, views) in [("1.65", 0), ("1.64", 1)] {
    tab.click("Parts")
    tab.click(css("[role=tree] *", text: "Privacy screen"))
    enter(tab, "Height", height)
    tab.reload()
    expect tab.count(css(".finding")) == views and offers(tab).is_empty() == (views == 0)
  }
}

test "a balcony gets the margin on just the side that's screened" {
  mount = Mount { house: new_home, wall: :east, along: 150, width: 300, floor: 280 }
  tab = open_with(replacing(face_to_face(), bedroom, :balcony(Balcony { mount, depth: 150 })))
  expect tab.has_text(css(".offers"), "Above the deck: 1.45 m on the front.")
  set_rule(tab, "Safety margin", "0.15")
  detail = "Above the deck: 1.60 m on the front. It adds 4.8 m². That includes a 0.15 m margin."
  expect offers(tab, also: ".detail").has("Screen on Home · Bedroom | 1.60 m | {detail}")
  tab.click("Apply: Screen on Home · Bedroom")
  expect saved_plan(tab).shape(bedroom)
    == :balcony(Balcony { mount, depth: 150, screens: Screens { front: 160 } })
}

test "a shift gets no margin" {
  tab = open_with(margin_at(plus(face_to_face(), fence(60, 180, from: -300, to: -70)), 20))
  expect offers(tab, also: ".detail")[0]
    == "Shift the window | 1.50 m | Home · Bedroom moves north along its wall, at the same height."
}

test "panels that differ in their margins are told apart" {
  (limit, margins) = each(
    (300, "a 0.10 m margin"),
    (294, "a 0.04 m margin on panel 1 and a 0.10 m margin on panel 2"),
    (290, "a 0.10 m margin on panel 2"),
  )

  tab = open_with(limited(margin_at(sites.staggered_fences(), 10), limit))
  expect offers(tab, also: ".detail")[1].ends_with(" That includes {margins}.")
}

test "a balcony's sides that differ in their margins are told apart" {
  var plan = replacing(sites.two_houses(), bedroom, sites.balcony())
  plan = replacing(plan, sites.patio, sites.square_patio(300, 450, 200))
  tab = open_with(limited(margin_at(plan, 20), 165))
  expect tab.texts(css(".offer .detail")) == [
    "Above the deck: 1.65 m on the left, 1.60 m on the front. It adds 7.3 m². "
      + "That includes a 0.15 m margin on the left and a 0.20 m margin on the front.",
  ]
}

test "Preview and Apply use the height that's shown, even as the margin's field is left" {
  tab = open_with(margin_at(face_to_face(280), 10))
  tab.click("Preview: Obscure the glass")
  expect tab.is_visible("to 1.45 m")
  tab.click("Rules")
  tab.type("Safety margin", "0.20")
  tab.click("Apply: Obscure the glass")
  tab.click("Views")
  expect saved_plan(tab) == margin_at(obscured(face_to_face(280), bedroom, 155), 20)
  expect tab.texts(css(".fixes-made .size")) == ["1.55 m"]
  expect tab.has_text(css(".fixes-made"), "That includes a 0.20 m margin.")
}

test "the report states the margin if there is one, and so does each of its fixes" {
  set_time_limit(120s)
  tab = open_with(face_to_face(280))
  open_whole_report(tab)
  expect not tab.has_text(css(".report"), "margin")
  tab.click("Close")
  set_rule(tab, "Safety margin", "0.10")
  open_whole_report(tab)
  expect tab.has_text(css(".report > p"), "The safety margin is 0.10 m.")
  expect tab.texts(css(".entry strong"))
    == ["Raise the sill: 1.45 m.", "Obscure the glass: 1.45 m."]
  expect tab.texts(css(".entry li:not(.muted)"))
    .all(it => it.contains("That includes a 0.10 m margin."))

  // A limit of 2.65 m would allow the screen, so that's still the height that's given.
  expect tab.texts(css(".entry .muted"))
    .has("A screen would have to be 2.65 m high, which is over the 2.40 m limit.")
}

test "a fix that's been made stays as it is when the margin changes" {
  set_time_limit(120s)
  tab = open_with(margin_at(face_to_face(280), 10))
  fix_them_all(tab)
  expect tab.texts(css(".fixes-made :is(strong, .size)")) == ["Obscure the glass", "1.45 m"]
  expect tab.has_text(css(".fixes-made"), "That includes a 0.10 m margin.")
  set_rule(tab, "Safety margin", "0.20")
  tab.reload()
  tab.click("Rules")
  expect tab.value("Safety margin") == "0.20"
  open_whole_report(tab)
  expect tab.has_text(css(".report > p"), "The safety margin is 0.20 m.")
  expect tab.texts(css(".schedule tbody td"))
    == ["Home · Bedroom", "0.90 m", "2.10 m", "1.45 m", "No"]
}
