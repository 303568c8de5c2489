// Offering and applying fixes.
import json
import test_tabs { css, open_tab, wait }
import ./pages { check_land, drawn, fix_them_all, open_with, saved_plan }
import ./rules/lots { screened_lot }
import ./rules/parts { Peg }
import ./rules/sites { limited, plus, two_houses }

with test_tabs

test "each fix gives its height, and the smallest screen comes first" {
  tab = open_with(limited(plus(two_houses(), sites.fence(450, 180)), 300))
  expect tab.texts(css(".offer h3")) == [
    "Raise the sill",
    "Screen along the fence",
    "Screen beside No. 9 · Patio",
    "Obscure the glass",
  ]
  expect tab.texts(css(".figure")) == ["1.50 m", "2.90 m", "2.70 m", "1.50 m"]
  expect tab.texts(css(".detail")) == [
    "That's 0.60 m higher than now, from the floor of New · Bedroom.",
    "2.90 m high and 2.36 m long. It adds 2.6 m².",
    "2.70 m high and 2.46 m long. It adds 6.6 m².",
    "That's from the floor of New · Bedroom. 0.60 m of clear glass is left.",
  ]
  expect tab.texts(css(".caution"))
    == ["It may be too high for a fire escape.", check_land, "No. 9 would have to agree."]
}

test "a screen that's over the limit is explained, and can't be applied" {
  tab = open_with(two_houses())
  expect tab.texts(css(".offer h3")) == ["Raise the sill", "Obscure the glass"]
  expect tab.is_visible("A screen would have to be 2.70 m high, which is over the 2.40 m limit.")
}

test "a shift says how far and which way" {
  wall = sites.fence(240, 600, from: 10, to: 300)
  tab = open_with(plus(two_houses(), wall))
  expect tab.texts(css(".figure"))[0] == "1.60 m"
  expect tab.is_visible("New · Bedroom moves south along its wall, at the same height.")
  tab.click("Preview: Shift the window")
  expect tab.is_visible(
    "This line is from the window's new place. In winter, it's stopped by Extra."
  )
  expect tab.attribute(css(".former"), "d") == "M-49,60 L-49,-60 L-19,-60 L-19,60 Z"
  tab.click("Apply: Shift the window")
  expect tab.attribute(drawn("New · Bedroom", ".window"), "transform")
    == "translate(-49,220) rotate(-90)"
  expect tab.is_visible("Nobody is overlooked")
}

test "an applied screen is drawn and saved, and can be undone and redone" {
  tab = open_with(limited(two_houses(), 300))
  tab.click("Apply: Screen beside No. 9 · Patio")
  expect tab.is_visible("Closed 1 view. Nobody is overlooked now.")
  expect tab.attribute(drawn("Privacy screen", ".screen"), "d") == "M515,123 L515,-123"
  tab.click("Undo")
  expect tab.is_visible("1 overlooking view") and saved_plan(tab) == limited(two_houses(), 300)
  tab.click("Redo")
  tab.reload()
  expect tab.is_visible("Nobody is overlooked") and tab.is_visible("2.70 m")
}

test "a screen that turns a corner runs right to it, and is sized as it would be built" {
  tab = open_with(sites.corner_site())
  expect tab.is_visible(
    "2.65 m high and 1.43 m long, then 2.65 m high and 2.87 m long. It adds 11.4 m²."
  )
  tab.click("Apply: Screen beside Patio")
  panels = saved_plan(tab).parts
    .values()
    .filter_map(part => if part.shape is :fence(it) { (it.from, it.to) } else { none })
  corner = Peg { x: 450, y: 40 }
  expect panels == [(corner, Peg { x: 593, y: 40 }), (Peg { x: 450, y: 327 }, corner)]
}

test "nobody is seen through the corner of a screen" {
  tab = open_with(sites.corner_site())
  tab.click("Apply: Screen beside Patio")
  inner = open_with(plus(saved_plan(tab), sites.square_patio(610, 90, 100)))
  expect inner.texts(css(".distance")) == [] and inner.is_visible("Nobody is overlooked")
}

test "a fix says which other views it closes" {
  tab = open_with(plus(two_houses(), sites.balcony(), "Balcony"))
  expect tab.is_visible("Above the deck: 1.60 m on the front. It adds 4.8 m².")
  expect tab.texts(css(".bonus"))[0] == "It also closes 1 other view."
  tab.click("Apply: Screen on New · Balcony")
  expect tab.is_visible("Closed 2 views. Nobody is overlooked now.")
}

test "a double click applies one fix" {
  var plan = plus(two_houses(), sites.window(sites.new_home, :east, 280, along: 100), "Study")
  tab = open_with(plan)
  tab.double_click("Apply: Raise the sill")
  expect tab.is_visible("1 overlooking view")
}

test "fixing them all is one step to undo" {
  tab = open_tab("/")
  fix_them_all(tab)
  expect tab.is_visible("Closed 7 views. Nobody is overlooked now.")
  tab.click("Undo")
  expect tab.is_visible("7 overlooking views") and tab.is_disabled("Undo")
}

test "a view that nothing can close says so" {
  var plan = limited(plus(two_houses(), sites.balcony()), 50)
  plan.remove(sites.bedroom)
  tab = open_with(plan)
  expect tab.count(css(".offer")) == 0
  expect tab.is_visible("A screen would have to be 1.60 m high, which is over the 0.50 m limit.")
  fix_them_all(tab)
  expect tab.is_visible("No sill, shift or screen within the limit closes these views.")
  expect tab.is_disabled("Undo")
}

test "a fix in one tab shows in another, whose Undo can't erase it" {
  first = open_tab("/")
  first.click("Apply: Obscure the glass")
  second = open_tab("/")
  fix_them_all(second)
  expect first.is_visible("Nobody is overlooked") and first.is_disabled("Undo")
}

test "a preview draws the fix and the line that sets its height, and changes nothing" {
  plan = limited(two_houses(), 300)
  tab = open_with(plan)
  tab.click("Preview: Screen beside No. 9 · Patio")
  expect tab.attribute(drawn("Privacy screen", ".screen"), "d") == "M515,123 L515,-123"
  expect tab.is_visible("This line sets the height. In winter, it's stopped by Privacy screen.")
  expect tab.attribute(css(".sight-line .reach"), "d") == "M0,-445 L575,-266.1"
  expect tab.is_visible("1 overlooking view") and saved_plan(tab) == plan

  tab.click("Preview: Raise the sill")
  expect tab.count(drawn("Privacy screen")) == 0 and tab.is_visible("sill 1.50 m")
  expect tab.is_visible("This line sets the height. It's stopped by the sill of New · Bedroom.")
  tab.click("Preview: Raise the sill")
  expect tab.is_visible("sill 0.90 m") and tab.is_disabled("Undo")
}

test "the line that sets a screen's height meets it within 5 cm of its top, less the margin" {
  (margin, height) = each((0, "1.80 m"), (10, "1.90 m"))
  tab = open_with(sites.margin_at(sites.past_an_evergreen(), margin))
  tab.click("Preview: Screen beside Patio")
  expect tab.texts(css(".section-drawing .height")) == [height]
  expect tab.is_visible("This line sets the height. In winter, it's stopped by Privacy screen.")
  expect tab.attribute(css(".sight-line circle"), "cy")?.to_float() is some(y)
    and 175.0 < -y <= 180.0
}

test "where no line is found that close to the top, the preview doesn't say that one sets the height" {
  tab = open_with(screened_lot(1566))
  tab.click(css(".findings li:nth-child(2) .finding"))
  tab.click("Preview: Screen along the fence")
  expect tab.texts(css(".previewed .figure")) == ["3.10 m"]
  expect tab.texts(css("figcaption p"))
    == ["This is one of the lines that the fix closes. In winter, it's stopped by Privacy screen."]
}

test "a balcony's screen is measured from its deck in the section" {
  tab = open_with(plus(two_houses(), sites.balcony(), "Balcony"))
  tab.click("Preview: Screen on New · Balcony")
  expect tab.texts(css(".section-drawing .height")) == ["1.60 m"]
  expect tab.is_visible("This line sets the height. It's stopped by the screen of New · Balcony.")
}

test "the fixes that were made are listed, as far as they're still in the plan" {
  tab = open_with(plus(two_houses(), sites.window(sites.new_home, :east, 0), "Kitchen"))
  tab.click("Apply: Raise the sill")
  fix_them_all(tab)
  expect tab.texts(css(".fixes-made .size")) == ["1.65 m", "1.50 m"]
  tab.click("Undo")
  expect tab.texts(css(".fixes-made .size")) == ["1.65 m"]
  tab.click("Undo")
  expect tab.count(css(".fixes-made")) == 0
}

test "fixing them all gives way to an edit that's made meanwhile, or to Escape" {
  tab = open_tab("/")
  tab.click("Fix them all")
  expect tab.is_disabled("Fixing, with 7 to go")
  tab.click("Apply: Obscure the glass")
  wait(1s)
  expect tab.is_visible("The plan changed meanwhile, so nothing was fixed.")
  tab.click("Fix them all")
  tab.press("escape")
  wait(1s)
  expect tab.is_visible("6 overlooking views") and not tab.is_disabled("Fix them all")
}

test "a screen that's applied doesn't take over the selection of a part that was undone" {
  tab = open_with(limited(two_houses(), 300))
  tab.click("Add a tree that loses its leaves")
  tab.press("enter")
  tab.click("Undo")
  tab.click("Apply: Screen beside No. 9 · Patio")
  expect tab.is_visible("Nobody is overlooked") and tab.count(css(".inspector")) == 0
}

test "once the selected part has gone, no later part is selected in its place" {
  plan = limited(two_houses(), 300)
  tab = open_with(plan)
  tab.click("Add a tree that loses its leaves")
  tab.press("enter")
  expect tab.count(css(".inspector")) == 1

  match each(Removal.all) {
    :undo => tab.click("Undo")
    :delete => tab.click("Delete")
    :other_tab => tab.store(:local, "plan", json.encode(plan))
  }

  if each(false, true) {
    tab.store(:local, "plan", json.encode(plus(plan, sites.fence(440, 180))))
  } else {
    tab.click("Apply: Screen beside No. 9 · Patio")
  }

  expect saved_plan(tab).parts.size == 5 and tab.count(css(".inspector")) == 0
}

type Removal = undo | delete | other_tab
