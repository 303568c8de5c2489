// The warning about screens on the plan that are taller than the limit.
import test_tabs { BrowserTab, css, open_tab }
import ./pages {
  agreed_warnings, enter, fix_them_all, listed_warnings, open_with, saved_plan, set_rule,
}
import ./rules/meters { meters }
import ./rules/parts { Balcony, Fence, Mount, Peg, Screens }
import ./rules/site_plan { Plan }
import ./rules/sites { fence_site, limited, new_home, plus, two_houses }

with test_tabs

fn screened_fence() -> BrowserTab {
  tab = open_with(fence_site())
  tab.click("Apply: Screen along the fence")
  tab
}

test "a screen is named once the limit is lowered past it, and still after a reload" {
  tab = screened_fence()
  parts = saved_plan(tab).parts
  set_rule(tab, "Screen height limit", "1.80")
  for _ in 0..2 {
    expect tab.is_visible("Nobody is overlooked") and tab.count(css(".finding")) == 0
    expect agreed_warnings(tab) == ["1 screen is over the 1.80 m limit.", "Privacy screen: 2.85 m"]
    expect saved_plan(tab).parts == parts and saved_plan(tab).settings.screen_limit == 180
    tab.reload()
  }
}

test "a screen that's exactly at the limit is within it" {
  tab = screened_fence()
  set_rule(tab, "Screen height limit", "1.80")
  set_rule(tab, "Screen height limit", "2.85")
  expect agreed_warnings(tab).is_empty()
  tab.click("Report")
  expect tab.has_text(css(".report"), "No proposed screen is taller than 2.85 m.")
  tab.click("Close")
  set_rule(tab, "Screen height limit", "2.84")
  expect agreed_warnings(tab) == ["1 screen is over the 2.84 m limit.", "Privacy screen: 2.85 m"]
  tab.click("Undo")
  expect agreed_warnings(tab).is_empty()
}

test "a screen that's raised by hand is named" {
  tab = screened_fence()
  tab.click("Parts")
  tab.click(css("[role=tree] *", text: "Privacy screen"))
  enter(tab, "Height", "3.20")
  tab.click("Views")
  expect agreed_warnings(tab) == ["1 screen is over the 3.00 m limit.", "Privacy screen: 3.20 m"]
}

test "the example's balcony is named once, and its fences aren't" {
  tab = open_tab("/")
  fix_them_all(tab)
  set_rule(tab, "Screen height limit", "1.50")
  expect agreed_warnings(tab) == [
    "3 screens are over the 1.50 m limit.",
    "Birch · Balcony: 1.60 m",
    "Privacy screen: 1.65 m",
    "Privacy screen: 1.65 m",
  ]
}

test "choosing a screen in the warning selects it" {
  tab = screened_fence()
  set_rule(tab, "Screen height limit", "1.80")
  tab.click("Privacy screen: 2.85 m")
  expect tab.attribute(css(".part.selected"), "data-part") == "Privacy screen"
  expect tab.value("Height") == "2.85"
}

// Heights are drawn around the limit, so that many are exactly at it or just past it.
type Excess = Int where -2 <= it <= 2
type Extra = fence(Excess) | screen(Excess) | balcony(Excess?, Excess?, Excess?)
type Extras = List<Extra> where it.size <= 3
type Limit = Int where 50 <= it <= 598

// Adds the extras west of the new home, where they hide nothing. Returns the plan, and what a
// warning has to say of each one that's too tall.
fn with_extras(limit: Limit, extras: Extras) -> (Plan, List<Text>) {
  var plan = limited(two_houses(), limit), too_tall = List<Text>()
  for i, extra in extras {
    match extra {
      :fence(excess) | :screen(excess) => {
        (from, to) = (Peg { x: -900 - i * 100, y: 0 }, Peg { x: -900 - i * 100, y: 300 })
        is_screen = extra is :screen(_)
        plan = plus(plan, :fence(Fence { from, to, height: limit + excess, is_screen }), "Part {i}")
        if is_screen and excess > 0 { too_tall.push("Part {i}: {meters(limit + excess)}") }
      }
      :balcony(left, front, right) => {
        sides = [left, front, right].map(side => side.map(excess => limit + excess) else 0)
        mount = Mount { house: new_home, wall: :west, along: i * 200, width: 100, floor: 280 }
        screens = Screens { left: sides[0], front: sides[1], right: sides[2] }
        plan = plus(plan, :balcony(Balcony { mount, depth: 100, screens }), "Part {i}")
        if sides.max() is some(tallest) and tallest > limit {
          too_tall.push("New · Part {i}: {meters(tallest)}")
        }
      }
    }
  }

  (plan, too_tall)
}

test "every screen over the limit is named, wherever all seems well" (
  limit: Limit,
  extras: Extras,
) {
  (plan, too_tall) = with_extras(limit, extras)
  over = "over the {meters(limit)} limit."
  heading = "{too_tall.size.with_noun("screen is", "screens are")} {over}"
  expected: List<Text> = if too_tall.is_empty() { [] } else { [heading] + too_tall }

  tab = open_with(plan)
  expect tab.is_visible("1 overlooking view") and listed_warnings(tab) == expected
  tab.click("Apply: Raise the sill")
  expect tab.is_visible("Nobody is overlooked") and listed_warnings(tab) == expected

  // The notice and the section both say that every view is closed, and Rules speaks of the limit.
  tab.click("Rules")
  expect tab.has_text(css(".toast"), "Nobody is overlooked now.")
  expect tab.has_text(css(".section-view figcaption"), "No view is open.")
  for place in [".toast", ".section-view figcaption", ".list-panel"] {
    expect tab.has_text(css(place), heading) == not too_tall.is_empty()
  }

  expect too_tall.all(screen => tab.has_text(css(".toast"), screen))
}

// The report needs Chromium, which is too slow for drawn plans, so it gets one with every kind.
test "the report names each kind of screen, whether or not a view is open" {
  (plan, _) = with_extras(200, [:fence(2), :screen(each(0, 1)), :balcony(1, none, 2)])
  tab = open_with(plan)
  named = agreed_warnings(tab)
  expect named.last() == "New · Part 2: 2.02 m"
  tab.click("Apply: Raise the sill")
  expect tab.is_visible("Nobody is overlooked") and agreed_warnings(tab) == named
}
