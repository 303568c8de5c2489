// The report for the neighbors.
import json
import test_tabs { BrowserTab, becomes_true, css, open_tab, wait }
import ./pages { fix_them_all, open_whole_report, open_with }
import ./rules/lots { drawn_lot }
import ./rules/parts { Part }
import ./rules/site_plan { Plan }
import ./rules/sites { bedroom, face_to_face, marked, obscured, plus, two_houses }

with test_tabs

test "the report has a row, a section and the fixes for each view" {
  var plan = plus(two_houses(), sites.tree(:deciduous))
  plan = plus(plan, sites.fence(440, 250))
  tab = open_with(plan)
  open_whole_report(tab)
  expect tab.texts(css("[aria-label='Overlooking views'] tbody td"))
    == ["1", "New · Bedroom", "No. 9 · Patio", "8.01 m", "0% seen", "57% seen"]
  expect tab.count(css(".entry .section-drawing")) == 1
  expect tab.texts(css(".entry strong"))
    == ["Raise the sill: 1.50 m.", "Obscure the glass: 1.50 m."]
  expect tab.texts(css(".entry .muted"))
    .has("A screen would have to be 2.70 m high, which is over the 2.40 m limit.")
}

test "a report with nothing in it says so, and says what wasn't checked" {
  var plan = sites.both_new(two_houses())
  plan.settings.protects_new_homes = false
  tab = open_with(plan)
  tab.click("Report")
  expect tab.is_visible("Nobody is overlooked.")
  expect tab.has_text(css(".report > p"), "Views between the new homes weren't checked.")
}

fn schedule(tab: BrowserTab) -> List<Text> { tab.texts(css(".schedule tbody td")) }

test "once nobody is overlooked, the report has the table of windows and none of views" {
  tab = open_with(face_to_face(280))
  fix_them_all(tab)
  tab.reload()
  open_whole_report(tab)
  expect tab.is_visible("Nobody is overlooked.") and tab.count(css(".report table")) == 1
  expect schedule(tab) == ["Home · Bedroom", "0.90 m", "2.10 m", "1.35 m", "No"]
  expect tab.has_text(css(".report > p"), "The escape sill height is 1.10 m.")
}

test "the table has each new home's windows together, and those obscured just to the sill are clear" {
  var plan = sites.escape_sill_at(sites.both_new(marked(face_to_face(), bedroom)), 95)
  plan = obscured(plus(plan, sites.window(sites.new_home, :west, 280), "Study"), bedroom, 90)
  tab = open_with(obscured(plan, sites.kitchen, 91))
  tab.click("Report")
  expect schedule(tab).chunks(5).map(row => row.join(" | ")) == [
    "Home · Bedroom | 0.90 m | 2.10 m | Clear | Yes",
    "Home · Study | 0.90 m | 2.10 m | Clear | No",
    "No. 9 · Kitchen | 0.90 m | 2.10 m | 0.91 m | No",
  ]
  expect tab.has_text(css(".report > p"), "The escape sill height is 0.95 m.")
}

test "the table has every window, even those that are out of sight" {
  var plan = Plan.empty()
  for i in 0..20 {
    home =
      plan.add(Part { name: "Home {i}", shape: :house(sites.house(i * 1900 - 19_000, depth: 800)) })
    for along in [0, 150, 300, 450, 600] {
      plan = plus(plan, sites.window(home, :east, 0, along: along))
    }
  }

  tab = open_with(plan)
  open_whole_report(tab)
  expect schedule(tab).size == 100 * 5
}

// Either it has an entry for each view and offers Print, or it says that it's unfinished.
fn is_honest(tab: BrowserTab) -> Bool {
  is_whole = tab.count(css(".entry")) == tab.count(css(".finding"))
  tab.is_visible("Print") == is_whole and tab.is_visible(css(".unfinished")) != is_whole
}

// Lets it finish, and checks it on the way. The page has to get a turn before each entry.
fn watch_it_fill(tab: BrowserTab) {
  for entries in 0..tab.count(css(".finding")) {
    expect tab.count(css(".entry")) == entries and is_honest(tab)
    expect becomes_true(1s, () => tab.count(css(".entry")) > entries)
  }

  expect tab.is_visible("Print") and is_honest(tab)
}

test "on any site, the report opens before its fixes are worked out, and then fills in" {
  set_time_limit(120s)
  tab = open_with(drawn_lot(each(0..8)))
  tab.click("Report")
  watch_it_fill(tab)
}

test "a report that's closed unfinished starts again" {
  tab = open_tab("/")
  tab.click("Report")
  expect becomes_true(1s, () => tab.count(css(".entry")) == 2)
  expect tab.texts(css(".unfinished")) == ["This report is unfinished. It has 2 of 7 views so far."]
  tab.click("Close")
  wait(1s)
  tab.click("Report")
  watch_it_fill(tab)
}

test "a report starts again if another tab changes the plan, and keeps nothing of the old one" {
  set_time_limit(120s)
  tab = open_tab("/")
  tab.click("Report")
  entries = each(3, 7)
  expect becomes_true(1s, () => tab.count(css(".entry")) == entries)
  tab.store(:local, "plan", json.encode(two_houses()))
  watch_it_fill(tab)
  expect tab.texts(css(".entry :is(h3, strong)"))
    == ["1. New · Bedroom → No. 9 · Patio", "Raise the sill: 1.50 m.", "Obscure the glass: 1.50 m."]
}
