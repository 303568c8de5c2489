// The report for the neighbors.
import json
import test_tabs { BrowserTab, becomes_true, css, open_tab, wait }
import ./pages { open_whole_report, open_with }
import ./rules/lots { drawn_lot }
import ./rules/sites { neighbor, plus, two_houses }

with test_tabs

test "the report has a row, a section and the fixes for each view" {
  var plan = plus(two_houses(), sites.tree(:deciduous))
  plan = plus(plan, sites.fence(440, 250))
  tab = open_with(plan)
  open_whole_report(tab)
  expect tab.texts(css(".report tbody td"))
    == ["1", "New · Bedroom", "No. 9 · Patio", "8.01 m", "0% seen", "57% seen"]
  expect tab.count(css(".entry .section-drawing")) == 1
  expect tab.texts(css(".entry strong"))
    == ["Raise the sill: 1.50 m.", "Obscure the glass: 1.50 m."]
  expect tab.texts(css(".entry .muted"))
    .has("A screen would have to be 2.70 m high, which is over the 2.40 m limit.")
}

test "a report with nothing in it says so, and says what wasn't checked" {
  var plan = sites.replacing(two_houses(), neighbor, sites.house(1200, is_new: true))
  plan.settings.protects_new_homes = false
  tab = open_with(plan)
  tab.click("Report")
  expect tab.is_visible("Nobody is overlooked.")
  expect tab.has_text(css(".report > p"), "Views between the new homes weren't checked.")
}

// Either it has an entry for each view and offers Print, or it says that it's unfinished.
fn is_honest(tab: BrowserTab) -> Bool {
  is_whole = tab.count(css(".entry")) == tab.count(css(".finding"))
  tab.is_visible("Print") == is_whole and tab.is_visible(css(".unfinished")) != is_whole
}

// Lets it finish, and checks it on the way. The page has to get a turn before each entry.
fn watch_it_fill(tab: BrowserTab) {
  for entries in 0..tab.count(css(".finding")) {
    expect tab.count(css(".entry")) == entries and is_honest(tab)
    expect becomes_true(1s, () => tab.count(css(".entry")) > entries)
  }

  expect tab.is_visible("Print") and is_honest(tab)
}

test "on any site, the report opens before its fixes are worked out, and then fills in" {
  set_time_limit(120s)
  tab = open_with(drawn_lot(each(0..8)))
  tab.click("Report")
  watch_it_fill(tab)
}

test "a report that's closed unfinished starts again" {
  tab = open_tab("/")
  tab.click("Report")
  expect becomes_true(1s, () => tab.count(css(".entry")) == 2)
  expect tab.texts(css(".unfinished")) == ["This report is unfinished. It has 2 of 7 views so far."]
  tab.click("Close")
  wait(1s)
  tab.click("Report")
  watch_it_fill(tab)
}

test "a report starts again if another tab changes the plan, and keeps nothing of the old one" {
  set_time_limit(120s)
  tab = open_tab("/")
  tab.click("Report")
  entries = each(3, 7)
  expect becomes_true(1s, () => tab.count(css(".entry")) == entries)
  tab.store(:local, "plan", json.encode(two_houses()))
  watch_it_fill(tab)
  expect tab.texts(css(".entry :is(h3, strong)"))
    == ["1. New · Bedroom → No. 9 · Patio", "Raise the sill: 1.50 m.", "Obscure the glass: 1.50 m."]
}
