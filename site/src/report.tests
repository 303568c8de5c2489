// The report for the neighbors.
import test_tabs { css }
import ./pages { open_with }
import ./rules/sites { neighbor, plus, two_houses }

with test_tabs

test "the report has a row, a section and the fixes for each view" {
  var plan = plus(two_houses(), sites.tree(:deciduous))
  plan = plus(plan, sites.fence(440, 250))
  tab = open_with(plan)
  tab.click("Report")
  expect tab.texts(css(".report tbody td"))
    == ["1", "New · Bedroom", "No. 9 · Patio", "8.01 m", "0% seen", "57% seen"]
  expect tab.count(css(".entry .section-drawing")) == 1
  expect tab.texts(css(".entry strong")) == ["Raise the sill: 1.50 m."]
  expect tab.texts(css(".entry .muted"))
    .has("A screen would have to be 2.70 m high, which is over the 2.40 m limit.")
}

test "a report with nothing in it says so, and says what wasn't checked" {
  var plan = sites.replacing(two_houses(), neighbor, sites.house(1200, is_new: true))
  plan.settings.protects_new_homes = false
  tab = open_with(plan)
  tab.click("Report")
  expect tab.is_visible("Nobody is overlooked.")
  expect tab.has_text(css(".report > p"), "Views between the new homes weren't checked.")
}
