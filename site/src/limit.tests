// The warning about screens on the plan that are taller than the limit.
import test_tabs { BrowserTab, css, open_tab, wait }
import ./pages { enter, open_with, saved_plan }
import ./rules/sites { fence_site }

with test_tabs

fn set_limit(tab: BrowserTab, limit: Str) {
  tab.click("Rules")
  enter(tab, "Screen height limit", limit)
  tab.click("Views")
}

fn screened_fence() -> BrowserTab {
  tab = open_with(fence_site())
  tab.click("Apply: Screen along the fence")
  tab
}

// The warning's heading and then its screens, which the list and the report have to agree on. The
// report may vouch for the screens only if there's no warning.
fn warning(tab: BrowserTab) -> List<Text> {
  listed = tab.texts(css(".list-panel .over-limit :is(h2, li)"))
  tab.click("Report")
  expect tab.has_text(css(".report"), "No proposed screen is taller") == listed.is_empty()
  expect tab.texts(css(".report .over-limit :is(h3, li)")) == listed
  tab.click("Close")
  listed
}

test "a screen is named once the limit is lowered past it, and still after a reload" {
  tab = screened_fence()
  parts = saved_plan(tab).parts
  set_limit(tab, "1.80")
  for _ in 0..2 {
    expect tab.is_visible("Nobody is overlooked") and tab.count(css(".finding")) == 0
    expect warning(tab) == ["1 screen is over the 1.80 m limit.", "Privacy screen: 2.85 m"]
    expect saved_plan(tab).parts == parts and saved_plan(tab).settings.screen_limit == 180
    tab.reload()
  }
}

test "a screen that's exactly at the limit is within it" {
  tab = screened_fence()
  set_limit(tab, "1.80")
  set_limit(tab, "2.85")
  expect warning(tab).is_empty()
  tab.click("Report")
  expect tab.has_text(css(".report"), "No proposed screen is taller than 2.85 m.")
  tab.click("Close")
  set_limit(tab, "2.84")
  expect warning(tab) == ["1 screen is over the 2.84 m limit.", "Privacy screen: 2.85 m"]
  tab.click("Undo")
  expect warning(tab).is_empty()
}

test "a screen that's raised by hand is named" {
  tab = screened_fence()
  tab.click("Parts")
  tab.click(css("[role=tree] *", text: "Privacy screen"))
  enter(tab, "Height", "3.20")
  tab.click("Views")
  expect warning(tab) == ["1 screen is over the 3.00 m limit.", "Privacy screen: 3.20 m"]
}

test "the example's balcony is named once, and its fences aren't" {
  tab = open_tab("/")
  tab.click("Fix them all")
  wait(1s)
  set_limit(tab, "1.50")
  expect warning(tab) == ["1 screen is over the 1.50 m limit.", "Birch · Balcony: 1.60 m"]
}

test "choosing a screen in the warning selects it" {
  tab = screened_fence()
  set_limit(tab, "1.80")
  tab.click("Privacy screen: 2.85 m")
  expect tab.attribute(css(".part.selected"), "data-part") == "Privacy screen"
  expect tab.value("Height") == "2.85"
}
