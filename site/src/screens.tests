// The report's table of the screens on the plan.
import test_tabs { BrowserTab, css, open_tab, wait }
import ./pages { open_whole_report }

with test_tabs

fn rows(tab: BrowserTab) -> List<Text> {
  tab.texts(css(".screens tbody td")).chunks(4).map(row => row.join(" | "))
}

const mark = ".plan-figure .screen-mark text"

test "after Fix them all on the example, the report gives each screen's height and length" {
  set_time_limit(120s)
  tab = open_tab("/")
  tab.click("Report")
  expect tab.count(css(".screens")) == 0 and tab.count(css(mark)) == 0
  tab.click("Close")
  tab.click("Fix them all")
  wait(1s)
  tab.reload()
  open_whole_report(tab)
  expect tab.is_visible("Nobody is overlooked.")
  expect rows(tab) == [
    "Privacy screen | S1 | 1.65 m | 1.84 m",
    "Privacy screen | S2 | 1.65 m | 1.21 m",
    "Birch · Balcony, left |  | 1.60 m | 1.50 m",
    "Birch · Balcony, front |  | 1.60 m | 3.00 m",
    "Birch · Balcony, right |  | 1.60 m | 1.50 m",
  ]
  expect tab.texts(css(mark)) == ["S1", "S2"]
}
