// Starting again, and opening and downloading plans.
import json
import test_tabs { BrowserTab, css, open_blank_tab, open_tab }
import ./pages { open_with, saved_plan }
import ./rules/site_plan { Plan }
import ./rules/sites { plus, two_houses }

with test_tabs

fn open_file(tab: BrowserTab, text: Str) {
  tab.add_file("site.json", "application/json", text.bytes)
  tab.type(css("input[type=file]"), "site.json")
}

test "a downloaded plan opens again" {
  tab = open_with(two_houses())
  tab.click("Download the plan")
  [file] = tab.downloads() else panic("there should be one download")
  expect file.name == "Untitled site.json"

  other = open_tab("/", browser: "another")
  open_file(other, file.text())
  expect saved_plan(other) == two_houses() and other.texts(css(".distance")) == ["6.62 m"]
}

test "a file that isn't a plan, or that couldn't be built, changes nothing" {
  homeless = json.encode(plus(two_houses(), sites.window(9, :east, 0)))
  tab = open_tab("/")
  open_file(tab, each("", "\{}", "not a plan", homeless))
  expect tab.is_visible("That file isn't a plan from this page, so nothing was changed.")
  expect tab.is_visible("Orchard Lane") and tab.is_disabled("Undo")
}

test "someone's own plan is replaced only if they agree" {
  tab = open_with(two_houses())
  tab.click("New site")
  tab.click("Empty site")
  tab.click("Cancel")
  expect saved_plan(tab) == two_houses()
  tab.click("New site")
  tab.click("Empty site")
  tab.click("Replace")
  expect saved_plan(tab) == Plan.empty() and tab.is_visible("Laying out a site")
}

test "a saved plan that can't be read is reported" {
  tab = open_blank_tab()
  tab.store(:local, "plan", "\{")
  tab.visit("/")
  expect tab.is_visible(
    "The plan that this browser saved couldn't be read, so this is the example."
  )
}
