// Helpers for the tests that open the page.
import json
import test_tabs { BrowserTab, becomes_true, css, open_blank_tab, wait }
import ./rules/camera { Camera }
import ./rules/site_plan { Plan }

pub const no_shift = "No shift to a usable place closes it without opening another view."
pub const check_land = "Check whose land this is on."

pub fn open_with(plan: Plan) -> BrowserTab { open_saved(json.encode(plan)) }

pub fn open_saved(text: Str) -> BrowserTab {
  tab = open_blank_tab()
  tab.store(:local, "plan", text)
  tab.visit("/")
  tab
}

// Opens the page, and picks each of the names in turn from the tree of parts.
pub fn inspect(plan: Plan, names: [Str]) -> BrowserTab {
  tab = open_with(plan)
  tab.click("Parts")
  for name in names { tab.click(css("[role=tree] *", text: name)) }
  tab
}

// Something in the drawing of the part that has this full name.
pub fn drawn(name: Str, inner: Str = "") -> Text { css("[data-part='{name}'] {inner}") }

pub fn saved_plan(tab: BrowserTab) -> Plan {
  json.try_decode<Plan>(tab.stored(:local, "plan") else "") else panic("no plan is saved")
}

pub fn open_whole_report(tab: BrowserTab) {
  tab.click("Report")
  expect becomes_true(1s, () => tab.is_visible("Print"))
}

pub fn enter(tab: BrowserTab, label: Str, text: Str) {
  tab.type(label, text)
  tab.press("enter")
}

// It ends on the list of views.
pub fn set_rule(tab: BrowserTab, label: Str, text: Str) {
  tab.click("Rules")
  enter(tab, label, text)
  tab.click("Views")
}

pub fn fix_them_all(tab: BrowserTab) {
  tab.click("Fix them all")
  wait(1s)
}

// A line for each offer, with its title, its figure and any parts of it that `also` selects.
pub fn offers(tab: BrowserTab, also: Str? = none) -> List<Text> {
  parts = "h3, .figure" + (also.map(more => ", {more}") else "")
  List.filled_by(tab.count(css(".offer")), i => {
    tab.texts(css(".offer:nth-child({i + 1}) :is({parts})")).join(" | ")
  })
}

// Each warning's heading and then its parts, as the side panel has them.
pub fn listed_warnings(tab: BrowserTab) -> List<Text> {
  tab.texts(css(".list-panel .plan-warning :is(h2, li)"))
}

// The same, on which Rules, the list of views and the report have to agree. The report may vouch
// for the screens only if none is warned of.
pub fn agreed_warnings(tab: BrowserTab) -> List<Text> {
  tab.click("Rules")
  listed = listed_warnings(tab)
  tab.click("Views")
  expect listed_warnings(tab) == listed
  tab.click("Report")
  expect tab.texts(css(".report .plan-warning :is(h3, li)")) == listed
  is_over_limit = listed.any(it => it.ends_with(" limit."))
  expect tab.has_text(css(".report"), "No proposed screen is taller") != is_over_limit
  tab.click("Close")
  listed
}

// The pixel of the plan's box at which a point is drawn, while all of `fitted` is in sight.
pub fn pixel_of(tab: BrowserTab, fitted: Plan, x: F64, y: F64) -> (F64, F64) {
  (camera, box) = (Camera.fitting(fitted), tab.bounding_box(css("#plan")))
  scale = min(box.width / camera.width, box.height / camera.height())
  (
    box.width / 2.0 + (x - camera.center.x) * scale,
    box.height / 2.0 + (y - camera.center.y) * scale,
  )
}

pub fn point_at(tab: BrowserTab, fitted: Plan, x: F64, y: F64) {
  (across, down) = pixel_of(tab, fitted, x, y)
  tab.point_at(css("#plan"), across, down)
}

pub fn press_at(tab: BrowserTab, fitted: Plan, x: F64, y: F64) {
  point_at(tab, fitted, x, y)
  tab.pointer_down()
}
