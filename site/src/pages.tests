// Helpers for the tests that open the page.
import json
import test_tabs { BrowserTab, becomes_true, css, open_blank_tab }
import ./rules/camera { Camera }
import ./rules/site_plan { Plan }

pub fn open_with(plan: Plan) -> BrowserTab {
  tab = open_blank_tab()
  tab.store(:local, "plan", json.encode(plan))
  tab.visit("/")
  tab
}

// Opens the page, and picks each of the names in turn from the tree of parts.
pub fn inspect(plan: Plan, names: [Str]) -> BrowserTab {
  tab = open_with(plan)
  tab.click("Parts")
  for name in names { tab.click(css("[role=tree] *", text: name)) }
  tab
}

// Something in the drawing of the part that has this full name.
pub fn drawn(name: Str, inner: Str = "") -> Text { css("[data-part='{name}'] {inner}") }

pub fn saved_plan(tab: BrowserTab) -> Plan {
  json.try_decode<Plan>(tab.stored(:local, "plan") else "") else panic("no plan is saved")
}

pub fn open_whole_report(tab: BrowserTab) {
  tab.click("Report")
  expect becomes_true(1s, () => tab.is_visible("Print"))
}

pub fn enter(tab: BrowserTab, label: Str, text: Str) {
  tab.type(label, text)
  tab.press("enter")
}

// The pixel of the plan's box at which a point is drawn, while all of `fitted` is in sight.
pub fn pixel_of(tab: BrowserTab, fitted: Plan, x: F64, y: F64) -> (F64, F64) {
  (camera, box) = (Camera.fitting(fitted), tab.bounding_box(css("#plan")))
  scale = min(box.width / camera.width, box.height / camera.height())
  (
    box.width / 2.0 + (x - camera.center.x) * scale,
    box.height / 2.0 + (y - camera.center.y) * scale,
  )
}

pub fn point_at(tab: BrowserTab, fitted: Plan, x: F64, y: F64) {
  (across, down) = pixel_of(tab, fitted, x, y)
  tab.point_at(css("#plan"), across, down)
}

pub fn press_at(tab: BrowserTab, fitted: Plan, x: F64, y: F64) {
  point_at(tab, fitted, x, y)
  tab.pointer_down()
}
