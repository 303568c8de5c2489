// The report's table of the screens on the plan.
import test_tabs { BrowserTab, css, open_tab }
import ./pages { fix_them_all, open_whole_report, open_with }
import ./rules/lots { screened_lot }
import ./rules/meters { meters }
import ./rules/obstacles { obstacles_of }
import ./rules/site_plan { Plan }

with test_tabs

fn rows(tab: BrowserTab) -> List<Text> {
  tab.texts(css(".screens tbody td")).chunks(4).map(row => row.join(" | "))
}

const mark = ".plan-figure .screen-mark text"

test "after Fix them all on the example, the report gives each screen's height and length" {
  set_time_limit(120s)
  tab = open_tab("/")
  tab.click("Report")
  expect tab.count(css(".screens")) == 0 and tab.count(css(mark)) == 0
  tab.click("Close")
  fix_them_all(tab)
  tab.reload()
  open_whole_report(tab)
  expect tab.is_visible("Nobody is overlooked.")
  expect rows(tab) == [
    "Privacy screen | S1 | 1.65 m | 1.84 m",
    "Privacy screen | S2 | 1.65 m | 1.21 m",
    "Birch · Balcony, left |  | 1.60 m | 1.50 m",
    "Birch · Balcony, front |  | 1.60 m | 3.00 m",
    "Birch · Balcony, right |  | 1.60 m | 1.50 m",
  ]
  expect tab.texts(css(mark)) == ["S1", "S2"]
}

test "once a panel is deleted, its view is listed again and the marks are numbered afresh" {
  set_time_limit(120s)
  tab = open_tab("/")
  fix_them_all(tab)

  // Both panels have the same name. The 1.84 m one comes right after the example's last part.
  tab.click("Parts")
  tab.click(css("[role=tree] *", text: "Apple"))
  tab.press("down")
  tab.press("enter")
  tab.click("Delete")
  open_whole_report(tab)
  expect tab.texts(css("[aria-label='Overlooking views'] tbody td"))
    == ["1", "Hazel · Living room", "No. 16 · Bedroom", "7.70 m", "100% seen", "100% seen"]
  expect rows(tab).size == 4 and rows(tab)[0] == "Privacy screen | S1 | 1.65 m | 1.21 m"
  expect tab.texts(css(mark)) == ["S1"]
}

// The height and the length of each panel that stops views, if it isn't an ordinary fence.
fn screens_in_the_way(plan: Plan) -> List<Text> {
  obstacles_of(plan).filter_map(obstacle => {
    :panel(panel) = obstacle.solid else return none
    if plan.shape(obstacle.id) is some(:fence(fence)) and not fence.is_screen { return none }
    [panel.top - panel.bottom, panel.run.length()]
      .map(it => meters(it.round().to_int_clamped()))
      .join(" | ")
  })
}

test "on drawn lots, the report has just the screens that stop views, and marks each panel legibly" {
  set_time_limit(120s)
  plan = screened_lot(each(0..8))
  tab = open_with(plan)
  tab.click("Report")
  cells = tab.texts(css(".screens tbody td")).chunks(4)
  expect cells.map(row => row[2..].join(" | ")).sorted() == screens_in_the_way(plan).sorted()

  marks = cells.map(row => row[1]).filter(it => not it.is_empty())
  panels = plan.parts.count((_, part) => part.shape is :fence(fence) and fence.is_screen)
  expect Set.of(marks).size == panels and tab.texts(css(mark)) == marks
  if panels == 0 { return }
  boxes = tab.bounding_boxes(css("{mark}, .plan-figure .sight-badge"))
  for box in tab.bounding_boxes(css(mark)) { expect boxes.count(it => it.overlaps(box)) == 1 }
}
