// Which neighbors a screen names, and that Fix them all keeps off their ground.
import test_tabs { BrowserTab, css }
import ./pages { check_land, fix_them_all, offers, open_whole_report, open_with, saved_plan }
import ./rules/parts { Footprint, Id, Patio, Peg, Shape }
import ./rules/site_plan { Plan }
import ./rules/sites { bedroom, house, limited, lone_home, neighbor, new_home, obscured, plus }

with test_tabs

const no_9_agrees = "No. 9 would have to agree."

fn patio_of(home: Id?, x: Int, side: Int, y: Int = 0) -> Shape {
  :patio(Patio { footprint: Footprint { center: Peg { x, y }, width: side, depth: side }, home })
}

fn with_no_9(plan: Plan, x: Int) -> Plan { plus(plan, :house(house(x, is_new: false)), "No. 9") }

// Each screen that's on offer, with its height and its cautions.
fn screens(tab: BrowserTab) -> List<Text> {
  offers(tab, also: ".caution").filter(offer => offer.starts_with("Screen"))
}

// Gives the home a kitchen under its bedroom, and closes the kitchen's view with this screen.
fn open_screened(plan: Plan, title: Str) -> BrowserTab {
  tab = open_with(plus(plan, sites.window(new_home, :east, 0, along: 240), "Kitchen"))
  tab.click(css(".finding", showing: "Home · Kitchen"))
  tab.click("Apply: {title}")
  expect tab.texts(css(".fixes-made .size")) == ["1.65 m"]
  tab.reload()
  tab
}

fn screened_patio() -> BrowserTab {
  plan = plus(with_no_9(lone_home(), 1300), patio_of(neighbor, 800, 300), "Patio")
  open_screened(plan, "Screen beside No. 9 · Patio")
}

test "raising the screen at a neighbor's patio names them, and Fix them all leaves it alone" {
  tab = screened_patio()
  expect screens(tab) == [
    "Screen along the fence | 2.45 m | {no_9_agrees}",
    "Screen beside No. 9 · Patio | 2.45 m | {no_9_agrees}",
  ]
  before = saved_plan(tab)
  fix_them_all(tab)
  expect saved_plan(tab) == obscured(before, bedroom, 150)
}

test "so does raising the screen outside their window" {
  plan = plus(with_no_9(lone_home(), 700), sites.window(neighbor, :west, 0, along: 240), "Kitchen")
  tab = open_screened(plan, "Screen outside No. 9 · Kitchen")
  expect screens(tab) == [
    "Screen along the fence | 2.65 m | {no_9_agrees}",
    "Screen outside No. 9 · Kitchen | 2.65 m | {no_9_agrees}",
  ]
  before = saved_plan(tab)
  fix_them_all(tab)
  expect saved_plan(tab) == obscured(before, bedroom, 135)
}

test "the report and Fixes made name them too" {
  tab = screened_patio()
  open_whole_report(tab)
  expect tab.count(css(".entry li"), showing: no_9_agrees) == 2
  tab.click("Close")
  tab.click("Apply: Screen along the fence")
  expect tab.texts(css(".fixes-made p"))
    == ["2.45 m high and 2.96 m long. It adds 2.4 m². {no_9_agrees}"]
}

// The bedroom is on the ground floor, and a screen outside it stands at x = 100.
fn beside_large_patio(x: Int, home: Id? = neighbor) -> Plan {
  plan = sites.altering(limited(lone_home(), 240), bedroom, it => it.mount.floor = 0)
  plus(with_no_9(plan, 1000), patio_of(home, x, 500), "Patio")
}

const outside_bedroom = "Screen outside Home · Bedroom | 1.65 m"

test "a screen outside a new window names whoever's patio it's in, and Fix them all uses glass" {
  (home, caution) = each((some(neighbor), no_9_agrees), (none, "The owner would have to agree."))
  plan = beside_large_patio(340, home: home)
  tab = open_with(plan)
  expect screens(tab).has("{outside_bedroom} | {caution}")
  expect tab.count(css(".detail"), showing: "1.65 m high and 4.56 m long.") == 1
  fix_them_all(tab)
  expect saved_plan(tab) == obscured(plan, bedroom, 165)
}

test "one that's clear of the patio names nobody, and is what Fix them all builds" {
  tab = open_with(beside_large_patio(360))
  expect screens(tab).has("{outside_bedroom} | {check_land}")
  fix_them_all(tab)
  expect tab.texts(css(".fixes-made li strong")) == ["Screen outside Home · Bedroom"]
}

test "a screen through several patios names each of their owners once" {
  var plan = plus(beside_large_patio(340), :house(house(1000, y: 900, is_new: false)), "No. 11")
  for (home, y) in [(some(5), -100), (some(5), 0), (none, 100), (none, 200), (some(new_home), 50)] {
    plan = plus(plan, patio_of(home, 100, 100, y: y))
  }

  tab = open_with(plan)
  tab.click(css(".finding", showing: "No. 9 · Patio"))
  expect screens(tab).has(
    "{outside_bedroom} | {no_9_agrees} | No. 11 would have to agree. | The owner would have to agree."
  )
}
