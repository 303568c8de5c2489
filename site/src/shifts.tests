// Where a window may be shifted to.
import test_tabs { BrowserTab, css, open_tab }
import ./pages { fix_them_all, no_shift, offers, open_with, saved_plan }
import ./rules/parts { Balcony, House, Mount }
import ./rules/sites {
  altering, bedroom, deep_home, house, new_home, plus, square_patio, window_of,
}

with test_tabs

fn expect_no_shift(tab: BrowserTab) {
  expect not tab.texts(css(".offer h3")).has("Shift the window")
  expect tab.texts(css(".setbacks li")).has(no_shift)
}

fn expect_shift_north(tab: BrowserTab, name: Str, distance: Str) {
  expect offers(tab, also: ".detail")[0]
    == "Shift the window | {distance} | {name} moves north along its wall, at the same height."
}

// It stands against the home's east wall, from 1 to 5 m north.
fn wing(is_new: Bool = true) -> House {
  house(200, y: -300, width: 400, depth: 400, is_new: is_new)
}

test "a window isn't shifted against a wing or a neighbor's wall, so Fix them all screens it" {
  plan = plus(deep_home(0), :house(wing(is_new: each(true, false))), "Wing")
  tab = open_with(plus(plan, square_patio(800, 0, 300), "Patio"))
  expect_no_shift(tab)
  fix_them_all(tab)
  expect tab.texts(css(".fixes-made li strong")) == ["Screen outside Home · Bedroom"]
  expect tab.has_text(css(".fixes-made"), "1.65 m high and 1.90 m long.")
  expect window_of(saved_plan(tab), bedroom) == window_of(plan, bedroom)
}

test "an upstairs window is shifted over a wing only if that's lower than its sill" {
  plan = plus(deep_home(280), square_patio(800, 700, 300), "Patio")
  expect_no_shift(open_with(plus(plan, :house(wing()))))
  low = House { ..wing(), eaves: 250, roof: 100 }
  expect_shift_north(open_with(plus(plan, :house(low))), "Home · Bedroom", "3.20 m")
}

// Opens the page at the door's view, with the door in the middle of a balcony this wide.
fn open_at_door(width: Int, is_escape: Bool) -> BrowserTab {
  plan = altering(deep_home(280, name: "Door"), 2, it => (it.sill, it.is_escape) = (0, is_escape))
  mount = Mount { house: new_home, wall: :east, along: 500 - width / 2, width, floor: 280 }
  decked = plus(plan, :balcony(Balcony { mount, depth: 150 }), "Balcony")
  tab = open_with(plus(decked, square_patio(800, 700, 300), "Patio"))
  tab.click(css(".finding", showing: "Door"))
  tab
}

test "a door isn't shifted off its balcony, whether it's an escape window or not" {
  expect_no_shift(open_at_door(each(200, 750), each(false, true)))
}

test "a door is shifted as far as the very end of its balcony" {
  expect_shift_north(open_at_door(760, each(false, true)), "Home · Door", "3.20 m")
}

test "the help says what's usable" {
  tab = open_tab("/")
  tab.click("How it works")
  expect ["20 cm from the corners", "no other house", "stays within that width"].all(
    words => tab.has_text(css(".help"), words)
  )
}
