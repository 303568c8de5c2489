// Escape windows.
import json
import test_tabs { BrowserTab, css, open_tab }
import ./pages {
  agreed_warnings, drawn, fix_them_all, inspect, no_shift, offers, open_saved, open_whole_report,
  open_with, saved_plan, set_rule,
}
import ./rules/example { example }
import ./rules/parts { Balcony }
import ./rules/sites {
  bedroom, both_new, escape_sill_at, face_to_face, fence, kitchen, marked, obscured, plus,
  window_of,
}

with test_tabs

test "any window can be marked, which the plan shows, and which is saved and can be undone" {
  set_time_limit(120s)
  (home, name, id) = each(("Home", "Bedroom", bedroom), ("No. 9", "Kitchen", kitchen))
  tab = inspect(face_to_face(), [home, name])
  tab.click("Escape window")
  expect tab.count(drawn("{home} · {name}", ".escape")) == 1
    and tab.count(css(".plan .escape")) == 1
  expect saved_plan(tab) == marked(face_to_face(), id)
  tab.click("Undo")
  expect tab.count(css(".plan .escape")) == 0 and not tab.is_checked("Escape window")
}

test "Repeat copies a window's mark and its obscured glass" {
  tab = inspect(marked(obscured(face_to_face(), bedroom, 120), bedroom), ["Home"])
  tab.click("Repeat")
  twin = window_of(saved_plan(tab), 6)
  expect (twin.mount.house, twin.obscured, twin.is_escape) == (5, 120, true)
}

test "an earlier plan opens clear and unmarked, with an escape sill height of 1.10 m" {
  earlier = json.encode(face_to_face())
    .replace(`,"obscured":0,"is_escape":false`, "")
    .replace(`"escape_sill":110,`, "")
  expect not earlier.contains("escape") and not earlier.contains("obscured")

  tab = open_saved(earlier)
  expect tab.is_visible("1 overlooking view")
    and tab.count(css(".plan :is(.escape, .obscured)")) == 0
  tab.click("Rules")
  expect tab.value("Escape sill height") == "1.10"
}

const one_window = "1 escape window is too high or blocked."

test "a sill stays when the escape sill height is lowered past it, and is warned of" {
  set_time_limit(120s)
  tab = open_with(escape_sill_at(marked(face_to_face(280), bedroom), 135))
  tab.click("Apply: Raise the sill")
  expect agreed_warnings(tab).is_empty()
  set_rule(tab, "Escape sill height", "1.30")
  fault = "its 1.35 m sill is over the 1.30 m escape sill height"
  expect agreed_warnings(tab) == [one_window, "Home · Bedroom: {fault}"]
  expect tab.is_visible("Nobody is overlooked") and window_of(saved_plan(tab), bedroom).sill == 135
  expect tab.has_text(css(".section-view figcaption"), one_window)

  tab.click("Home · Bedroom: {fault}")
  expect tab.attribute(css(".part.selected"), "data-part") == "Home · Bedroom"
  expect tab.is_visible("This is an escape window, but {fault}.")
}

test "a fence in an escape window's way out is warned of, if it's higher than the sill" {
  set_time_limit(120s)
  plan = marked(face_to_face(), bedroom)
  expect agreed_warnings(open_with(plus(plan, fence(80, 90), "Fence"))).is_empty()
  expect agreed_warnings(open_with(plus(plan, fence(80, 120), "Fence")))
    == [one_window, "Home · Bedroom: its way out is blocked by Fence"]
  expect agreed_warnings(open_with(plus(face_to_face(), fence(80, 120)))).is_empty()
}

test "each escape window is named once with every reason, beside the screens over the limit" {
  set_time_limit(120s)
  var plan = escape_sill_at(marked(marked(face_to_face(), bedroom), kitchen), 80)
  plan = plus(plus(plan, fence(80, 120), "Fence"), fence(40, 100), "Gate")
  plan = plus(plan, fence(-900, 250), "Trellis")
  if edit plan.parts[7].shape is :fence(trellis) { trellis.is_screen = true }
  tab = open_with(plan)
  tab.click("Apply: Obscure the glass")
  too_high = "its 0.90 m sill is over the 0.80 m escape sill height"
  expected: List<Text> = [
    "1 screen is over the 2.40 m limit.",
    "Trellis: 2.50 m",
    "2 escape windows are too high or blocked.",
    "Home · Bedroom: {too_high} and its way out is blocked by Fence and Gate",
    "No. 9 · Kitchen: {too_high}",
  ]
  expect expected.all(words => tab.has_text(css(".toast"), words))
  expect agreed_warnings(tab) == expected
}

// Why some fixes are missing, which the report has to say too.
fn reasons(tab: BrowserTab) -> List<Text> {
  listed = tab.texts(css(".setbacks li"))
  open_whole_report(tab)
  expect tab.texts(css(".entry .muted")) == listed
  tab.click("Close")
  listed
}

fn sill_reason(name: Str, sill: Str) -> Text {
  "The sill of {name} would have to be {sill}, which is over the 1.10 m escape sill height."
}

test "an escape window is offered glass with a caution, and is told how high its sill would be" {
  tab = open_with(marked(face_to_face(280), bedroom))
  expect offers(tab) == ["Obscure the glass | 1.35 m"]
  expect tab.texts(css(".caution")) == ["It screens only while it's shut."]
  expect reasons(tab) == [
    sill_reason("Home · Bedroom", "1.35 m"),
    no_shift,
    "A screen would have to be 2.65 m high, which is over the 2.40 m limit.",
  ]

  set_rule(tab, "Escape sill height", "1.35")
  expect offers(tab) == ["Raise the sill | 1.35 m", "Obscure the glass | 1.35 m"]
  expect tab.texts(css(".caution")) == ["It screens only while it's shut."]
  expect tab.count(css(".setbacks li")) == 2
}

test "a screen in a way out is explained, and those that are further off are still offered" {
  tab = open_with(plus(marked(face_to_face(), bedroom), fence(80, 90)))
  expect tab.texts(css(".offer h3")).sorted()
    == ["Obscure the glass", "Screen outside Home · Bedroom", "Screen outside No. 9 · Kitchen"]
  expect reasons(tab) == [
    sill_reason("Home · Bedroom", "1.65 m"),
    "A screen along the fence would block the way out of Home · Bedroom.",
    no_shift,
  ]
}

test "a shift to where the way out is blocked is explained" {
  plan = plus(face_to_face(), fence(60, 180, from: -300, to: -70))
  unmarked = open_with(plan)
  expect offers(unmarked)[0] == "Shift the window | 1.50 m"
  expect unmarked.is_visible("Home · Bedroom moves north along its wall, at the same height.")

  tab = open_with(marked(plan, bedroom))
  expect not offers(tab).any(it => it.starts_with("Shift the window"))
  expect reasons(tab) == [
    "If Home · Bedroom moved 1.50 m north, its way out would be blocked.",
    sill_reason("Home · Bedroom", "1.65 m"),
  ]
}

test "between two new windows, each sill that's ruled out is explained" {
  set_time_limit(120s)
  plan = marked(both_new(face_to_face()), bedroom)
  one = open_with(plan)
  expect offers(one)[0] == "Raise the sill | 1.65 m"
  expect one.is_visible("That's 0.75 m higher than now, from the floor of No. 9 · Kitchen.")
  expect reasons(one) == [sill_reason("Home · Bedroom", "1.65 m"), no_shift]

  both = open_with(marked(plan, kitchen))
  expect not offers(both).any(it => it.starts_with("Raise the sill"))
  expect reasons(both)
    == [sill_reason("Home · Bedroom", "1.65 m"), sill_reason("No. 9 · Kitchen", "1.65 m"), no_shift]
}

test "a view whose only fix would block a way out says so, and Fix them all leaves it" {
  var plan = marked(sites.two_houses(), bedroom)
  mount = window_of(plan, bedroom).mount
  plan = plus(obscured(plan, bedroom, 210), :balcony(Balcony { mount, depth: 60 }), "Balcony")
  tab = open_with(plan)
  expect offers(tab).is_empty()
  expect reasons(tab) == [
    "A screen on New · Balcony would block the way out of New · Bedroom.",
    "Any other screen would have to be 2.80 m high, which is over the 2.40 m limit.",
  ]

  fix_them_all(tab)
  expect tab.has_text(css(".toast"), "closes these views and leaves the escape windows usable.")
  expect saved_plan(tab) == plan
}

test "a sill isn't applied by the click that leaves a lower escape sill height" {
  tab = open_with(escape_sill_at(marked(face_to_face(280), bedroom), 135))
  tab.click("Rules")
  tab.type("Escape sill height", "1.30")
  tab.click("Apply: Raise the sill")
  expect window_of(saved_plan(tab), bedroom).sill == 90
}

test "Fix them all closes the example's views without raising a sill, and is one step to undo" {
  tab = open_tab("/")
  expect tab.is_visible("7 overlooking views") and tab.count(css(".plan-warning")) == 0
  expect tab.count(css(".plan .escape")) == 2
  expect ["Alder", "Hazel"].all(home => tab.count(drawn("{home} · Bedroom", ".escape")) == 1)
  fix_them_all(tab)
  expect tab.is_visible("Nobody is overlooked") and tab.count(css(".plan-warning")) == 0
  expect saved_plan(tab).parts
    .all((_, part) => if part.shape is :window(window) { window.sill == 90 } else { true })
  tab.click("Undo")
  expect saved_plan(tab) == example() and tab.is_disabled("Undo")
}

test "the help explains obscured glass, escape windows and the safety margin" {
  tab = open_tab("/")
  tab.click("How it works")
  expect tab.texts(css(".help h3")) == ["Obscured glass", "Escape windows", "Safety margin", "Keys"]
}
