import ./sites { bedroom, new_home, plus, two_houses }

fn flaw_after(id: Id, measure: Measure, value: Length) -> Text? {
  var plan = two_houses()
  if edit length(edit plan.parts[id].shape, measure) is some(found) { found = value }
  flaw_in(plan)
}

expect flaw_in(two_houses()) is none
expect flaw_after(new_home, :house_width, 199) == "Width has to be from 2.00 m to 40.00 m."

test "a window has to stay in its wall, whichever of the two is changed" {
  expect flaw_after(bedroom, :along, 680) is none
  expect flaw_after(bedroom, :along, 681) == "Bedroom would run past the end of its wall."
  expect flaw_after(new_home, :house_depth, 459) == "Bedroom would run past the end of its wall."
  expect flaw_after(new_home, :eaves, 490) is none
  expect flaw_after(new_home, :eaves, 489) == "Bedroom would be above the eaves."
}

test "a window keeps some glass" {
  expect flaw_after(bedroom, :sill, 180) is none
  expect flaw_after(bedroom, :sill, 181) == "Bedroom needs at least 0.30 m of glass above its sill."
}

test "glass can be obscured up to its top, and no further" {
  expect flaw_after(bedroom, :obscured, 210) is none
  expect flaw_after(bedroom, :obscured, 211) == "Bedroom can't be obscured above its top."
}

test "windows may be side by side, one above another or behind a balcony, and may not overlap" {
  expect flaw_in(plus(two_houses(), sites.window(new_home, :east, 280, along: 460))) is none
  expect flaw_in(plus(two_houses(), sites.window(new_home, :east, 0))) is none
  expect flaw_in(plus(two_houses(), sites.balcony())) is none
  overlapping = plus(two_houses(), sites.window(new_home, :east, 280, along: 459))
  expect flaw_in(overlapping) == "Bedroom would overlap Extra."
}

test "a window needs a house" {
  expect flaw_in(plus(two_houses(), sites.window(9, :east, 0)))
    == "Extra is on a house that isn't there."
}
