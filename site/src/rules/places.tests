// How much of a room is protected.
import ./fixes { Remedy }
import ./advised { change_in, only_advice, only_finding }
import ./sites { bedroom, facing_kitchen, kitchen, limited, rooms_to }
import ./survey { survey }

// How far each row is from the kitchen's glass, which is at x = 400.
fn rows_in(plan: Plan) -> List<Int> {
  spots = (place_of(plan, kitchen) else panic("it's a window")).spots
  spots.chunks(5).map(row => (row[0].x - 400.0).round().to_int_clamped()).sorted()
}

test "rows are spread evenly from the front of a room to its depth, and keep off the far wall" {
  plan = facing_kitchen(90, 210)
  expect rows_in(plan) == [60, 108, 156, 204, 252, 300]
  expect rows_in(rooms_to(plan, 110)) == [60, 110]
  expect rows_in(rooms_to(plan, 600)).last() == 575
  expect rows_in(facing_kitchen(90, 210, width: 205)) == [60, 100, 140, 180]
  expect rows_in(rooms_to(plan, each(10, 60))) == [60]
}

test "a high sill hides the front of a kitchen, and not the rest" {
  plan = facing_kitchen(200, 240)
  expect 595 <= only_finding(plan).worst.length <= 646

  // The flattest line just clears the kitchen's top, and drops 2.05 m in 4.6 m.
  expect change_in(only_advice(plan), :sill) == :raise_sill(bedroom, 140)
  expect change_in(only_advice(rooms_to(plan, 90)), :sill) == :raise_sill(bedroom, 135)
  expect survey(rooms_to(plan, 60)).is_empty()
}

test "nobody is seen where they'd have to stand beyond the far wall" {
  // A line over the sill comes down to a standing person's eyes at 2 m inside.
  worst = only_finding(facing_kitchen(230, 260, gap: 600)).worst
  expect worst.line.to.x > 799.0 and worst.line.to.z == 165.0
  expect survey(facing_kitchen(230, 260, gap: 600, width: 200)).is_empty()
}

test "a screen outside a room is tall enough for the back of it" {
  (plan, outside) = (limited(facing_kitchen(90, 210), 300), Remedy.screen(:outside_window(kitchen)))
  expect change_in(only_advice(rooms_to(plan, 60)), outside)?.screen_height() == 255
  expect change_in(only_advice(plan), outside)?.screen_height() == 265
  expect change_in(only_advice(limited(plan, 260)), outside) is none
}

test "the percentage is the share of the room's floor" {
  // Nobody is seen in the front row. Then come two of people standing, two seated and one of laps.
  expect only_finding(facing_kitchen(200, 240)).percent_seen(:winter) == 5 * 100 / 6
}

test "two rows that are a centimeter apart are as much in view as one, however they're turned" {
  var plan = facing_kitchen(90, 210)
  if edit plan.parts[sites.neighbor].shape is :house(house) {
    house.footprint.angle = each(0, 10, 20, 30, 40, 45)
  }

  shares = [60, 61].map(depth => only_finding(rooms_to(plan, depth)).percent_seen(:winter))
  expect shares[0] == shares[1]
}

test "people look out from the front row, however deep their own room is" {
  sights = only_finding(rooms_to(facing_kitchen(90, 210), each(300, 600))).sights
  expect sights.all(sight => sight.line.from.x.is_near(-60.0, 1e-6))
}
