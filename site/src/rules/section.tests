import ./sites { bedroom, neighbor, new_home, patio, plus, two_houses }

fn section_of(plan: Plan, season: Season = :winter) -> Section {
  line = Line { from: raised(point(-60.0, 0.0), 445.0), to: raised(point(540.0, 0.0), 165.0) }
  sight = Sight { viewer: bedroom, target: patio, line, length: 662, is_open_in_summer: true }
  Section.along(plan, sight, season) else panic("a place is missing")
}

fn cut_for(section: Section, id: Id) -> Cut? { section.slices.first_where(it => it.id == id)?.cut }

fn corners(cut: Cut?) -> List<Text> {
  some(:polygon(points)) = cut else return []
  points.map(it => "{it.x.to_fixed(0)} {it.y.to_fixed(0)}").sorted()
}

test "distances run from the eye, and the window is where the line passes the wall" {
  section = section_of(two_houses())
  expect section.viewer == End {
    id: bedroom,
    at: point(0.0, 445.0),
    floor: 280.0,
    glass: (point(60.0, 370.0), point(60.0, 490.0)),
  }

  expect section.target == End { id: patio, at: point(600.0, 165.0), floor: 0.0, glass: none }
  expect section.verdict == :seen and section.stop() is none
}

test "a house that's cut along its ridge is a box, and a patio is a slab" {
  section = section_of(two_houses())
  expect corners(cut_for(section, neighbor)) == ["1560 0", "1560 760", "960 0", "960 760"]
  expect corners(cut_for(section, patio)) == ["575 -10", "575 0", "925 -10", "925 0"]
}

test "a house that's cut across its ridge shows its gable" {
  var plan = two_houses()
  if edit plan.parts[neighbor].shape is :house(house) { house.footprint.angle = 90 }
  expect corners(cut_for(section_of(plan), neighbor))
    == ["1260 760", "1660 0", "1660 560", "860 0", "860 560"]
}

test "a fence stops the line where it stands" {
  section = section_of(plus(two_houses(), sites.fence(240, 320)))
  expect cut_for(section, 5) == :upright(300.0, 0.0, 320.0)
  expect section.stop() is some(stop) and (stop - point(300.0, 305.0)).length() < 1e-6
}

test "a tree that stands to one side is cut smaller, and stops the line only in summer" {
  plan = plus(two_houses(), sites.tree(:deciduous, y: 144))
  expect cut_for(section_of(plan), 5) == :ellipse(point(320.0, 325.0), 192.0, 220.0)
  expect section_of(plan).verdict == :seen
  expect section_of(plan, :summer).verdict is :screened(5, _)
  expect cut_for(section_of(plus(two_houses(), sites.tree(:evergreen, y: 241))), 5) is none
}
