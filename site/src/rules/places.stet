// The places where people stand: behind a window, on a balcony or on a patio.
import ./geometry { Bounds, Frame, Line, Point, Point3, Rectangle, raised, spread, tolerance }
import ./parts { House, Id, Window }
import ./site_plan { Plan, Settings }

// People are tried at spots this far apart, and closer together across a window.
pub const spot_spacing = 50.0
const window_spacing = 30.0

// They keep this far from the edge of an outdoor area, and from a house's far wall.
const elbow_room = 25

// A person can be seen at the height of their lap or their head when seated, as well as standing.
const lap = 60.0
const seated_head = 115.0

// The hole that a window makes in its wall. Its heights are from the ground, and its glass is
// obscured from `bottom` up to `clear_from`.
pub data Opening { frame: Frame, width: F64, bottom: F64, clear_from: F64, top: F64 }

// The fraction of a line at which it passes the wall, in either direction.
pub fn Opening.passed_at(self, line: Line) -> F64? {
  (start, end) = (@frame.locate(line.from.xy()).y, @frame.locate(line.to.xy()).y)
  if (start < 0.0) == (end < 0.0) { return none }
  start / (start - end)
}

// Whether a point on the wall is on the glass. One that's level with the sill or the head isn't.
pub fn Opening.has(self, place: Point3) -> Bool {
  along = @frame.locate(place.xy()).x
  -tolerance <= along <= @width + tolerance and @bottom + tolerance < place.z < @top - tolerance
}

// Whether a point on the glass is on the part that's obscured, or level with the top of that.
pub fn Opening.obscures(self, place: Point3) -> Bool { place.z <= @clear_from + tolerance }

// `standing` is the ground where someone can be seen, which the spots are spread over. `watching`
// is the part of it that they look out from. Behind a window, that's just the front row.
pub data Place {
  id: Id,
  home: Id?,
  is_new: Bool,
  is_lookout: Bool,
  is_private: Bool,
  floor: F64,
  standing: Rectangle,
  watching: Rectangle,
  spots: List<Point>,
  bounds: Bounds,
  opening: Opening? = none,
}

// Whether it's a patio, or a window or a balcony whose house is on the plan.
pub spec fn is_place(plan: Plan, id: Id) -> Bool {
  plan.shape(id) is some(shape)
    and (shape is :patio(_)
      or (shape.mount() is some(mount) and plan.house(mount.house) is not none))
}

pub spec fn is_of_new_home(plan: Plan, id: Id) -> Bool {
  plan.home_of(id) is some(home) and plan.house(home) is some(house) and house.is_new
}

pub spec fn looks_from_new_home(plan: Plan, id: Id) -> Bool {
  plan.shape(id) is some(:window(_) | :balcony(_)) and is_of_new_home(plan, id)
}

pub spec fn is_marked_private(plan: Plan, id: Id) -> Bool {
  match plan.shape(id) {
    some(:window(window)) => window.is_private
    some(:balcony(balcony)) => balcony.is_private
    some(:patio(_)) => true
    else => false
  }
}

pub spec fn has_heights_of(opening: Opening, window: Window) -> Bool {
  identical(opening.clear_from, F64(window.mount.floor + max(window.sill, window.obscured)))
    and identical(opening.top, F64(window.mount.floor + window.head))
}

// A point that can be seen through is higher than the obscured glass, and lower than the top.
pub proof fn above_the_obscured(opening: Opening, window: Window, place: Point3) {
  require has_heights_of(opening, window)

  claim if opening.has(place) and not opening.obscures(place) {
    place.z > F64(window.mount.floor + window.obscured) and window.obscured < window.head
  }
}

pub fn place_of(plan: Plan, id: Id) -> Place? {
  claim (result is not none) == is_place(plan, id)
  claim if result is some(place) {
    place.id == id
      and place.home == plan.home_of(id)
      and place.is_new == is_of_new_home(plan, id)
      and place.is_lookout == looks_from_new_home(plan, id)
      and place.is_private == is_marked_private(plan, id)
      and (place.opening is not none) == (plan.shape(id) is some(:window(_)))
      and place.spots.size > 0
  }

  claim if result?.opening is some(opening) and plan.shape(id) is some(:window(window)) {
    has_heights_of(opening, window)
  }

  shape = try plan.shape(id)
  home = plan.home_of(id)
  house = if home is some(owner) { plan.house(owner) } else { none }
  var opening: Opening? = none
  (standing, watching, floor, is_private) = match shape {
    :window(window) => {
      glass = opening_of((try house).apron(window.mount, 0.0).frame, window)
      opening = glass
      (front, back) = (plan.settings.stand_back, last_row(plan.settings, try house, window))
      (room, row) = (floor_behind(glass, front, back), floor_behind(glass, front, front))
      (room, row, window.mount.floor, window.is_private)
    }
    :balcony(balcony) => {
      deck = within_edges((try house).apron(balcony.mount, F64(balcony.depth)))
      (deck, deck, balcony.mount.floor, balcony.is_private)
    }
    :patio(patio) => {
      paving = within_edges(patio.footprint.rectangle())
      (paving, paving, patio.floor, true)
    }
    else => return none
  }

  is_new = house?.is_new else false
  is_lookout = is_new and shape is not :patio(_)
  spots = spots_on(standing, if opening is none { spot_spacing } else { window_spacing })
  bounds = Bounds.around(spots)
  Place {
    id,
    home,
    is_new,
    is_lookout,
    is_private,
    floor: F64(floor),
    standing,
    watching,
    spots,
    bounds,
    opening,
  }
}

fn opening_of(frame: Frame, window: Window) -> Opening {
  floor = window.mount.floor
  Opening {
    frame,
    width: F64(window.mount.width),
    bottom: F64(floor + window.sill),
    clear_from: F64(floor + window.clear_from()),
    top: F64(floor + window.head),
  }
}

// How far behind a window's glass someone can be seen.
fn last_row(settings: Settings, house: House, window: Window) -> Int {
  if not window.is_private { return settings.stand_back }
  deepest = min(settings.room_depth, house.depth_behind(window.mount.wall) - elbow_room)
  max(settings.stand_back, deepest)
}

// The floor across a window's width, between two distances from its glass.
fn floor_behind(opening: Opening, front: Int, back: Int) -> Rectangle {
  opening.frame.rectangle_at(0.0, -F64(back), opening.width, F64(back - front))
}

fn within_edges(area: Rectangle) -> Rectangle {
  inset = F64(elbow_room)
  area.frame.rectangle_at(inset, inset, area.width - 2.0 * inset, area.depth - 2.0 * inset)
}

fn spots_on(area: Rectangle, across: F64) -> List<Point> {
  (rows, columns) = (spread(0.0, area.depth, spot_spacing), spread(0.0, area.width, across))
  rows.flat_map(out => columns.map(along => area.frame.at(along, out)))
}

pub fn Place.eye_level(self, settings: Settings) -> F64 { @floor + F64(settings.eye_height) }

// Where someone here could have their eyes, to look at `body`.
pub fn Place.eyes(self, body: Point3, settings: Settings) -> List<Point3> {
  spots = if @opening is some(opening) {
    spots_facing(opening, body.xy(), F64(settings.stand_back))
  } else {
    @spots
  }

  spots.map(spot => raised(spot, @eye_level(settings)))
}

// The spots behind a window from which `place` lines up with the glass. They include the last one
// on each side, since a glance past the window's edge is what gets round the end of an obstacle.
fn spots_facing(opening: Opening, place: Point, stand_back: F64) -> List<Point> {
  local = opening.frame.locate(place)
  if local.y <= 0.0 { return [] }

  leverage = stand_back / local.y
  first = max(0.0, -local.x * leverage)
  last = min(opening.width, opening.width + (opening.width - local.x) * leverage)
  if first > last { return [] }
  spread(first, last, window_spacing).map(along => opening.frame.at(along, -stand_back))
}

// How far above the ground someone here can be seen, from the top down.
pub fn Place.body_heights(self, settings: Settings) -> List<F64> {
  [@eye_level(settings), @floor + seated_head, @floor + lap]
}

// The points at which someone here can be seen.
pub fn Place.bodies(self, settings: Settings) -> List<Point3> {
  claim result.size == 3 * @spots.size

  @body_heights(settings).flat_map(height => @spots.map(spot => raised(spot, height)))
}
