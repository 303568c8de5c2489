// What can be built, and what's wrong with a part that can't. The page takes no plan that has one.
import ./measures { Measure, length }
import ./meters { meters, range_message }
import ./parts { Id, Length, Mount, Shape }
import ./site_plan { Plan }

// No sill is raised so far that there's less glass than this.
pub const least_glass = 30
pub const shortest_fence = 10.0

// Two balconies on one wall need this much height between their floors.
const headroom = 220

spec fn is_in_range(shape: Shape, measure: Measure) -> Bool {
  if length(shape, measure) is some(found) { measure.least <= found <= measure.most }
}

// Whether a part's own lengths make sense, wherever it is.
pub spec fn is_well_sized(shape: Shape) -> Bool {
  (every measure in Measure.all { is_in_range(shape, measure) }) and match shape {
    :window(window) => window.head - window.sill >= least_glass and window.obscured <= window.head
    :tree(tree) => tree.height > tree.clearance
    :fence(fence) => not (fence.run().length() < shortest_fence)
    else => true
  }
}

// Whether a window or a balcony is on its house's wall, and clear of the others there.
spec fn fits_its_wall(plan: Plan, id: Id, space: WallSpace, gap: Length) -> Bool {
  plan.house(space.mount.house) is some(house)
    and gap <= space.mount.along
    and space.right() + gap <= house.wall_length(space.mount.wall)
    and space.top <= house.eaves
    and every other, part in plan.parts {
      if other != id and space_of(part.shape) is some(beside) { not space.clashes(beside, gap) }
    }
}

pub spec fn is_buildable(plan: Plan, id: Id, gap: Length) -> Bool {
  shape = plan.shape(id) else return true
  is_well_sized(shape)
    and (if space_of(shape) is some(space) { fits_its_wall(plan, id, space, gap) })
    and if shape is :patio(patio) and patio.home is some(home) { plan.house(home) is not none }
}

// Says what's wrong with the first part that couldn't be built, if there is one.
pub fn flaw_in(plan: Plan) -> Text? {
  claim (result is none) == every id, _ in plan.parts { is_buildable(plan, id, 0) }

  for id, _ in plan.parts {
    if flaw_in_part(plan, id) is some(flaw) { return flaw }
  }

  none
}

// A window or a balcony also has to keep this `gap` from its wall's corners and its own kind.
pub fn flaw_in_part(plan: Plan, id: Id, gap: Length = 0) -> Text? {
  claim (result is none) == is_buildable(plan, id, gap)

  shape = try plan.shape(id)
  if out_of_range(shape) is some(measure) {
    return range_message(measure.label, measure.least, measure.most)
  }

  name = plan.name_of(id)
  match shape {
    :window(window) if window.head < window.sill + least_glass => {
      "{name} needs at least {meters(least_glass)} of glass above its sill."
    }
    :window(window) if window.obscured > window.head => "{name} can't be obscured above its top."
    :window(_) | :balcony(_) => flaw_in_mount(plan, id, shape, gap)
    :tree(tree) if tree.height <= tree.clearance => "{name} has to be taller than its clear trunk."
    :fence(fence) if fence.run().length() < shortest_fence => "{name} is too short."
    :patio(patio) if patio.home is some(home) and plan.house(home) is none => {
      "{name} belongs to a house that isn't there."
    }
    else => none
  }
}

fn out_of_range(shape: Shape) -> Measure? {
  claim (result is none) == every measure in Measure.all { is_in_range(shape, measure) }

  for measure in Measure.all {
    found = length(shape, measure) else continue
    if found != measure.nearest(found) { return measure }
  }

  none
}

fn flaw_in_mount(plan: Plan, id: Id, shape: Shape, gap: Length) -> Text? {
  claim if space_of(shape) is some(space) {
    (result is none) == fits_its_wall(plan, id, space, gap)
  }

  (name, space) = (plan.name_of(id), try space_of(shape))
  house = plan.house(space.mount.house) else return "{name} is on a house that isn't there."
  if space.mount.along < gap or space.right() + gap > house.wall_length(space.mount.wall) {
    return "{name} would run past the end of its wall."
  }

  if space.top > house.eaves { return "{name} would be above the eaves." }
  for other, part in plan.parts {
    if other != id and space_of(part.shape) is some(beside) and space.clashes(beside, gap) {
      return "{name} would overlap {part.name}."
    }
  }

  none
}

// The piece of a wall that a window or a balcony takes up.
data WallSpace { mount: Mount, bottom: Int, top: Int, is_window: Bool }

fn space_of(shape: Shape) -> WallSpace? {
  mount = try shape.mount()
  if shape is :window(window) {
    WallSpace {
      mount,
      bottom: mount.floor + window.sill,
      top: mount.floor + window.head,
      is_window: true,
    }
  } else {
    WallSpace { mount, bottom: mount.floor - headroom, top: mount.floor, is_window: false }
  }
}

fn WallSpace.right(self) -> Int { @mount.along + @mount.width }

// A window may open onto a balcony, so only two of the same kind can clash.
fn WallSpace.clashes(self, other: WallSpace, gap: Length) -> Bool {
  (@is_window, @mount.house, @mount.wall) == (other.is_window, other.mount.house, other.mount.wall)
    and @mount.along < other.right() + gap
    and other.mount.along < @right() + gap
    and @bottom < other.top
    and other.bottom < @top
}
