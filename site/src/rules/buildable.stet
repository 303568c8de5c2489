// What can be built, and what's wrong with a part that can't. The page takes no plan that has one.
import ./measures { Measure, length }
import ./meters { meters, range_message }
import ./parts { Id, Length, Mount, Shape }
import ./site_plan { Plan }

// No sill is raised so far that there's less glass than this.
pub const least_glass = 30
pub const shortest_fence = 10.0

// Two balconies on one wall need this much height between their floors.
const headroom = 220

spec fn is_in_range(shape: Shape, measure: Measure) -> Bool {
  if length(shape, measure) is some(found) { measure.least <= found <= measure.most }
}

// Whether a part's own lengths make sense, wherever it is.
pub spec fn is_well_sized(shape: Shape) -> Bool {
  (every measure in Measure.all { is_in_range(shape, measure) }) and match shape {
    :window(window) => window.head - window.sill >= least_glass and window.obscured <= window.head
    :tree(tree) => tree.height > tree.clearance
    :fence(fence) => not (fence.run().length() < shortest_fence)
    else => true
  }
}

// Whether a window or a balcony is on its house's wall, and clear of the others there.
spec fn fits_its_wall(plan: Plan, id: Id, patch: Patch, margin: Length) -> Bool {
  plan.house(patch.mount.house) is some(house)
    and margin <= patch.mount.along
    and patch.right() + margin <= house.wall_length(patch.mount.wall)
    and patch.top <= house.eaves
    and every other, part in plan.parts {
      if other != id and patch_of(part.shape) is some(beside) { not patch.clashes(beside, margin) }
    }
}

pub spec fn is_buildable(plan: Plan, id: Id, margin: Length) -> Bool {
  shape = plan.shape(id) else return true
  is_well_sized(shape)
    and (if patch_of(shape) is some(patch) { fits_its_wall(plan, id, patch, margin) })
    and if shape is :patio(patio) and patio.home is some(home) { plan.house(home) is not none }
}

// Says what's wrong with the first part that couldn't be built, if there is one.
pub fn flaw_in(plan: Plan) -> Text? {
  claim (result is none) == every id, _ in plan.parts { is_buildable(plan, id, 0) }

  for id, _ in plan.parts {
    if flaw_in_part(plan, id) is some(flaw) { return flaw }
  }

  none
}

// A window or a balcony also has to keep `margin` from its wall's corners, and from its own kind.
pub fn flaw_in_part(plan: Plan, id: Id, margin: Length = 0) -> Text? {
  claim (result is none) == is_buildable(plan, id, margin)

  shape = try plan.shape(id)
  if out_of_range(shape) is some(measure) {
    return range_message(measure.label, measure.least, measure.most)
  }

  name = plan.name_of(id)
  match shape {
    :window(window) if window.head < window.sill + least_glass => {
      "{name} needs at least {meters(least_glass)} of glass above its sill."
    }
    :window(window) if window.obscured > window.head => "{name} can't be obscured above its top."
    :window(_) | :balcony(_) => flaw_in_mount(plan, id, shape, margin)
    :tree(tree) if tree.height <= tree.clearance => "{name} has to be taller than its clear trunk."
    :fence(fence) if fence.run().length() < shortest_fence => "{name} is too short."
    :patio(patio) if patio.home is some(home) and plan.house(home) is none => {
      "{name} belongs to a house that isn't there."
    }
    else => none
  }
}

fn out_of_range(shape: Shape) -> Measure? {
  claim (result is none) == every measure in Measure.all { is_in_range(shape, measure) }

  for measure in Measure.all {
    found = length(shape, measure) else continue
    if found != measure.nearest(found) { return measure }
  }

  none
}

fn flaw_in_mount(plan: Plan, id: Id, shape: Shape, margin: Length) -> Text? {
  claim if patch_of(shape) is some(patch) {
    (result is none) == fits_its_wall(plan, id, patch, margin)
  }

  (name, patch) = (plan.name_of(id), try patch_of(shape))
  house = plan.house(patch.mount.house) else return "{name} is on a house that isn't there."
  if patch.mount.along < margin or patch.right() + margin > house.wall_length(patch.mount.wall) {
    return "{name} would run past the end of its wall."
  }

  if patch.top > house.eaves { return "{name} would be above the eaves." }
  for other, part in plan.parts {
    if other != id and patch_of(part.shape) is some(beside) and patch.clashes(beside, margin) {
      return "{name} would overlap {part.name}."
    }
  }

  none
}

// The piece of a wall that a window or a balcony takes up.
data Patch { mount: Mount, bottom: Int, top: Int, is_window: Bool }

fn patch_of(shape: Shape) -> Patch? {
  mount = try shape.mount()
  if shape is :window(window) {
    Patch {
      mount,
      bottom: mount.floor + window.sill,
      top: mount.floor + window.head,
      is_window: true,
    }
  } else {
    Patch { mount, bottom: mount.floor - headroom, top: mount.floor, is_window: false }
  }
}

fn Patch.right(self) -> Int { @mount.along + @mount.width }

// A window may open onto a balcony, so only two of the same kind can clash.
fn Patch.clashes(self, other: Patch, margin: Length) -> Bool {
  (@is_window, @mount.house, @mount.wall) == (other.is_window, other.mount.house, other.mount.wall)
    and @mount.along < other.right() + margin
    and other.mount.along < @right() + margin
    and @bottom < other.top
    and other.bottom < @top
}
