// Finds the neighbors who would have to agree to a screen, by where its panels stand.
import ./fixes { Change }
import ./geometry { Rectangle, Run }
import ./parts { Fence, Id, Shape }
import ./places { is_of_new_home }
import ./site_plan { Plan }
import ./sitings { run_outside }

// A panel's ends are rounded to pegs, so one that ends on an edge may be almost this far over it.
const rounding = 1.0

// They're rounded a few times over, so one that's put along an edge may be this far to one side.
const drift = 3.0

// The houses of those neighbors, each once, with none for a patio of no house.
pub fn neighbors_at(plan: Plan, change: Change) -> List<Id?> {
  claim every home: Id? { result.count(it => it == home) <= 1 }
  claim every home: Id? {
    result.has(home) == any id, part in plan.parts {
      plan.home_of(id) == home
        and not is_of_new_home(plan, id)
        and (site_of(change) == id or builds_at(plan, change, part.shape))
    }
  }

  var homes = List<Id?>()
  for id, part in plan.parts {
    home = plan.home_of(id)
    if homes.has(home) or (home is some(house) and plan.house(house)?.is_new == true) { continue }
    if site_of(change) == id or builds_at(plan, change, part.shape) { homes.push(home) }
  }

  homes
}

// The place that an offer's title names, if there is one.
fn site_of(change: Change) -> Id? {
  if change.remedy() is :screen(siting) { siting.place() } else { none }
}

fn builds_at(plan: Plan, change: Change, shape: Shape) -> Bool {
  change is :build_screens(_, panels) and panels.any(panel => stands_at(plan, panel, shape))
}

// Whether a panel is in a patio, along its edge, or where a screen outside a window goes.
pub fn stands_at(plan: Plan, panel: Fence, shape: Shape) -> Bool {
  match shape {
    :patio(patio) => {
      area = patio.footprint.rectangle()
      enters(panel.run(), area) or area.edges().any(edge => runs_along(panel.run(), edge))
    }
    :window(window) => run_outside(plan, window) is some(run) and runs_along(panel.run(), run)
    else => false
  }
}

fn enters(panel: Run, area: Rectangle) -> Bool {
  inside = area.frame.rectangle_at(
    rounding,
    rounding,
    area.width - 2.0 * rounding,
    area.depth - 2.0 * rounding,
  )
  inside.meets(panel)
}

// Whether some of the edge is level with the panel, and all of that is right beside it.
fn runs_along(panel: Run, edge: Run) -> Bool {
  (first, last) = (edge.nearest_to(panel.from), edge.nearest_to(panel.to))
  (last - first).length() > drift
    and max(panel.distance_to(first), panel.distance_to(last)) <= drift
}
