// Compares the neighbors that an offer names with a slow model, which walks along each panel.
import ../rules/advised { all_offers }
import ../rules/geometry { Point, spread }
import ../rules/lots { screened_lot }
import ../rules/parts { Shape }
import ../rules/sites { swept }

// How far a point is outside a patio, or from the line that's 1 m in front of a window and runs on
// 4 m to each side. It's negative inside a patio.
fn distance_from(plan: Plan, shape: Shape, at: Point) -> F64? {
  match shape {
    :patio(patio) => {
      area = patio.footprint.rectangle()
      local = area.frame.locate(at)
      max(max(-local.x, local.x - area.width), max(-local.y, local.y - area.depth))
    }
    :window(window) => {
      local = (try plan.house(window.mount.house)).apron(window.mount, 0.0).frame.locate(at)
      max((local.y - 100.0).abs(), max(-local.x, local.x - F64(window.mount.width)) - 400.0)
    }
    else => none
  }
}

// The neighbors at whose place a panel stands. `is_there` is given the distance of each centimeter.
fn met_by(plan: Plan, offer: Offer, is_there: fn([F64]) -> Bool) -> List<Text> {
  :build_screens(_, panels) = offer.fix.change else return []
  var names = List<Text>()
  for id, part in plan.parts {
    home = plan.home_of(id)
    if home is some(owner) and plan.house(owner)?.is_new == true { continue }
    for panel in panels {
      walk = spread(0.0, 1.0, 1.0 / panel.run().length()).map(it => panel.run().at(it))
      distances = walk.filter_map(at => distance_from(plan, part.shape, at))
      if not distances.is_empty() and is_there(distances) {
        names.push(home.map(it => plan.name_of(it)) else "The owner")
      }
    }
  }

  names
}

// What's within a few centimeters of an edge may go either way, since a panel's ends are rounded.
fn surely_met(plan: Plan, offer: Offer) -> List<Text> {
  met_by(plan, offer, all => all.any(it => it < -3.0) or all.all(it => it < 2.5))
}

fn possibly_met(plan: Plan, offer: Offer) -> List<Text> {
  met_by(plan, offer, all => all.any(it => it < -0.5) or all.count(it => it < 3.5) > 5)
}

test "on drawn lots, a screen on the ground names just the neighbors at whose place it stands" {
  set_time_limit(120s)
  plan = screened_lot(each(0..100))
  for offer in all_offers(plan) {
    if offer.fix.change is not :build_screens(..) { continue }
    named = wording(plan, offer).cautions
      .filter_map(it => { Text(try it.strip_suffix(" would have to agree.")) })

    expect surely_met(plan, offer).all(name => named.count(it => it == name) == 1)
    expect named.all(name => possibly_met(plan, offer).has(name))
  }
}

test "on drawn lots, Fix them all builds nothing at a neighbor's for a view that glass would close" {
  set_time_limit(120s)
  var plan = screened_lot(each(0..100))
  for offer in swept(plan).chosen {
    pair = offer.fix.pair
    if is_new_window(plan, pair.first) or is_new_window(plan, pair.second) {
      expect surely_met(plan, offer) == []
    }

    plan = offer.fix.after
  }
}
