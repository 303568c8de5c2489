// Follows a finding's open lines again once a fix is in place, to show where each now ends.
import ./advice { Offer }
import ./fixes { Change, Fix, changed }
import ./geometry { Line, Point3, point, raised, tolerance }
import ./heights { height_step, heights_of, with_heights }
import ./parts { Id, extent }
import ./sight { Scene }
import ./site_plan { Plan }
import ./survey { Finding, Sight, finding_for }

// `end` is where the line is stopped, or its own end if it's now too long to count.
pub data Closed { sight: Sight, end: Point3, is_walled: Bool }

// `deciding` is a line that sets the fix's height, if one was found. Otherwise it's the highest, or
// for a shift, the closest that's left.
pub data Replay { lines: List<Closed>, deciding: Closed, sets_height: Bool }

pub fn replay(plan: Plan, finding: Finding, offer: Offer) -> Replay {
  lines = followed(plan, offer.fix, finding.sights)
  setting = setting_height(plan, offer, lines)

  // The highest line is the last that a rising sill or screen would stop. After a shift, some lines
  // miss the glass only because they're now at a slant, and those show nothing about the fix.
  deciding = (if setting.is_empty() { lines } else { setting }).min_by(it => {
    rank = if offer.fix.change is :shift(_, _) {
      if it.is_walled { 1 } else { 0 }
    } else {
      -it.end.z.round().to_int_clamped(0, extent)
    }

    (rank, it.sight.line.length().ordered_bits())
  })

  Replay {
    deciding: deciding else panic("a finding has a line"),
    lines,
    sets_height: not setting.is_empty(),
  }
}

fn followed(plan: Plan, fix: Fix, sights: [Sight]) -> List<Closed> {
  scene = Scene.of(fix.after)
  (first, second) = (scene.places[fix.pair.first], scene.places[fix.pair.second])
  (outward, back) = (scene.outlook(first, second, :winter), scene.outlook(second, first, :winter))
  sights.map(sight => {
    line = Line {
      from: sight.line.from + movement(plan, fix, sight.viewer),
      to: sight.line.to + movement(plan, fix, sight.target),
    }

    verdict = if sight.viewer == first.id { outward.verdict(line) } else { back.verdict(line) }
    Closed {
      sight: Sight { ..sight, line },
      end: line.at(verdict.stopped_at() else 1.0),
      is_walled: verdict is :walled(..),
    }
  })
}

// The lines that set an offer's height. If none of the finding's `lines` does, the height was set
// between the spots, by a line that gets past a fix that's a step lower.
fn setting_height(plan: Plan, offer: Offer, lines: [Closed]) -> List<Closed> {
  top = top_of(plan, offer.bare.change) else return []
  listed = lines.filter(it => it.ends_just_under(top))
  if not listed.is_empty() { return listed }

  lower = changed(plan, a_step_lower(offer.bare.change))
  left = finding_for(Scene.of(lower), offer.fix.pair) else return []
  followed(plan, offer.fix, left.sights).filter(it => it.ends_just_under(top))
}

// A line sets a height if it's stopped within a step of it. One that runs to its own end isn't
// stopped at all.
fn Closed.ends_just_under(self, top: Int) -> Bool {
  @end != @sight.line.at(1.0) and F64(top - height_step) < @end.z - tolerance <= F64(top)
}

// How far above the ground a change reaches. A shift has no height.
fn top_of(plan: Plan, change: Change) -> Int? {
  heights_of(change).map(((piece, height)) => piece.floor(plan) + height).max()
}

// Of a screen, only the tallest panels or sides come down.
fn a_step_lower(change: Change) -> Change {
  tallest = heights_of(change).map(((_, height)) => height).max() else return change
  with_heights(change, (_, height) => min(height, (tallest - 1) / height_step * height_step))
}

// A shifted window takes the person behind it along.
fn movement(plan: Plan, fix: Fix, place: Id) -> Point3 {
  if fix.change is :shift(id, along)
      and id == place
      and plan.shape(id)?.mount() is some(mount)
      and plan.house(mount.house) is some(house) {
    return raised(house.wall_frame(mount.wall).along * F64(along - mount.along), 0.0)
  }

  raised(point(0.0, 0.0), 0.0)
}
