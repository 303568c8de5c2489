// Follows a finding's open lines again once a fix is in place, to show where each now ends.
import ./fixes { Fix }
import ./geometry { Line, Point3, point, raised }
import ./parts { Id, extent }
import ./sight { Scene }
import ./site_plan { Plan }
import ./survey { Finding, Sight }

// `end` is where the line is stopped, or its own end if it's now too long to count.
pub data Closed { sight: Sight, end: Point3, is_walled: Bool }

// `deciding` is the line that set the fix's height, or for a shift, the closest that's left.
pub data Replay { lines: List<Closed>, deciding: Closed }

pub fn replay(plan: Plan, finding: Finding, fix: Fix) -> Replay {
  scene = Scene.of(fix.after)
  (first, second) = (scene.places[fix.pair.first], scene.places[fix.pair.second])
  (outward, back) = (scene.outlook(first, second, :winter), scene.outlook(second, first, :winter))
  lines = finding.sights.map(sight => {
    line = Line {
      from: sight.line.from + movement(plan, fix, sight.viewer),
      to: sight.line.to + movement(plan, fix, sight.target),
    }

    verdict = if sight.viewer == first.id { outward.verdict(line) } else { back.verdict(line) }
    Closed {
      sight: Sight { ..sight, line },
      end: line.at(verdict.stopped_at() else 1.0),
      is_walled: verdict is :walled(..),
    }
  })

  // The highest line is the last that a rising sill or screen would stop. After a shift, some lines
  // miss the glass only because they're now at a slant, and those show nothing about the fix.
  deciding = lines.min_by(it => {
    rank = if fix.change is :shift(_, _) {
      if it.is_walled { 1 } else { 0 }
    } else {
      -it.end.z.round().to_int_clamped(0, extent)
    }

    (rank, it.sight.line.length().ordered_bits())
  })

  Replay { deciding: deciding else panic("a finding has a line"), lines }
}

// A shifted window takes the person behind it along.
fn movement(plan: Plan, fix: Fix, place: Id) -> Point3 {
  if fix.change is :shift(id, along)
      and id == place
      and plan.shape(id)?.mount() is some(mount)
      and plan.house(mount.house) is some(house) {
    return raised(house.wall_frame(mount.wall).along * F64(along - mount.along), 0.0)
  }

  raised(point(0.0, 0.0), 0.0)
}
