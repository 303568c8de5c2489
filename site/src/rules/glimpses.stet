// Looks between the spots where people are tried, for a view that slips past all of them.
import ./bundles { Bundle, Patch, shuts }
import ./geometry { Line }
import ./joints { Joint, has_joint, joints_between, joints_of }
import ./obstacles { Obstacle }
import ./sight { Outlook, has_solids_of, length_of, look_alike, same_open_among }

part lemmas/glimpses

// The search stops at patches that are this small.
const finest_span = 0.5

// Where two obstacles barely overlap, all the bundles along their border stay in doubt. A gap there
// would run along it too, so it's enough to follow an even sample of them.
const most_bundles = 250

// A line between the spots is the worst view if it's shorter by this much, which is as far apart
// as they can be.
pub const leeway = 50

// It starts from all the lines between the two places, and halves each bundle that isn't surely
// closed until it comes on some open lines. Those are seldom all that are open.
pub fn glimpses(outlook: Outlook) -> List<Line> {
  claim every line in result { outlook.sees(line) }

  joints = joints_of(outlook.obstacles)
  var bundles = in_doubt(outlook, joints, whole_bundles(outlook))
  var open = outlook.open_among(bundles.flat_map(it => it.edges()))
  while open.is_empty() and not bundles.is_empty() {
    sample = thinned(bundles)
    open = outlook.open_among(sample.flat_map(it => it.middle_edges()))
    bundles = in_doubt(outlook, joints, sample.flat_map(it => it.halves()))
  }

  open
}

pub spec fn has_line(lines: [Line], wanted: Line) -> Bool {
  any line in lines { identical(line, wanted) }
}

// Whether the search finds this line, among all the lines or just the shorter ones.
pub spec fn is_glimpse(outlook: Outlook, line: Line) -> Bool {
  any reach: Int { has_line(glimpses(outlook.within(reach)), line) }
}

// Finds an open line that's within `reach`, and searches again until no other is `leeway` closer.
pub fn closest_glimpse(outlook: Outlook, reach: Int) -> Line? {
  claim (result is none) == glimpses(outlook.within(reach)).is_empty()
  claim if result is some(line) { outlook.sees(line) and is_glimpse(outlook, line) }

  line = try glimpses(outlook.within(reach)).min_by(it => it.length().ordered_bits())
  closest_glimpse(outlook, length_of(line) - leeway) else line
}

fn in_doubt(outlook: Outlook, joints: [Joint], bundles: [Bundle]) -> List<Bundle> {
  bundles.filter(bundle => bundle.span() > finest_span and not shuts(outlook, joints, bundle))
}

// There's one for each height at which someone can be seen.
pub fn whole_bundles(outlook: Outlook) -> List<Bundle> {
  Outlook { viewer, target, settings, .. } = outlook
  eyes = Patch { area: viewer.watching, height: viewer.eye_level(settings) }
  target.body_heights(settings)
    .map(height => Bundle { eyes, bodies: Patch { area: target.standing, height } })
}

fn thinned(bundles: [Bundle]) -> List<Bundle> {
  if bundles.size <= most_bundles { return bundles }
  List.filled_by(most_bundles, i => bundles[i * bundles.size / most_bundles])
}
