// Looks between the spots where people are tried, for a view that slips past all of them.
import ./bundles { Bundle, Patch, shuts }
import ./geometry { Line }
import ./joints { joints_of }
import ./sight { Outlook }

// The search stops at patches that are this small.
const finest_span = 0.5

// Where two obstacles barely overlap, all the bundles along their border stay in doubt. A gap there
// would run along it too, so it's enough to follow an even sample of them.
const most_bundles = 250

// It starts from all the lines between the two places, and halves each bundle that isn't surely
// closed until it comes on some open lines. Those are seldom all that are open.
pub fn glimpses(outlook: Outlook) -> List<Line> {
  claim every line in result { outlook.sees(line) }

  joints = joints_of(outlook.obstacles)
  var bundles = whole_bundles(outlook).filter(bundle => not shuts(outlook, joints, bundle))
  var open = bundles.flat_map(it => it.edges()).filter(line => outlook.sees(line))
  while open.is_empty() and not bundles.is_empty() {
    bundles = thinned(bundles)
    open = bundles.flat_map(it => it.middle_edges()).filter(line => outlook.sees(line))
    bundles = bundles
      .flat_map(it => it.halves())
      .filter(bundle => bundle.span() > finest_span and not shuts(outlook, joints, bundle))
  }

  open
}

// There's one for each height at which someone can be seen.
pub fn whole_bundles(outlook: Outlook) -> List<Bundle> {
  Outlook { viewer, target, settings, .. } = outlook
  eyes = Patch { area: viewer.standing, height: viewer.eye_level(settings) }
  target.body_heights(settings)
    .map(height => Bundle { eyes, bodies: Patch { area: target.standing, height } })
}

fn thinned(take bundles: List<Bundle>) -> List<Bundle> {
  if bundles.size <= most_bundles { return bundles }
  List.filled_by(most_bundles, i => bundles[i * bundles.size / most_bundles])
}
