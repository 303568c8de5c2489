// The search between the spots goes the same way on two outlooks that `look_alike`.
part of glimpses

spec fn has_joints_of(joints: [Joint], others: [Joint]) -> Bool {
  every other in others { has_joint(joints, other) }
}

proof fn same_joints(a: [Obstacle], b: [Obstacle]) {
  require has_solids_of(a, b), joints_of(a) returns _, joints_of(b) returns _

  claim has_joints_of(joints_of(a), joints_of(b))
}

proof fn same_in_doubt(a: Outlook, b: Outlook, in_a: [Joint], in_b: [Joint], bundles: [Bundle]) {
  require look_alike(a, b), has_joints_of(in_a, in_b), has_joints_of(in_b, in_a)
  require in_doubt(a, in_a, bundles) returns _, in_doubt(b, in_b, bundles) returns _

  claim identical(in_doubt(a, in_a, bundles), in_doubt(b, in_b, bundles))

  filter_same(
    bundles,
    bundle => bundle.span() > finest_span and not shuts(a, in_a, bundle),
    bundle => bundle.span() > finest_span and not shuts(b, in_b, bundle),
  )
}

proof fn same_passes(a: Outlook, b: Outlook, n: Int) {
  require look_alike(a, b), n >= 0, glimpses.given(a).reaches(n), glimpses.given(b).reaches(n)
  require glimpses(a) returns _, glimpses(b) returns _
  decreases n

  claim identical(glimpses.given(a).after(n).bundles, glimpses.given(b).after(n).bundles)
  claim identical(glimpses.given(a).after(n).open, glimpses.given(b).after(n).open)

  (in_a, in_b) = (joints_of(a.obstacles), joints_of(b.obstacles))
  same_joints(a.obstacles, b.obstacles)
  same_joints(b.obstacles, a.obstacles)
  if n == 0 {
    same_in_doubt(a, b, in_a, in_b, whole_bundles(a))
    same_open_among(a, b, in_doubt(a, in_a, whole_bundles(a)).flat_map(it => it.edges()))
  } else {
    same_passes(a, b, n - 1)
    sample = thinned(glimpses.given(a).after(n - 1).bundles)
    same_open_among(a, b, sample.flat_map(it => it.middle_edges()))
    same_in_doubt(a, b, in_a, in_b, sample.flat_map(it => it.halves()))
  }
}

proof fn same_glimpses(a: Outlook, b: Outlook) {
  require look_alike(a, b), glimpses(a) returns _, glimpses(b) returns _

  claim identical(glimpses(a), glimpses(b))

  same_passes(a, b, min(glimpses.given(a).passes(), glimpses.given(b).passes()))
}

pub proof fn same_closest_glimpse(a: Outlook, b: Outlook, reach: Int) {
  require look_alike(a, b)
  require closest_glimpse(a, reach) returns _, closest_glimpse(b, reach) returns _
  decreases max(0, reach + 1)

  claim identical(closest_glimpse(a, reach), closest_glimpse(b, reach))

  same_glimpses(a.within(reach), b.within(reach))
  if glimpses(a.within(reach)).min_by(it => it.length().ordered_bits()) is some(line) {
    same_closest_glimpse(a, b, length_of(line) - leeway)
  }
}
