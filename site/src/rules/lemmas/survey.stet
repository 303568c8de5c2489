// Two plans with the same things standing in winter have the same findings, whatever their safety
// margins.
part of survey

// Whether two sights are the same, but for whether they're open in summer.
pub spec fn is_same_sight(a: Sight, b: Sight) -> Bool {
  (a.viewer, a.target, a.length) == (b.viewer, b.target, b.length) and identical(a.line, b.line)
}

pub spec fn are_same_sights(a: [Sight], b: [Sight]) -> Bool {
  a.size == b.size and every i in 0..a.size { is_same_sight(a[i], b[i]) }
}

// Whether two findings have the same pair, the same open lines and the same worst view.
pub spec fn is_same_finding(a: Finding, b: Finding) -> Bool {
  a.pair == b.pair and are_same_sights(a.sights, b.sights) and is_same_sight(a.worst, b.worst)
}

proof fn same_open_lines(a: Outlook, b: Outlook) {
  require look_alike(a, b), open_lines(a) returns _, open_lines(b) returns _

  claim identical(open_lines(a), open_lines(b))

  same_open_among(a, b, a.lines())
  same_closest_glimpse(a, b, reach_to_search(a, a.open_among(a.lines())))
}

proof fn same_sights(a: Scene, b: Scene, viewer: Place, target: Place) {
  require differ_only_in_margin(a.settings, b.settings)
  require look_alike(a.outlook(viewer, target, :winter), b.outlook(viewer, target, :winter))
  require sights_of(a, viewer, target) returns _, sights_of(b, viewer, target) returns _

  claim are_same_sights(sights_of(a, viewer, target), sights_of(b, viewer, target))

  if concerns(a.settings, viewer, target) {
    same_open_lines(a.outlook(viewer, target, :winter), b.outlook(viewer, target, :winter))
  }
}

proof fn same_joined(a: [Sight], more_a: [Sight], b: [Sight], more_b: [Sight]) {
  require are_same_sights(a, b), are_same_sights(more_a, more_b)

  claim are_same_sights(a + more_a, b + more_b)
}

proof fn same_closest(a: [Sight], b: [Sight]) {
  require are_same_sights(a, b)

  claim if closest(a) is some(one) and closest(b) is some(other) { is_same_sight(one, other) }
}

pub proof fn same_finding(a: Scene, b: Scene, pair: Pair) {
  require winter_alike(a, b), finding_for(a, pair) returns _, finding_for(b, pair) returns _

  claim (finding_for(a, pair) is none) == (finding_for(b, pair) is none)
  claim if finding_for(a, pair) is some(one) and finding_for(b, pair) is some(other) {
    is_same_finding(one, other)
  }

  if a.places.get(pair.first) is some(first) and a.places.get(pair.second) is some(second) {
    same_sights(a, b, first, second)
    same_sights(a, b, second, first)
    (out_a, back_a) = (sights_of(a, first, second), sights_of(a, second, first))
    (out_b, back_b) = (sights_of(b, first, second), sights_of(b, second, first))
    same_joined(out_a, back_a, out_b, back_b)
    if finding_for(a, pair) is some(one) and finding_for(b, pair) is some(other) {
      prove identical(one.sights, out_a + back_a) and identical(other.sights, out_b + back_b)
      same_closest(one.sights, other.sights)
    }
  }
}

// Whether each of the `others` is among the findings too.
pub spec fn has_findings_of(findings: [Finding], others: [Finding]) -> Bool {
  every other in others {
    any finding in findings { is_same_finding(finding, other) }
  }
}

pub proof fn same_survey(a: Plan, b: Plan) {
  require stand_alike(a, b), is_traced(a), is_traced(b)

  claim has_findings_of(survey(a), survey(b))

  same_scenes(a, b)
  prove every other in survey(b) {
    any finding in survey(a) { is_same_finding(finding, other) }
  } by {
    same_finding(Scene.of(a), Scene.of(b), other.pair)
    prove survey(a).count(finding => finding.pair == other.pair) == 1
  }
}

// Unlike `same_finding`, it needs only the pair's own places to be the same in both scenes.
pub proof fn same_overlooking(a: Scene, b: Scene, pair: Pair, first: Place, second: Place) {
  require differ_only_in_margin(a.settings, b.settings),
    finding_for(a, pair) returns _,
    finding_for(b, pair) returns _
  require identical(a.places.get(pair.first), some(first)),
    identical(a.places.get(pair.second), some(second))
  require identical(b.places.get(pair.first), some(first)),
    identical(b.places.get(pair.second), some(second))
  require look_alike(a.outlook(first, second, :winter), b.outlook(first, second, :winter))
  require look_alike(a.outlook(second, first, :winter), b.outlook(second, first, :winter))

  claim (finding_for(a, pair) is none) == (finding_for(b, pair) is none)

  same_sights(a, b, first, second)
  same_sights(a, b, second, first)
}
