// Finds each pair of places where one overlooks the other, and the worst view between them.
import ./geometry { Line }
import ./glimpses { closest_glimpse, glimpses, has_line, is_glimpse, leeway, same_closest_glimpse }
import ./obstacles { Season }
import ./parts { Id, Peg }
import ./places { Place, is_marked_private, is_of_new_home, looks_from_new_home, place_of }
import ./sight {
  Outlook, Scene, differ_only_in_margin, length_of, look_alike, same_open_among, same_scenes,
  stand_alike, winter_alike,
}
import ./site_plan { Plan, Settings }

part lemmas/survey

// Two places, in the order of their ids. So two windows that face each other make just one pair.
pub data Pair { first: Id, second: Id } where first < second

pub fn Pair.has(self, id: Id) -> Bool { id == @first or id == @second }

// A line that's open in winter. Summer only adds leaves, so these are all that are ever open.
pub data Sight { viewer: Id, target: Id, line: Line, length: Int, is_open_in_summer: Bool }

pub fn Sight.is_open_in(self, season: Season) -> Bool { season == :winter or @is_open_in_summer }

// The worst view is the closest one, in either direction and either season. `spots` has those
// that were tried in each of the two places. If leaves stop all of the
// `sights`, `summer_glimpse` is one that gets past them. It's kept apart, so that no leaves can
// affect a fix.
pub type Finding {
  pub readonly pair: Pair,
  pub readonly sights: List<Sight>,
  pub readonly worst: Sight,
  spots: (List<Peg>, List<Peg>),
  summer_glimpse: Sight?,
}
  claim any sight in @sights { identical(sight, @worst) }
  claim every sight in @sights { @worst.length <= sight.length }

pub fn Finding.is_mutual(self) -> Bool { @sights.any(sight => sight.viewer != @worst.viewer) }

pub fn Finding.open_in(self, season: Season) -> List<Sight> {
  if season == :summer and @summer_glimpse is some(sight) { return [sight] }
  @sights.filter(sight => sight.is_open_in(season))
}

// The percentage of the overlooked place where someone can be seen. If each overlooks the other,
// it's that of the more exposed. It's 0 only if nobody can be seen at all.
pub fn Finding.percent_seen(self, season: Season) -> Int {
  open = @open_in(season)
  max(percent_of(open, @pair.first, @spots.0), percent_of(open, @pair.second, @spots.1))
}

fn percent_of(open: [Sight], target: Id, spots: [Peg]) -> Int {
  var reached = Set<Peg>()
  for sight in open {
    if sight.target == target { reached.add(Peg.near(sight.line.to.xy())) }
  }

  if reached.is_empty() { return 0 }

  // It's the spots that are counted, since in a very shallow room two of them can share a peg.
  seen = spots.count(spot => reached.has(spot))
  for spot in spots { _ = reached.swap_remove(spot) }

  // A glimpse counts as one more spot, unless they're all seen already.
  max(1, min(seen + reached.size, spots.size) * 100 / spots.size)
}

// Whether it matters what the one place can see of the other.
pub fn concerns(settings: Settings, viewer: Place, target: Place) -> Bool {
  viewer.is_lookout
    and target.is_private
    and viewer.home != target.home
    and (settings.protects_new_homes or not target.is_new)
    and viewer.bounds.gap_to(target.bounds) < F64(settings.reach + 1)
}

// The lines that are open from spot to spot, and the closest glimpse if it's far closer than them
// all.
fn open_lines(outlook: Outlook) -> List<Line> {
  claim every line in outlook.lines() { not outlook.sees(line) or has_line(result, line) }
  claim if result.is_empty() { glimpses(outlook).is_empty() }
  claim every line in result {
    outlook.sees(line) and (has_line(outlook.lines(), line) or is_glimpse(outlook, line))
  }

  var lines = outlook.open_among(outlook.lines())
  if closest_glimpse(outlook, reach_to_search(outlook, lines)) is some(line) { lines.push(line) }
  lines
}

fn reach_to_search(outlook: Outlook, open: [Line]) -> Int {
  if open.map(length_of).min() is some(shortest) { shortest - leeway } else { outlook.reach }
}

fn sights_of(scene: Scene, viewer: Place, target: Place) -> List<Sight> {
  spec outlook = scene.outlook(viewer, target, :winter)
  claim if concerns(scene.settings, viewer, target) {
    every line in outlook.lines() {
      if outlook.sees(line) {
        any sight in result { sight.length == length_of(line) }
      }
    }
  }

  claim if result.is_empty() { sees_no_closer(scene, viewer, target, none) }
  claim every sight in result { is_real(scene, viewer, target, sight) }

  if not concerns(scene.settings, viewer, target) { return [] }

  winter = scene.outlook(viewer, target, :winter)
  lines = open_lines(winter)
  if lines.is_empty() { return [] }

  summer = scene.outlook(viewer, target, :summer)
  lines.map(line => Sight {
    viewer: viewer.id,
    target: target.id,
    line,
    length: length_of(line),
    is_open_in_summer: summer.sees(line),
  })
}

// Whether every line from spot to spot that's open in winter is at least this long. With no length,
// it's whether there's no such line at all, and the search between the spots finds none either.
pub spec fn sees_no_closer(scene: Scene, viewer: Place, target: Place, length: Int?) -> Bool {
  outlook = scene.outlook(viewer, target, :winter)
  not concerns(scene.settings, viewer, target)
    or ((length is not none or glimpses(outlook).is_empty()) and every line in outlook.lines() {
      not outlook.sees(line) or (length is some(least) and least <= length_of(line))
    })
}

// Whether a sight is of a view that matters, along a line between those two places that's open in
// winter, and is as long as it says.
spec fn is_real(scene: Scene, viewer: Place, target: Place, sight: Sight) -> Bool {
  outlook = scene.outlook(viewer, target, :winter)
  concerns(scene.settings, viewer, target)
    and (sight.viewer, sight.target) == (viewer.id, target.id)
    and (has_line(outlook.lines(), sight.line) or is_glimpse(outlook, sight.line))
    and outlook.sees(sight.line)
    and sight.length == length_of(sight.line)
}

// Returns none if neither place overlooks the other.
pub fn finding_for(scene: Scene, pair: Pair) -> Finding? {
  claim if result is some(finding) {
    finding.pair == pair and scene.places.has(pair.first) and scene.places.has(pair.second)
  }

  claim if scene.places.get(pair.first) is some(one)
      and scene.places.get(pair.second) is some(other) {
    sees_no_closer(scene, one, other, result?.worst.length)
      and sees_no_closer(scene, other, one, result?.worst.length)
      and if result is some(found) {
        is_real(scene, one, other, found.worst) or is_real(scene, other, one, found.worst)
      }
  }

  (first, second) = (try scene.places.get(pair.first), try scene.places.get(pair.second))
  sights = sights_of(scene, first, second) + sights_of(scene, second, first)
  worst = try closest(sights)
  summer_glimpse = if sights.any(sight => sight.is_open_in_summer) {
    none
  } else {
    glimpse_past_leaves(scene, first, second) else glimpse_past_leaves(scene, second, first)
  }

  spots = (first.spots.map(it => Peg.near(it)), second.spots.map(it => Peg.near(it)))
  Finding { pair, sights, worst, spots, summer_glimpse }
}

fn glimpse_past_leaves(scene: Scene, viewer: Place, target: Place) -> Sight? {
  claim if result is some(sight) { scene.outlook(viewer, target, :summer).sees(sight.line) }

  if not concerns(scene.settings, viewer, target) { return none }
  line = try glimpses(scene.outlook(viewer, target, :summer)).first()
  Sight {
    viewer: viewer.id,
    target: target.id,
    line,
    length: length_of(line),
    is_open_in_summer: true,
  }
}

// Many lines round to the same centimeter, and their exact lengths settle the tie.
fn closest(sights: [Sight]) -> Sight? {
  sights.min_by(sight => (sight.length, sight.line.length().ordered_bits()))
}

// A quick way to tell that a pair overlooks, which stops at the first open line from spot to spot.
pub fn is_plainly_open(scene: Scene, pair: Pair) -> Bool {
  claim if result and finding_for(scene, pair) returns found { found is not none }

  outlooks_for(scene, pair).any(outlook => outlook.has_open_line())
}

fn outlooks_for(scene: Scene, pair: Pair) -> List<Outlook> {
  first = scene.places.get(pair.first) else return []
  second = scene.places.get(pair.second) else return []
  var outlooks = List<Outlook>()
  if concerns(scene.settings, first, second) {
    outlooks.push(scene.outlook(first, second, :winter))
  }

  if concerns(scene.settings, second, first) {
    outlooks.push(scene.outlook(second, first, :winter))
  }

  outlooks
}

// Some lines that are open in winter between the two places, wherever people stand in them.
pub fn glimpses_for(scene: Scene, pair: Pair) -> List<Line> {
  outlooks_for(scene, pair).flat_map(glimpses)
}

fn pairs_of(ids: [Id]) -> Set<Pair> {
  claim every pair: Pair {
    if ids.has(pair.first) and ids.has(pair.second) { result.has(pair) }
  }

  var pairs = Set<Pair>()
  for first in ids {
    for second in ids {
      if first < second { pairs.add(Pair { first, second }) }
    }
  }

  pairs
}

// Lists each overlooking pair exactly once, the closest first.
pub fn survey(plan: Plan) -> List<Finding> {
  claim every pair: Pair {
    if finding_for(Scene.of(plan), pair) returns found {
      result.count(finding => finding.pair == pair) == if found is none { 0 } else { 1 }
    }
  }

  claim every finding in result {
    identical(finding_for(Scene.of(plan), finding.pair), some(finding))
  }

  claim every i in 1..result.size { result[i - 1].worst.length <= result[i].worst.length }

  scene = Scene.of(plan)
  pairs = pairs_of(scene.places.keys())
  var findings = List<Finding>()
  for pair in pairs {
    invariant every finding in findings {
      identical(finding_for(scene, finding.pair), some(finding))
    }

    invariant every other: Pair {
      if finding_for(scene, other) returns found {
        findings.count(finding => finding.pair == other)
          == if found is none or _rest.has(other) { 0 } else { 1 }
      }
    }

    if finding_for(scene, pair) is some(finding) { findings.push(finding) }
  }

  findings.sort_by(finding => finding.worst.length)
  findings
}

// Whether the survey, and the calls that it makes, return without a panic.
pub spec fn is_traced(plan: Plan) -> Bool {
  survey(plan) returns _
    and Scene.of(plan) returns _
    and every pair: Pair { finding_for(Scene.of(plan), pair) returns _ }
}

// Whether the owner's rules protect the one part from the other. It's worded from the plan alone.
spec fn is_protected_from(plan: Plan, viewer: Id, target: Id) -> Bool {
  looks_from_new_home(plan, viewer)
    and is_marked_private(plan, target)
    and plan.home_of(viewer) != plan.home_of(target)
    and (plan.settings.protects_new_homes or not is_of_new_home(plan, target))
}

// If a new window or balcony has an open line to another home's private place, then the two are
// listed, with a view that's at least as close. It leaves out places whose boxes are out of reach.
pub proof fn no_view_is_passed_over(plan: Plan, pair: Pair, from: Id, to: Id, line: Line) {
  require is_traced(plan)
  require pair.has(from), pair.has(to), is_protected_from(plan, from, to)

  claim if place_of(plan, from) is some(viewer)
      and place_of(plan, to) is some(target)
      and viewer.bounds.gap_to(target.bounds) < F64(plan.settings.reach + 1)
      and has_line(Scene.of(plan).outlook(viewer, target, :winter).lines(), line)
      and Scene.of(plan).outlook(viewer, target, :winter).sees(line) {
    any finding in survey(plan) {
      finding.pair == pair and finding.worst.length <= length_of(line)
    }
  }

  scene = Scene.of(plan)
  if scene.places.get(from) is some(viewer) and scene.places.get(to) is some(target) {
    prove sees_no_closer(scene, viewer, target, finding_for(scene, pair)?.worst.length)
    prove if finding_for(scene, pair) is some(found) {
      any finding in survey(plan) {
        finding.pair == pair and finding.worst.length == found.worst.length
      }
    }
  }
}

// Nobody is named for a view that the rules allow.
pub proof fn only_protected_places_are_listed(plan: Plan, finding: Finding) {
  require is_traced(plan)
  require any listed in survey(plan) { identical(listed, finding) }

  claim is_protected_from(plan, finding.worst.viewer, finding.worst.target)
  claim finding.pair.has(finding.worst.viewer) and finding.pair.has(finding.worst.target)

  prove identical(finding_for(Scene.of(plan), finding.pair), some(finding))
}
