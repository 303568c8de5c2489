// Closes the slits between a screen's panels, where the edges or fences that they stand on meet.
import ./geometry { Line, Point, Run, raised }
import ./parts { Peg }

// A gap that's this wide is left as an opening.
const narrowest_opening = 50.0

// `run` is the part of `base` that a panel takes up, and goes the same way.
pub data Stretch { base: Run, run: Run }

// Runs each two panels that nearly touch on to where their bases meet. One that has grown may now
// nearly touch a third, so this goes on until nothing grows.
pub fn close_corners(edit stretches: [Stretch]) {
  loop {
    before = stretches.map(it => it.run)
    for j in 0..stretches.size {
      for i in 0..j {
        (one, other) = (stretches[i], stretches[j])
        corner = meeting_point(one, other) else continue
        if has_slit(one, other, corner) {
          (stretches[i].run, stretches[j].run) = (one.run_to(corner), other.run_to(corner))
        }
      }
    }

    if stretches.map(it => it.run) == before { return }
  }
}

// Where one base ends on the other, to the centimeter, or else where they cross.
fn meeting_point(one: Stretch, other: Stretch) -> Point? {
  ends = ends_of([one.base, other.base]).filter(end => is_on_both(one, other, end, 1.0))
  if ends.is_empty() {
    foot = Line { from: raised(other.base.from, 0.0), to: raised(other.base.to, 0.0) }
    return Peg.near(one.base.at((try one.base.crossing(foot)).on_run)).point()
  }

  if ends.all(end => end == ends[0]) { return ends[0] }

  // The bases overlap, as a fence and its earlier screen do, so the panels can meet wherever takes
  // the least screen. A panel's ends are rounded once more than its base's, and get more slack.
  shared = ends + ends_of([one.run, other.run]).filter(end => is_on_both(one, other, end, 2.0))
  shared.min_by(it => (one.run_to(it).length() + other.run_to(it).length()).ordered_bits())
}

fn ends_of(runs: [Run]) -> List<Point> { runs.flat_map(run => [run.from, run.to]) }

fn is_on_both(one: Stretch, other: Stretch, place: Point, slack: F64) -> Bool {
  one.base.distance_to(place) < slack and other.base.distance_to(place) < slack
}

fn has_slit(one: Stretch, other: Stretch, corner: Point) -> Bool {
  others = other.ends_at(corner)
  one.ends_at(corner).any(end => others.any(it => (end - it).length() < narrowest_opening))
}

// A panel that runs on past a corner, as at a T, counts as having an end there too.
fn Stretch.ends_at(self, corner: Point) -> List<Point> {
  if @run_to(corner) == @run { [@run.from, corner, @run.to] } else { [@run.from, @run.to] }
}

// The panel's run, made longer if it has to be to reach a point on its base.
fn Stretch.run_to(self, corner: Point) -> Run {
  at = @base.fraction_of(corner)
  Run {
    from: if at < @base.fraction_of(@run.from) { corner } else { @run.from },
    to: if at > @base.fraction_of(@run.to) { corner } else { @run.to },
  }
}
