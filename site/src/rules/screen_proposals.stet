// Works out how tall and how long a screen has to be, in each position where one could stand.
import ./corners { Stretch, close_corners }
import ./fixes { Proposal, changed }
import ./footings { outdoor_pieces }
import ./geometry { Crossing, Line, Run, tolerance }
import ./heights { Piece, height_step }
import ./parts { Balcony, Fence, Id, Length, Peg, Screens, Side, extent }
import ./places { spot_spacing }
import ./sight { Scene }
import ./site_plan { Plan }
import ./sitings { GroundSiting, run_outside }
import ./spoiling { spoiled_by }
import ./survey { Pair, glimpses_for }

// How many times a screen is drawn again, to take in the glimpses that it left.
const most_redraws = 20

// A screen runs on past the last line that it stops, for the lines between those that were tried.
const overrun = spot_spacing / 2.0

// The screens that would stop every open line of a pair, in a list for each siting. They aren't yet
// checked, and may be over the limit. Each one's size is its area in square centimeters.
pub fn screen_proposals(plan: Plan, exposure: Exposure) -> List<List<Proposal>> {
  Pair { first, second } = exposure.pair
  [on_fences(plan, exposure), at_place(plan, exposure, first), at_place(plan, exposure, second)]
}

fn at_place(plan: Plan, exposure: Exposure, id: Id) -> List<Proposal> {
  match plan.shape(id) {
    some(:balcony(balcony)) => fitted(plan, exposure, lines => on_balcony(plan, id, balcony, lines))
    some(:window(window)) if run_outside(plan, window) is some(run) =>
      fitted_on_ground(plan, exposure, :outside_window(id), [Base { run }])
    some(:patio(patio)) => {
      edges = patio.footprint.rectangle().edges().map(edge => Base { run: edge })
      fitted_on_ground(plan, exposure, :beside_patio(id), edges)
    }
    else => []
  }
}

// The lines that are known to be open between two places.
pub data Exposure { pair: Pair, lines: List<Line> }

// Draws a screen for the known lines, and again with any that still get past it between the spots.
// So it only grows for a line that's really open. Returns one screen, or none if none stops them.
fn fitted(plan: Plan, exposure: Exposure, draw: fn([Line]) -> Proposal?) -> List<Proposal> {
  var proposal = draw(exposure.lines) else return []
  var lines = copy exposure.lines
  for _ in 0..most_redraws {
    missed = glimpses_for(Scene.of(changed(plan, proposal.change)), exposure.pair)
    if missed.is_empty() { break }
    lines.extend(missed)
    redrawn = draw(lines) else return []
    if redrawn == proposal { break }
    proposal = redrawn
  }

  [proposal]
}

// Somewhere for a screen to stand, and the height of any fence that's already there.
data Base { run: Run, height: Int = 0 }

fn fitted_on_ground(
  plan: Plan,
  exposure: Exposure,
  siting: GroundSiting,
  bases: [Base],
) -> List<Proposal> {
  fitted(plan, exposure, lines => on_ground(plan, siting, bases, lines))
}

// One fence may do the job alone, or it may take several, as at a corner of the lot. Those may
// have to leave out the fences that pass an escape window.
fn on_fences(plan: Plan, exposure: Exposure) -> List<Proposal> {
  fences = plan.parts.values().filter_map(part => {
    if part.shape is :fence(fence) { Base { run: fence.run(), height: fence.height } } else { none }
  })

  clear = fences.filter(fence => is_clear_of_escapes(plan, fence.run))
  fences.flat_map(fence => fitted_on_ground(plan, exposure, :on_fence, [fence]))
    + fitted_on_ground(plan, exposure, :on_fence, fences)
    + if clear == fences { [] } else { fitted_on_ground(plan, exposure, :on_fence, clear) }
}

// Whether a screen of any height could stand all along the run.
fn is_clear_of_escapes(plan: Plan, run: Run) -> Bool {
  tallest = Fence { from: Peg.near(run.from), to: Peg.near(run.to), height: extent }
  spoiled_by(plan, :build_screens(:on_fence, [tallest])) is none
}

fn on_balcony(plan: Plan, id: Id, balcony: Balcony, lines: [Line]) -> Proposal? {
  deck = (try plan.house(balcony.mount.house)).apron(balcony.mount, F64(balcony.depth))
  crossings = try crossings_of(Side.all.map(side => side.run(deck)), lines)
  heights = crossings.map(crossed => height_over(crossed, F64(balcony.mount.floor)))
  screens = Screens { left: heights[0], front: heights[1], right: heights[2] }
  size = Side.all.sum(side => {
    Piece.side(id, side).size_added(plan, max(0, screens.on(side) - balcony.screens.on(side)))
  })

  Proposal { change: :screen_balcony(id, screens), size }
}

// The ends of a screen are rounded to pegs, which moves it a little. So it's cut to length and
// joined at its corners first, and its height is then found where it really stands.
fn on_ground(plan: Plan, siting: GroundSiting, bases: [Base], lines: [Line]) -> Proposal? {
  pegged =
    bases.flat_map(base => outdoor_pieces(plan, on_pegs(base.run)).map(run => Base { ..base, run }))
  var stretches = List<Stretch>(), standing_heights = List<Int>()
  for i, crossed in try crossings_of(pegged.map(base => base.run), lines) {
    if not crossed.is_empty() {
      stretches.push(Stretch { base: pegged[i].run, run: stretch(pegged[i].run, crossed) })
      standing_heights.push(pegged[i].height)
    }
  }

  close_corners(edit stretches)

  var panels = List<Fence>(), size = 0
  for i, crossed in try crossings_of(stretches.map(it => it.run), lines) {
    (run, height) = (stretches[i].run, height_over(crossed, 0.0))
    if crossed.is_empty() { continue }
    panel = Fence { from: Peg.near(run.from), to: Peg.near(run.to), height, is_screen: true }
    size += Piece.panel(siting, panel).size_added(plan, height - standing_heights[i])
    panels.push(panel)
  }

  Proposal { change: :build_screens(siting, panels), size }
}

// Shares out the lines among the runs, each to the one that it crosses lowest. Returns none if
// there's a line that crosses none of them.
fn crossings_of(runs: [Run], lines: [Line]) -> List<List<Crossing>>? {
  var crossings = List.filled(runs.size, List<Crossing>())
  for line in lines {
    var lowest: (Size, Crossing)? = none
    for i, run in runs {
      crossing = run.crossing(line) else continue
      if lowest is some((_, other)) and other.height <= crossing.height { continue }
      lowest = (i, crossing)
    }

    (i, crossing) = try lowest
    crossings[i].push(crossing)
  }

  crossings
}

// The piece of a run that takes in all of the crossings.
fn stretch(run: Run, crossings: [Crossing]) -> Run {
  beyond = overrun / run.length()
  var first = 1.0, last = 0.0
  for crossing in crossings {
    (first, last) = (min(first, crossing.on_run - beyond), max(last, crossing.on_run + beyond))
  }

  on_pegs(Run { from: run.at(max(first, 0.0)), to: run.at(min(last, 1.0)) })
}

fn on_pegs(run: Run) -> Run {
  Run { from: Peg.near(run.from).point(), to: Peg.near(run.to).point() }
}

// The height above `floor` that reaches the highest crossing, which is 0 if there are none.
fn height_over(crossings: [Crossing], floor: F64) -> Length {
  var needed = 0.0
  for crossing in crossings {
    needed = max(needed, crossing.height - floor - tolerance / 2.0)
  }

  ((needed / F64(height_step)).ceil() * F64(height_step)).to_int_clamped(0, extent)
}
