// Where a screen can stand along a fence or an edge that runs into a house.
import ./buildable { shortest_fence }
import ./geometry { Line, Point, Run, raised, tolerance }
import ./obstacles { house_solid }
import ./parts { House, Peg }
import ./site_plan { Plan }

// The pieces of a run that are outside every house. Its ends are on pegs, and so are theirs.
pub fn outdoor_pieces(plan: Plan, run: Run) -> List<Run> {
  var pieces: List<Run> = [run]
  for _, part in plan.parts {
    :house(house) = part.shape else continue
    pieces = pieces.flat_map(piece => around(house, piece))
  }

  pieces
}

fn around(house: House, run: Run) -> List<Run> {
  enters = end_at_wall(house, run) else return [run]
  leaves = end_at_wall(house, Run { from: run.to, to: run.from }) else return [run]
  [Run { from: run.from, to: enters }, Run { from: leaves, to: run.to }].filter(
    piece => piece.from != piece.to
  )
}

// The peg where a run first meets a house, or none if it no more than grazes it. That's a little
// way inside if the nearest peg would leave a slit, or a piece that's too short to build.
fn end_at_wall(house: House, run: Run) -> Point? {
  foot = Line { from: raised(run.from, 1.0), to: raised(run.to, 1.0) }
  fraction = try house_solid(house).entry(foot)
  if fraction == 0.0 { return run.from }

  outline = house.footprint.rectangle()
  var length = max(fraction * run.length(), shortest_fence)
  while length < run.length() {
    end = Peg.near(run.at(length / run.length())).point()
    if outline.distance_to(end) <= tolerance and (end - run.from).length() >= shortest_fence {
      return end
    }

    length += 1.0
  }

  none
}
