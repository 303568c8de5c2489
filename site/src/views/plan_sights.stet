// The open views, as they're drawn on the plan.
import ../rules/camera { Camera }
import ../rules/geometry { Point }
import ../rules/obstacles { Season }
import ../rules/parts { Peg }
import ../rules/replay { Replay }
import ../rules/survey { Finding }
import ./stage { Pin, coordinates, polyline }

// A fan looks solid well before it has this many lines.
const most_lines = 600

// The fan has the lines that are open in this season, and a dot for each spot that they reach.
pub view SightDrawing(finding: Finding, season: Season, is_current: Bool) {
  live open = finding.open_in(season).map(sight => sight.line)
  live fan = thinned(Set.of(@open.map(line => (Peg.near(line.from.xy()), Peg.near(line.to.xy())))))
  live spots = Set.of(@open.map(line => Peg.near(line.to.xy())))

  worst = finding.worst

  <g class="sights" class.current={is_current}>
    <path class="fan" d={@fan}/>
    if is_current { <path class="spots" d={dots(@spots)}/> }
    <path
      class="worst"
      class.behind-leaves={not worst.is_open_in(season)}
      d={polyline([worst.line.from.xy(), worst.line.to.xy()])}
    />
  </g>
}

// The lines that a previewed fix closes, each as far as it now gets.
pub view ClosedDrawing(replay: Replay) {
  live fan = thinned(
    Set.of(replay.lines.map(it => (Peg.near(it.sight.line.from.xy()), Peg.near(it.end.xy()))))
  )

  <g class="sights current closed">
    <path class="fan" d={@fan}/>
    <path
      class="worst"
      d={polyline([replay.deciding.sight.line.from.xy(), replay.deciding.end.xy()])}
    />
  </g>
}

fn thinned(lines: Set<(Peg, Peg)>) -> Text {
  stride = lines.size / most_lines + 1
  var path = "", count = 0
  for (from, to) in lines {
    if count % stride == 0 { path.add(polyline([from.point(), to.point()])) }
    count += 1
  }

  path
}

fn dots(spots: Set<Peg>) -> Text {
  var path = ""
  for spot in spots { path.add("M{coordinates(spot.point())}h0") }
  path
}

pub fn badge_point(finding: Finding) -> Point { finding.worst.line.at(0.5).xy() }

// The finding's number in the list, halfway along its worst view.
pub view SightBadge(camera: Camera, number: Int, finding: Finding, is_current: Bool, on.press) {
  <Pin camera={camera} at={badge_point(finding)}>
    <g
      class="sight-badge"
      class.current={is_current}
      on.pointerdown={
        event.stop_propagation()
        on.press()
      }
    >
      <circle r="10"/>
      <text y="4">{number}</text>
    </g>
  </Pin>
}
