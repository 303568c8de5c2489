// The marks, such as S1, that show on the report's plan which panel is which.
import ../rules/camera { Camera }
import ../rules/geometry { Point, point }
import ../rules/parts { Fence, Id }
import ../rules/site_plan { Plan }
import ./stage { Pin }

pub data MarkedPanel { id: Id, mark: Text, fence: Fence }

pub fn marked_panels(plan: Plan) -> List<MarkedPanel> {
  var panels = List<MarkedPanel>()
  for id, part in plan.parts {
    if part.shape is :fence(fence) and fence.is_screen {
      panels.push(MarkedPanel { id, mark: "S{panels.size + 1}", fence })
    }
  }

  panels
}

// In pixels, the room that a mark takes, and the narrowest plan on which marks are kept apart.
const narrowest_plan = 560.0
const mark_size = point(30.0, 20.0)

// In marks' widths or heights, how far a mark's middle is from its panel. That's half of the mark,
// and a little space.
const standoff = 0.7

// A mark that's under its panel goes this much further, past the height that's written there.
const height_label = 1.0

data Mark { text: Text, panel: Point, at: Point }

// Each is beside its panel, toward the middle of the plan. One screen may stand on another, so a
// mark moves on until it's clear of the other marks and the `badges`.
fn marks_for(plan: Plan, camera: Camera, badges: [Point]) -> List<Mark> {
  room = mark_size * (camera.width / narrowest_plan)
  var marks = List<Mark>(), taken: List<Point> = badges
  for MarkedPanel { mark, fence, .. } in marked_panels(plan) {
    (middle, span) = (fence.run().at(0.5), fence.to.point() - fence.from.point())
    step = if span.x.abs() > span.y.abs() {
      point(0.0, if middle.y < camera.center.y { room.y } else { -room.y })
    } else {
      point(if middle.x < camera.center.x { room.x } else { -room.x }, 0.0)
    }

    var at = middle + step * if step.y > 0.0 { standoff + height_label } else { standoff }
    while taken.any(
      it => (it.x - at.x).abs() < room.x - 1.0 and (it.y - at.y).abs() < room.y - 1.0
    ) {
      at = at + step
    }

    taken.push(at)
    marks.push(Mark { text: mark, panel: middle, at })
  }

  marks
}

// The lines go first, so that none is drawn across a mark.
pub view ScreenMarks(plan: Plan, camera: Camera, badges: List<Point>) {
  live marks = marks_for(plan, camera, badges)

  for mark in @marks key mark.text {
    (from, to) = (camera.percent(mark.panel), camera.percent(mark.at))
    <line class="leader" x1="{from.x}%" y1="{from.y}%" x2="{to.x}%" y2="{to.y}%"/>
  }
  for mark in @marks key mark.text {
    <Pin camera={camera} at={mark.at}>
      <g class="screen-mark">
        <rect x="-13" y="-8" width="26" height="16" rx="3"/>
        <text y="4">{mark.text}</text>
      </g>
    </Pin>
  }
}
