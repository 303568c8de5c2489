// The names and heights that are written on the plan.
import ../rules/camera { Camera }
import ../rules/geometry { Bounds, Point, point }
import ../rules/meters { meters }
import ../rules/parts { Part }
import ./stage { Pin }

pub view PartLabel(camera: Camera, part: Part) {
  match part.shape {
    :house(house) => <Pin camera={camera} at={house.footprint.center.point()}>
      <text class="house-name" class.new={house.is_new} y="-2">{part.name}</text>
      <text class="house-note" class.new={house.is_new} y="12">
        if house.is_new { "new" } else { "neighbor" }
      </text>
    </Pin>
    :patio(patio) => <Note
      camera={camera}
      at={below(patio.footprint.rectangle().corners())}
      text={part.name}
    />
    :tree(tree) => <Note
      camera={camera}
      at={tree.trunk.point() + point(0.0, F64(tree.spread) / 2.0)}
      text={part.name}
    />

    // A screen may be shorter than its label, so that goes under it.
    :fence(fence) if fence.is_screen => <Pin
      camera={camera}
      at={below([fence.from.point(), fence.to.point()])}
    >
      <text class="note screen" y="15">{meters(fence.height)}</text>
    </Pin>
    :fence(fence) => <Pin camera={camera} at={fence.run().at(0.4)}>
      <text class="note" y="-6">{meters(fence.height)}</text>
    </Pin>
    else => {}
  }
}

view Note(camera: Camera, at: Point, text: Str) {
  <Pin camera={camera} at={at}><text class="note" y="13">{text}</text></Pin>
}

// The point that's under the middle of a shape's corners, and level with the lowest.
fn below(corners: [Point]) -> Point {
  bounds = Bounds.around(corners)
  point((bounds.low.x + bounds.high.x) / 2.0, bounds.high.y)
}
