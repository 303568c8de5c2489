// How parts and people look in a cross section.
import ../rules/geometry { Bounds, Point, point, spread }
import ../rules/obstacles { Season }
import ../rules/parts { Id, Shape, Tree }
import ../rules/section { Cut, End, Section }
import ./stage { coordinates, polygon, polyline }

// Heights go up, and a drawing's y goes down.
pub fn drawn(place: Point) -> Point { point(place.x, -place.y) }

pub view SliceDrawing(shape: Shape, cut: Cut, season: Season) {
  match cut {
    :polygon(corners) => {
      if shape is :balcony(_) {
        <path class="railing" d={railing(Bounds.around(corners))}/>
      }
      <path class={material_of(shape)} d={polygon(corners.map(drawn))}/>
    }
    :upright(x, bottom, top) => <path
      class={
        if shape is :fence(fence) and not fence.is_screen { "cut-fence" } else { "cut-screen" }
      }
      d={polyline([point(x, -bottom), point(x, -top)])}
    />
    :ellipse(center, half_width, half_height) => if shape is :tree(tree) {
      <TreeSlice
        tree={tree}
        center={center}
        radii={point(half_width, half_height)}
        season={season}
      />
    }
  }
}

fn material_of(shape: Shape) -> Literal {
  match shape {
    :house(house) => if house.is_new { "cut-new" } else { "cut-old" }
    :patio(_) => "cut-patio"
    else => "cut-deck"
  }
}

fn railing(deck: Bounds) -> Text {
  (floor, rail) = (-deck.high.y, -deck.high.y - 100.0)
  balusters =
    spread(deck.low.x, deck.high.x, 25.0).map(x => polyline([point(x, floor), point(x, rail)]))
  polyline([point(deck.low.x, rail), point(deck.high.x, rail)]) + balusters.join("")
}

view TreeSlice(tree: Tree, center: Point, radii: Point, season: Season) {
  is_bare = season == :winter and tree.foliage == :deciduous

  <g
    class="cut-tree {tree.foliage.name}"
    class.bare={is_bare}
    transform="translate({coordinates(drawn(center))})"
  >
    <path class="trunk" d="M0,{center.y} V{radii.y * 0.5}"/>
    <path class="limbs" d={limbs(radii)}/>
    <ellipse rx={radii.x} ry={radii.y}/>
  </g>
}

// These are in shares of a crown's radii, and are mirrored for its other side.
const limb_shapes: List<List<Point>> = [
  [point(0.0, 0.6), point(0.0, -0.9)],
  [point(0.0, 0.6), point(0.45, 0.25), point(0.85, 0.1)],
  [point(0.45, 0.25), point(0.7, -0.35)],
  [point(0.0, 0.2), point(0.3, -0.25), point(0.45, -0.7)],
  [point(0.0, -0.35), point(0.2, -0.8)],
]

fn limbs(radii: Point) -> Text {
  sides = [radii, point(-radii.x, radii.y)]
  sides
    .flat_map(scale => limb_shapes.map(limb => polyline(limb.map(joint => joint * scale))))
    .join(" ")
}

// The floor that someone indoors stands on, which runs across their house, and their window.
pub view Room(section: Section, end: End, home: Id?) {
  (sill, head) = end.glass else return

  if home is some(house) and section.span_of(house) is some((from, to)) {
    <path class="floor" d="M{from},{-end.floor} H{to}"/>
  }
  <rect class="glass" x={sill.x - 9.0} y={-head.y} width="18" height={head.y - sill.y}/>
  if end.obscured_to is some(top) {
    <rect class="obscured" x={sill.x - 9.0} y={-top} width="18" height={top - sill.y}/>
  }
}

// Someone is drawn seated if the line meets them below a standing person's eyes.
pub view Person(end: End, eye_height: Int, facing: F64) {
  is_standing = end.at.y - end.floor > F64(eye_height) - 1.0

  <g class="person" transform="translate({end.at.x} {-end.floor}) scale({facing} 1)">
    if is_standing {
      <g transform="scale({F64(eye_height) / 165.0})">
        <circle cy="-165" r="12"/>
        <path class="torso" d="M0,-134 V-92"/>
        <path d="M-4,-90 L-9,-6 M4,-90 L10,-6"/>
      </g>
    } else {
      <path class="chair" d="M-22,-92 V0 M-22,-40 H26 V0"/>
      <circle cy="-115" r="12"/>
      <path class="torso" d="M-3,-86 V-58"/>
      <path d="M0,-52 H36 V-6"/>
    }
  </g>
}
