// How each part looks from above.
import math { tau }
import ../rules/escape { way_out_depth }
import ../rules/geometry { Point, Rectangle, point }
import ../rules/obstacles { Season }
import ../rules/parts
import ../rules/parts { Balcony, Fence, House, Id, Shape, Side, Tree }
import ../rules/site_plan { Plan }
import ./stage { coordinates, placement, polygon, polyline }

// A shadow falls this far for each centimeter of height, so that taller things look taller.
const shadow_fall = point(0.10, 0.13)

// Parts are drawn in this order, so that what's small or high isn't covered.
pub fn layer_of(shape: Shape) -> Int {
  match shape {
    :patio(_) => 0
    :tree(_) => 1
    :house(_) => 2
    :fence(fence) => if fence.is_screen { 4 } else { 3 }
    :balcony(_) => 5
    :window(_) => 6
  }
}

pub fn in_layers(plan: Plan) -> List<Id> {
  plan.parts.keys().sorted_by(id => layer_of(plan.parts[id].shape))
}

pub view PartDrawing(plan: Plan, shape: Shape, season: Season) {
  match shape {
    :house(house) => <HouseDrawing house={house}/>
    :window(window) => if plan.house(window.mount.house) is some(house) {
      <WindowDrawing glass={glass_of(house, window)} is_obscured={window.is_obscured()}/>
      if window.is_escape {
        <EscapeMark ground={house.apron(window.mount, way_out_depth)}/>
      }
    }
    :balcony(balcony) => if plan.house(balcony.mount.house) is some(house) {
      <BalconyDrawing deck={house.apron(balcony.mount, F64(balcony.depth))} balcony={balcony}/>
    }
    :patio(patio) => <PatioDrawing area={patio.footprint.rectangle()}/>
    :fence(fence) => <FenceDrawing fence={fence}/>
    :tree(tree) => <TreeDrawing tree={tree} season={season}/>
  }
}

view HouseDrawing(house: House) {
  outline = house.footprint.rectangle()
  fall = shadow_fall * F64(house.eaves)

  <g class="shadow">
    for i, edge in outline.edges() key i {
      <path d={polygon([edge.from, edge.to, edge.to + fall, edge.from + fall])}/>
    }
  </g>
  <g class="house" class.new={house.is_new} transform={placement(outline.frame)}>
    <rect class="roof" width={outline.width} height={outline.depth}/>
    if house.roof > 0 {
      <rect
        class="slope"
        y={outline.depth / 2.0}
        width={outline.width}
        height={outline.depth / 2.0}
      />
    }
    <rect class="outline" width={outline.width} height={outline.depth}/>
  </g>
}

// An upstairs window is drawn further in, so that it doesn't cover the one below it.
fn glass_of(house: House, window: parts.Window) -> Rectangle {
  var glass = house.apron(window.mount, 30.0)
  glass.frame.origin = glass.frame.at(0.0, -15.0 - F64((window.mount.floor + 100) / 280) * 34.0)
  glass
}

view WindowDrawing(glass: Rectangle, is_obscured: Bool) {
  <g class="window" transform={placement(glass.frame)}>
    <path class="grip" d="M0,{glass.depth / 2.0} h{glass.width}"/>
    <rect class="outline" width={glass.width} height={glass.depth}/>
    if is_obscured {
      <path class="obscured" d="M0,{glass.depth / 2.0} h{glass.width}" stroke-width={glass.depth}/>
    }
  </g>
}

// The ground under an escape window's way out, with an arrow that points outdoors.
view EscapeMark(ground: Rectangle) {
  <g class="escape" transform={placement(ground.frame)}>
    <rect width={ground.width} height={ground.depth}/>
    <path d="M{ground.width / 2.0},24 v50 m-22,-22 l22,22 l22,-22"/>
  </g>
}

// The outline of where a window is now, while a shift is previewed.
pub view FormerWindow(plan: Plan, id: Id) {
  some(:window(window)) = plan.shape(id) else return
  house = plan.house(window.mount.house) else return

  <path class="former outline" d={polygon(glass_of(house, window).corners())}/>
}

view BalconyDrawing(deck: Rectangle, balcony: Balcony) {
  <g class="balcony" transform={placement(deck.frame)}>
    <rect class="outline" width={deck.width} height={deck.depth}/>
    <rect fill="url(#boards)" width={deck.width} height={deck.depth}/>
  </g>
  for side in Side.all {
    if balcony.screens.on(side) > 0 {
      run = side.run(deck)
      <path class="screen" d={polyline([run.from, run.to])}/>
    }
  }
}

view PatioDrawing(area: Rectangle) {
  <g class="patio" transform={placement(area.frame)}>
    <rect class="outline" width={area.width} height={area.depth}/>
    <rect fill="url(#pavers)" width={area.width} height={area.depth}/>
  </g>
}

view FenceDrawing(fence: Fence) {
  (from, to) = (fence.from.point(), fence.to.point())
  fall = shadow_fall * F64(fence.height)

  <path class="shadow" d={polygon([from, to, to + fall, from + fall])}/>
  <path class="grip" d={polyline([from, to])}/>
  if fence.is_screen {
    <path class="screen outline" d={polyline([from, to])}/>
  } else {
    <path class="fence outline" d={polyline([from, to])}/>
    <path class="posts" d={polyline([from, to])}/>
  }
}

view TreeDrawing(tree: Tree, season: Season) {
  radius = F64(tree.spread) / 2.0
  is_bare = season == :winter and tree.foliage == :deciduous

  <g
    class="tree {tree.foliage.name}"
    class.bare={is_bare}
    transform="translate({coordinates(tree.trunk.point())})"
  >
    if not is_bare {
      fall = shadow_fall * F64(tree.height) * 0.6
      <circle class="shadow" cx={fall.x} cy={fall.y} r={radius}/>
    }
    <path
      class="crown outline"
      d={if tree.foliage == :evergreen { needles(radius) } else { lobes(radius) }}
    />
    <path class="branches" d={branches(radius)}/>
    <circle class="trunk" r={radius * 0.06}/>
  </g>
}

// The point that's `turns` of the way round a circle.
fn around(radius: F64, turns: F64) -> Point {
  point((turns * tau).cos(), (turns * tau).sin()) * radius
}

fn needles(radius: F64) -> Text {
  polygon(
    List.filled_by(40, i => around(radius * if i % 2 == 0 { 1.03 } else { 0.84 }, F64(i) / 40.0))
  )
}

fn lobes(radius: F64) -> Text {
  var path = "M{coordinates(around(radius * 0.92, 0.0))}"
  for i in 1..=11 {
    path.add(
      " A{radius * 0.36},{radius * 0.36} 0 0 1 {coordinates(around(radius * 0.92, F64(i) / 11.0))}"
    )
  }

  path
}

fn branches(radius: F64) -> Text {
  limbs = List.filled_by(7, i => {
    turn = F64(i) / 7.0 + 0.03
    fork = around(radius * 0.42, turn)
    polyline([
      point(0.0, 0.0),
      fork,
      around(radius * 0.8, turn - 0.035),
      fork,
      around(radius * 0.72, turn + 0.04),
    ])
  })

  limbs.join(" ")
}

pub view Patterns() {
  <defs>
    <pattern id="meters" width="100" height="100" patternUnits="userSpaceOnUse">
      <path class="grid-line" d="M0,100 V0 H100"/>
    </pattern>
    <pattern id="pavers" width="50" height="50" patternUnits="userSpaceOnUse">
      <path class="joint" d="M0,50 V0 H50"/>
    </pattern>
    <pattern id="boards" width="50" height="25" patternUnits="userSpaceOnUse">
      <path class="joint" d="M0,0 H50"/>
    </pattern>
  </defs>
}
