// The things that a designer puts on a site. They're measured in whole centimeters, on level
// ground.
import ./geometry { Bounds, Frame, Point, Rectangle, Run, point }

// A site reaches 200 m each way from its middle.
pub const extent = 20_000

pub type Id = Int
pub type Coordinate = Int where -extent <= it <= extent
pub type Length = Int where 0 <= it <= extent
pub type Degrees = Int where 0 <= it < 360

// A position that's been marked on the plan.
pub data Peg { x: Coordinate, y: Coordinate }

// A rectangle that's been turned clockwise about its center.
pub data Footprint { center: Peg, width: Length, depth: Length, angle: Degrees = 0 }

// `roof` is how far the ridge rises above the eaves. Only a new house's views are checked.
pub data House { footprint: Footprint, eaves: Length, roof: Length, is_new: Bool }

// A wall is named for the way that it faces before its house is turned.
pub type Wall = north | east | south | west

// Where a window or a balcony is fixed. `along` is from the wall's left corner as it's seen from
// outside, and `floor` is the height of the floor that a person there stands on.
pub data Mount { house: Id, wall: Wall, along: Length, width: Length, floor: Length = 0 }

// Its heights are measured from the floor. Nobody can see through the glass up to `obscured`.
pub data Window {
  mount: Mount,
  sill: Length,
  head: Length,
  is_private: Bool = true,
  obscured: Length = 0,
  is_escape: Bool = false,
}

// The sides of a balcony, as they're seen from outside.
pub type Side = left | front | right

// The height of the screen on each side of a balcony, or 0 where there's just an open railing.
pub data Screens { left: Length = 0, front: Length = 0, right: Length = 0 }

pub data Balcony {
  mount: Mount,
  depth: Length,
  screens: Screens = Screens {},
  is_private: Bool = true,
}

// A private outdoor area. The house that it belongs to is free to look at it.
pub data Patio { footprint: Footprint, floor: Length = 0, home: Id? = none }

// A screen that stands on the ground is a fence that's held to the height limit.
pub data Fence { from: Peg, to: Peg, height: Length, is_screen: Bool = false }

pub type Foliage = deciduous | evergreen

// The crown begins `clearance` above the ground.
pub data Tree { trunk: Peg, spread: Length, height: Length, clearance: Length, foliage: Foliage }

pub type Shape =
  | house(House)
  | window(Window)
  | balcony(Balcony)
  | patio(Patio)
  | fence(Fence)
  | tree(Tree)

pub data Part { name: Text, shape: Shape }

pub fn Shape.mount(self) -> Mount? {
  match self {
    :window(window) => window.mount
    :balcony(balcony) => balcony.mount
    else => none
  }
}

pub fn Shape.loses_leaves(self) -> Bool { self is :tree(tree) and tree.foliage == :deciduous }

// The height of its tallest privacy screen, or 0 if it has none.
pub fn Shape.screen_height(self) -> Length {
  match self {
    :fence(fence) if fence.is_screen => fence.height
    :balcony(balcony) => balcony.screens.tallest()
    else => 0
  }
}

// The height at which its clear glass begins.
pub fn Window.clear_from(self) -> Length { max(@sill, @obscured) }

pub fn Window.is_obscured(self) -> Bool { @obscured > @sill }

pub fn Peg.point(self) -> Point { point(F64(@x), F64(@y)) }

// The nearest peg on a grid whose lines are `step` apart.
pub fn Peg.near(place: Point, step: Int = 1) -> Peg {
  Peg { x: snapped(place.x, step), y: snapped(place.y, step) }
}

pub fn snapped(length: F64, step: Int) -> Coordinate {
  ((length / F64(step)).round() * F64(step)).to_int_clamped(-extent, extent)
}

pub fn Fence.run(self) -> Run { Run { from: @from.point(), to: @to.point() } }

// It's to the nearest centimeter.
pub fn Fence.length(self) -> Int { @run().length().round().to_int_clamped(0, 3 * extent) }

pub fn Footprint.rectangle(self) -> Rectangle {
  (width, depth) = (F64(@width), F64(@depth))
  middle = Frame.turned(@center.point(), F64(@angle))
  Rectangle {
    frame: Frame { ..middle, origin: middle.at(-width / 2.0, -depth / 2.0) },
    width,
    depth,
  }
}

pub fn Footprint.bounds(self) -> Bounds { Bounds.around(@rectangle().corners()) }

// The frame begins at the wall's left corner, and `out` points outdoors.
pub fn House.wall_frame(self, wall: Wall) -> Frame {
  Rectangle { frame, width, depth } = @footprint.rectangle()
  match wall {
    :north => Frame { origin: frame.at(width, 0.0), along: -frame.along }
    :east => Frame { origin: frame.at(width, depth), along: -frame.out() }
    :south => Frame { origin: frame.at(0.0, depth), along: frame.along }
    :west => Frame { origin: frame.origin, along: frame.out() }
  }
}

pub fn House.wall_length(self, wall: Wall) -> Length {
  if wall is :north | :south { @footprint.width } else { @footprint.depth }
}

// How far it is from a wall to the one that's opposite.
pub fn House.depth_behind(self, wall: Wall) -> Length {
  if wall is :north | :south { @footprint.depth } else { @footprint.width }
}

// The ground in front of a window or under a balcony, reaching `depth` out from the wall.
pub fn House.apron(self, mount: Mount, depth: F64) -> Rectangle {
  wall = @wall_frame(mount.wall)
  frame = Frame { ..wall, origin: wall.at(F64(mount.along), 0.0) }
  Rectangle { frame, width: F64(mount.width), depth }
}

pub fn Balcony.length_of(self, side: Side) -> Length {
  if side == :front { @mount.width } else { @depth }
}

pub fn Screens.only(side: Side, height: Length) -> Screens {
  match side {
    :left => Screens { left: height }
    :front => Screens { front: height }
    :right => Screens { right: height }
  }
}

pub fn Screens.on(self, side: Side) -> Length {
  match side {
    :left => @left
    :front => @front
    :right => @right
  }
}

pub fn Screens.tallest(self) -> Length { max(@left, max(@front, @right)) }

pub fn Screens.at_least(self, other: Screens) -> Screens {
  Screens {
    left: max(@left, other.left),
    front: max(@front, other.front),
    right: max(@right, other.right),
  }
}

// This side of a balcony's deck.
pub fn Side.run(self, deck: Rectangle) -> Run {
  match self {
    :left => Run { from: deck.frame.origin, to: deck.frame.at(0.0, deck.depth) }
    :front => Run {
      from: deck.frame.at(0.0, deck.depth),
      to: deck.frame.at(deck.width, deck.depth),
    }
    :right => Run {
      from: deck.frame.at(deck.width, deck.depth),
      to: deck.frame.at(deck.width, 0.0),
    }
  }
}
