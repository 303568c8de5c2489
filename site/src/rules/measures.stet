// The lengths that a designer can enter for each part, and where its shape keeps them.
import ./parts { Footprint, Length, Mount, Peg, Shape }

pub table Measure | label: Str         | least: Length | most: Length {
  house_width     | "Width"            | 200           | 4000
  house_depth     | "Depth"            | 200           | 4000
  eaves           | "Height to eaves"  | 200           | 2000
  roof            | "Roof above eaves" | 0             | 800
  along           | "From left corner" | 0             | 4000
  window_width    | "Width"            | 30            | 800
  floor           | "Floor level"      | 0             | 1800
  sill            | "Sill above floor" | 0             | 400
  head            | "Top above floor"  | 30            | 500
  obscured        | "Obscured up to"   | 0             | 500
  balcony_width   | "Width"            | 100           | 1200
  balcony_depth   | "Depth"            | 60            | 500
  left_screen     | "Left screen"      | 0             | 600
  front_screen    | "Front screen"     | 0             | 600
  right_screen    | "Right screen"     | 0             | 600
  patio_width     | "Width"            | 100           | 2000
  patio_depth     | "Depth"            | 100           | 2000
  fence_height    | "Height"           | 30            | 600
  tree_height     | "Height"           | 100           | 4000
  spread          | "Crown width"      | 50            | 3000
  clearance       | "Clear trunk"      | 0             | 2000
}

// Where a shape keeps a measure. It's none for a measure that such a shape doesn't have.
pub fn length(shape: Shape, measure: Measure) -> edit Length? {
  match edit shape {
    :house(house) => match measure {
      :house_width => house.footprint.width
      :house_depth => house.footprint.depth
      :eaves => house.eaves
      :roof => house.roof
      else => none
    }
    :window(window) => match measure {
      :along => window.mount.along
      :window_width => window.mount.width
      :floor => window.mount.floor
      :sill => window.sill
      :head => window.head
      :obscured => window.obscured
      else => none
    }
    :balcony(balcony) => match measure {
      :along => balcony.mount.along
      :floor => balcony.mount.floor
      :balcony_width => balcony.mount.width
      :balcony_depth => balcony.depth
      :left_screen => balcony.screens.left
      :front_screen => balcony.screens.front
      :right_screen => balcony.screens.right
      else => none
    }
    :patio(patio) => match measure {
      :floor => patio.floor
      :patio_width => patio.footprint.width
      :patio_depth => patio.footprint.depth
      else => none
    }
    :fence(fence) => match measure {
      :fence_height => fence.height
      else => none
    }
    :tree(tree) => match measure {
      :tree_height => tree.height
      :spread => tree.spread
      :clearance => tree.clearance
      else => none
    }
  }
}

// Lowering a window's top brings its obscured glass down with it.
pub fn set_length(edit shape: Shape, measure: Measure, entered: Length) {
  if edit length(edit shape, measure) is some(found) { found = entered }
  if measure == :head and edit shape is :window(window) {
    window.obscured = min(window.obscured, window.head)
  }
}

// The most that can be entered for this shape.
pub fn Measure.most_for(self, shape: Shape) -> Length {
  if self == :obscured and shape is :window(window) { window.head } else { @most }
}

pub table Anchor | label: Str {
  center         | "Center"
  start          | "Start"
  end            | "End"
}

// Where a shape keeps a position. A window or a balcony has none, since it goes with its house.
pub fn peg(shape: Shape, anchor: Anchor) -> edit Peg? {
  match edit shape {
    :house(house) if anchor == :center => house.footprint.center
    :patio(patio) if anchor == :center => patio.footprint.center
    :tree(tree) if anchor == :center => tree.trunk
    :fence(fence) if anchor == :start => fence.from
    :fence(fence) if anchor == :end => fence.to
    else => none
  }
}

pub fn footprint(shape: Shape) -> edit Footprint? {
  match edit shape {
    :house(house) => house.footprint
    :patio(patio) => patio.footprint
    else => none
  }
}

pub fn mount_of(shape: Shape) -> edit Mount? {
  match edit shape {
    :window(window) => window.mount
    :balcony(balcony) => balcony.mount
    else => none
  }
}

// The nearest length to this one that the measure allows.
pub fn Measure.nearest(self, length: Int) -> Length { length.clamp(@least, @most) }
