// What each part of a plan puts in the way of a view, and in which seasons.
import ./geometry { Bounds, raised }
import ./parts { Balcony, House, Id, Shape, Side, Tree }
import ./site_plan { Plan }
import ./solids { Block, Crown, Panel, Solid }

pub const deck_thickness = 20.0

pub type Season = summer | winter

pub data Obstacle { id: Id, solid: Solid, bounds: Bounds, loses_leaves: Bool }

pub fn Obstacle.screens_in(self, season: Season) -> Bool { season == :summer or not @loses_leaves }

pub spec fn is_deciduous(plan: Plan, id: Id) -> Bool {
  plan.parts.get(id) is some(part) and part.shape is :tree(tree) and tree.foliage == :deciduous
}

// The obstacle that one of a part's solids makes.
pub spec fn obstacle_for(plan: Plan, id: Id, solid: Solid) -> Obstacle {
  Obstacle { id, solid, bounds: solid.bounds(), loses_leaves: is_deciduous(plan, id) }
}

pub spec fn has_obstacle(obstacles: [Obstacle], wanted: Obstacle) -> Bool {
  any obstacle in obstacles { identical(obstacle, wanted) }
}

spec fn has_part(obstacles: [Obstacle], plan: Plan, id: Id, shape: Shape) -> Bool {
  every solid in solids_of(plan, shape) { has_obstacle(obstacles, obstacle_for(plan, id, solid)) }
}

spec fn is_on_plan(obstacle: Obstacle, plan: Plan) -> Bool {
  plan.shape(obstacle.id) is some(shape) and any solid in solids_of(plan, shape) {
    identical(obstacle, obstacle_for(plan, obstacle.id, solid))
  }
}

// Whether these are the solids of all of the plan's parts, and nothing else.
pub spec fn are_obstacles_of(plan: Plan, obstacles: [Obstacle]) -> Bool {
  (every id, part in plan.parts { has_part(obstacles, plan, id, part.shape) })
    and every obstacle in obstacles { is_on_plan(obstacle, plan) }
}

pub fn obstacles_of(plan: Plan) -> List<Obstacle> {
  claim every obstacle in result { obstacle.loses_leaves == is_deciduous(plan, obstacle.id) }
  claim are_obstacles_of(plan, result)

  var obstacles = List<Obstacle>()
  for id, part in plan.parts {
    // The prover can find these by itself, but only by its longer search.
    invariant every obstacle in obstacles { is_on_plan(obstacle, plan) }
    invariant every done, it in plan.parts {
      _rest.has(done) or has_part(obstacles, plan, done, it.shape)
    }

    loses_leaves = part.shape.loses_leaves()
    more = solids_of(plan, part.shape)
      .map(solid => Obstacle { id, solid, bounds: solid.bounds(), loses_leaves })
    prove has_part(more, plan, id, part.shape)
    obstacles.extend(more)
  }

  obstacles
}

pub fn solids_of(plan: Plan, shape: Shape) -> List<Solid> {
  claim result.size == match shape {
    :house(_) | :fence(_) | :tree(_) => 1
    :balcony(balcony) if plan.house(balcony.mount.house) is not none =>
      1 + Side.all.count(side => balcony.screens.on(side) > 0)
    else => 0
  }

  match shape {
    :house(house) => [house_solid(house)]
    :balcony(balcony) => balcony_solids(plan.house(balcony.mount.house) else return [], balcony)
    :fence(fence) => [:panel(Panel { run: fence.run(), bottom: 0.0, top: F64(fence.height) })]
    :tree(tree) => [:crown(crown_of(tree))]
    :window(_) | :patio(_) => []
  }
}

pub fn house_solid(house: House) -> Solid {
  :block(Block(house.footprint.rectangle(), 0.0, F64(house.eaves), F64(house.roof)))
}

// A railing hides nothing, so only the deck and its screens count.
fn balcony_solids(house: House, balcony: Balcony) -> List<Solid> {
  deck = house.apron(balcony.mount, F64(balcony.depth))
  floor = F64(balcony.mount.floor)
  var solids: List<Solid> = [:block(Block(deck, floor - deck_thickness, floor, 0.0))]
  for side in Side.all {
    height = F64(balcony.screens.on(side))
    if height > 0.0 {
      solids.push(:panel(Panel { run: side.run(deck), bottom: floor, top: floor + height }))
    }
  }

  solids
}

// A trunk is too thin to hide anyone, so a tree is just its crown.
fn crown_of(tree: Tree) -> Crown {
  (bottom, top) = (F64(tree.clearance), F64(tree.height))
  Crown {
    center: raised(tree.trunk.point(), (bottom + top) / 2.0),
    radius: F64(tree.spread) / 2.0,
    half_height: (top - bottom) / 2.0,
  }
}
