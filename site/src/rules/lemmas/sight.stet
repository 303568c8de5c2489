// Two plans with the same things standing in winter have the same lines open, whatever their safety
// margins. A line that's open passes above any obscured glass.
part of sight

pub spec fn differ_only_in_margin(a: Settings, b: Settings) -> Bool {
  identical(Settings { ..a, safety_margin: b.safety_margin }, b)
}

// Whether each solid that's in the one list is in the other too, whichever part it belongs to.
pub spec fn has_solids_of(obstacles: [Obstacle], others: [Obstacle]) -> Bool {
  every other in others {
    any obstacle in obstacles { identical(obstacle.solid, other.solid) }
  }
}

// Whether two outlooks differ only in their safety margins, and their obstacles' ids and order.
pub spec fn look_alike(a: Outlook, b: Outlook) -> Bool {
  identical(a.viewer, b.viewer)
    and identical(a.target, b.target)
    and differ_only_in_margin(a.settings, b.settings)
    and a.reach == b.reach
    and has_solids_of(a.obstacles, b.obstacles)
    and has_solids_of(b.obstacles, a.obstacles)
}

proof fn same_lines_are_open(a: Outlook, b: Outlook) {
  require look_alike(a, b)

  claim every line: Line { a.sees(line) == b.sees(line) }
}

pub proof fn same_open_among(a: Outlook, b: Outlook, lines: [Line]) {
  require look_alike(a, b)

  claim identical(a.open_among(lines), b.open_among(lines))

  same_lines_are_open(a, b)  // A line is open just if it meets no solid, whichever comes first.
  filter_same(lines, line => a.sees(line), line => b.sees(line))
}

// Whether two scenes have the same places, the same solids between each two in winter, and the same
// Rules but for the safety margin.
pub spec fn winter_alike(a: Scene, b: Scene) -> Bool {
  differ_only_in_margin(a.settings, b.settings)
    and (every id: Id { identical(a.places.get(id), b.places.get(id)) })
    and every _, viewer in a.places {
      every _, target in a.places {
        look_alike(a.outlook(viewer, target, :winter), b.outlook(viewer, target, :winter))
      }
    }
}

// Whether other parts or a pair can refer to such a part by its id.
pub spec fn is_named(shape: Shape) -> Bool { shape is not :fence(_) | :tree(_) }

// Whether all that stands on `b` in winter is on `a` too. A fence or a tree may have another id,
// since a new screen takes the first that's free.
pub spec fn has_all_in_winter(a: Plan, b: Plan) -> Bool {
  every id, part in b.parts {
    if is_named(part.shape) {
      identical(a.shape(id), some(part.shape))
    } else {
      is_deciduous(b, id) or any _, other in a.parts { identical(other.shape, part.shape) }
    }
  }
}

// Whether two plans have the same things standing in winter, and the same Rules but for the safety
// margin. It leaves that out so that the same lemmas serve for leaves and for the margin.
pub spec fn stand_alike(a: Plan, b: Plan) -> Bool {
  differ_only_in_margin(a.settings, b.settings)
    and has_all_in_winter(a, b)
    and has_all_in_winter(b, a)
}

pub proof fn same_houses(a: Plan, b: Plan) {
  require stand_alike(a, b)

  claim every id: Id { identical(a.house(id), b.house(id)) }
}

proof fn same_place(a: Plan, b: Plan, id: Id) {
  require stand_alike(a, b)

  claim identical(place_of(a, id), place_of(b, id))

  same_houses(a, b)
}

proof fn same_solids(a: Plan, b: Plan, viewer: Place, target: Place) {
  require stand_alike(a, b), Scene.of(a) returns _, Scene.of(b) returns _
  require identical(place_of(a, viewer.id), some(viewer)),
    identical(place_of(a, target.id), some(target))

  claim has_solids_of(
    Scene.of(a).outlook(viewer, target, :winter).obstacles,
    Scene.of(b).outlook(viewer, target, :winter).obstacles,
  )

  same_houses(a, b)
  (in_a, in_b) = (
    Scene.of(a).outlook(viewer, target, :winter).obstacles,
    Scene.of(b).outlook(viewer, target, :winter).obstacles,
  )
  prove every other in in_b {
    any obstacle in in_a { identical(obstacle.solid, other.solid) }
  } by {
    prove has_obstacle(Scene.of(b).obstacles, other) and could_hide(other, viewer, target, :winter)
    shape = b.parts[other.id].shape
    prove identical(solids_of(a, shape), solids_of(b, shape))
    prove every id, part in a.parts {
      if identical(part.shape, shape) and (id == other.id or not is_named(shape)) {
        has_obstacle(in_a, obstacle_for(a, id, other.solid))
      }
    } by {
      prove has_obstacle(Scene.of(a).obstacles, obstacle_for(a, id, other.solid))
      prove could_hide(obstacle_for(a, id, other.solid), viewer, target, :winter)
    }
  }
}

pub proof fn same_scenes(a: Plan, b: Plan) {
  require stand_alike(a, b), Scene.of(a) returns _, Scene.of(b) returns _

  claim winter_alike(Scene.of(a), Scene.of(b))

  prove every id: Id { identical(place_of(a, id), place_of(b, id)) } by { same_place(a, b, id) }
  prove every _, viewer in Scene.of(a).places {
    every _, target in Scene.of(a).places {
      look_alike(
        Scene.of(a).outlook(viewer, target, :winter),
        Scene.of(b).outlook(viewer, target, :winter),
      )
    }
  } by {
    same_solids(a, b, viewer, target)
    same_solids(b, a, viewer, target)
  }
}

proof fn clear_glass_is_higher(plan: Plan, id: Id, line: Line) {
  claim if place_of(plan, id) is some(place) and is_through_clear_glass(place, line) {
    clears_obscured_glass(plan, place, line)
  }

  if place_of(plan, id) is some(place)
      and plan.shape(id) is some(:window(window))
      and place.opening is some(opening)
      and opening.passed_at(line) is some(fraction) {
    above_the_obscured(opening, window, line.at(fraction))
  }
}
