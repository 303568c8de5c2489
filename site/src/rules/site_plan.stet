// A whole site plan, which is the document that the page edits and saves.
import json { Json }
import ./parts { House, Id, Part, Shape }

// The range of each length under Rules, for its field and for a plan that's opened.
pub table Rule  | least: Int | most: Int {
  screen_limit  | 50         | 600
  escape_sill   | 50         | 150
  safety_margin | 0          | 30
  reach         | 300        | 3000
  eye_height    | 120        | 200
  stand_back    | 10         | 150
  room_depth    | 10         | 600
}

pub type ScreenLimit = Int where Rule.screen_limit.least <= it <= Rule.screen_limit.most
pub type EscapeSill = Int where Rule.escape_sill.least <= it <= Rule.escape_sill.most
pub type SafetyMargin = Int where Rule.safety_margin.least <= it <= Rule.safety_margin.most
pub type Reach = Int where Rule.reach.least <= it <= Rule.reach.most
pub type EyeHeight = Int where Rule.eye_height.least <= it <= Rule.eye_height.most
pub type StandBack = Int where Rule.stand_back.least <= it <= Rule.stand_back.most
pub type RoomDepth = Int where Rule.room_depth.least <= it <= Rule.room_depth.most

// What counts as overlooking, and what may be done about it.
pub data Settings {
  screen_limit: ScreenLimit = 240,
  reach: Reach = 1200,  // A view that's longer than this does no harm.
  eye_height: EyeHeight = 165,
  stand_back: StandBack = 60,     // How far from a window a person stands.
  room_depth: RoomDepth = 300,    // How far from a private room's window a person can be seen.
  escape_sill: EscapeSill = 110,  // The highest sill that someone can climb out over in a fire.
  safety_margin: SafetyMargin = 0,
  protects_new_homes: Bool = true,
}

pub data Plan {
  title: Text = "Untitled site",
  settings: Settings = Settings {},
  parts: Map<Id, Part>,
}

pub Plan is Json { is_saved = true }

pub fn Plan.empty() -> Plan { Plan { parts: Map() } }

pub fn Plan.shape(self, id: Id) -> Shape? { @parts.get(id)?.shape }

pub fn Plan.house(self, id: Id) -> House? {
  :house(house) = (try @shape(id)) else return none
  house
}

// The house that a window, a balcony or a patio belongs to.
pub fn Plan.home_of(self, id: Id) -> Id? {
  shape = try @shape(id)
  if shape is :patio(patio) { patio.home } else { shape.mount()?.house }
}

pub fn Plan.name_of(self, id: Id) -> Text { @parts.get(id)?.name else "" }

// A name that says whose it is, such as "Birch House · Bedroom".
pub fn Plan.full_name(self, id: Id) -> Text {
  home = @home_of(id) else return @name_of(id)
  "{@name_of(home)} · {@name_of(id)}"
}

// The plan without the trees that lose their leaves.
pub fn Plan.in_winter(self) -> Plan {
  Plan {
    title: @title,
    settings: @settings,
    parts: @parts.filter((_, part) => not part.shape.loses_leaves()),
  }
}

// The plan as it would be if no window were marked as an escape window.
pub fn Plan.unmarked(self) -> Plan {
  var plan = self
  for _, edit part in plan.parts {
    if edit part.shape is :window(window) { window.is_escape = false }
  }

  plan
}

pub fn Plan.add(edit self, take part: Part) -> ignorable Id {
  claim not (old @parts).has(result)

  var id = 1
  while @parts.has(id) { id += 1 }
  @parts[id] = part
  id
}

pub fn Plan.reshape(edit self, id: Id, shape: Shape) {
  if edit @parts.get(id) is some(part) { part.shape = shape }
}

// A house takes its windows and balconies with it. Its patios stay, and belong to nobody.
pub fn Plan.remove(edit self, id: Id) {
  // If nothing belongs to the part, all the others stay just as they were.
  claim (@title, @settings) == old (@title, @settings)
  claim if every other, _ in old @parts { (old self).home_of(other) != id } {
    identical(@parts.entry_list(), (old @parts).entry_list().filter(entry => entry.key != id))
  }

  @parts.retain((other, part) => other != id and part.shape.mount()?.house != id)
  spec kept = @parts.entry_list()
  spec is_alone = every other, _ in old @parts { (old self).home_of(other) != id }
  prove if is_alone {
    identical(kept, (old @parts).entry_list().filter(entry => entry.key != id))
  } by {
    filter_same(
      (old @parts).entry_list(),
      entry => entry.key != id and entry.value.shape.mount()?.house != id,
      entry => entry.key != id,
    )
  }

  prove if is_alone {
    every entry in kept {
      not (entry.value.shape is :patio(patio) and patio.home == id)
    }
  }

  for _, edit part in @parts {
    invariant if is_alone { identical(@parts.entry_list(), kept) }

    if edit part.shape is :patio(patio) and patio.home == id { patio.home = none }
  }
}
