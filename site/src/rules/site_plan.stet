// A whole site plan, which is the document that the page edits and saves.
import json { Json }
import ./parts { House, Id, Part, Shape }

pub type ScreenLimit = Int where 50 <= it <= 600
pub type Reach = Int where 300 <= it <= 3000
pub type EyeHeight = Int where 120 <= it <= 200
pub type StandBack = Int where 10 <= it <= 150
pub type RoomDepth = Int where 10 <= it <= 600
pub type EscapeSill = Int where 50 <= it <= 150
pub type SafetyMargin = Int where 0 <= it <= 30

// What counts as overlooking, and what may be done about it.
pub data Settings {
  screen_limit: ScreenLimit = 240,
  reach: Reach = 1200,  // A view that's longer than this does no harm.
  eye_height: EyeHeight = 165,
  stand_back: StandBack = 60,     // How far from a window a person stands.
  room_depth: RoomDepth = 300,    // How far from a private room's window a person can be seen.
  escape_sill: EscapeSill = 110,  // The highest sill that someone can climb out over in a fire.
  safety_margin: SafetyMargin = 0,
  protects_new_homes: Bool = true,
}

pub data Plan {
  title: Text = "Untitled site",
  settings: Settings = Settings {},
  parts: Map<Id, Part>,
}

pub Plan is Json { is_saved = true }

pub fn Plan.empty() -> Plan { Plan { parts: Map() } }

pub fn Plan.shape(self, id: Id) -> Shape? { @parts.get(id)?.shape }

pub fn Plan.house(self, id: Id) -> House? {
  :house(house) = (try @shape(id)) else return none
  house
}

// The house that a window, a balcony or a patio belongs to.
pub fn Plan.home_of(self, id: Id) -> Id? {
  shape = try @shape(id)
  if shape is :patio(patio) { patio.home } else { shape.mount()?.house }
}

pub fn Plan.name_of(self, id: Id) -> Text { @parts.get(id)?.name else "" }

// A name that says whose it is, such as "Birch House · Bedroom".
pub fn Plan.full_name(self, id: Id) -> Text {
  home = @home_of(id) else return @name_of(id)
  "{@name_of(home)} · {@name_of(id)}"
}

// The plan without the trees that lose their leaves.
pub fn Plan.in_winter(self) -> Plan {
  Plan {
    title: @title,
    settings: @settings,
    parts: @parts.filter((_, part) => not part.shape.loses_leaves()),
  }
}

// The plan as it would be if no window were marked as an escape window.
pub fn Plan.unmarked(self) -> Plan {
  var plan = self
  for _, edit part in plan.parts {
    if edit part.shape is :window(window) { window.is_escape = false }
  }

  plan
}

pub fn Plan.add(edit self, take part: Part) -> ignorable Id {
  claim not (old @parts).has(result)

  var id = 1
  while @parts.has(id) { id += 1 }
  @parts[id] = part
  id
}

pub fn Plan.reshape(edit self, id: Id, shape: Shape) {
  if edit @parts.get(id) is some(part) { part.shape = shape }
}

// A house takes its windows and balconies with it. Its patios stay, and belong to nobody.
pub fn Plan.remove(edit self, id: Id) {
  // If nothing belongs to the part, all the others stay just as they were.
  claim (@title, @settings) == old (@title, @settings)
  claim if every other, _ in old @parts { (old self).home_of(other) != id } {
    identical(@parts.entry_list(), (old @parts).entry_list().filter(entry => entry.key != id))
  }

  @parts.retain((other, part) => other != id and part.shape.mount()?.house != id)
  spec kept = @parts.entry_list()
  spec is_alone = every other, _ in old @parts { (old self).home_of(other) != id }
  prove if is_alone {
    identical(kept, (old @parts).entry_list().filter(entry => entry.key != id))
  } by {
    filter_same(
      (old @parts).entry_list(),
      entry => entry.key != id and entry.value.shape.mount()?.house != id,
      entry => entry.key != id,
    )
  }

  prove if is_alone {
    every entry in kept {
      not (entry.value.shape is :patio(patio) and patio.home == id)
    }
  }

  for _, edit part in @parts {
    invariant if is_alone { identical(@parts.entry_list(), kept) }

    if edit part.shape is :patio(patio) and patio.home == id { patio.home = none }
  }
}
