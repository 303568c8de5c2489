// A whole site plan, which is the document that the page edits and saves.
import json { Json }
import ./parts { House, Id, Part, Shape }

pub type ScreenLimit = Int where 50 <= it <= 600
pub type Reach = Int where 300 <= it <= 3000
pub type EyeHeight = Int where 120 <= it <= 200
pub type StandBack = Int where 10 <= it <= 150

// What counts as overlooking, and what may be done about it.
pub data Settings {
  screen_limit: ScreenLimit = 240,
  reach: Reach = 1200,  // A view that's longer than this does no harm.
  eye_height: EyeHeight = 165,
  stand_back: StandBack = 60,  // How far from a window a person stands.
  protects_new_homes: Bool = true,
}

pub data Plan {
  title: Text = "Untitled site",
  settings: Settings = Settings {},
  parts: Map<Id, Part>,
}

pub Plan is Json { is_saved = true }

pub fn Plan.empty() -> Plan { Plan { parts: Map() } }

pub fn Plan.shape(self, id: Id) -> Shape? { @parts.get(id)?.shape }

pub fn Plan.house(self, id: Id) -> House? {
  :house(house) = (try @shape(id)) else return none
  house
}

// The house that a window, a balcony or a patio belongs to.
pub fn Plan.home_of(self, id: Id) -> Id? {
  shape = try @shape(id)
  if shape is :patio(patio) { patio.home } else { shape.mount()?.house }
}

pub fn Plan.name_of(self, id: Id) -> Text { @parts.get(id)?.name else "" }

// A name that says whose it is, such as "Birch House · Bedroom".
pub fn Plan.full_name(self, id: Id) -> Text {
  home = @home_of(id) else return @name_of(id)
  "{@name_of(home)} · {@name_of(id)}"
}

pub fn Plan.add(edit self, take part: Part) -> ignorable Id {
  claim not (old @parts).has(result)

  var id = 1
  while @parts.has(id) { id += 1 }
  @parts[id] = part
  id
}

pub fn Plan.reshape(edit self, id: Id, shape: Shape) {
  if edit @parts.get(id) is some(part) { part.shape = shape }
}

// A house takes its windows and balconies with it. Its patios stay, and belong to nobody.
pub fn Plan.remove(edit self, id: Id) {
  @parts.retain((other, part) => other != id and part.shape.mount()?.house != id)
  for _, edit part in @parts {
    if edit part.shape is :patio(patio) and patio.home == id { patio.home = none }
  }
}
