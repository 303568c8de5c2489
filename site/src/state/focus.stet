// What the designer is looking at. None of this is saved.
import ../rules/obstacles { Season }
import ../rules/parts { Id }
import ../rules/placing { Tool }
import ../rules/survey { Finding, Pair }
import ./document

pub var season = Season.winter
pub var tool: Tool? = none
var chosen_pair: Pair? = none
var chosen_part: Id? = none

// The finding whose section and fixes are shown. It's the closest, until another is chosen.
pub live finding: Finding? =
  document.findings.first_where(it => it.pair == @chosen_pair) else document.findings.first()

// The part that's being edited. There's none once it's gone, as after an undo.
pub live selected: Id? = if @chosen_part is some(id) and document.plan.parts.has(id) {
  id
} else {
  none
}

// The next part that's added would get the same id.
task forget_part_that_has_gone {
  run while @chosen_part is not none and @selected is none

  deselect()
}

pub fn show_season(chosen: Season) { @season = chosen }

pub fn choose(pair: Pair) { (@chosen_pair, @chosen_part, @tool) = (pair, none, none) }

// The section turns to one of the part's own views, so that it shows what an edit does.
pub fn select(id: Id) {
  (@chosen_part, @tool) = (id, none)
  if @finding is some(shown) and shown.pair.has(id) { return }
  if document.listed.first_where(pair => pair.has(id)) is some(pair) { @chosen_pair = pair }
}

pub fn set_tool(chosen: Tool?) { (@tool, @chosen_part) = (chosen, none) }

pub fn deselect() { @chosen_part = none }
