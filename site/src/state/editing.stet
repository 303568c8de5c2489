// Changes to one part, each of which is a step to undo.
import widgets/toasts
import ../rules/dragging { dragged }
import ../rules/geometry { Point, point }
import ../rules/parts { Id, Shape }
import ../rules/placing { repeated }
import ./document
import ./focus

pub fn change(id: Id, make_change: fn(edit Shape)) {
  var plan = copy document.committed
  if edit plan.parts.get(id) is some(part) { make_change(edit part.shape) }
  document.commit(plan)
}

pub fn rename(id: Id, name: Str) {
  var plan = copy document.committed
  if edit plan.parts.get(id) is some(part) { part.name = name }
  document.commit(plan)
}

pub fn remove(id: Id) {
  var plan = copy document.committed
  name = plan.full_name(id)
  plan.remove(id)
  focus.deselect()
  if document.commit(plan) { toasts.show("Deleted {name}. Undo brings it back.") }
}

pub fn repeat(house: Id) {
  (plan, twin) = repeated(document.committed, house)
    else return toasts.show("Not added. There's no room to the east of it.")
  if document.commit(plan) { focus.select(twin) }
}

pub fn nudge(id: Id, by: Point) {
  if dragged(document.committed, id, :body, point(0.0, 0.0), by) is some(plan) {
    document.commit(plan)
  }
}
