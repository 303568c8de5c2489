// The plan that's being worked on, which is kept in the browser, and its history.
import json
import storage
import extra/undo
import widgets/toasts
import ../rules/buildable { flaw_in }
import ../rules/example { example }
import ../rules/listing { listing_and_findings }
import ../rules/site_plan { Plan }

// An undo or a drop would erase what another tab has done, so a change from there forgets both.
live saved = storage.slot("plan", example(), from_text: read_plan, on.outside_change: forget())

var history = undo.History<Plan>.new(200)

// The plan as it would be if a drag ended now.
var draft: Plan? = none

pub live committed = @saved.value
pub live plan = @draft else @committed
live surveyed = listing_and_findings(@plan)
pub live listing = @surveyed.0
pub live findings = @surveyed.1
pub live listed = @listing.pairs
pub live can_undo = @history.can_undo()
pub live can_redo = @history.can_redo()

task warn_of_unreadable_plan {
  run while @saved.is_unreadable

  toasts.show(
    "The plan that this browser saved couldn't be read, so this is the example.",
    kind: :error,
    duration: 0s,
  )
}

// Returns none for text that isn't a plan, or that has a part which couldn't be built.
pub fn read_plan(text: Str) -> Plan? {
  found = try json.try_decode<Plan>(text)
  if flaw_in(found) is none { found } else { none }
}

// Makes this the plan, as one step to undo. If it has a flaw, it says so and returns false.
pub fn commit(next: Plan) -> ignorable Bool {
  @draft = none
  if flaw_in(next) is some(flaw) {
    toasts.show("Not changed. {flaw}")
    return false
  }

  if next != @saved.value {
    @history.record(@saved.value)
    @saved.set(next)
  }

  true
}

pub fn show_draft(next: Plan) { @draft = next }
pub fn drop_draft() { @draft = none }

fn forget() {
  @history.clear()
  @draft = none
}

pub fn undo() {
  var current = copy @saved.value
  if @history.undo(edit current) { @saved.set(current) }
}

pub fn redo() {
  var current = copy @saved.value
  if @history.redo(edit current) { @saved.set(current) }
}
