// Gestures on the plan: panning and zooming it, and dragging and adding parts.
import extra/gestures
import widgets/toasts
import ../rules/camera { Camera }
import ../rules/dragging { Grip, dragged }
import ../rules/geometry { Point, point }
import ../rules/parts { Id }
import ../rules/placing { Tool, placed }
import ./document
import ./fixing
import ./focus

// A gesture is `idle` if it has been called off, though its pointer may still be down.
type Gesture = idle | pan | drag(id: Id, grip: Grip, from: Point) | draw(tool: Tool, from: Point)

pub var camera = Camera.fitting(document.plan)
var pointers = gestures.Pointers.new()
var gesture = Gesture.idle

// A part hears a press first, and leaves word here for the plan, which hears it next.
var gripped: (Id, Grip)? = none

pub fn grip(id: Id, handle: Grip) { @gripped = (id, handle) }

pub fn press(event: PointerEvent) {
  held = @gripped.take()
  if event.button > 1 { return }
  @pointers.press(event)
  call_off()
  @gesture = :pan
  if event.button != 0 or @pointers.count() > 1 { return }
  if focus.tool is some(tool) {
    @gesture = :draw(tool, place_of(event))
  } else if held is some((id, handle)) {
    fixing.end_preview()
    focus.select(id)
    @gesture = :drag(id, handle, place_of(event))
  }
}

pub fn move(event: PointerEvent) {
  if @pointers.count() == 0 and focus.tool is some(tool) {
    sketch(tool, place_of(event), place_of(event))
  }

  motion = @pointers.move(event) else return
  match @gesture {
    :idle => {}
    :pan => follow(motion, event)
    :draw(tool, from) => sketch(tool, from, place_of(event))

    // Where the part couldn't be built, it stays at the last place where it could.
    :drag(id, handle, from) => if dragged(document.committed, id, handle, from, place_of(event))
        is some(plan) {
      document.show_draft(plan)
    }
  }
}

pub fn lift(event: PointerEvent) {
  is_tap = @pointers.lift(event)
  match @gesture {
    :idle => {}
    :pan => if is_tap { focus.deselect() }
    :drag(..) => document.commit(document.plan)
    :draw(tool, from) => place(tool, from, if is_tap { from } else { place_of(event) })
  }

  if @pointers.count() == 0 { call_off() }
}

pub fn cancel(event: PointerEvent) {
  @pointers.cancel(event)
  call_off()
}

// Puts back whatever is being dragged.
pub fn call_off() {
  @gesture = :idle
  document.drop_draft()
}

// A part that was only being tried under the pointer goes when the pointer does.
pub fn leave() {
  if @pointers.count() == 0 { call_off() }
}

pub fn take_tool(tool: Tool?) {
  call_off()
  fixing.end_preview()
  focus.set_tool(tool)
  if tool is not none { Window.focus("plan") }
}

pub fn place_in_middle() {
  if focus.tool is some(tool) { place(tool, @camera.center, @camera.center) }
}

// Shows the part that a tool would make, and the views that it would open or close.
fn sketch(tool: Tool, from: Point, to: Point) {
  (plan, _) = placed(document.committed, tool, from, to) catch _ { return document.drop_draft() }
  document.show_draft(plan)
}

fn place(tool: Tool, from: Point, to: Point) {
  (plan, id) = placed(document.committed, tool, from, to) catch refusal {
    return toasts.show("Not added. {refusal.reason}")
  }

  if document.commit(plan) { focus.select(id) }
}

pub fn wheel(event: PointerEvent) { follow(gestures.wheel(event, always_zooms: true), event) }

pub fn zoom(factor: F64) { @camera.zoom(factor) }

pub fn show_whole_plan() { @camera = Camera.fitting(document.plan) }

pub fn pan(heading: Point) { @camera.pan(heading * @camera.width / 10.0) }

fn follow(motion: gestures.Motion, event: PointerEvent) {
  to = point(motion.x, motion.y)
  @camera.follow(
    to - point(motion.dx, motion.dy),
    to,
    motion.scale,
    point(event.width, event.height),
  )
}

fn place_of(event: PointerEvent) -> Point {
  @camera.point_at(point(event.x, event.y), point(event.width, event.height))
}
