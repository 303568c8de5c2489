// Gestures on the plan: panning and zooming it, and dragging its parts.
import extra/gestures
import ../rules/camera { Camera }
import ../rules/dragging { Grip, dragged }
import ../rules/geometry { Point, point }
import ../rules/parts { Id }
import ./document
import ./fixing
import ./focus

// A gesture is `idle` if it has been called off, though its pointer may still be down.
type Gesture = idle | pan | drag(id: Id, grip: Grip, from: Point)

pub var camera = Camera.fitting(document.plan)
var pointers = gestures.Pointers.new()
var gesture = Gesture.idle

// A part hears a press first, and leaves word here for the plan, which hears it next.
var gripped: (Id, Grip)? = none

pub fn grip(id: Id, handle: Grip) { @gripped = (id, handle) }

pub fn press(event: PointerEvent) {
  held = @gripped.take()
  if event.button > 1 { return }
  @pointers.press(event)
  call_off()
  @gesture = :pan
  if event.button == 0 and @pointers.count() == 1 and held is some((id, handle)) {
    fixing.end_preview()
    focus.select(id)
    @gesture = :drag(id, handle, place_of(event))
  }
}

pub fn move(event: PointerEvent) {
  motion = @pointers.move(event) else return
  match @gesture {
    :idle => {}
    :pan => follow(motion, event)

    // Where the part couldn't be built, it stays at the last place where it could.
    :drag(id, handle, from) => if dragged(document.committed, id, handle, from, place_of(event))
        is some(plan) {
      document.show_draft(plan)
    }
  }
}

pub fn lift(event: PointerEvent) {
  is_tap = @pointers.lift(event)
  if @gesture is :drag(..) { document.commit(document.plan) }
  if @gesture == :pan and is_tap { focus.deselect() }
  if @pointers.count() == 0 { call_off() }
}

pub fn cancel(event: PointerEvent) {
  @pointers.cancel(event)
  call_off()
}

// Puts back whatever is being dragged.
pub fn call_off() {
  @gesture = :idle
  document.drop_draft()
}

pub fn wheel(event: PointerEvent) { follow(gestures.wheel(event, always_zooms: true), event) }

// A factor of 0 shows the whole plan.
pub fn zoom(factor: F64) {
  if factor == 0.0 { @camera = Camera.fitting(document.plan) } else { @camera.zoom(factor) }
}

fn follow(motion: gestures.Motion, event: PointerEvent) {
  to = point(motion.x, motion.y)
  @camera.follow(
    to - point(motion.dx, motion.dy),
    to,
    motion.scale,
    point(event.width, event.height),
  )
}

fn place_of(event: PointerEvent) -> Point {
  @camera.point_at(point(event.x, event.y), point(event.width, event.height))
}
