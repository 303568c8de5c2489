// The site as it's seen from above.
import browser
import icons { Icon }
import extra/zoomable/buttons
import ../rules/dragging { handles }
import ../rules/parts { Id, Shape, extent }
import ../state/commands
import ../state/document
import ../state/fixing
import ../state/focus
import ../state/pointer
import ./plan_labels { PartLabel }
import ./plan_parts { FormerWindow, PartDrawing, Patterns, in_layers }
import ./plan_sights { ClosedDrawing, SightBadge, SightDrawing }
import ./stage { Pin, Stage }
import ./toolbar { Toolbar }

pub view PlanView() {
  <div class="plan-pane">
    <Toolbar/>
    <div
      id="plan"
      class="plan"
      class.placing={focus.tool is not none}
      role="application"
      aria-label="Site plan"
      tabindex="0"
      on.mount={finish_entries_at_press(element)}
      on.pointerdown={pointer.press(event)}
      on.pointermove={pointer.move(event)}
      on.pointerup={pointer.lift(event)}
      on.pointercancel={pointer.cancel(event)}
      on.pointerleave={pointer.leave()}
      on.keydown={commands.press_on_plan(event)}
      on.keydown.enter={pointer.place_in_middle()}
      on.wheel.prevent={pointer.wheel(event)}
    >
      <Stage camera={pointer.camera}>
        <Parts/>
        <Sights/>
        view labels() { <Labels/> }
      </Stage>
      <ScaleBar/>
    </div>
    // Its "Show all" button sends 0 in place of a factor.
    <buttons.Buttons
      can_zoom_in={pointer.camera.can_zoom_in()}
      can_zoom_out={true}
      on.zoom={if value == 0.0 { pointer.show_whole_plan() } else { pointer.zoom(value) }}
    />
  </div>
}

// A field reports its entry as it loses the focus. A finger doesn't move the focus until it has
// lifted, and by then its press may have taken the field away.
fn finish_entries_at_press(plan: HTMLElement) {
  plan.on_pointerdown(
    _ => if window.document.active_element is some(focused) { focused.blur() },
    capture: true,
  )
}

view Parts() {
  live plan = fixing.shown_plan

  <Patterns/>
  <rect fill="url(#meters)" x={-extent} y={-extent} width={2 * extent} height={2 * extent}/>
  for id in in_layers(@plan) {
    shape = @plan.shape(id) else continue
    <g
      class="part"
      class.selected={focus.selected == id}
      data-part={@plan.full_name(id)}
      on.pointerdown={pointer.grip(id, :body)}
    >
      <PartDrawing plan={@plan} shape={shape} season={focus.season}/>
    </g>
  }
}

view Sights() {
  for finding in fixing.shown_findings key finding.pair {
    <SightDrawing
      finding={finding}
      season={focus.season}
      is_current={finding.pair == focus.finding?.pair}
    />
  }
  if fixing.preview?.fix.change is some(:shift(id, _)) {
    <FormerWindow plan={document.plan} id={id}/>
  }
  if fixing.closed_lines is some(replay) { <ClosedDrawing replay={replay}/> }
}

view Labels() {
  for id, part in fixing.shown_plan.parts key id {
    <PartLabel camera={pointer.camera} part={part}/>
  }
  for finding in fixing.shown_findings key finding.pair {
    position = document.listed.find(finding.pair) else continue
    <SightBadge
      camera={pointer.camera}
      number={position + 1}
      finding={finding}
      is_current={finding.pair == focus.finding?.pair}
      on.press={focus.choose(finding.pair)}
    />
  }
  if focus.selected is some(id) and document.plan.shape(id) is some(shape) {
    <Handles id={id} shape={shape}/>
  }
}

view Handles(id: Id, shape: Shape) {
  for (grip, at) in handles(shape) key grip {
    <Pin camera={pointer.camera} at={at}>
      <circle
        class="handle"
        class.turn={grip == :turn}
        r="6"
        on.pointerdown={pointer.grip(id, grip)}
      />
    </Pin>
  }
}

view ScaleBar() {
  live length = pointer.camera.scale_bar()

  <div
    class="scale"
    style.--aspect={pointer.camera.aspect}
    style.--share={F64(@length) * 100.0 / pointer.camera.width}
  >
    <Icon name={icons.navigation_2}/>"N"<span class="bar">"{@length} m"</span>
  </div>
}
