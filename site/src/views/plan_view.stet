// The site as it's seen from above.
import ../rules/camera { Camera }
import ../rules/parts { extent }
import ../state/document
import ../state/fixing
import ../state/focus
import ./plan_labels { PartLabel }
import ./plan_parts { PartDrawing, Patterns, layer_of }
import ./plan_sights { ClosedDrawing, SightBadge, SightDrawing }
import ./stage { Stage }

pub view PlanView() {
  live plan = fixing.shown_plan
  live camera = Camera.fitting(document.plan)
  live ids = @plan.parts.keys().sorted_by(id => layer_of(@plan.parts[id].shape))

  <div id="plan" class="plan">
    <Stage camera={@camera}>
      <Patterns/>
      <rect fill="url(#meters)" x={-extent} y={-extent} width={2 * extent} height={2 * extent}/>
      for id in @ids {
        shape = @plan.shape(id) else continue
        <g class="part" data-part={@plan.full_name(id)}>
          <PartDrawing plan={@plan} shape={shape} season={focus.season}/>
        </g>
      }
      for finding in fixing.shown_findings key finding.pair {
        <SightDrawing
          finding={finding}
          season={focus.season}
          is_current={finding.pair == focus.finding?.pair}
        />
      }
      if fixing.closed_lines is some(replay) { <ClosedDrawing replay={replay}/> }
      view labels() {
        for id, part in @plan.parts key id { <PartLabel camera={@camera} part={part}/> }
        for finding in fixing.shown_findings key finding.pair {
          position = document.listed.find(finding.pair) else continue
          <SightBadge
            camera={@camera}
            number={position + 1}
            finding={finding}
            is_current={finding.pair == focus.finding?.pair}
            on.press={focus.choose(finding.pair)}
          />
        }
      }
    </Stage>
  </div>
}
