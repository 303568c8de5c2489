// A cross section, with its line of sight and the heights that matter to it.
import ../rules/camera { Camera }
import ../rules/geometry { Point, point, tolerance }
import ../rules/meters { meters }
import ../rules/obstacles { Season }
import ../rules/parts { Id }
import ../rules/section { End, Section }
import ../rules/site_plan { Plan }
import ./plan_parts { layer_of }
import ./section_parts { Person, Room, SliceDrawing, drawn }
import ./stage { Pin, Stage, polyline }

// How much is shown beside, above and below the two people.
const surroundings = 330.0
const earth = 90.0

fn camera_for(section: Section) -> Camera {
  top = max(section.viewer.at.y, section.target.at.y) + surroundings
  width = section.target.at.x + 2.0 * surroundings
  Camera {
    center: point(section.target.at.x / 2.0, (earth - top) / 2.0),
    width,
    aspect: width / (top + earth),
  }
}

pub view SectionDrawing(plan: Plan, section: Section, season: Season) {
  live camera = camera_for(section)
  live slices = section.slices
    .filter_map(slice => (try plan.shape(slice.id), slice.cut))
    .sorted_by(((shape, _)) => layer_of(shape))

  <div
    class="section-drawing"
    role="img"
    aria-label="Cross section. {outcome(plan, section, season)}"
  >
    <Stage camera={@camera}>
      <rect class="earth" x="-20000" width="40000" height="5000"/>
      for i, (shape, cut) in @slices key i {
        <SliceDrawing shape={shape} cut={cut} season={season}/>
      }
      <Room section={section} end={section.viewer} home={plan.home_of(section.viewer.id)}/>
      <Room section={section} end={section.target} home={plan.home_of(section.target.id)}/>
      <Person end={section.viewer} eye_height={plan.settings.eye_height} facing={1.0}/>
      <Person end={section.target} eye_height={plan.settings.eye_height} facing={-1.0}/>
      <SightLine section={section}/>
      view labels() {
        <EndLabels
          camera={@camera}
          end={section.viewer}
          name={plan.full_name(section.viewer.id)}
          side="start"
        />
        <EndLabels
          camera={@camera}
          end={section.target}
          name={plan.full_name(section.target.id)}
          side="end"
        />
        for i, (top, height) in panel_heights(section) key i {
          <Pin camera={@camera} at={drawn(top)}>
            <text class="height" y="-7">{meters(height)}</text>
          </Pin>
        }
      }
    </Stage>
  </div>
}

// A line that's stopped goes on faintly, to show who it would have reached.
view SightLine(section: Section) {
  (eye, end) = (drawn(section.viewer.at), drawn(section.target.at))

  <g class="sight-line" class.closed={section.verdict != :seen}>
    if section.stop() is some(stop) {
      <path class="rest" d={polyline([drawn(stop), end])}/>
      <path class="reach" d={polyline([eye, drawn(stop)])}/>
      <circle cx={stop.x} cy={-stop.y} r="11"/>
    } else {
      <path
        class={if section.verdict == :seen { "reach" } else { "rest" }}
        d={polyline([eye, end])}
      />
      <circle cx={end.x} cy={end.y} r="7"/>
    }
  </g>
}

// The words run outward from the two people, so that they can't meet in the middle.
view EndLabels(camera: Camera, end: End, name: Str, side: Literal) {
  <Pin camera={camera} at={point(end.at.x, 0.0)}>
    <text class="place {side}" y="18">{name}</text>
  </Pin>
  if end.glass is some((sill, _)) {
    <Pin camera={camera} at={drawn(point(end.at.x, sill.y))}>
      <text class="sill {side}">"sill {meters(whole(sill.y - end.floor))}"</text>

      // The two heights may be too close for a label at each, and a phone has room for few words.
      if end.obscured_to is some(top) {
        <text class="sill {side}" y="-26">"obscured"</text>
        <text class="sill {side}" y="-13">"to {meters(whole(top - end.floor))}"</text>
      }
    </Pin>
  }
}

fn whole(length: F64) -> Int { length.round().to_int_clamped() }

// The top and the height of each fence or screen between the two people. Where a screen stands on a
// fence, only the taller of them is given.
fn panel_heights(section: Section) -> List<(Point, Int)> {
  panels = section.slices.filter_map(slice => {
    :upright(x, bottom, top) = slice.cut else return none
    if 0.0 <= x <= section.target.at.x { (point(x, top), whole(top - bottom)) } else { none }
  })

  panels.filter(
    ((top, _)) => not panels.any(((other, _)) => (other.x - top.x).abs() < 5.0 and other.y > top.y)
  )
}

// Says in a sentence what becomes of the section's line.
pub fn outcome(plan: Plan, section: Section, season: Season) -> Text {
  match section.verdict {
    :seen => "In {season.name}, nothing stops it."
    :too_far => "It's longer than {meters(plan.settings.reach)}, so it doesn't count."
    :walled(window, _) if is_under_sill(section, window) =>
      "It's stopped by the sill of {plan.full_name(window)}."
    :walled(window, _) => "It misses the glass of {plan.full_name(window)}."
    :obscured(window, _) => "It's stopped by the obscured glass of {plan.full_name(window)}."
    :screened(id, _)
        if plan.shape(id) is some(:balcony(balcony)) and section.stop() is some(stop) => {
      piece = if stop.y > F64(balcony.mount.floor) + 1.0 { "screen" } else { "deck" }
      "It's stopped by the {piece} of {plan.full_name(id)}."
    }
    :screened(id, _) => "In {season.name}, it's stopped by {plan.full_name(id)}."
  }
}

fn is_under_sill(section: Section, window: Id) -> Bool {
  end = if window == section.viewer.id { section.viewer } else { section.target }
  end.glass is some((sill, _)) and section.stop() is some(stop) and stop.y <= sill.y + tolerance
}
