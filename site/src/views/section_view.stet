// The pane under the plan, with a cross section along the chosen finding's worst view. While a fix
// is previewed, it's along the line that decides that fix. If nothing is overlooked, it shows why
// not.
import ../rules/meters { meters }
import ../rules/misses { closest_miss }
import ../rules/section { Section }
import ../rules/survey { Sight }
import ../rules/warnings { warnings }
import ../state/document
import ../state/fixing
import ../state/focus
import ./section_drawing { SectionDrawing, outcome }

pub view SectionView() {
  live sight: Sight? = if focus.finding is some(finding) {
    fixing.closed_lines?.deciding.sight else finding.worst
  } else {
    closest_miss(document.plan)
  }

  <figure class="section-view">
    if @sight is some(sight)
        and Section.along(fixing.shown_plan, sight, focus.season) is some(section) {
      <figcaption>
        <h2>
          if fixing.preview is none { "Section" } else { "Preview" }
        </h2>
        <p>
          "{introduction(sight)} {outcome(fixing.shown_plan, section, focus.season)}"
          if focus.finding is none {
            for i, warning in warnings(document.plan) key i {
              " "<strong class="warning">{warning.heading}</strong>
            }
          }
        </p>
      </figcaption>
      <SectionDrawing plan={fixing.shown_plan} section={section} season={focus.season}/>
    } else {
      <p class="nothing">
        "When something is overlooked, a cross section of the view is drawn here."
      </p>
    }
  </figure>
}

fn introduction(sight: Sight) -> Text {
  match fixing.preview?.remedy() {
    none if focus.finding is none => "No view is open. Here's one that's closed."
    none => "The worst view is {meters(sight.length)} long."
    some(:shift) => "This line is from the window's new place."
    some(_) if fixing.closed_lines?.sets_height == true => "This line sets the height."
    else => "This is one of the lines that the fix closes."
  }
}
