// The pane under the plan, with a cross section along the chosen finding's worst view.
import ../rules/measures { meters }
import ../rules/section { Section }
import ../state/document
import ../state/focus
import ./section_drawing { SectionDrawing, outcome }

pub view SectionView() {
  live worst = focus.finding?.worst
  live section = if @worst is some(sight) {
    Section.along(document.plan, sight.viewer, sight.target, sight.line, focus.season)
  } else {
    none
  }

  <figure class="section-view">
    if @section is some(section) and @worst is some(worst) {
      <figcaption>
        <h2>"Section"</h2>
        <p>
          "The worst view is {meters(worst.length)} long. {outcome(document.plan, section, focus.season)}"
        </p>
      </figcaption>
      <SectionDrawing plan={document.plan} section={section} season={focus.season}/>
    } else {
      <p class="nothing">
        "When something is overlooked, a cross section of the view is drawn here."
      </p>
    }
  </figure>
}
