// The panel on the right, which shows whatever the designer is working on.
import ../state/document
import ../state/fixing
import ../state/focus
import ./fix_panel { FixPanel }
import ./help { Legend }
import ./inspector { Inspector }
import ./toolbar { ToolHelp }

pub view DetailsPanel() {
  <aside class="details-panel" aria-label="Details" tabindex="-1">
    if focus.tool is some(tool) {
      <ToolHelp tool={tool}/>
    } else if focus.selected is some(id) and document.plan.parts.get(id) is some(part) {
      <Inspector key={id} id={id} part={part}/>
    } else if focus.finding is some(finding) and fixing.advice is some(advice) {
      <FixPanel finding={finding} advice={advice}/>
    } else {
      <Steps/>
    }
    <Legend/>
  </aside>
}

view Steps() {
  <div class="steps">
    <h2>"Laying out a site"</h2>
    <ol>
      <li>"Place the new homes and the neighbors' houses."</li>
      <li>"Put in their windows and balconies, and mark the private patios."</li>
      <li>"Add the fences and trees that are there, with their heights."</li>
      <li>"Enter your limit for screens under Rules."</li>
    </ol>
    <p class="muted">"The fixes for any view that's found will be here."</p>
  </div>
}
