// The warnings about screens and escape windows, as the list of views shows them.
import ../rules/parts { Id }
import ../rules/warnings { warnings }
import ../state/document
import ../state/focus

pub view WarningList() {
  for i, warning in warnings(document.plan) key i {
    <div class="plan-warning alert warning" role="status">
      <h2>{warning.heading}</h2>
      <ul>
        for part in warning.parts {
          <li><button class="link" on.click={show(part.id)}>{part.label}</button></li>
        }
      </ul>
    </div>
  }
}

// On a phone the drawings are above the list, and out of sight.
fn show(id: Id) {
  focus.select(id)
  Window.scroll_into_view("plan")
}
