// The screens on the plan that are taller than the limit, as the list of views shows them.
import ../rules/limit { limit_warning }
import ../rules/parts { Id }
import ../state/document
import ../state/focus

pub view LimitWarning() {
  warning = limit_warning(document.plan) else return

  <div class="over-limit alert warning" role="status">
    <h2>{warning.heading}</h2>
    <ul>
      for screen in warning.screens {
        <li><button class="link" on.click={show(screen.id)}>{screen.label}</button></li>
      }
    </ul>
  </div>
}

// On a phone the drawings are above the list, and out of sight.
fn show(id: Id) {
  focus.select(id)
  Window.scroll_into_view("plan")
}
