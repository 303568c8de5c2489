// Starting another plan, and keeping one as a file.
import browser
import json
import widgets/dialog
import widgets/toasts
import ../rules/example { example }
import ../rules/site_plan { Plan }
import ./commands
import ./document

pub fn download() {
  plan = document.committed
  Files.download(File([json.encode(plan)], "{plan.title}.json"))
}

pub action open(file: File) {
  queue if running

  plan = document.read_plan(await Files.read_text(file) else "") else return toasts.show(
    "That file isn't a plan from this page, so nothing was changed.",
    kind: :error,
  )

  await switch_to(plan)
}

pub action start(plan: Plan) {
  skip if running

  await switch_to(plan)
}

// The browser keeps only one plan, so it asks before replacing one that somebody has worked on.
fn switch_to(plan: Plan) {
  current = document.committed
  if current != example() and not current.parts.is_empty() {
    detail = "This browser keeps one plan. To keep this one too, download it first."
    if not await dialog.confirm(
      "Replace {current.title}?",
      detail: detail,
      accept: "Replace",
      is_destructive: true,
    ) {
      return
    }
  }

  commands.run(:cancel)
  document.commit(plan)
  commands.run(:fit)
}
