// The fixes for the chosen finding, and making them.
import widgets/toasts
import ../rules/advice { Advice, Offer, advise }
import ../rules/fixes { Remedy, check }
import ../rules/replay { Replay, replay }
import ../rules/site_plan { Plan }
import ../rules/survey { Pair, survey }
import ../rules/sweep { Sweep }
import ../rules/warnings { Warning, warnings }
import ./document
import ./focus

// Finding fixes takes a while, so it waits until no part is being added or edited.
pub live advice: Advice? = if focus.selected is none
    and focus.tool is none
    and focus.finding is some(finding) {
  advise(document.listing, finding)
} else {
  none
}

var previewed: (Pair, Remedy)? = none

// The offer that's being tried on. The drawings show it, though the plan hasn't changed.
pub live preview: Offer? = if @previewed is not none and @advice is some(advice) {
  advice.offers.first_where(offer => @previewed == some((offer.fix.pair, offer.remedy())))
} else {
  none
}

pub live shown_plan = @preview?.fix.after else document.plan

pub live shown_findings = if @preview is some(offer) {
  survey(offer.fix.after)
} else {
  document.findings
}

pub live closed_lines: Replay? = if @preview is some(offer) and focus.finding is some(finding) {
  replay(document.plan, finding, offer)
} else {
  none
}

pub fn toggle_preview(offer: Offer) {
  chosen = some((offer.fix.pair, offer.remedy()))
  @previewed = if @previewed == chosen { none } else { chosen }
}

pub fn end_preview() { @previewed = none }

// A fix that has been made, and the plan that it was made on.
pub data Made { before: Plan, offer: Offer }

var history: List<Made> = []

// The fixes that led to the plan as it is. An undo shortens the list, and another edit empties it.
pub live made: List<Made> = if @history.find_last_where(
  it => it.offer.fix.after == document.committed
) is some(last) {
  @history[..last + 1]
} else {
  []
}

// The plan may have changed since the fix was drawn, as when a field is left by the same click. So
// it's checked once more, against the plan as it is now.
pub fn apply(offer: Offer) {
  end_preview()
  fix = check(document.listing, offer.fix.pair, offer.fix.change)
    else return toasts.show("The plan has changed, and that fix no longer works.")

  make([Offer { ..offer, fix }])
}

// How many pairs are still to be fixed, while `apply_all` is running.
pub var left_to_fix = 0

pub action apply_all() {
  skip if running

  end_preview()
  var sweep = Sweep(document.committed)
  while not sweep.waiting.is_empty() {
    @left_to_fix = sweep.waiting.size
    await sleep(1ms)
    if document.committed != sweep.start {
      return toasts.show("The plan changed meanwhile, so nothing was fixed.")
    }

    sweep.step()
  }

  make(sweep.chosen)
}

// However many fixes there are, they're one step to undo.
fn make(offers: [Offer]) {
  last = offers.last() else return toasts.show(no_fix_notice(document.committed))
  var steps = @made, before = document.committed
  for offer in offers {
    steps.push(Made { before, offer })
    before = offer.fix.after
  }

  if not document.commit(last.fix.after) { return }

  @history = steps
  (closed, left) = (offers.sum(offer => 1 + offer.fix.also_closes), document.findings.size)
  rest = if left == 0 { "Nobody is overlooked now." } else { "{left} still open." }
  notice = "Closed {closed.with_noun("view", "views")}. {rest}"
  found = warnings(document.plan)
  if left == 0 and not found.is_empty() {
    toasts.show("{notice} {found.map(in_full).join(" ")}", kind: :warning)
  } else {
    toasts.show(notice, kind: :success)
  }
}

fn no_fix_notice(plan: Plan) -> Text {
  proviso = if plan == plan.unmarked() { "" } else { " and leaves the escape windows usable" }
  "No sill, shift or screen within the limit closes these views{proviso}."
}

fn in_full(warning: Warning) -> Text {
  "{warning.heading} {warning.parts.map(part => part.label).join(", ")}."
}
