// The fixes for the chosen finding, and making them.
import widgets/toasts
import ../rules/advice { Advice, Offer, Remedy, advise, fix_all }
import ../rules/fixes { Fix, check }
import ../rules/replay { Replay, replay }
import ../rules/survey { Pair, survey }
import ./document
import ./focus

// Finding fixes takes a while, so it waits until no part is being added or edited.
pub live advice: Advice? = if focus.selected is none
    and focus.tool is none
    and focus.finding is some(finding) {
  advise(document.plan, document.listed, finding)
} else {
  none
}

var previewed: (Pair, Remedy)? = none

// The offer that's being tried on. The drawings show it, though the plan hasn't changed.
pub live preview: Offer? = if @previewed is not none and @advice is some(advice) {
  advice.offers.first_where(offer => @previewed == some((offer.fix.pair, offer.remedy)))
} else {
  none
}

pub live shown_plan = @preview?.fix.after else document.plan

pub live shown_findings = if @preview is some(offer) {
  survey(offer.fix.after)
} else {
  document.findings
}

pub live closed_lines: Replay? = if @preview is some(offer) and focus.finding is some(finding) {
  replay(document.plan, finding, offer.fix)
} else {
  none
}

pub fn toggle_preview(offer: Offer) {
  chosen = some((offer.fix.pair, offer.remedy))
  @previewed = if @previewed == chosen { none } else { chosen }
}

pub fn end_preview() { @previewed = none }

// The plan may have changed since the fix was drawn, as when a field is left by the same click. So
// it's checked once more, against the plan as it is now.
pub fn apply(offered: Fix) {
  end_preview()
  fix = check(document.plan, document.listed, offered.pair, offered.change)
    else return toasts.show("The plan has changed, and that fix no longer works.")

  if document.commit(fix.after) { report_closed(1 + fix.also_closes) }
}

pub fn apply_all() {
  end_preview()
  document.drop_draft()
  before = document.findings.size
  if document.commit(fix_all(document.committed)) { report_closed(before - document.findings.size) }
}

fn report_closed(count: Int) {
  left = document.findings.size
  if count == 0 {
    return toasts.show("No sill, shift or screen within the limit closes these views.")
  }

  rest = if left == 0 { "Nobody is overlooked now." } else { "{left} still open." }
  toasts.show("Closed {count.with_noun("view", "views")}. {rest}", kind: :success)
}
