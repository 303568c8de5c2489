// The ways to close the chosen finding's view.
import icons { Icon }
import ../rules/advice { Advice, Offer }
import ../rules/survey { Finding }
import ../state/document
import ../state/fixing
import ./offer_words { setbacks, wording }

pub view FixPanel(finding: Finding, advice: Advice) {
  <div class="fix-panel">
    <hgroup>
      <h2>"Ways to close this view"</h2>
      <p>
        "{document.plan.full_name(finding.worst.viewer)} → {document.plan.full_name(finding.worst.target)}"
      </p>
    </hgroup>
    if advice.offers.is_empty() {
      <p class="alert warning">
        "No single fix closes this view. Try moving the house, or planting an evergreen."
      </p>
    }
    <ul class="offers">
      for offer in advice.offers key offer.remedy() { <OfferCard offer={offer}/> }
    </ul>
    <ul class="setbacks">
      for setback in setbacks(document.plan, finding, advice) { <li>{setback}</li> }
    </ul>
    if not advice.offers.is_empty() {
      <p class="checked">
        <Icon name={icons.circle_check}/>
        "Each was tried on a copy of the plan, in winter. It closes this view and opens no other."
      </p>
    }
  </div>
}

view OfferCard(offer: Offer) {
  live words = wording(document.plan, offer)
  live is_previewed = fixing.preview?.remedy() == offer.remedy()

  <li class="offer" class.previewed={@is_previewed}>
    <h3>{@words.title}</h3>
    <strong class="figure">{@words.figure}</strong>
    <p class="detail">{@words.detail}</p>
    if offer.fix.also_closes > 0 {
      <p class="bonus">
        "It also closes {offer.fix.also_closes.with_noun("other view", "other views")}."
      </p>
    }
    for i, caution in @words.cautions key i { <p class="caution">{caution}</p> }
    <div class="row">
      <button
        class="small"
        aria-label="Preview: {@words.title}"
        aria-pressed={@is_previewed}
        on.click={fixing.toggle_preview(offer)}
      >
        <Icon name={icons.eye}/>"Preview"
      </button>
      // The next finding's fixes take this one's place, and a double click mustn't apply one of
      // those.
      <button
        class="small"
        class.primary={@is_previewed}
        aria-label="Apply: {@words.title}"
        on.click={if event.click_count < 2 { fixing.apply(offer) }}
      >
        "Apply"
      </button>
    </div>
  </li>
}
