// What the latest fixes changed, since a raised sill doesn't show on a plan.
import ../state/fixing
import ./offer_words { wording }

pub view FixesMade() {
  if fixing.made.is_empty() { return }
  <section class="fixes-made">
    <h2>"Fixes made"</h2>
    <ul>
      for i, made in fixing.made key i {
        words = wording(made.before, made.offer)
        <li>
          <strong>{words.title}</strong>
          <span class="size">{words.figure}</span>
          <p>
            {words.detail} for at, caution in words.cautions key at { " {caution}" }
          </p>
        </li>
      }
    </ul>
  </section>
}
