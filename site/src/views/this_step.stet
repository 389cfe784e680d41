// What has just happened, in words.
import ../desk
import ../words/agreement { agreement_at }
import ../words/narration { tell }

pub view ThisStep() {
  live agreement = agreement_at(desk.now)

  <section class="panel this-step" aria-label="This step">
    <div aria-live="polite">
      if desk.position == 0 {
        <h2>"Before step 1"</h2>
        <p class="sentence">"The customer is at the checkout. Nothing has been sent yet."</p>
      } else {
        <h2>"Step {desk.position} of {desk.last}"</h2>
        <p class="sentence">{tell(desk.run, desk.position).sentence}</p>
      }
      <p class="agreement" data-tone={@agreement.tone}>
        if desk.first_disagreement == desk.position { <b>"First disagreement. "</b> }
        {@agreement.sentence}
      </p>
    </div>
  </section>
}
