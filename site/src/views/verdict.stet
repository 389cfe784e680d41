// How the run ends, and the way back to where it started to go wrong.
import icons { Icon }
import ../desk
import ../words/outcome { outcome_of }

pub view Verdict() {
  live outcome = outcome_of(desk.run.end())

  <section class="panel verdict" aria-label="How it ends" data-tone={@outcome.verdict.tone}>
    <h2>{@outcome.verdict.text}</h2>
    <p>"{@outcome.money} {@outcome.belief}"</p>
    match desk.first_disagreement {
      some(step) => <button class="primary" on.click={desk.go_to(step)}>
        <Icon name={icons.rewind}/>
        "Rewind to the first disagreement"
      </button>
      none => <p class="muted">"The records never disagree in this exchange."</p>
    }
  </section>
}
