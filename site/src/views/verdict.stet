// How the run ends, and the way back to where it started to go wrong.
import icons { Icon }
import ../desk
import ../words/outcome { outcome_of }

pub view Verdict() {
  live outcome = outcome_of(desk.run.end())

  <section class="panel verdict" aria-label="How it ends" data-tone={@outcome.verdict.tone}>
    <header>
      <h2>{@outcome.verdict.text}</h2>
      <small>"How it ends"</small>
    </header>
    <p>"{@outcome.money} {@outcome.belief}"</p>
    if desk.first_disagreement is none {
      <p class="muted">"The records never disagree in this exchange."</p>
    }
    <NextThing/>
  </section>
}

// One button leads through the job: rewind, change the shop, and explain.
view NextThing() {
  if desk.sheet == :changed {
    <button class="primary" disabled={desk.case.changed is none} on.click={desk.show(:both)}>
      <Icon name={icons.list_ordered}/>
      "Explain both outcomes"
    </button>
  } else if desk.first_disagreement is some(step) {
    is_there = desk.position == step
    <button
      class="primary"
      on.click={if is_there { desk.show(:changed) } else { desk.go_to(step) }}
    >
      <Icon name={if is_there { icons.wrench } else { icons.rewind }}/>
      if is_there { "Change the shop’s behavior" } else { "Rewind to the first disagreement" }
    </button>
  }
}
