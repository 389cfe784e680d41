// Both outcomes side by side, each with its numbered explanation.
import icons { Icon }
import widgets/toasts
import ../desk { Sheet }
import ../words/explanation { Explanation, explain }

live original = explain(desk.original_run)

live changed: Explanation? = if desk.case.changed is none {
  none
} else {
  explain(desk.changed_run)
}

pub view Outcomes() {
  <div class="outcomes">
    <Account sheet={:original} explanation={@original} other={@changed}/>
    if @changed is some(explanation) {
      <Account sheet={:changed} explanation={explanation} other={@original}/>
    } else {
      <p class="no-change">
        "Choose a change to the shop’s behavior, and its outcome will be explained here."
      </p>
    }
  </div>
}

view Account(sheet: Sheet, explanation: Explanation, other: Explanation?) {
  live outcome = explanation.outcome

  <article class="account {sheet.name}" data-tone={@outcome.verdict.tone}>
    <header>
      <small>{sheet.title}</small>
      <h3>{@outcome.verdict.text}</h3>
      <p class="conclusion">"{@outcome.reason} {@outcome.money} {@outcome.belief}"</p>
    </header>
    <p class="habits">{explanation.shop}</p>
    <ol>
      for point in explanation.points key point.step {
        <li class.differs={other is some(compared) and not compared.says(point.sentence)}>
          <span class="point">{point.sentence}</span>
          " "
          <button
            class="link"
            aria-label="See step {point.step}, {sheet.title}"
            on.click={
              desk.show(sheet)
              desk.go_to(point.step)
            }
          >
            "step {point.step}"
          </button>
          if point.disagreement is some(text) {
            <p class="parting"><b>"First disagreement. "</b> {text}</p>
          }
        </li>
      }
    </ol>
  </article>
}

pub view Handout() {
  <section class="panel handout" aria-label="For the merchant">
    <h2>"For the merchant"</h2>
    <div class="row">
      <button class="primary" on.click={copy_explanation()}>
        <Icon name={icons.clipboard_copy}/>"Copy as text"
      </button>
      <button on.click={Window.print()}><Icon name={icons.printer}/>"Print"</button>
    </div>
    <p class="hint">
      "Routine steps are left out. Once there are two outcomes, a filled number marks what happens in only one of them."
    </p>
  </section>
}

action copy_explanation() {
  skip if running

  var parts: List<Text> = [desk.case.title, @original.written(Sheet.original.title)]
  if @changed is some(explanation) { parts.push(explanation.written(Sheet.changed.title)) }
  if await Clipboard.write(parts.join("\n\n")) {
    toasts.show("The explanation is copied.", kind: :success)
  } else {
    toasts.show("This browser wouldn’t copy it. Select the text instead.", kind: :error)
  }
}
