// Lets someone change the shop's behavior, and shows beside each choice how it would end.
import ../desk
import ../rules/behavior { Behavior, Habit }
import ../rules/replay { replay }
import ../words/outcome { verdict }
import ./chip { Chip }

pub view Changes() {
  // The arrow keys belong to the radio buttons here, so the page's shortcuts don't hear them.
  <section
    class="panel changes"
    aria-label="Change the shop’s behavior"
    on.keydown={if event.key.starts_with("Arrow") { event.stop_propagation() }}
  >
    <h2>"Change the shop’s behavior"</h2>
    <Choices habit={:keys}>
      "Idempotency key " <small>"lets the gateway recognize a repeat"</small>
    </Choices>
    <Choices habit={:timeout}>"After a timeout"</Choices>
    <Choices habit={:news}>"When news arrives out of order"</Choices>
    <Choices habit={:extra}>"When it hears of an extra payment"</Choices>
    <p class="hint">
      "The same clicks, delays, losses and declines replay from step 1, since the first request needs the key too. A customer who waited for the shop waits here too: messages play out before that click, except those that really came after it. Otherwise, a new message waits until the built steps have played. What came after the exchange was over comes after it here too."
    </p>
  </section>
}

// The children are the group's legend.
view Choices(habit: Habit, children: view()) {
  <fieldset>
    <legend>children()</legend>
    for option in desk.changed_behavior.options(habit) key option.name {
      <Choice
        group="habit-{habit.name}"
        label={option.label}
        behavior={option.behavior}
        is_original={option.name == desk.case.behavior.choice(habit)}
      />
    }
  </fieldset>
}

view Choice(group: HtmlName, label: Str, behavior: Behavior, is_original: Bool) {
  <label>
    <input
      type="radio"
      name={group}
      aria-label={label}
      checked={behavior == desk.changed_behavior}
      on.change={desk.change_shop(behavior)}
    />
    <span class="words">
      {label} if is_original { " " <small>"(as it was)"</small> }
    </span>
    <Chip badge={verdict(replay(desk.original_run, behavior).end())}/>
  </label>
}
