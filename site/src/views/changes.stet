// Lets someone change the shop's behavior, and shows beside each choice how it would end.
import ../desk
import ../rules/behavior { Behavior, Keys, OnExtra, OnNews, OnTimeout }
import ../rules/replay { replay }
import ../words/outcome { verdict }
import ./chip { Chip }

pub view Changes() {
  live was = desk.case.behavior
  live chosen = desk.changed_behavior

  // The arrow keys belong to the radio buttons here, so the page's shortcuts don't hear them.
  <section
    class="panel changes"
    aria-label="Change the shop’s behavior"
    on.keydown={if event.key.starts_with("Arrow") { event.stop_propagation() }}
  >
    <h2>"Change the shop’s behavior"</h2>
    <fieldset>
      <legend>"Idempotency key " <small>"lets the gateway recognize a repeat"</small></legend>
      for keys in Keys.all key keys {
        <Choice
          group="keys"
          label={keys.label}
          behavior={Behavior { ..@chosen, keys }}
          is_original={keys == @was.keys}
        />
      }
    </fieldset>
    <fieldset>
      <legend>"After a timeout"</legend>
      for on_timeout in OnTimeout.all key on_timeout {
        <Choice
          group="timeout"
          label={on_timeout.label}
          behavior={Behavior { ..@chosen, on_timeout }}
          is_original={on_timeout == @was.on_timeout}
        />
      }
    </fieldset>
    <fieldset>
      <legend>"When news arrives out of order"</legend>
      for on_news in OnNews.all key on_news {
        <Choice
          group="news"
          label={on_news.label}
          behavior={Behavior { ..@chosen, on_news }}
          is_original={on_news == @was.on_news}
        />
      }
    </fieldset>
    <fieldset>
      <legend>"When it hears of an extra payment"</legend>
      for on_extra in OnExtra.all key on_extra {
        <Choice
          group="extra"
          label={on_extra.label}
          behavior={Behavior { ..@chosen, on_extra }}
          is_original={on_extra == @was.on_extra}
        />
      }
    </fieldset>
    <p class="hint">
      "The same clicks, delays, losses and declines replay from step 1, since the first request needs the key too. A customer who waited for the shop waits here too: messages play out before that click, except those that really came after it. Otherwise, a new message waits until the built steps have played. What came after the exchange was over comes after it here too."
    </p>
  </section>
}

view Choice(group: HtmlName, label: Str, behavior: Behavior, is_original: Bool) {
  <label>
    <input
      type="radio"
      name={group}
      aria-label={label}
      checked={behavior == desk.changed_behavior}
      on.change={desk.change_shop(behavior)}
    />
    <span class="words">
      {label} if is_original { " " <small>"(as it was)"</small> }
    </span>
    <Chip badge={verdict(replay(desk.original_run, behavior).end())}/>
  </label>
}
