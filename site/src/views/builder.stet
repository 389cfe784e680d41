// Offers everything that could happen after the current step.
import widgets/dialog
import ../desk
import ../rules/choices
import ../rules/messages { Message }
import ../rules/money { Amount }
import ../rules/moves { Move, label_of }
import ../words/names { caption }
import ../words/offers { offer }
import ./forms { case_form }

pub view Builder() {
  live cart_form = case_form()

  <section class="panel builder" aria-label="What happens next" tabindex="-1">
    <h2>"What happens next?"</h2>
    if desk.has_room {
      <ul>
        for message in choices.distinct_messages(desk.now) key label_of(message) {
          <InFlight message={message}/>
        }
      </ul>
      <div class="actions">
        for move in choices.actions(desk.now) key offer(desk.now, move) { <Offer move={move}/> }
        if choices.can_click(desk.now) and desk.now.shop.clicks > 0 {
          <button class="small" on.click={@cart_form.open()}>"Customer changes the cart…"</button>
        }
      </div>
      <p class="hint">
        if desk.position == desk.last {
          "The exchange is over. Add to it here, or go back to any step and choose differently."
        } else {
          "The outlined choice comes next. Another replaces the later steps, and delays whatever is still in flight."
        }
      </p>
    } else {
      <p class="hint">
        "The exchange is as long as it can be. Go back to an earlier step to change it."
      </p>
    }
  </section>
  if @cart_form.is_open { <CartDialog on.close={@cart_form.close()}/> }
}

view InFlight(message: Message) {
  live words = caption(message)

  <li>
    <span><b>{@words.title}</b> " " <small>{@words.detail}</small></span>
    for move in choices.fates_of(desk.now, message) key offer(desk.now, move) {
      <Offer move={move} about="{@words.title}, {@words.detail}"/>
    }
  </li>
}

view Offer(move: Move, about: Str = "") {
  live words = offer(desk.now, move)

  <button
    class="small"
    class.next={desk.next_move == move}
    aria-label={if about.is_empty() { @words } else { "{@words}: {about}" }}
    on.click={desk.choose(move)}
  >
    {@words}
  </button>
}

view CartDialog(on.close) {
  var total: Amount? = none

  fn pay() {
    desk.choose(:pay_for(@total else return))
    on.close()
  }

  <dialog.Dialog aria-label="Change the cart" on.close={on.close()}>
    <form on.submit={pay()}>
      <h2>"The customer changes the cart"</h2>
      <label>
        "New total in dollars"
        <input inputmode="decimal" required value={edit @total}/>
      </label>
      <footer>
        <button type="button" on.click={on.close()}>"Cancel"</button>
        <button class="primary">"Click Pay with this total"</button>
      </footer>
    </form>
  </dialog.Dialog>
}
