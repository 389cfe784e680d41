// The form for what a case is called, what the order cost and how the shop really behaved.
import widgets/dialog
import ../desk
import ../rules/behavior { Behavior, Keys, OnExtra, OnNews, OnTimeout }
import ../rules/money { Amount }
import ../rules/scenario { Title, max_moves }

pub view DetailsDialog(on.close) {
  var title: Title = desk.case.title
  var total: Amount? = desk.case.total
  var behavior: Behavior = desk.case.behavior
  var refused: Behavior? = none
  live loses_steps = @total is some(total) and desk.case.would_lose_steps(total, @behavior)

  fn save() {
    if desk.set_details(@title, @total else return, @behavior) {
      on.close()
    } else {
      @refused = @behavior
    }
  }

  <dialog.Dialog aria-label="Case details" on.close={on.close()}>
    <form on.submit={save()}>
      <h2>"Case details"</h2>
      <label>"Title" <input maxlength="80" value={edit @title}/></label>
      <label>
        "Order total in dollars" <input inputmode="decimal" required value={edit @total}/>
      </label>
      <label>
        "The key that the shop sent"
        <select value={edit @behavior.keys}>
          for keys in Keys.all key keys { <option value={keys.name}>{keys.label}</option> }
        </select>
      </label>
      <label>
        "What it did after a timeout"
        <select value={edit @behavior.on_timeout}>
          for choice in OnTimeout.all key choice {
            <option value={choice.name}>{choice.label}</option>
          }
        </select>
      </label>
      <label>
        "What it did with news that was out of order"
        <select value={edit @behavior.on_news}>
          for choice in OnNews.all key choice {
            <option value={choice.name}>{choice.label}</option>
          }
        </select>
      </label>
      <label>
        "When it hears of an extra payment"
        <select value={edit @behavior.on_extra}>
          for choice in OnExtra.all key choice {
            <option value={choice.name}>{choice.label}</option>
          }
        </select>
      </label>
      if @loses_steps {
        <p class="alert warning" role="alert">
          "With this shop, some of the steps that were built can’t happen. Saving removes them."
        </p>
      }
      if @refused == @behavior {
        <p class="alert danger" role="alert">
          "With this shop, the steps that were built would run past step {max_moves}, so nothing was saved. Shorten the exchange first."
        </p>
      }
      <footer>
        <button type="button" on.click={on.close()}>"Cancel"</button>
        <button class="primary">"Save"</button>
      </footer>
    </form>
  </dialog.Dialog>
}
