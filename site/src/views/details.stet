// The form for what a case is called, what the order cost and how the shop really behaved.
import widgets/dialog
import ../desk
import ../rules/behavior { Behavior, Habit }
import ../rules/money { Amount }
import ../rules/scenario { Title, max_moves }

pub view DetailsDialog(on.close) {
  var title: Title = desk.case.title
  var total: Amount? = desk.case.total
  var behavior: Behavior = desk.case.behavior
  var refused: Behavior? = none
  live loses_steps = @total is some(total) and desk.case.would_lose_steps(total, @behavior)

  fn save() {
    if desk.set_details(@title, @total else return, @behavior) {
      on.close()
    } else {
      @refused = @behavior
    }
  }

  <dialog.Dialog aria-label="Case details" on.close={on.close()}>
    <form on.submit={save()}>
      <h2>"Case details"</h2>
      <label>"Title" <input maxlength="80" value={edit @title}/></label>
      <label>
        "Order total in dollars" <input inputmode="decimal" required value={edit @total}/>
      </label>
      <HabitField habit={:keys} label="The key that the shop sent" behavior={edit @behavior}/>
      <HabitField habit={:timeout} label="What it did after a timeout" behavior={edit @behavior}/>
      <HabitField
        habit={:news}
        label="What it did with news that was out of order"
        behavior={edit @behavior}
      />
      <HabitField
        habit={:extra}
        label="When it hears of an extra payment"
        behavior={edit @behavior}
      />
      if @loses_steps {
        <p class="alert warning" role="alert">
          "With this shop, some of the steps that were built can’t happen. Saving removes them."
        </p>
      }
      if @refused == @behavior {
        <p class="alert danger" role="alert">
          "With this shop, the steps that were built would run past step {max_moves}, so nothing was saved. Shorten the exchange first."
        </p>
      }
      <footer>
        <button type="button" on.click={on.close()}>"Cancel"</button>
        <button class="primary">"Save"</button>
      </footer>
    </form>
  </dialog.Dialog>
}

view HabitField(habit: Habit, label: Str, edit behavior: Behavior) {
  live options = @behavior.options(habit)

  fn choose(name: Str) {
    chosen = @options.first_where(option => option.name == name)
      else panic("the list has just these options")
    @behavior = chosen.behavior
  }

  <label>
    {label}
    <select value={@behavior.choice(habit)} on.change={choose(value)}>
      for option in @options key option.name { <option value={option.name}>{option.label}</option> }
    </select>
  </label>
}
