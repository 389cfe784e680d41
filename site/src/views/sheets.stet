// The top of the stage, which names the case and switches between its versions.
import icons { Icon }
import widgets/tabs
import ../desk { Sheet }
import ./details { DetailsDialog }

pub view Sheets() {
  var is_editing = false

  // Back or a pasted link can change the case, even under a dialog.
  task close_with_the_case {
    restart on desk.case

    @is_editing = false
  }

  <header class="sheets">
    <h2>{desk.case.title}</h2>
    <button
      class="ghost small"
      on.click={
        desk.pause()
        @is_editing = true
      }
    >
      <Icon name={icons.pencil}/>"Case details"
    </button>
    <tabs.Tabs
      id="sheets"
      aria-label="Versions"
      items={Sheet.all}
      selected={desk.sheet}
      on.select={desk.show(value)}
    >
      view label(sheet) { {sheet.title} }
    </tabs.Tabs>
  </header>
  if @is_editing { <DetailsDialog on.close={@is_editing = false}/> }
}
