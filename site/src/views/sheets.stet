// The top of the stage, which names the case and switches between its versions.
import icons { Icon }
import widgets/tabs
import ../desk { Sheet }
import ./details { DetailsDialog }
import ./forms { case_form }

pub view Sheets() {
  live details_form = case_form()

  <header class="sheets">
    <h2>{desk.case.title}</h2>
    <button class="ghost small" on.click={@details_form.open()}>
      <Icon name={icons.pencil}/>"Case details"
    </button>
    <tabs.Tabs
      id="sheets"
      aria-label="Versions"
      items={Sheet.all}
      selected={desk.sheet}
      on.select={desk.show(value)}
    >
      view label(sheet) { {sheet.title} }
    </tabs.Tabs>
  </header>
  if @details_form.is_open { <DetailsDialog on.close={@details_form.close()}/> }
}
