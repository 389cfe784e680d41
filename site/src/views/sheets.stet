// The top of the stage, which names the case and switches between its versions.
import widgets/tabs
import ../desk { Sheet }

pub view Sheets() {
  <header class="sheets">
    <h2>{desk.case.title}</h2>
    <tabs.Tabs
      id="sheets"
      aria-label="Versions"
      items={Sheet.all}
      selected={desk.sheet}
      on.select={desk.show(value)}
    >
      view label(sheet) { {sheet.title} }
    </tabs.Tabs>
  </header>
}
