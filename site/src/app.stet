import widgets/tabs
import widgets/toasts
import widgets/tooltips
import ./commands
import ./desk
import ./rules/messages { Party }
import ./views/builder { Builder }
import ./views/changes { Changes }
import ./views/columns { Columns }
import ./views/diagram { Diagram }
import ./views/outcomes { Handout, Outcomes }
import ./views/sheets { Sheets }
import ./views/this_step { ThisStep }
import ./views/toolbar { Toolbar }
import ./views/transport { Transport }
import ./views/verdict { Verdict }

// Only an edit, or undoing or redoing one, can replace the case that the browser remembers.
claim never uses Storage.set except [
  desk.choose,
  desk.change_shop,
  desk.set_details,
  desk.undo_edit,
  desk.redo_edit,
]

view Page() {
  <div class="app" on.keydown={commands.press(event)}>
    <header class="masthead">
      <h1>"Was it charged " <em>"twice"</em> "?"</h1>
      <p>"Step through a checkout, and see what each party believes."</p>
      <Toolbar/>
    </header>
    <main>
      <div class="stage">
        <Sheets/>
        <tabs.Panel id="sheets">
          if desk.sheet == :both { <Outcomes/> } else { <Exchange/> }
        </tabs.Panel>
      </div>
      <aside>
        if desk.sheet == :both {
          <Handout/>
        } else {
          <Verdict/>
          <ThisStep/>
        }
        if desk.sheet == :original { <Builder/> } else { <Changes/> }
      </aside>
    </main>
    <toasts.ToastList/>
    <tooltips.Tooltips/>
  </div>
}

view Exchange() {
  // The party whose own view of the exchange is being shown, if any.
  var viewpoint: Party? = none

  <Columns run={desk.run} position={desk.position} viewpoint={edit @viewpoint}/>
  <Diagram
    run={desk.run}
    position={desk.position}
    viewpoint={@viewpoint}
    on.choose={desk.go_to(value)}
  />
  <Transport/>
}
