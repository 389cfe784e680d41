// The buttons that act on the case as a whole.
import browser
import icons { Icon }
import widgets/menus
import widgets/toasts
import ../desk
import ../rules/examples { Example }
import ./help { HelpDialog }

pub view Toolbar() {
  var shows_help = false

  <div class="row toolbar">
    <button
      class="ghost icon"
      aria-label="Undo"
      disabled={not desk.history.can_undo()}
      on.click={desk.undo_edit()}
    >
      <Icon name={icons.undo_2}/>
    </button>
    <button
      class="ghost icon"
      aria-label="Redo"
      disabled={not desk.history.can_redo()}
      on.click={desk.redo_edit()}
    >
      <Icon name={icons.redo_2}/>
    </button>
    <button class="ghost" aria-label="How to read it" on.click={@shows_help = true}>
      <Icon name={icons.circle_help}/>
      <span class="wide-only">"How to read it"</span>
    </button>
    <button class="ghost" aria-label="Copy link" on.click={copy_link()}>
      <Icon name={icons.link}/>
      <span class="wide-only">"Copy link"</span>
    </button>
    <menus.Menu>
      view label() { "Open a case" <Icon name={icons.chevron_down}/> }
      for example in Example.all key example {
        <menus.MenuItem aria-label={example.title} on.click={desk.open(example.scenario())}>
          <span class="example"><b>{example.title}</b> " " <small>{example.hint}</small></span>
        </menus.MenuItem>
      }
    </menus.Menu>
  </div>
  if @shows_help { <HelpDialog on.close={@shows_help = false}/> }
}

action copy_link() {
  skip if running

  if await Clipboard.write(window.location.href) {
    toasts.show("The link is copied. It holds this whole case.", kind: :success)
  } else {
    toasts.show("This browser wouldn’t copy it. Copy the page’s address instead.", kind: :error)
  }
}
