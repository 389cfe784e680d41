// The keyboard's shortcuts. One list feeds both the keys and the help.
import widgets/shortcuts { Command }
import ./desk

pub type Shortcut = back | forward | play | rewind | undo | redo

pub const commands: List<Command<Shortcut>> = [
  Command { id: :back, label: "Step back", keys: "left" },
  Command { id: :forward, label: "Step forward", keys: "right" },
  Command { id: :play, label: "Play or pause", keys: "p" },
  Command { id: :rewind, label: "Go to the first disagreement", keys: "d" },
  Command { id: :undo, label: "Undo", keys: "mod+z" },
  Command { id: :redo, label: "Redo", keys: "mod+shift+z" },
]

var listener = shortcuts.Listener()

pub fn press(event: KeyEvent) {
  shortcut = @listener.press(event, commands) else return

  match shortcut {
    :undo => desk.undo_edit()
    :redo => desk.redo_edit()
    // The explanations have no steps to move through.
    _ if desk.sheet == :both => {}
    :back => desk.go_to(desk.position - 1)
    :forward => desk.go_to(desk.position + 1)
    :play => desk.play_or_pause()
    :rewind => desk.go_to(desk.first_disagreement else return)
  }
}
