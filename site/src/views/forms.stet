// What the page's forms share.
import ../desk

// Whether a form about the case is open. Opening one stops the playing.
pub helper case_form() {
  pub var is_open = false

  // Back or a pasted link can change the case, even under a dialog.
  task close_with_the_case {
    restart on desk.case

    @is_open = false
  }

  pub fn open() {
    desk.pause()
    @is_open = true
  }

  pub fn close() { @is_open = false }
}
