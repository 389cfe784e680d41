// The case that's open, and how far into it the page is looking.
import router
import extra/undo
import widgets/toasts
import ./keeping
import ./rules/behavior { Behavior }
import ./rules/disagreement
import ./rules/link
import ./rules/money { Amount }
import ./rules/moves { Move }
import ./rules/replay { replay }
import ./rules/scenario { Scenario, Title, max_moves }

pub table Sheet | title: Str {
  original      | "As it happened"
  changed       | "With a change"
  both          | "Both outcomes"
}

// Undo brings back the place where an edit was made, as well as the case.
pub data Snapshot { case: Scenario, sheet: Sheet, position: Int? }

pub var case = keeping.first_case()
pub var sheet = Sheet.original
pub var history = undo.History<Snapshot>.new()

// None stands for the last step, however many steps there come to be.
var chosen_position: Int? = none

pub var is_playing = false

pub live changed_behavior = @case.changed else @case.behavior
pub live original_run = @case.played()
pub live changed_run = replay(@original_run, @changed_behavior)
pub live run = if @sheet == :original { @original_run } else { @changed_run }
pub live last = @run.steps.size
pub live position = min(@chosen_position else @last, @last)
pub live now = @run.at(@position)
pub live next_move = @run.steps.get(@position)?.move
pub live first_disagreement = disagreement.first_in(@run)
pub live has_room = @position < max_moves

pub fn show(chosen: Sheet) {
  pause()
  @sheet = chosen
}

pub fn go_to(step: Int) {
  pause()
  move_to(step)
}

fn move_to(step: Int) {
  @chosen_position = if step >= @last { none } else { max(step, 0) }
}

pub fn pause() { @is_playing = false }

pub fn play_or_pause() {
  if not @is_playing and @position == @last { move_to(1) }
  @is_playing = not @is_playing
}

task play {
  run while @is_playing

  while @position < @last {
    await sleep(2s)
    move_to(@position + 1)
  }

  @is_playing = false
}

// Makes `move` the next step. If it already is, the steps after it are kept.
pub fn choose(move: Move) {
  next = @position + 1
  if @next_move != move {
    revise(Scenario { ..@case, script: @run.branch(@position, move) })
  }

  go_to(next)
}

pub fn change_shop(behavior: Behavior) {
  var revised = copy @case
  revised.change_to(behavior)
  revise(revised)
}

// Returns false, and changes nothing, if the exchange would be too long with this shop.
pub fn set_details(title: Title, total: Amount, behavior: Behavior) -> Bool {
  var revised = Scenario {
    ..@case,
    title: if title.is_blank() { "Untitled case" } else { title.trim() },
  }

  if not revised.correct(total, behavior) { return false }
  revise(revised)
  true
}

pub fn open(opened: Scenario) {
  if opened != @case { keeping.go_on_to(opened) }
  switch_to(opened)
}

// An exchange opens at its end, to show how it came out, unless it has yet to be built.
fn switch_to(opened: Scenario) {
  pause()
  if opened != @case {
    // The edits were to another case, and undoing one would put that in this one's place.
    @history.clear()
    @case = opened
  }

  @sheet = :original
  @chosen_position = if opened.script.is_empty() { 1 } else { none }
}

// A link that's pasted into a tab that is already open changes only the address. An address with no
// case in it is given this tab's, or a reload would bring another tab's in its place.
task follow_links {
  restart on router.url

  if link.parse(router.fragment()) is some(linked) {
    if linked != @case { switch_to(linked) }
    return
  }

  if not router.fragment().is_empty() {
    toasts.show("That link is damaged, so its case wasn’t opened.", kind: :error, duration: 0s)
  }

  keeping.put_in_address(@case)
}

fn revise(revised: Scenario) {
  pause()
  if revised == @case { return }
  @history.record(snapshot())
  @case = revised
  keeping.keep(revised)
}

pub fn undo_edit() {
  var shown = snapshot()
  if @history.undo(edit shown) { restore(shown) }
}

pub fn redo_edit() {
  var shown = snapshot()
  if @history.redo(edit shown) { restore(shown) }
}

fn snapshot() -> Snapshot {
  Snapshot { case: @case, sheet: @sheet, position: @chosen_position }
}

fn restore(earlier: Snapshot) {
  pause()
  (@case, @sheet, @chosen_position) = (earlier.case, earlier.sheet, earlier.position)
  keeping.keep(earlier.case)
}
