// All that someone enters about a case. Everything else on the page is worked out from it.
import json { Json }
import ./behavior { Behavior }
import ./money { Amount }
import ./moves { Move }
import ./replay { built_between, replay }
import ./run { Run }
import ./world { World }

// A script comes from a link too, so this keeps a made-up one from freezing the page.
pub const max_moves = 150
pub const max_title_size = 240

pub type Script = List<Move> where it.size <= max_moves
pub type Title = Text where it.size <= max_title_size, "That title is too long."

// `changed` is how the shop might have behaved instead, once someone has said.
pub data Scenario {
  title: Title,
  total: Amount = 49.00,
  behavior: Behavior = Behavior {},
  changed: Behavior? = none,
  script: Script = [],
}

pub Scenario is Json

// The exchange as it happened.
pub fn Scenario.played(self) -> Run {
  claim result.at(0) == World(@behavior, @total)
  claim result.end().is_over()
  claim terminates

  Run(@behavior, @total, @script)
}

pub fn Scenario.change_to(edit self, behavior: Behavior) {
  @changed = if behavior == @behavior { none } else { behavior }
}

// The script becomes the replay's steps, so the moves that there's now no cause for are dropped.
// Returns false if the steps don't all fit, since cutting them off could undo a loss or a decline.
pub fn Scenario.correct(edit self, total: Amount, behavior: Behavior) -> Bool {
  claim if result { @total == total and @behavior == behavior } else { identical(self, old self) }

  if total == @total and behavior == @behavior { return true }
  @script = built_script(replay(@played(), behavior, total: total)) else return false
  (@total, @behavior) = (total, behavior)
  if @changed == behavior { @changed = none }
  true
}

// Whether this correction would be made, and would remove a step that was built.
pub fn Scenario.would_lose_steps(self, total: Amount, behavior: Behavior) -> Bool {
  run = replay(@played(), behavior, total: total)
  run.dropped > 0 and built_script(run) is not none
}

// The script that plays as this run did, if it's short enough.
fn built_script(run: Run) -> Script? { Script.of(built_between(run, 0, run.steps.size)) }
