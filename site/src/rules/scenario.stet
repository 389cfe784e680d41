// All that someone enters about a case. Everything else on the page is worked out from it.
import json { Json }
import ./behavior { Behavior }
import ./money { Amount }
import ./moves { Move }
import ./run { Run }

// A script comes from a link too, so this keeps a made-up one from freezing the page.
pub const max_moves = 150
pub const max_title_size = 240

pub type Script = List<Move> where it.size <= max_moves
pub type Title = Text where it.size <= max_title_size, "That title is too long."

// `changed` is how the shop might have behaved instead, once someone has said.
pub data Scenario {
  title: Title,
  total: Amount = 49.00,
  behavior: Behavior = Behavior {},
  changed: Behavior? = none,
  script: Script = [],
}

pub Scenario is Json

// Plays the same script against a shop that behaves in this way from the very first request.
pub fn Scenario.run_with(self, behavior: Behavior) -> Run { Run(behavior, @total, @script) }

pub fn Scenario.change_to(edit self, behavior: Behavior) {
  @changed = if behavior == @behavior { none } else { behavior }
}

// The moves that this shop gives no cause for are dropped. Otherwise they'd be out of sight in the
// exchange as it happened, and still turn up in the changed one.
pub fn Scenario.set_behavior(edit self, behavior: Behavior) {
  run = @run_with(behavior)
  @script = run.steps[..@script.size - run.skipped].map(step => step.move)
  @behavior = behavior
  if @changed == behavior { @changed = none }
}
