// All that someone enters about a case. Everything else on the page is worked out from it.
import json { Json }
import ./behavior { Behavior }
import ./messages { Charge, Tag }
import ./money { Amount }
import ./moves { Move }
import ./run { Run }
import ./shop { max_attempts }
import ./world { World }

// A script comes from a link too, so this keeps a made-up one from freezing the page.
pub const max_moves = 150
pub const max_title_size = 240

pub type Script = List<Move> where it.size <= max_moves
pub type Title = Text where it.size <= max_title_size, "That title is too long."

// `changed` is how the shop might have behaved instead, once someone has said.
pub data Scenario {
  title: Title,
  total: Amount = 49.00,
  behavior: Behavior = Behavior {},
  changed: Behavior? = none,
  script: Script = [],
}

pub Scenario is Json

pub fn Scenario.run_with(self, behavior: Behavior) -> Run {
  claim result.at(0) == World(behavior, @total)
  claim result.end().is_over()
  claim terminates

  if behavior == @behavior { Run(@behavior, @total, @script) } else { @replay(@total, behavior) }
}

// Plays the same steps against a shop that behaves in this way from the very first request. A
// customer who waited for the shop waits for this one too, and what came after an end still does.
fn Scenario.replay(self, total: Amount, behavior: Behavior) -> Run {
  original = Run(@behavior, @total, @script)

  // The same shop has all its declines in the steps.
  declined: List<Tag> = if behavior == @behavior {
    []
  } else {
    hopeless_tries(original.end().gateway.charges)
  }

  Run.through(behavior, total, original.stretches(), declined)
}

// If the bank had nothing but declines for a click, it would have declined any other try for it.
fn hopeless_tries(charges: [Charge]) -> List<Tag> {
  var tries = List<Tag>()
  for click in Set.of(charges.map(charge => charge.origin.click)) {
    if charges.all(charge => charge.origin.click != click or charge.status == :declined) {
      for attempt in 1..=max_attempts { tries.push(Tag { click, attempt }) }
    }
  }

  tries
}

pub fn Scenario.change_to(edit self, behavior: Behavior) {
  @changed = if behavior == @behavior { none } else { behavior }
}

// The script becomes the replay's steps, so the moves that there's now no cause for are dropped.
// Returns false if the steps don't all fit, since cutting them off could undo a loss or a decline.
pub fn Scenario.correct(edit self, total: Amount, behavior: Behavior) -> Bool {
  claim if result { @total == total and @behavior == behavior } else { identical(self, old self) }

  if total == @total and behavior == @behavior { return true }
  @script = script_of(@replay(total, behavior)) else return false
  (@total, @behavior) = (total, behavior)
  if @changed == behavior { @changed = none }
  true
}

// Whether this correction would be made, and would remove a step that was built.
pub fn Scenario.would_lose_steps(self, total: Amount, behavior: Behavior) -> Bool {
  run = @replay(total, behavior)
  run.dropped > 0 and script_of(run) is not none
}

fn script_of(run: Run) -> Script? { Script.of(run.built_between(0, run.steps.size)) }
