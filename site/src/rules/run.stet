// Plays a script against one shop, and keeps the world as it was after each step.
import ./behavior { Behavior }
import ./messages { Message, Tag }
import ./money { Amount }
import ./moves { Move }
import ./world { Effect, World, after, the_next_move_leaves_less_to_do, work_left }

pub data Step { move: Move, taken: Message?, sent: List<Message>, after: World }

// `skipped` counts the script's moves that had nothing to act on, as when this shop never sent the
// request that another did.
pub type Run { start: World, pub readonly steps: List<Step>, pub readonly skipped: Int }
  // Each step is one move from the step before, so the rules for a move hold of all that's shown.
  claim every i, step in @steps {
    after(if i == 0 { @start } else { @steps[i - 1].after }, step.move)
      == some((step.after, Effect { taken: step.taken, sent: step.sent }))
  }

// After the script, the exchange goes on to its end with nothing more going wrong. So every run has
// an outcome, however little of it has been written. But a loss or a decline that had nothing to
// act on is still owed, as is a decline for each request in `declined`, and happens if its message
// turns up.
pub fn Run.new(behavior: Behavior, total: Amount, script: [Move], declined: [Tag] = []) -> Run {
  claim result.at(0) == World(behavior, total)
  claim result.end().is_over()
  claim terminates

  var run = Run { start: World(behavior, total), steps: [], skipped: 0 }
  var owed = List<Move>()
  for move in script {
    if run.add(move) { continue }
    run.skipped += 1
    if move.spoils() is not none { owed.push(move) }
  }

  owed += declined.map(tag => Move.decline(tag))
  while run.end().next_by_itself() is some(usual) {
    decreases (owed.size, work_left(run.end()))

    proof the_next_move_leaves_less_to_do(run.end())
    at = owed.find_where(mishap => mishap.spoils() == usual)
    move = if at is some(index) { owed.remove(index) } else { usual }
    if not run.add(move) { panic("the next move by itself can be played, or spoiled") }
  }

  run
}

fn Run.add(edit self, move: Move) -> Bool {
  var world = copy @end()
  effect = world.play(move) else return false
  @steps.push(Step { move, taken: effect.taken, sent: effect.sent, after: world })
  true
}

// The world after this many steps. Steps are numbered from 1, so that's also just after that step.
pub fn Run.at(self, position: Int) -> read World {
  if position == 0 { @start } else { @steps[position - 1].after }
}

pub fn Run.end(self) -> read World { @at(@steps.size) }

// The script that keeps the steps up to `position`, and then goes on with `move`.
pub fn Run.branch(self, position: Int, move: Move) -> List<Move> {
  @steps[..position].map(step => step.move) + [move]
}
