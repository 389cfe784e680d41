// Plays a script against one shop, and keeps the world as it was after each step.
import ./behavior { Behavior }
import ./messages { Message, Tag }
import ./money { Amount }
import ./moves { Label, Move, label_of }
import ./world {
  Effect, World, after, any_delivery_leaves_less_to_deliver, left_to_deliver,
  only_the_merchant_starts_a_refund_for_a_shop_that_does_nothing, the_next_move_leaves_less_to_do,
  work_left,
}

part run_promises

pub data Step { move: Move, taken: Message?, sent: List<Message>, after: World }

// `dropped` counts the script's moves that never happened, as when this shop never sent the request
// that another did. A loss or a decline that only came later isn't one of them.
pub type Run { start: World, pub readonly steps: List<Step>, pub readonly dropped: Int = 0 }
  claim @start.shop.clicks == 0
  // Each step is one move from the step before, so the rules for a move hold of all that's shown.
  claim every i, step in @steps {
    after(if i == 0 { @start } else { @steps[i - 1].after }, step.move)
      == some((step.after, Effect { taken: step.taken, sent: step.sent }))
  }

// The customer waited for the shop before this click. The messages in `held` were slower still.
pub data Wait { click: Int, held: List<Label> }

// What was built on the way to an end, which is a point where nothing is in flight or awaited.
pub data Stretch { script: List<Move>, waits: List<Wait> = [] }

// The losses and declines that happen if their messages turn up: the script's that had nothing to
// act on, and then the declines that the card is due.
data Owed { from_script: List<Move>, from_card: List<Move> }

pub fn Run.new(behavior: Behavior, total: Amount, script: [Move]) -> Run {
  claim result.at(0) == World(behavior, total)
  claim result.end().is_over()
  claim terminates

  Run.through(behavior, total, [Stretch { script }], [])
}

// Plays one stretch after another. Each request in `declined` is owed a decline.
pub fn Run.through(
  behavior: Behavior,
  total: Amount,
  stretches: [Stretch],
  declined: [Tag],
) -> Run {
  claim result.at(0) == World(behavior, total)
  claim stretches.is_empty() or result.end().is_over()
  claim terminates

  var run = Run { start: World(behavior, total), steps: [] }
  var owed = Owed { from_script: [], from_card: declined.map(tag => Move.decline(tag)) }
  for stretch in stretches { run.play(stretch, edit owed) }
  run.dropped += owed.from_script.size
  run
}

// After the script, the exchange goes on to its end with nothing more going wrong than is owed. So
// every run has an outcome, however little of it has been written.
fn Run.play(edit self, stretch: Stretch, edit owed: Owed) {
  // What comes after an end can neither change the steps before it, nor overtake their messages.
  claim @steps.size >= old @steps.size and @steps[..old @steps.size] == old @steps
  claim @end().is_over()

  for move in stretch.script {
    if move is :pay | :pay_for(_)
        and stretch.waits.first_where(wait => wait.click == @end().shop.clicks + 1) is some(wait) {
      @deliver_all_but(wait.held, edit owed)
    }

    if @add(move) { continue }
    if move.spoils() is none { @dropped += 1 } else { owed.from_script.push(move) }
  }

  while @end().next_by_itself() is some(usual) {
    decreases (owed.from_script.size + owed.from_card.size, work_left(@end()))

    proof the_next_move_leaves_less_to_do(@end())
    if not @add(owed.in_place_of(usual) else usual) {
      panic("the next move by itself can be played, or spoiled")
    }
  }
}

fn Run.deliver_all_but(edit self, held: [Label], edit owed: Owed) {
  claim every message in @end().in_flight { held.has(label_of(message)) }

  // Each new step takes a message that isn't held, so none is a timeout or a click.
  claim @steps.size >= old @steps.size and @steps[..old @steps.size] == old @steps
  claim every step in @steps[old @steps.size..] {
    step.taken is some(message) and not held.has(label_of(message))
  }

  while @end().in_flight.first_where(message => not held.has(label_of(message))) is some(oldest) {
    decreases (owed.from_script.size + owed.from_card.size, left_to_deliver(@end()))

    proof any_delivery_leaves_less_to_deliver(@end(), label_of(oldest))
    usual = Move.deliver(label_of(oldest))
    if not @add(owed.in_place_of(usual) else usual) {
      panic("a message in flight can be delivered, or spoiled")
    }
  }
}

// Takes out the first loss or decline that's owed to this delivery.
fn Owed.in_place_of(edit self, usual: Move) -> Move? {
  if @from_script.find_where(mishap => mishap.spoils() == usual) is some(at) {
    return @from_script.remove(at)
  }

  @from_card.remove(try @from_card.find_where(mishap => mishap.spoils() == usual))
}

fn Run.add(edit self, move: Move) -> Bool {
  var world = copy @end()
  effect = world.play(move) else return false
  @steps.push(Step { move, taken: effect.taken, sent: effect.sent, after: world })
  true
}

// The world after this many steps. Steps are numbered from 1, so that's also just after that step.
pub fn Run.at(self, position: Int) -> read World {
  if position == 0 { @start } else { @steps[position - 1].after }
}

pub fn Run.end(self) -> read World { @at(@steps.size) }

// The script that keeps the steps up to `position`, and then goes on with `move`.
pub fn Run.branch(self, position: Int, move: Move) -> List<Move> {
  @steps[..position].map(step => step.move) + [move]
}
