// Plays a script against one shop, and keeps the world as it was after each step.
import ./behavior { Behavior }
import ./messages { Message, Tag }
import ./money { Amount }
import ./moves { Label, Move, label_of }
import ./world {
  Effect, World, after, any_delivery_leaves_less_to_deliver, left_to_deliver,
  only_the_merchant_starts_a_refund_for_a_shop_that_does_nothing, the_next_move_leaves_less_to_do,
  work_left,
}

pub data Step { move: Move, taken: Message?, sent: List<Message>, after: World }

// `skipped` counts the script's moves that had nothing to act on, as when this shop never sent the
// request that another did. `dropped` is the same, less the losses and declines that came later.
pub type Run {
  start: World,
  pub readonly steps: List<Step>,
  pub readonly skipped: Int = 0,
  pub readonly dropped: Int = 0,
}
  // Each step is one move from the step before, so the rules for a move hold of all that's shown.
  claim every i, step in @steps {
    after(if i == 0 { @start } else { @steps[i - 1].after }, step.move)
      == some((step.after, Effect { taken: step.taken, sent: step.sent }))
  }

// The customer waited for the shop before this click. The messages in `held` were slower still.
pub data Wait { click: Int, held: List<Label> }

// What was built on the way to an end, which is a point where nothing is in flight or awaited.
pub data Stretch { script: List<Move>, waits: List<Wait> = [] }

// The losses and declines that happen if their messages turn up: the script's that had nothing to
// act on, and then the declines that the card is due.
data Owed { from_script: List<Move>, from_card: List<Move> }

pub fn Run.new(behavior: Behavior, total: Amount, script: [Move], declined: [Tag] = []) -> Run {
  claim result.at(0) == World(behavior, total)
  claim result.end().is_over()
  claim terminates

  Run.through(behavior, total, [Stretch { script }], declined)
}

// Plays one stretch after another. Each request in `declined` is owed a decline.
pub fn Run.through(
  behavior: Behavior,
  total: Amount,
  stretches: [Stretch],
  declined: [Tag],
) -> Run {
  claim result.at(0) == World(behavior, total)
  claim stretches.is_empty() or result.end().is_over()
  claim terminates

  var run = Run { start: World(behavior, total), steps: [] }
  var owed = Owed { from_script: [], from_card: declined.map(tag => Move.decline(tag)) }
  for stretch in stretches { run.play(stretch, edit owed) }
  run.dropped += owed.from_script.size
  run
}

// After the script, the exchange goes on to its end with nothing more going wrong than is owed. So
// every run has an outcome, however little of it has been written.
fn Run.play(edit self, stretch: Stretch, edit owed: Owed) {
  // What comes after an end can neither change the steps before it, nor overtake their messages.
  claim @steps.size >= old @steps.size and @steps[..old @steps.size] == old @steps
  claim @end().is_over()

  for move in stretch.script {
    if move is :pay | :pay_for(_)
        and stretch.waits.first_where(wait => wait.click == @end().shop.clicks + 1) is some(wait) {
      @deliver_all_but(wait.held, edit owed)
    }

    if @add(move) { continue }
    @skipped += 1
    if move.spoils() is none { @dropped += 1 } else { owed.from_script.push(move) }
  }

  while @end().next_by_itself() is some(usual) {
    decreases (owed.from_script.size + owed.from_card.size, work_left(@end()))

    proof the_next_move_leaves_less_to_do(@end())
    if not @add(owed.in_place_of(usual) else usual) {
      panic("the next move by itself can be played, or spoiled")
    }
  }
}

fn Run.deliver_all_but(edit self, held: [Label], edit owed: Owed) {
  claim every message in @end().in_flight { held.has(label_of(message)) }

  // Each new step takes a message that isn't held, so none is a timeout or a click.
  claim @steps.size >= old @steps.size and @steps[..old @steps.size] == old @steps
  claim every step in @steps[old @steps.size..] {
    step.taken is some(message) and not held.has(label_of(message))
  }

  while @end().in_flight.first_where(message => not held.has(label_of(message))) is some(oldest) {
    decreases (owed.from_script.size + owed.from_card.size, left_to_deliver(@end()))

    proof any_delivery_leaves_less_to_deliver(@end(), label_of(oldest))
    usual = Move.deliver(label_of(oldest))
    if not @add(owed.in_place_of(usual) else usual) {
      panic("a message in flight can be delivered, or spoiled")
    }
  }
}

// Takes out the first loss or decline that's owed to this delivery.
fn Owed.in_place_of(edit self, usual: Move) -> Move? {
  if @from_script.find_where(mishap => mishap.spoils() == usual) is some(at) {
    return @from_script.remove(at)
  }

  @from_card.remove(try @from_card.find_where(mishap => mishap.spoils() == usual))
}

fn Run.add(edit self, move: Move) -> Bool {
  var world = copy @end()
  effect = world.play(move) else return false
  @steps.push(Step { move, taken: effect.taken, sent: effect.sent, after: world })
  true
}

// The world after this many steps. Steps are numbered from 1, so that's also just after that step.
pub fn Run.at(self, position: Int) -> read World {
  if position == 0 { @start } else { @steps[position - 1].after }
}

pub fn Run.end(self) -> read World { @at(@steps.size) }

// What a replay takes from this run. Each stretch is made from its own steps alone.
pub fn Run.stretches(self) -> List<Stretch> {
  claim if @steps.size > 0 and @end().is_over() { not result.is_empty() }

  var found = List<Stretch>(), from = 0
  for to in 1..=@steps.size {
    invariant if to > 1 and @at(to - 1).is_over() { not found.is_empty() }

    if @at(to).next_by_itself() is not none { continue }
    found.push(Stretch { script: @built_between(from, to), waits: @waits_between(from, to) })
    from = to
  }

  found
}

// The moves from one position to another, up to the last that wouldn't have happened by itself.
pub fn Run.built_between(self, from: Int, to: Int) -> List<Move> {
  var last = to
  while last > from and @at(last - 1).next_by_itself() == @steps[last - 1].move { last -= 1 }
  @steps[from..last].map(step => step.move)
}

// Each click after the first that came while the shop wasn't waiting for any reply, other than one
// about a refund.
fn Run.waits_between(self, from: Int, to: Int) -> List<Wait> {
  var found = List<Wait>()
  for index in from..to {
    shop = @at(index).shop
    if @steps[index].move is not (:pay | :pay_for(_)) or shop.clicks == 0 { continue }
    if shop.requests.any(request => request.progress == :waiting) { continue }
    held = @steps[index + 1..to].filter_map(later => later.taken.map(label_of))
    found.push(Wait { click: shop.clicks + 1, held })
  }

  found
}

// A shop with "Do nothing" asks to refund only the charges that the merchant has chosen so far.
pub proof fn a_shop_that_does_nothing_asks_only_for_the_merchant(run: Run, position: Int) {
  require run.at(0).shop.behavior.on_extra == :nothing and run.at(0).shop.refunds.is_empty()
  require 0 <= position <= run.steps.size

  claim run.at(position).shop.behavior.on_extra == :nothing
  claim every refund in run.at(position).shop.refunds {
    any step in run.steps[..position] {
      step.move == :refund_by_hand(run.at(position).gateway.charges[refund.number].origin)
    }
  }

  if position == 0 { return }
  a_shop_that_does_nothing_asks_only_for_the_merchant(run, position - 1)
  only_the_merchant_starts_a_refund_for_a_shop_that_does_nothing(
    run.at(position - 1),
    run.steps[position - 1].move,
  )
}

// The script that keeps the steps up to `position`, and then goes on with `move`.
pub fn Run.branch(self, position: Int, move: Move) -> List<Move> {
  @steps[..position].map(step => step.move) + [move]
}
