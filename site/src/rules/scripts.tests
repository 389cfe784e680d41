// Builds scripts for other tests, by hand or from numbers that pick among the moves that the page
// offers.
import ./behavior { Behavior, Keys }
import ./choices
import ./messages { Tag, refund_tag }
import ./moves { Kind, Label, Move }
import ./run { Run }
import ./scenario { Scenario }
import ./world { World }

pub const a1 = Tag { click: 1, attempt: 1 }
pub const a2 = Tag { click: 1, attempt: 2 }
pub const b1 = Tag { click: 2, attempt: 1 }
pub const r1 = refund_tag(1)
pub const r2 = refund_tag(2)

pub fn deliver(kind: Kind, tag: Tag) -> Move { :deliver(Label { kind, tag }) }

pub fn lose(kind: Kind, tag: Tag) -> Move { :lose(Label { kind, tag }) }

// A click, up to the point where the gateway has heard that it's paid and the shop hasn't.
pub fn taking(tag: Tag) -> List<Move> {
  [:pay, deliver(:request, tag), deliver(:debit, tag), deliver(:bank_answer, tag)]
}

// The same, for a click that's declined.
pub fn declining(tag: Tag) -> List<Move> {
  [:pay, deliver(:request, tag), :decline(tag), deliver(:bank_answer, tag)]
}

// The world just after these moves, all of which have to be played.
pub fn world_after(behavior: Behavior, script: [Move]) -> World {
  var world = World(behavior, 49.00)
  for move in script { expect world.play(move) is not none }
  world
}

// Builds on a case as the page does, with each move as the step that has its number.
pub fn with_steps(take case: Scenario, moves: [(Int, Move)]) -> Scenario {
  for (number, move) in moves { case.script = case.played().branch(number - 1, move) }

  expect plays_as_written(case.played(), case.script)
  case
}

// None of the script's moves was skipped.
pub fn plays_as_written(run: Run, script: [Move]) -> Bool {
  script.size <= run.steps.size and run.steps[..script.size].map(step => step.move) == script
}

pub fn offered(world: World) -> List<Move> {
  var moves = choices.distinct_messages(world).flat_map(message => choices.fates_of(world, message))
  moves += choices.actions(world)
  if choices.can_click(world) { moves.push(:pay_for(64.00)) }
  moves
}

// Generated numbers tend to be small, so each one is stirred by its place.
pub fn script_from(
  behavior: Behavior,
  picks: [u8],
  opening: [Move] = [],
  has_merchant: Bool = true,
) -> List<Move> {
  var world = world_after(behavior, opening), script: List<Move> = copy opening
  for at, pick in picks {
    moves = offered(world).filter(move => has_merchant or move is not :refund_by_hand(_))
    if moves.is_empty() { break }
    move = moves[(Int(pick) + at * at) % moves.size]
    expect world.play(move) is not none
    script.push(move)
  }

  script
}

// Few generated exchanges are built on once they're over. This one is, twice.
pub fn resumed_case(behavior: Behavior, picks: [u8; 12]) -> Scenario {
  var opening: List<Move> = [:pay, :shop_timeout(a1)]
  if picks[0] % 2 == 1 { opening.push(:pay) }
  var script = script_from(behavior, picks[1..6], opening: opening)
  for later in picks[6..].chunks(3) {
    to_the_end = Run(behavior, 49.00, script).steps.map(step => step.move)
    script = script_from(behavior, later, opening: to_the_end)
  }

  Scenario { title: "", behavior, script }
}

// Nothing is in flight or awaited.
pub fn is_an_end(world: World) -> Bool {
  world.in_flight.is_empty()
    and world.shop.requests.all(request => request.progress != :waiting)
    and world.shop.refunds.all(refund => refund.progress != :waiting)
    and world.gateway.charges.all(charge => charge.status is not (:pending | :refunding))
}

// Few generated exchanges get as far as a refund. These have just sent R1, and a third request to
// charge and all the notifications are still on their way.
pub fn refund_script(behavior: Behavior, picks: [u8]) -> List<Move> {
  script_from(behavior, picks, opening: two_payments(picks), has_merchant: false)
}

fn two_payments(picks: [u8]) -> List<Move> {
  third = Move.pay_for(if picks.size > 0 and picks[0] % 2 == 1 { 64.00 } else { 49.00 })
  taking(a1) + taking(b1) + [third, deliver(:reply, a1), deliver(:reply, b1)]
}

// The same for a shop that does nothing by itself, where it's the merchant who has sent R1.
pub fn by_hand_case(behavior: Behavior, picks: [u8]) -> Scenario {
  idle = Behavior { ..refunding(behavior), on_extra: :nothing }
  chosen = if picks.size > 1 and picks[1] % 2 == 1 { a1 } else { b1 }
  opening = two_payments(picks) + [Move.refund_by_hand(chosen)]
  Scenario { title: "", behavior: idle, script: script_from(idle, picks, opening: opening) }
}

pub fn by_hand_run(behavior: Behavior, picks: [u8]) -> Run {
  case = by_hand_case(behavior, picks)
  case.played()
}

// The nearest shop that can be paid twice, and refunds.
pub fn refunding(behavior: Behavior) -> Behavior {
  keys = if behavior.keys == :per_order { Keys.per_click } else { behavior.keys }
  Behavior { ..behavior, keys, on_extra: :refund }
}

pub fn refund_run(behavior: Behavior, picks: [u8]) -> Run {
  Run(refunding(behavior), 49.00, refund_script(refunding(behavior), picks))
}

pub fn run_from(behavior: Behavior, picks: [u8]) -> Run {
  Run(behavior, 49.00, script_from(behavior, picks))
}
