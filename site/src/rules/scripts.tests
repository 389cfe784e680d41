// Builds scripts for other tests, by hand or from numbers that pick among the moves that the page
// offers.
import ./behavior { Behavior }
import ./choices
import ./messages { Tag, refund_tag }
import ./moves { Kind, Label, Move }
import ./run { Run }
import ./world { World }

pub const a1 = Tag { click: 1, attempt: 1 }
pub const a2 = Tag { click: 1, attempt: 2 }
pub const b1 = Tag { click: 2, attempt: 1 }
pub const r1 = refund_tag(1)
pub const r2 = refund_tag(2)

pub fn deliver(kind: Kind, tag: Tag) -> Move { :deliver(Label { kind, tag }) }

pub fn lose(kind: Kind, tag: Tag) -> Move { :lose(Label { kind, tag }) }

// A click, up to the point where the gateway has heard that it's paid and the shop hasn't.
pub fn taking(tag: Tag) -> List<Move> {
  [:pay, deliver(:request, tag), deliver(:debit, tag), deliver(:bank_answer, tag)]
}

// The same, for a click that's declined.
pub fn declining(tag: Tag) -> List<Move> {
  [:pay, deliver(:request, tag), :decline(tag), deliver(:bank_answer, tag)]
}

// The world just after these moves, all of which have to be played.
pub fn world_after(behavior: Behavior, script: [Move]) -> World {
  var world = World(behavior, 49.00)
  for move in script { expect world.play(move) is not none }
  world
}

pub fn offered(world: World) -> List<Move> {
  var moves = choices.distinct_messages(world).flat_map(message => choices.fates_of(world, message))
  moves += choices.actions(world)
  if choices.can_click(world) { moves.push(:pay_for(64.00)) }
  moves
}

// Generated numbers tend to be small, so each one is stirred by its place.
pub fn script_from(behavior: Behavior, picks: [u8], opening: [Move] = []) -> List<Move> {
  var world = world_after(behavior, opening), script: List<Move> = copy opening
  for at, pick in picks {
    moves = offered(world)
    if moves.is_empty() { break }
    move = moves[(Int(pick) + at * at) % moves.size]
    expect world.play(move) is not none
    script.push(move)
  }

  script
}

pub fn run_from(behavior: Behavior, picks: [u8]) -> Run {
  Run(behavior, 49.00, script_from(behavior, picks))
}
