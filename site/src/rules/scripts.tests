// Builds scripts for other tests, from numbers that pick among the moves that the page offers.
import ./behavior { Behavior }
import ./choices
import ./moves { Move }
import ./run { Run }
import ./world { World }

pub fn offered(world: World) -> List<Move> {
  var moves = choices.distinct_messages(world).flat_map(message => choices.fates_of(world, message))
  moves += choices.actions(world)
  if choices.can_click(world) { moves.push(:pay_for(64.00)) }
  moves
}

// Generated numbers tend to be small, so each one is stirred by its place.
pub fn script_from(behavior: Behavior, picks: [u8]) -> List<Move> {
  var world = World(behavior, 49.00), script = List<Move>()
  for at, pick in picks {
    moves = offered(world)
    if moves.is_empty() { break }
    move = moves[(Int(pick) + at * at) % moves.size]
    expect world.play(move) is not none
    script.push(move)
  }

  script
}

pub fn run_from(behavior: Behavior, picks: [u8]) -> Run {
  Run(behavior, 49.00, script_from(behavior, picks))
}
