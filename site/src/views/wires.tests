import ../fixtures/generated { runs_of_each_kind }
import ../rules/behavior { Behavior }
import ../rules/examples { Example }
import ../rules/replay { replay }

test "messages that wait side by side get tracks of their own" {
  wires = wires_of(replay(Example.lost_reply.scenario().played(), Behavior {}))
  to_shop = wires.filter(wire => wire.kind().to == :shop)
  expect to_shop[..4].map(wire => (wire.sent_at, wire.ends_at, wire.is_lost, wire.track))
    == [(2, 8, false, 0), (4, 5, true, 1), (4, 9, false, 2), (7, 10, false, 1)]
}

test "the wires that pass a step are the messages in flight" (behavior: Behavior, picks: [u8; 30]) {
  for run in runs_of_each_kind(behavior, picks) {
    wires = wires_of(run)
    for position in 0..=run.steps.size {
      passing = wires.filter(wire => wire.sent_at <= position < wire.ends_at)
      expect passing.map(wire => wire.message) == run.at(position).in_flight
    }
  }
}
