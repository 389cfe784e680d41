import ./scenario { Scenario }
import ../fixtures/cases { with_refunds }
import ../fixtures/generated { by_hand_case, resumed_case, script_from }
import ../fixtures/scripts { r1, with_steps }

test "a replay with the same shop is the exchange as it happened, whatever the script skipped" (
  behavior: Behavior,
  other: Behavior,
  picks: [u8; 12],
) {
  misfit = Scenario { title: "", behavior, script: script_from(other, picks) }
  for case in [resumed_case(behavior, picks), by_hand_case(behavior, picks), misfit] {
    again = replay(case.played(), case.behavior)
    expect again.steps == case.played().steps and again.dropped == 0
  }
}

test "a customer who clicks while only a refund is awaited has waited" {
  run = with_steps(with_refunds(:lost_reply), [(14, :pay)]).played()
  expect run.at(13).shop.is_waiting_for(r1)
  expect stretches_of(run).flat_map(stretch => stretch.waits.map(wait => wait.click)) == [2]
}
