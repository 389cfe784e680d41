import ./scripts { a1, a2, deliver, lose }

// The first request is lost, and the shop's second try gets through.
fn second_try() -> List<Move> {
  [:pay, lose(:request, a1), :shop_timeout(a1), deliver(:request, a2)]
}

// There are two ways to give a case another shop: as a change, and by correcting its details.
fn replays(case: Scenario, behavior: Behavior) -> List<Run> {
  var corrected = copy case
  corrected.set_behavior(behavior)
  [case.run_with(behavior), corrected.run_with(behavior)]
}

test "a card that was declined is declined for a shop that asks first too" {
  case = Scenario { title: "", script: second_try() + [Move.decline(a2)] }
  expect case.run_with(case.behavior).end().bank.ledger.map(entry => entry.is_paid) == [false]
  for run in replays(case, Behavior { on_timeout: :ask }) {
    expect run.end().bank.ledger.map(entry => entry.is_paid) == [false]
  }
}
