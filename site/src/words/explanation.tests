import ../rules/examples { Example }
import ../rules/scripts { run_from }

test "an explanation is written out with its points numbered" {
  run = Example.lost_reply.scenario().run_with(Behavior { keys: :per_click })
  expect explain(run).written("With a change") == """
    With a change: Charged once
    The shop uses one idempotency key for each click on Pay, retries after a timeout and believes whatever news came last.

    1. The customer clicks Pay. The shop sends request A1 for $49.00, with key_A.
    2. The gateway receives A1, opens charge ch_1 and asks the bank for $49.00.
    3. The bank takes $49.00 for ch_1.
    4. The reply to A1 is lost on its way to the shop. Nobody is told.
       First disagreement: The gateway has ch_1 as paid, but the shop has never heard of it.
    5. The shop gets no reply to A1 in time. That doesn’t show that it failed. The shop sends request A2 for $49.00, with key_A.
    6. The gateway receives A2 and recognizes key_A. It opens no new charge, and replies that ch_1 is paid.
    7. A notification tells the shop that ch_1 is paid. It marks the order paid.

    A2 had the same key as A1, so the gateway answered with ch_1 and opened no other charge. The bank took $49.00 for an order of $49.00. The shop has it as paid.
    """
}

test "no step that's left out sends a request, opens a charge, moves money or undoes a result" (
  behavior: Behavior,
  picks: [u8; 30],
) {
  run = run_from(behavior, picks)
  points = explain(run).points
  for step in 1..=run.steps.size {
    if points.any(point => point.step == step) { continue }
    before = run.at(step - 1)
    after = run.at(step)
    expect after.bank == before.bank and after.gateway.charges.size == before.gateway.charges.size
    expect after.shop.requests.size == before.shop.requests.size
    expect before.shop.charges.all(
      known => known.status == :pending or after.shop.charges.has(known)
    )
  }
}

test "two outcomes are compared by all that happens in them, listed or not" (
  behavior: Behavior,
  picks: [u8; 12],
  other_picks: [u8; 12],
) {
  (run, other) = (run_from(behavior, picks), run_from(behavior, other_picks))
  explanation = explain(run)
  told = List.filled_by(run.steps.size, index => tell(run, index + 1).sentence)
  for step in 1..=other.steps.size {
    sentence = tell(other, step).sentence
    expect explanation.says(sentence) == told.has(sentence)
  }
}

test describe {
  Behavior {}                                       => "The shop sends no idempotency key, retries after a timeout and believes whatever news came last."
  Behavior { keys: :per_request, on_timeout: :ask } => "The shop makes a new idempotency key for every request, asks the gateway after a timeout and believes whatever news came last."
  Behavior { keys: :per_order, on_timeout: :wait, on_news: :keep_result } => "The shop uses one idempotency key for the whole order, waits after a timeout and keeps a final result when older news arrives."
}
