import ./names { charge_name, tag_name }
import ../fixtures/generated { run_from, runs_of_each_kind, script_from }
import ../rules/examples { Example }
import ../rules/messages { click_tag }
import ../rules/moves { Label }
import ../rules/replay { replay }
import ../rules/run { Stretch }

test "an explanation is written out with its points numbered" {
  run = replay(Example.lost_reply.scenario().played(), Behavior { keys: :per_click })
  expect explain(run).written("With a change") == """
    With a change: Charged once
    The shop uses one idempotency key for each click on Pay, retries after a timeout and believes whatever news came last.

    1. The customer clicks Pay. The shop sends request A1 for $49.00, with key_A.
    2. The gateway receives A1, opens charge ch_1 and asks the bank for $49.00.
    3. The bank takes $49.00 for ch_1.
    4. The reply to A1 is lost on its way to the shop. Nobody is told.
       First disagreement: The gateway has ch_1 as paid, but the shop has never heard of it.
    5. The shop gets no reply to A1 in time. That doesn’t show that it failed. The shop sends request A2 for $49.00, with key_A.
    6. The gateway receives A2 and recognizes key_A. It opens no new charge, and replies that ch_1 is paid.
    7. A notification tells the shop that ch_1 is paid. It marks the order paid.

    A2 had the same key as A1, so the gateway answered with ch_1 and opened no other charge. The bank took $49.00 for an order of $49.00. The shop has it as paid.
    """
}

fn expect_only_routine_left_out(run: Run) {
  points = explain(run).points
  for step in 1..=run.steps.size {
    if points.any(point => point.step == step) { continue }
    before = run.at(step - 1)
    after = run.at(step)
    expect after.bank == before.bank and after.gateway.charges.size == before.gateway.charges.size
    expect after.shop.requests.size == before.shop.requests.size
    expect before.shop.charges.all(
      known => known.status == :pending or after.shop.charges.has(known)
    )
  }
}

test "no step that's left out sends a request, opens a charge, moves money or undoes a result" (
  behavior: Behavior,
  picks: [u8; 30],
) {
  for run in runs_of_each_kind(behavior, picks) { expect_only_routine_left_out(run) }
}

test "two outcomes are compared by all that happens in them, listed or not" (
  behavior: Behavior,
  picks: [u8; 12],
  other_picks: [u8; 12],
) {
  (run, other) = (run_from(behavior, picks), run_from(behavior, other_picks))
  explanation = explain(run)
  told = List.filled_by(run.steps.size, index => tell(run, index + 1).sentence)
  for step in 1..=other.steps.size {
    sentence = tell(other, step).sentence
    expect explanation.says(sentence) == told.has(sentence)
  }
}

test describe {
  Behavior {}                                       => "The shop sends no idempotency key, retries after a timeout and believes whatever news came last."
  Behavior { keys: :per_request, on_timeout: :ask } => "The shop makes a new idempotency key for every request, asks the gateway after a timeout and believes whatever news came last."
  Behavior { keys: :per_order, on_timeout: :wait, on_news: :keep_result } => "The shop uses one idempotency key for the whole order, waits after a timeout and keeps a final result when older news arrives."
  Behavior { on_extra: :refund }                    => "The shop sends no idempotency key, retries after a timeout and believes whatever news came last. It refunds an extra payment when it hears of one."
}

// Every card is declined, so that news of a payment never settles what the shop is in doubt about.
fn unlucky_run(behavior: Behavior, picks: [u8]) -> Run {
  script = script_from(
    behavior,
    picks,
    is_allowed: move => move is not :deliver(Label { kind: :debit, .. }),
  )
  every_try = List.filled_by(24, index => click_tag(index / 4 + 1, index % 4 + 1))
  Run.through(behavior, 49.00, [Stretch { script }], every_try)
}

// The requests to charge that the shop has sent by this step, and that nothing has told it about.
fn unanswered(run: Run, number: Int) -> List<Text> {
  steps = run.steps[..number]
  heard = steps.filter(step => step.move.actor() == some(:shop)).filter_map(step => step.taken)
  steps.flat_map(step => step.sent).filter_map(request => {
    :charge_request(key, _) = request.body else return none
    is_answered = heard.any(message => match message.body {
      :reply(charge) | :notification(charge) =>
        charge.origin == request.tag or (key is not none and charge.idempotency_key == key)
      else => message.tag == request.tag
    })

    if is_answered { none } else { some(tag_name(request.tag)) }
  })
}

// The items of the list that a sentence has between these words.
fn named(sentence: Str, before: Str, after: Str) -> List<Text> {
  rest = sentence.cut_text(before).1 else return []
  rest.cut_text(after).0.replace(" and ", ", ").split_text(", ").list().map(name => Text(name))
}

test "the shop is said to know its declines and to doubt its unanswered requests, and no others" (
  behavior: Behavior,
  picks: [u8; 24],
) {
  run = unlucky_run(behavior, picks)
  for number in 1..=run.steps.size {
    sentence = tell(run, number).sentence
    (was, now) = (run.at(number - 1).shop.belief(), run.at(number).shop.belief())
    is_left_open = sentence.contains("tells the shop") and now != was and now is :unknown | :waiting
    expect named(sentence, "still doesn’t know how ", " ended.")
      == if is_left_open { unanswered(run, number) } else { [] }
    expect not is_left_open or not sentence.contains("marks the order")
  }

  shop = run.end().shop
  ending = explain(run).outcome.belief
  expect (ending == "The shop never finds out what happened.") == shop.charges.is_empty()
  if shop.charges.is_empty() or shop.belief() != :unknown { return }
  declined = List
    .filled_by(24, number => number)
    .filter(number => shop.copy_of(number)?.status == some(:declined))
  verb = if declined.size == 1 { " was declined" } else { " were declined" }
  expect named(ending, "The shop knows that ", verb) == declined.map(number => charge_name(number))
  expect named(ending, ", but never finds out how ", " ended.") == unanswered(run, run.steps.size)
}
