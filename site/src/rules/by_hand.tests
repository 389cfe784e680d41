// The merchant's refunds, and their replays.
import ./behavior { Behavior }
import ./examples { Example }
import ./moves { Move }
import ./replay { replay }
import ./run { Run }
import ./scenario { Scenario }
import ./world { after }
import ../fixtures/cases {
  cart_by_hand, late_by_hand, lost_by_hand, lost_request, retry_by_hand, two_by_hand,
}
import ../fixtures/generated { by_hand_case }
import ../fixtures/runs { asked }
import ../fixtures/scripts { a1, b1, c1, r1, r2, with_steps }

fn has_a_merchant(run: Run) -> Bool { run.steps.any(step => step.move is :refund_by_hand(_)) }

test "the merchant's step sends a request, and the money moves only when the bank hears" {
  run = retry_by_hand().played()
  (before, then) = (run.at(14), run.at(15))
  expect asked(run) == [(15, 1)] and then.shop.is_waiting_for(r1)
  expect then.shop.charges == before.shop.charges
  expect then.gateway == before.gateway and then.bank == before.bank
  expect run.at(16).bank.given_back() == 0.0 and run.at(17).bank.given_back() == 49.00
}

test "the merchant can choose either payment, and each refund gets the next request" {
  expect asked(cart_by_hand(a1).played()) == [(16, 0)]
  expect asked(cart_by_hand(b1).played()) == [(16, 1)]
  expect two_by_hand().played().end().shop.refunds.map(refund => (refund.tag, refund.number))
    == [(r1, 2), (r2, 1)]
}

test "a shop that does nothing by itself still asks again after a timeout, unless it waits" {
  case = lost_by_hand()
  expect asked(case.played()) == [(15, 0), (17, 0)]
  expect asked(replay(case.played(), Behavior { ..case.behavior, on_timeout: :wait })) == [(15, 0)]
}

test "the merchant can't refund a charge that the shop has as pending, or has asked to refund" {
  run = late_by_hand().played()
  expect after(run.at(each(15, 16)), :refund_by_hand(b1)) is none and asked(run) == [(18, 1)]

  // There are two other payments here, so it isn't for lack of one to keep.
  expect after(two_by_hand().played().at(22), :refund_by_hand(c1)) is none
}

test "nor the last payment that the shop knows of" {
  paid_once = Example.clean.scenario().played()
  expect after(paid_once.end(), :refund_by_hand(a1)) is none
  expect after(retry_by_hand().played().at(each(15..=20)), :refund_by_hand(a1)) is none

  // The bank holds two payments in these, but the shop can't know that.
  expect after(late_by_hand().played().at(15), :refund_by_hand(a1)) is none
  expect after(lost_request().played().end(), :refund_by_hand(a1)) is none
}

test "a replay takes the step, unless there's no such charge or the shop has already asked" {
  case = retry_by_hand()
  expect asked(replay(case.played(), Behavior { keys: :per_request })) == [(15, 1)]
  expect asked(replay(case.played(), Behavior { keys: :per_click })).is_empty()
  by_itself = replay(case.played(), Behavior { on_extra: :refund })
  expect asked(by_itself) == [(13, 1)] and not has_a_merchant(by_itself)
}

test "a replay skips the step if the shop has asked to refund the other payment" {
  case = cart_by_hand(b1)
  run = replay(case.played(), Behavior { ..case.behavior, on_extra: :refund })
  expect not has_a_merchant(run) and run.end().bank.refunded == [0]
}

test "a replay knows the charge by its request, though its number changes" {
  script: List<Move> = [:pay, :shop_timeout(a1), :pay]
  case = with_steps(Scenario { title: "", script }, [(22, :refund_by_hand(b1))])
  expect case.played().end().bank.refunded == [2]
  end = copy replay(case.played(), Behavior { keys: :per_click, on_news: :keep_result }).end()
  expect end.bank.refunded == [1] and end.gateway.charges[1].origin == b1
  expect replay(case.played(), Behavior { keys: :per_click }).end().bank.refunded == [1]

  // Before the end, the step holds up the reply to A2. That turns ch_1 back to pending, so the shop
  // knows of no payment to keep.
  sooner = with_steps(Scenario { title: "", script }, [(21, :refund_by_hand(b1))])
  forgetful = replay(sooner.played(), Behavior { keys: :per_click })
  expect forgetful.end().shop.copy_of(0)?.status == some(:pending) and not has_a_merchant(forgetful)
}

test "a skipped step isn't made up for when the shop hears of the payment later" {
  script: List<Move> = [:pay, :pay, :refund_by_hand(b1)]
  run = Run(Behavior {}, 49.00, script)
  expect run.dropped == 1 and asked(run).is_empty()
  expect after(run.end(), :refund_by_hand(b1)) is not none
}

test "a corrected shop keeps the step if it can take it, and otherwise drops it" {
  var case = retry_by_hand()
  expect case.correct(case.total, Behavior { keys: :per_request }) and has_a_merchant(case.played())
  expect case.correct(case.total, Behavior { keys: :per_click })
  expect not has_a_merchant(replay(case.played(), Behavior {}))
}

test "in any replay, a payment is kept, and a shop that does nothing asks only as it was told" (
  behavior: Behavior,
  changed: Behavior,
  picks: [u8; 30],
) {
  case = by_hand_case(behavior, picks)
  for run in [case.played(), replay(case.played(), changed)] {
    end = run.end()
    expect end.bank.refunded.is_empty() or not end.bank.held().is_empty()
    if end.shop.behavior.on_extra == :refund {
      expect not has_a_merchant(run)
      continue
    }

    for (step, number) in asked(run) {
      chosen = Move.refund_by_hand(end.gateway.charges[number].origin)
      expect run.steps[..step].count(earlier => earlier.move == chosen) == 1
    }
  }
}
