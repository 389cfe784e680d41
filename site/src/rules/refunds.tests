// How a refund goes through all three parties, whether the shop or the merchant asks for it.
import ./behavior { Behavior }
import ./examples { Example }
import ./replay { replay }
import ./world { after }
import ../fixtures/cases {
  cart_by_hand, late_by_hand, lost_answer, lost_by_hand, lost_new_total, lost_request,
  overtaken_notice, retry_by_hand, slow_retry, two_by_hand, unheard_payment, with_refunds,
}
import ../fixtures/generated { refund_run }
import ../fixtures/runs { asked }
import ../fixtures/scripts { a1, a2, b1, c1, deliver, r1, r2 }

test "a refund goes from the shop to the gateway to the bank, and back" {
  run = with_refunds(:lost_reply).played()
  expect asked(run) == [(13, 1)] and run.steps.size == 19
  expect run.steps[13..17].map(step => step.after.gateway.charges[1].status)
    == [:paid, :refunding, :refunding, :refunded]
  expect run.at(15).bank.given_back() == 0.0 and run.at(16).bank.given_back() == 49.00
  expect not run.at(17).shop.has_as_refunded(1) and run.at(18).shop.has_as_refunded(1)
  expect after(run.at(15), :decline(r1)) is none and after(run.at(15), :decline(a2)) is none
}

test "the shop chooses among the payments that it has heard of, by the order's total" {
  expect asked(with_refunds(:changed_cart).played()) is [(_, 0)]
  expect asked(lost_new_total().played()) == [(15, 1)]
  expect asked(unheard_payment().played()).is_empty()
}

test "when the bank's answer is lost, both ask again and the money moves once" {
  run = lost_answer().played()
  expect asked(run) == [(13, 1), (18, 1)]
    and run.at(19).gateway.repeats.map(repeat => repeat.tag) == [r2]
  expect run.steps[20..22].map(step => step.move) == [:gateway_timeout(r1), deliver(:credit, r1)]
  expect run.end().bank == run.at(16).bank and run.steps.size == 25
}

test "old news that a refunded charge is paid starts no other refund" {
  run = overtaken_notice().played()
  expect run.steps[18..].map(step => step.move) == [deliver(:final_notice, a2)]
  expect run.end().shop.copy_of(1)?.status == some(:paid) and asked(run) == [(13, 1)]
}

test "a retry that comes after its charge's refund opens no charge" {
  run = slow_retry().played()
  expect run.end().gateway.charges.map(charge => charge.status) == [:paid, :refunded]
  expect run.steps[20].sent.map(message => message.body) == [:reply(run.end().gateway.charges[1])]
}

test "the gateway's timeout on a charge isn't taken for one on its refund" {
  world = copy with_refunds(:lost_reply).played().at(15)
  expect after(world, :gateway_timeout(a2)) is none
    and after(world, :gateway_timeout(r1)) is not none
}

test "the bank gives back no more than was asked for, and nobody has heard so sooner" (
  behavior: Behavior,
  picks: [u8; 30],
) {
  run = refund_run(behavior, picks)
  requests = asked(run)
  for index, step in run.steps {
    bank = step.after.bank
    expect bank.given_back() == 0.0 or bank.given_back() < bank.taken()
    for number in bank.refunded {
      expect requests.any(((at, charge)) => at <= index and charge == number)
    }

    for charge in step.after.shop.charges + step.after.gateway.charges {
      expect charge.status != :refunded or bank.refunded.has(charge.number)
    }
  }

  for (_, number) in requests { expect requests.count(request => request.1 == number) <= 4 }
}

// Refunds by hand

test "the merchant's step sends a request, and the money moves only when the bank hears" {
  run = retry_by_hand().played()
  (before, then) = (run.at(14), run.at(15))
  expect asked(run) == [(15, 1)] and then.shop.is_waiting_for(r1)
  expect then.shop.charges == before.shop.charges
  expect then.gateway == before.gateway and then.bank == before.bank
  expect run.at(16).bank.given_back() == 0.0 and run.at(17).bank.given_back() == 49.00
}

test "the merchant can choose either payment, and each refund gets the next request" {
  expect asked(cart_by_hand(a1).played()) == [(16, 0)]
  expect asked(cart_by_hand(b1).played()) == [(16, 1)]
  requests = copy two_by_hand().played().end().shop.requests
  expect requests[3..].map(request => (request.tag, request.purpose))
    == [(r1, :refund(2)), (r2, :refund(1))]
}

test "a shop asks again when the merchant's refund times out, unless it waits for news" {
  case = lost_by_hand()
  expect asked(case.played()) == [(15, 0), (17, 0)]
  expect asked(replay(case.played(), Behavior { ..case.behavior, on_timeout: :wait })) == [(15, 0)]
}

test "the merchant can't refund a charge that the shop has as pending, or has asked to refund" {
  run = late_by_hand().played()
  expect after(run.at(each(15, 16)), :refund_by_hand(b1)) is none and asked(run) == [(18, 1)]

  // There are two other payments here, so it isn't for lack of one to keep.
  expect after(two_by_hand().played().at(22), :refund_by_hand(c1)) is none
}

test "the merchant can't refund the last payment that the shop knows of" {
  paid_once = Example.clean.scenario().played()
  expect after(paid_once.end(), :refund_by_hand(a1)) is none
  expect after(retry_by_hand().played().at(each(15..=20)), :refund_by_hand(a1)) is none

  // The bank holds two payments in these, but the shop can't know that.
  expect after(late_by_hand().played().at(15), :refund_by_hand(a1)) is none
  expect after(lost_request().played().end(), :refund_by_hand(a1)) is none
}
