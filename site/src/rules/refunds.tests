import ./behavior { Behavior, OnTimeout }
import ./messages { Message }
import ./replay { replay }
import ./scenario { Scenario }
import ./world { after }
import ../fixtures/cases {
  lost_answer, lost_new_total, lost_request, overtaken_notice, slow_retry, unheard_payment,
  with_refunds,
}
import ../fixtures/generated { refund_run, refund_script, refunding }
import ../fixtures/runs { asked }
import ../fixtures/scripts { a2, deliver, lose, r1, r2 }

test "a refund goes from the shop to the gateway to the bank, and back" {
  run = with_refunds(:lost_reply).played()
  expect asked(run) == [(13, 1)] and run.steps.size == 19
  expect run.steps[13..17].map(step => step.after.gateway.charges[1].status)
    == [:paid, :refunding, :refunding, :refunded]
  expect run.at(15).bank.given_back() == 0.0 and run.at(16).bank.given_back() == 49.00
  expect not run.at(17).shop.has_as_refunded(1) and run.at(18).shop.has_as_refunded(1)
  expect after(run.at(15), :decline(r1)) is none and after(run.at(15), :decline(a2)) is none
}

test "the shop chooses among the payments that it has heard of, by the order's total" {
  expect asked(with_refunds(:changed_cart).played()) is [(_, 0)]
  expect asked(lost_new_total().played()) == [(15, 1)]
  expect asked(unheard_payment().played()).is_empty()
}

test "a lost refund request is lost again for a shop that then sends another" {
  case = lost_request()
  expect case.played().steps[15..].map(step => step.move) == [:shop_timeout(r1)]
  run = replay(case.played(), Behavior { ..case.behavior, on_timeout: each(OnTimeout.retry, :ask) })
  expect run.steps[14..17].map(step => step.move)
    == [lose(:request, r1), :shop_timeout(r1), deliver(:request, r2)]
  expect run.steps.size == 21
}

test "when the bank's answer is lost, both ask again and the money moves once" {
  run = lost_answer().played()
  expect asked(run) == [(13, 1), (18, 1)]
    and run.at(19).gateway.repeats.map(repeat => repeat.tag) == [r2]
  expect run.steps[20..22].map(step => step.move) == [:gateway_timeout(r1), deliver(:credit, r1)]
  expect run.end().bank == run.at(16).bank and run.steps.size == 25
}

test "old news that a refunded charge is paid starts no other refund" {
  run = overtaken_notice().played()
  expect run.steps[18..].map(step => step.move) == [deliver(:final_notice, a2)]
  expect run.end().shop.copy_of(1)?.status == some(:paid) and asked(run) == [(13, 1)]
}

test "a retry that comes after its charge's refund opens no charge" {
  run = slow_retry().played()
  expect run.end().gateway.charges.map(charge => charge.status) == [:paid, :refunded]
  expect run.steps[20].sent.map(message => message.body) == [:reply(run.end().gateway.charges[1])]
}

test "the gateway's timeout on a charge isn't taken for one on its refund" {
  world = copy with_refunds(:lost_reply).played().at(15)
  expect after(world, :gateway_timeout(a2)) is none
    and after(world, :gateway_timeout(r1)) is not none
}

fn is_about_a_refund(message: Message) -> Bool {
  match message.body {
    :refund_request(_) | :credit(_, _) | :credit_answer(_) => true
    :notification(charge) => charge.status is :refunding | :refunded
    else => false
  }
}

test "no mishap of a shop that never refunded befalls a refund" (
  behavior: Behavior,
  picks: [u8; 16],
) {
  original = Behavior { ..refunding(behavior), on_extra: :nothing }
  case = Scenario { title: "", behavior: original, script: refund_script(original, picks) }
  expect asked(case.played()).is_empty()
  run = replay(case.played(), refunding(behavior))
  for step in run.steps {
    if step.taken is some(message) and is_about_a_refund(message) {
      expect step.move is :deliver(_)
    }
  }

  expect run.end().bank.refunded.size == asked(run).size and asked(run).size > 0
}

test "the bank gives back no more than was asked for, and nobody has heard so sooner" (
  behavior: Behavior,
  picks: [u8; 30],
) {
  run = refund_run(behavior, picks)
  requests = asked(run)
  for index, step in run.steps {
    bank = step.after.bank
    expect bank.given_back() == 0.0 or bank.given_back() < bank.taken()
    for number in bank.refunded {
      expect requests.any(((at, charge)) => at <= index and charge == number)
    }

    for charge in step.after.shop.charges + step.after.gateway.charges {
      expect charge.status != :refunded or bank.refunded.has(charge.number)
    }
  }

  for (_, number) in requests { expect requests.count(request => request.1 == number) <= 4 }
}
