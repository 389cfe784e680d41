import ../fixtures/cases {
  cart_by_hand, late_by_hand, lost_answer, lost_by_hand, lost_new_total, lost_request,
  one_of_two_lost, overtaken_notice, retry_by_hand, slow_retry, third_by_hand, third_click,
  two_by_hand, unheard_payment, with_refunds,
}
import ../fixtures/generated { script_from }
import ../fixtures/runs { ending, refunds_asked_by }
import ../fixtures/scripts {
  a1, a2, a3, b1, c1, d1, declining, deliver, lose, r1, r2, taking, with_steps,
}
import ../rules/behavior { Behavior, OnTimeout }
import ../rules/examples { Example }
import ../rules/moves { Move }
import ../rules/replay { replay }
import ../rules/run { Run }

fn told(run: Run) -> List<Text> {
  outcome = outcome_of(run.end())
  [outcome.verdict.text, outcome.money, outcome.belief, outcome.reason]
}

fn after(behavior: Behavior, script: [Move]) -> List<Text> { told(Run(behavior, 49.00, script)) }

test "two charges are put down to the keys that let them through" {
  expect told(replay(Example.changed_cart.scenario().played(), Behavior { keys: :per_click })) == [
    "Charged twice",
    "The bank took $113.00 for an order of $64.00.",
    "The shop has it as paid.",
    "A1 and B1 came from separate clicks on Pay, and their keys were key_A and key_B. So the gateway took them for two payments.",
  ]
  expect after(Behavior {}, [:pay, :pay, :pay])[0] == "Charged 3 times"
}

test "a refusal leaves one charge, but that isn't called a success" {
  expect told(replay(Example.changed_cart.scenario().played(), Behavior { keys: :per_order })) == [
    "Charged once, wrong total",
    "The bank took $49.00 for an order of $64.00.",
    "The shop has it as paid.",
    "B1 had the same key as A1 but another amount, so the gateway refused it.",
  ]
}

test "a lost request leaves a shop that waits unsure, and one that retries paid" {
  script: List<Move> = [:pay, lose(:request, a1)]
  expect after(Behavior { on_timeout: :wait }, script) == [
    "Not charged, shop unsure",
    "The bank took nothing for an order of $49.00.",
    "The shop never finds out what happened.",
    "No request to charge ever reached the gateway.",
  ]
  expect after(Behavior {}, script)[3]
    == "The shop sent 2 requests to charge, and only A2 reached the gateway."
}

test "a shop can miss a payment, or the second of two" {
  paid: List<Move> = [
    deliver(:request, a1),
    deliver(:debit, a1),
    deliver(:bank_answer, a1),
    lose(:reply, a1),
    lose(:final_notice, a1),
  ]
  unheard = after(Behavior { on_timeout: :wait }, [Move.pay] + paid)
  expect unheard[0] == "Charged once, shop unsure"
    and unheard[2] == "The shop still has it as pending."
  expect after(Behavior {}, [Move.pay] + paid)[2]
    == "The shop has it as paid, but knows of only 1 of the payments."
}

test "a declined charge isn't counted as money taken" {
  opening: List<Move> = [:pay, deliver(:request, a1)]
  expect after(Behavior {}, opening + [Move.decline(a1)])[0] == "Not charged"
  retried = after(Behavior {}, opening + [Move.shop_timeout(a1), :decline(a1)])
  expect retried[0] == "Charged once"
  expect retried[3] == "The gateway opened 2 charges, and the bank declined 1."
}

test "a key gets no credit when it was the bank that stopped a second payment" {
  script: List<Move> = [:pay, deliver(:request, a1), :shop_timeout(a1), :pay, :decline(a1)]
  expect after(Behavior { keys: :per_click }, script)[3]
    == "The gateway opened 2 charges, and the bank declined 1."
}

test "a decline is the verdict only if the shop has heard of it" {
  expect after(Behavior {}, declining(a1)) == [
    "Not charged",
    "The bank took nothing for an order of $49.00.",
    "The shop knows that the payment was declined.",
    "The shop sent only one request to charge.",
  ]
  unheard = declining(a1) + [lose(:reply, a1), lose(:final_notice, a1)]
  expect after(Behavior { on_timeout: :wait }, unheard)[0] == "Not charged, shop unsure"
  expect after(Behavior {}, declining(a1) + declining(b1))[3]
    == "The gateway opened 2 charges, and the bank declined 2."
}

test "a declined charge is neither blamed for two payments nor counted as one of them" {
  script = declining(a1) + taking(b1) + taking(c1) + [lose(:reply, c1), lose(:final_notice, c1)]
  expect after(Behavior { on_timeout: :wait }, script) == [
    "Charged twice",
    "The bank took $98.00 for an order of $49.00.",
    "The shop has it as paid, but knows of only 1 of the payments.",
    "B1 and C1 came from separate clicks on Pay, and neither had a key. So the gateway took them for two payments.",
  ]
}

test "a wrong total is put down to the refusal, and not to an earlier repeat" {
  expect after(Behavior { keys: :per_order }, [:pay, :shop_timeout(a1), :pay_for(64.00)])[3]
    == "B1 had the same key as A1 but another amount, so the gateway refused it."
}

test "a lookup isn't counted as a request to charge" {
  expect after(Behavior { on_timeout: :ask }, taking(a1) + [Move.shop_timeout(a1)])[3]
    == "The shop sent only one request to charge."
}

test "a shop that heard of a decline is said to know it, and to doubt the rest" {
  lost: List<Move> = [
    :pay,
    lose(:request, a1),
    :shop_timeout(a1),
    lose(:request, a2),
    :shop_timeout(a2),
  ]
  expect after(Behavior {}, lost + declining(a3)[1..]) == [
    "Not charged, shop unsure",
    "The bank took nothing for an order of $49.00.",
    "The shop knows that ch_1 was declined, but never finds out how A1 and A2 ended.",
    "The shop sent 3 requests to charge, and only A3 reached the gateway.",
  ]
  expect after(
    Behavior { on_timeout: :ask },
    lost[..3] + [deliver(:request, a2), deliver(:reply, a2)] + declining(a3)[1..],
  )[2] == "The shop knows that ch_1 was declined, but never finds out how A1 ended."
}

test "declines are named by number, and only those that the shop has heard of" {
  unheard = [lose(:early_notice, c1), lose(:reply, c1), lose(:final_notice, c1)]
  script = declining(a1) + declining(b1) + [deliver(:early_notice, b1)] + declining(c1) + unheard
  expect after(Behavior { on_timeout: :wait }, script + [Move.pay, lose(:request, d1)])[2]
    == "The shop knows that ch_1 and ch_2 were declined, but never finds out how C1 and D1 ended."
}

test "when one request of several gets through, the count comes first and then its name" (
  behavior: Behavior,
  picks: [u8; 6],
) {
  opening: List<Move> = [:pay, lose(:request, a1), :shop_timeout(a1)]
  run = Run(behavior, 49.00, script_from(behavior, picks, opening: opening))
  sent =
    run.steps.flat_map(step => step.sent).filter(message => message.body is :charge_request(_, _))
  arrived =
    sent.filter(request => run.steps.any(step => step.move == deliver(:request, request.tag)))
  reason = outcome_of(run.end()).reason
  if arrived is [only] {
    expect reason
      == "The shop sent {sent.size} requests to charge, and only {tag_name(only.tag)} reached the gateway."
  } else {
    expect not reason.contains("and only")
  }
}

test "a refund is added to the outcome, which still says why there were two payments" {
  run = replay(Example.lost_reply.scenario().played(), Behavior { on_extra: :refund })
  expect told(run) == [
    "Charged twice, refunded",
    "The bank took $98.00 for an order of $49.00, and gave back $49.00.",
    "The shop has it as paid. It knows that ch_2 was refunded.",
    "A1 and A2 came from one click on Pay, and neither had a key. So the gateway took them for two payments.",
  ]
  expect verdict(run.end()).tone == :doubt and run.steps.size == 19
  expect ending(lost_answer().played()) == ("Charged twice, refunded", 25)
  expect told(lost_answer().played()) == told(run)
  expect ending(slow_retry().played()) == ("Charged twice, refunded", 22)
}

test "the payment that's left is judged against the order's total" {
  run = with_refunds(:changed_cart).played()
  expect ending(run) == ("Charged twice, refunded", 20)
  expect told(run)[1] == "The bank took $113.00 for an order of $64.00, and gave back $49.00."
  expect ending(lost_new_total().played()) == ("Charged twice, refunded, wrong total", 22)

  // That comes before the shop's doubt.
  unheard = with_steps(lost_new_total(), [(20, lose(:reply, r1)), (21, lose(:final_notice, r1))])
  expect told(unheard.played())[0] == "Charged twice, refunded, wrong total"
}

test "a refund that the bank never made adds nothing to the verdict" {
  case = lost_request()
  expect ending(case.played()) == ("Charged twice", 16)
  expect told(case.played())[1..3] == [
    "The bank took $98.00 for an order of $49.00.",
    "The shop has it as paid. It doesn’t know how its refund of ch_2 ended.",
  ]
  for on_timeout in [OnTimeout.retry, :ask] {
    expect ending(replay(case.played(), Behavior { ..case.behavior, on_timeout }))
      == ("Charged twice, refunded", 21)
  }

  expect ending(unheard_payment().played()) == ("Charged twice", 15)
  expect told(unheard_payment().played())[2]
    == "The shop has it as paid, but knows of only 1 of the payments."
}

test "old news leaves a shop unsure of its refund, unless it keeps final results" {
  case = overtaken_notice()
  expect ending(case.played()) == ("Charged twice, refunded, shop unsure", 19)
  expect told(case.played())[2].ends_with("paid. It doesn’t know how its refund of ch_2 ended.")
  expect ending(replay(case.played(), Behavior { ..case.behavior, on_news: :keep_result }))
    == ("Charged twice, refunded", 19)
  expect ending(replay(case.played(), Behavior { ..case.behavior, on_extra: :nothing }))
    == ("Charged twice", 14)
}

test "the shop's record of the payment that it kept counts too, and a declined charge's doesn't" {
  behavior = Behavior { on_timeout: :wait, on_extra: :refund }
  stale =
    taking(a1) + taking(b1) + [deliver(:reply, a1), deliver(:reply, b1), lose(:final_notice, a1)]
  expect after(behavior, stale)[0] == "Charged twice, refunded, shop unsure"
  expect after(behavior, stale)[2]
    == "The shop still has it as pending. It knows that ch_2 was refunded."

  unheard = declining(a1) + [lose(:reply, a1), lose(:final_notice, a1), :pay, :pay]
  expect after(behavior, unheard)[0] == "Charged twice, refunded"
}

test "of several refunds, those that were made are named first" {
  run = third_click().played()
  expect ending(run) == ("Charged 3 times, refunded", 31)
  expect told(run)[2] == "The shop has it as paid. It knows that ch_2 and ch_3 were refunded."

  partly = one_of_two_lost().played()
  expect ending(partly) == ("Charged 3 times, partly refunded", 28)
    and verdict(partly.end()).tone == :bad
  expect told(partly)[2]
    == "The shop has it as paid. It knows that ch_3 was refunded. It doesn’t know how its refund of ch_2 ended."
}

test "refunds are named by their charges' numbers, and not in the order asked" {
  script: List<Move> = [:pay, :pay, :pay_for(64.00)]
  behavior = Behavior { on_timeout: :wait, on_extra: :refund }
  expect refunds_asked_by(Run(behavior, 49.00, script).end().shop) == [1, 0]
  expect after(behavior, script)[2].ends_with("It knows that ch_1 and ch_2 were refunded.")
  expect after(behavior, script + [lose(:request, r1), lose(:request, r2)])[2]
    .ends_with("It doesn’t know how its refunds of ch_1 and ch_2 ended.")
}

test "a refund by hand ends like any other, with each shop that it's replayed for" {
  case = retry_by_hand()
  expect ending(case.played()) == ("Charged twice, refunded", 20)
  expect told(case.played())[1..3] == [
    "The bank took $98.00 for an order of $49.00, and gave back $49.00.",
    "The shop has it as paid. It knows that ch_2 was refunded.",
  ]
  expect ending(replay(case.played(), Behavior { keys: :per_request }))
    == ("Charged twice, refunded", 20)
  expect ending(replay(case.played(), Behavior { keys: :per_click })) == ("Charged once", 10)
  expect ending(replay(case.played(), Behavior { on_extra: :refund }))
    == ("Charged twice, refunded", 19)
  expect ending(late_by_hand().played()) == ("Charged twice, refunded", 23)
}

test "a merchant who refunds the wrong payment leaves the wrong total" {
  (right, wrong) = (cart_by_hand(a1).played(), cart_by_hand(b1).played())
  expect ending(right) == ("Charged twice, refunded", 21)
  expect told(right)[1].ends_with("and gave back $49.00.")
  expect ending(wrong) == ("Charged twice, refunded, wrong total", 21)
  expect told(wrong)[1].ends_with("and gave back $64.00.")
}

test "a merchant's lost request is mended only by a shop that asks again" {
  case = lost_by_hand()
  expect ending(case.played()) == ("Charged twice, refunded", 22)
  waiting = replay(case.played(), Behavior { ..case.behavior, on_timeout: :wait })
  expect ending(waiting) == ("Charged twice", 17)
  expect told(waiting)[2].ends_with("It doesn’t know how its refund of ch_1 ended.")
}

test "three payments take two refunds by hand" {
  expect ending(third_by_hand().played()) == ("Charged 3 times, partly refunded", 27)
  expect ending(two_by_hand().played()) == ("Charged 3 times, refunded", 33)
  expect told(two_by_hand().played())[2].ends_with("It knows that ch_2 and ch_3 were refunded.")
}
