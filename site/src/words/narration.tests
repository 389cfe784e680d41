import ./agreement { agreement_at }
import ./names { caption }
import ../fixtures/cases { lost_answer, lost_request, overtaken_notice, slow_retry, with_refunds }
import ../fixtures/generated { refund_script, run_from, runs_of_each_kind, script_from }
import ../fixtures/runs { plays_as_written }
import ../fixtures/scripts { a1, a2, b1, b2, c1, declining, deliver, lose, r1, r2, taking }
import ../rules/behavior { Behavior, Keys }
import ../rules/examples { Example }
import ../rules/messages { click_tag, refund_tag }
import ../rules/moves { Move }
import ../rules/replay { replay }

fn sentences(run: Run) -> List<Text> {
  List.filled_by(run.steps.size, index => tell(run, index + 1).sentence)
}

fn story(example: Example, behavior: Behavior) -> List<Text> {
  sentences(replay(example.scenario().played(), behavior))
}

test "the lost reply is told step by step" {
  expect story(:lost_reply, Behavior {})[..10] == [
    "The customer clicks Pay. The shop sends request A1 for $49.00, with no key.",
    "The gateway receives A1, opens charge ch_1 and asks the bank for $49.00.",
    "The bank takes $49.00 for ch_1.",
    "The gateway learns that ch_1 is paid. It sends the shop a reply and a notification.",
    "The reply to A1 is lost on its way to the shop. Nobody is told.",
    "The shop gets no reply to A1 in time. That doesn’t show that it failed. The shop sends request A2 for $49.00, with no key.",
    "The gateway receives A2. It has no key, so nothing marks it as a repeat. The gateway opens another charge, ch_2.",
    "A notification tells the shop that ch_1 is pending. It marks the order pending.",
    "A notification tells the shop that ch_1 is paid. It marks the order paid.",
    "A notification tells the shop that ch_2 is pending.",
  ]
}

test "a repeat and a refusal each name the key" {
  expect story(:lost_reply, Behavior { keys: :per_click })[6]
    == "The gateway receives A2 and recognizes key_A. It opens no new charge, and replies that ch_1 is paid."
  expect story(:changed_cart, Behavior { keys: :per_order }).has(
    "The gateway receives B1 for $64.00, but key_order was first used for $49.00. It refuses the request."
  )
}

test "old news is told as each shop treats it" {
  opening = "A notification tells the shop that ch_1 is pending, which is old news. The shop"
  expect story(:out_of_order, Behavior {})[6]
    == "{opening} believes whatever came last, and overwrites “paid”."
  expect story(:out_of_order, Behavior { on_news: :keep_result })[6..] == [
    "{opening} has a final result, and keeps “paid”.",
    "The customer clicks Pay again. The shop knows that the order is paid, and sends nothing.",
  ]
}

test "the bank is said to take money just as often as it does" (
  behavior: Behavior,
  picks: [u8; 30],
) {
  run = run_from(behavior, picks)
  expect sentences(run).count(sentence => sentence.starts_with("The bank takes"))
    == run.end().bank.times_charged()
}

test "a lookup that overtakes its request is told as that, and a new key is named" {
  expect story(:slow_request, Behavior { on_timeout: :ask, keys: :per_request })[1..6] == [
    "The shop gets no reply to A1 in time. That doesn’t show that it failed. The shop sends lookup A2 to ask the gateway what happened.",
    "The gateway receives lookup A2, and replies that it has no charge for that click.",
    "The shop hears that the gateway had no charge for that click when it asked, and sends request A3 for $49.00, with key_A3.",
    "The gateway receives A1, opens charge ch_1 and asks the bank for $49.00.",
    "The gateway receives A3. Its key, key_A3, is new, so nothing marks it as a repeat. The gateway opens another charge, ch_2.",
  ]
}

test "no timeout is told as a failure" {
  tags = List.filled_by(4, index => click_tag(1, index + 1))
  script = [Move.pay] + tags.map(tag => Move.shop_timeout(tag))
  expect sentences(Run(Behavior {}, 49.00, script))[4]
    == "The shop gets no reply to A4 in time. It stops trying, but doesn’t count that as a failure."
  expect sentences(Run(Behavior { on_timeout: :wait }, 49.00, script))[1]
    == "The shop gets no reply to A1 in time. That doesn’t show that it failed, so the shop waits for news."

  silent = story(:silent_bank, Behavior {})
  expect silent[6]
    == "The gateway gets no answer about ch_1 in time. That isn’t a failure, so it keeps the charge pending and asks the bank again."
  expect silent.has("The bank has already decided ch_1. It repeats its answer, and moves no money.")
}

// The line for the last move of `opening` and then `rest`.
fn line_after(behavior: Behavior, opening: [Move], rest: [Move]) -> Line {
  run = Run(behavior, 49.00, opening + rest)
  expect plays_as_written(run, opening + rest)
  tell(run, opening.size + rest.size)
}

fn said(opening: [Move], rest: [Move]) -> Text { line_after(Behavior {}, opening, rest).sentence }

test "a changed cart is told, and the two payments are added up" {
  expect said([:pay], [:pay_for(64.00)])
    == "The customer changes the cart to $64.00 and clicks Pay again. The shop sends request B1 for $64.00, with no key."
  expect said([:pay], [:pay_for(49.00)]).starts_with("The customer clicks Pay again.")
  expect said([:pay, :pay_for(64.00)], [:shop_timeout(a1)])
    .ends_with("The shop sends request A2 for $49.00, with no key.")
  expect story(:changed_cart, Behavior {})
    .has("The bank takes $64.00 for ch_2. The customer has now paid $113.00.")
}

test "a charge that follows a declined one isn't told as a second payment" {
  expect said(declining(a1), taking(b1)[..2])
    == "The gateway receives B1, opens charge ch_2 and asks the bank for $49.00."
  expect said(declining(a1), taking(b1)[..3]) == "The bank takes $49.00 for ch_2."
}

test "a timeout that comes after the result says why nothing is sent" {
  late: List<Move> = [deliver(:final_notice, a1), :shop_timeout(a1)]
  expect said(taking(a1), late)
    == "The shop gets no reply to A1 in time. It already knows that the order is paid, so it sends nothing."
  expect said(declining(a1), late)
    == "The shop gets no reply to A1 in time. It has heard the result by another message, so it sends nothing."
}

test "the first try's decline isn't told as the result of a second that has timed out" {
  script: List<Move> = [
    :shop_timeout(a1),
    deliver(:request, a1),
    :decline(a1),
    deliver(:bank_answer, a1),
    deliver(:reply, a1),
    deliver(:request, a2),
    deliver(:debit, a2),
    :shop_timeout(a2),
  ]
  expect said([:pay], script[..7]) == "The bank takes $49.00 for ch_2."
  expect said([:pay], script)
    == "The shop gets no reply to A2 in time. It has heard that one try for this click was declined, so it sends nothing, though it doesn’t know how they all ended."
}

test "the gateway is told as saying only what it knows" {
  asking: List<Move> = [:shop_timeout(a1), deliver(:request, a2)]
  expect line_after(Behavior { on_timeout: :ask }, taking(a1)[..3], asking) == Line {
    sentence: "The gateway receives lookup A2, and replies that ch_1 is pending.",
    badge: Badge { text: "looks it up", tone: :plain },
  }

  expect said(taking(a1), [:notify_again(a1)])
    == "The gateway notifies the shop again that ch_1 is paid."
  twice: List<Move> = [:gateway_timeout(a1), deliver(:debit, a1), deliver(:bank_answer, a1)]
  expect said(declining(a1)[..3], twice + [deliver(:bank_answer, a1)])
    == "The gateway hears again that ch_1 is declined, and does nothing."
}

test "a lookup that finds nothing doesn't deny the charge from an earlier click" {
  asking: List<Move> = [:pay, :shop_timeout(b1), deliver(:request, b2), deliver(:reply, b2)]
  expect line_after(Behavior { on_timeout: :ask }, taking(a1), asking).sentence
    == "The shop hears that the gateway had no charge for that click when it asked, and sends request B3 for $49.00, with no key."
}

test "a loss names where it was going, and a refusal isn't a decline" {
  expect said(taking(a1)[..2], [lose(:debit, a1)])
    == "The debit for ch_1 is lost on its way to the bank. Nobody is told."

  refusal: List<Move> = [:pay_for(64.00), deliver(:request, b1), deliver(:reply, b1)]
  expect line_after(
    Behavior { keys: :per_order },
    taking(a1)[..2] + [Move.shop_timeout(a1)],
    refusal,
  )
    == Line {
      sentence: "The shop learns that B1 was refused.",
      badge: Badge { text: "outcome unknown", tone: :doubt },
    }
}

test "a decline that the gateway has missed is told as a decline" {
  run = Run(Behavior {}, 49.00, declining(a1)[..3] + [lose(:bank_answer, a1)])
  expect agreement_at(run.at(4)).sentence
    == "The bank has ch_1 as declined, but the gateway has it as pending."
  expect caption(run.steps[2].sent[0]).detail == "ch_1 declined"
}

// The page may speak of failure only to deny it.
const denials: List<Text> = [
  "That doesn’t show that it failed",
  "That isn’t a failure",
  "doesn’t count that as a failure",
]

fn expect_nothing_said_too_soon(run: Run) {
  for index, step in run.steps {
    line = tell(run, index + 1)
    var words = "{line.sentence} {line.badge.text} {agreement_at(step.after).sentence}"
    for message in step.sent { words.add(" {caption(message).detail}") }
    for denial in denials { words = words.replace(denial, "") }
    expect not words.contains("fail")
    expect not words.contains("decline") or step.after.bank.ledger.any(entry => not entry.is_paid)
    expect not words.replace("unpaid", "").contains("paid") or step.after.bank.times_charged() > 0
    expect not words.contains("refunded") or step.after.bank.given_back() > 0.0
  }
}

test "nothing is called failed, or declined, paid or refunded before the bank has said so" (
  behavior: Behavior,
  picks: [u8; 20],
) {
  for run in runs_of_each_kind(behavior, picks) { expect_nothing_said_too_soon(run) }
}

test "the gateway is said to have no charge only so far as that's true" (
  keys: Keys,
  picks: [u8; 20],
) {
  behavior = Behavior { keys, on_timeout: :ask }
  opening = taking(a1) + [Move.pay, :shop_timeout(b1)]
  run = Run(behavior, 49.00, script_from(behavior, picks, opening: opening))
  for index, step in run.steps {
    sentence = tell(run, index + 1).sentence
    if not sentence.contains("no charge") { continue }
    tag = message_of(step).tag
    asked = run.steps.first_where(other => other.move == deliver(:request, tag))
      else panic("the gateway was asked")
    expect asked.after.gateway.charges.all(
      charge => sentence.contains("no charge for that click")
        and charge.origin.click() != tag.click()
    )
  }
}

test "a decline that leaves a request in doubt says which" {
  retried: List<Move> = [:pay, lose(:request, a1), :shop_timeout(a1), deliver(:request, a2)]
  told: List<Move> = [
    deliver(:early_notice, a2),
    :decline(a2),
    deliver(:bank_answer, a2),
    deliver(:reply, a2),
  ]
  expect said(retried, told)
    == "The reply to A2 tells the shop that ch_1 is declined. It still doesn’t know how A1 ended."
  expect said(retried + [Move.pay], told).ends_with("It still doesn’t know how A1 and B1 ended.")
}

test "requests that are still awaited are in doubt too, and are named in the order sent" {
  opening = declining(a1) + [deliver(:early_notice, a1), :pay]
  expect said(opening, [deliver(:reply, a1)])
    == "The reply to A1 tells the shop that ch_1 is declined. It still doesn’t know how B1 ended."
  expect said(opening, [:shop_timeout(a1), :shop_timeout(b1), deliver(:reply, a1)])
    .ends_with("It still doesn’t know how B1, A2 and B2 ended.")
}

test "a refund is told step by step" {
  expect sentences(with_refunds(:lost_reply).played())[12..] == [
    "The reply to A2 tells the shop that ch_2 is paid. That’s one payment too many, so the shop sends request R1 to refund ch_2.",
    "A notification tells the shop that ch_2 is paid, which it already knew.",
    "The gateway receives R1, marks ch_2 refunding and sends the bank a credit for $49.00.",
    "The bank gives back $49.00 for ch_2.",
    "The gateway learns that ch_2 is refunded. It sends the shop a reply and a notification.",
    "The reply to R1 tells the shop that ch_2 is refunded.",
    "A notification tells the shop that ch_2 is refunded, which it already knew.",
  ]
}

test "a refund's losses, timeouts and repeats are told step by step" {
  expect sentences(lost_answer().played())[16..22] == [
    "The bank’s answer to the credit for ch_2 is lost on its way to the gateway. Nobody is told.",
    "The shop gets no reply to R1 in time. That doesn’t show that it failed. The shop sends request R2 to refund ch_2.",
    "The gateway receives R2, and has already been asked to refund ch_2. It starts no new refund, and replies that ch_2 is refunding.",
    "The reply to R2 tells the shop that ch_2 is refunding.",
    "The gateway gets no answer about ch_2 in time. That isn’t a failure, so it keeps the charge refunding and asks the bank again.",
    "The bank has already refunded ch_2. It repeats its answer, and gives nothing more.",
  ]
  expect sentences(lost_request().played())[14..] == [
    "Request R1 is lost on its way to the gateway. Nobody is told.",
    "The shop gets no reply to R1 in time. That doesn’t show that it failed, so the shop waits for news.",
  ]
  expect tell(slow_retry().played(), 21).sentence
    == "The gateway receives B2 and recognizes key_B. It opens no new charge, and replies that ch_2 is refunded."
}

// The last of these moves, which come after R1 has reached the gateway.
fn said_of_a_refund(rest: [Move]) -> Text {
  behavior = Behavior { on_news: :keep_result, on_extra: :refund }
  line_after(behavior, refund_script(behavior, []) + [deliver(:request, r1)], rest).sentence
}

test "a refund's timeout says why nothing is sent" {
  expect said_of_a_refund(List.filled_by(4, index => Move.shop_timeout(refund_tag(index + 1))))
    == "The shop gets no reply to R4 in time. It stops trying, but doesn’t count that as a failure."
  expect said_of_a_refund([
    deliver(:credit, r1),
    deliver(:bank_answer, r1),
    deliver(:final_notice, r1),
    :shop_timeout(r1),
  ])
    == "The shop gets no reply to R1 in time. It has heard the result by another message, so it sends nothing."
}

test "old news about a refund is told as each shop treats it" {
  opening = "A notification tells the shop that ch_2 is paid, which is old news. The shop"
  case = overtaken_notice()
  expect tell(case.played(), 19).sentence
    == "{opening} believes whatever came last, and overwrites “refunded”."
  expect tell(
    replay(case.played(), Behavior { ..case.behavior, on_news: :keep_result }),
    19,
  ).sentence == "{opening} has a final result, and keeps “refunded”."
  expect said_of_a_refund([
    :shop_timeout(r1),
    deliver(:request, r2),
    deliver(:reply, r2),
    deliver(:final_notice, b1),
  ]) == "{opening} moves only forward, and keeps “refunding”."
}

test "a payment that comes after a refund is added up with it" {
  expect said_of_a_refund([deliver(:credit, r1), deliver(:request, c1), deliver(:debit, c1)])
    == "The bank takes $49.00 for ch_3. The customer has now paid $147.00, and had $49.00 back."
}

test "a slow debit's answer isn't told as the credit's" {
  opening = taking(a1) + taking(b1)[..2] + [Move.gateway_timeout(b1)] + taking(b1)[2..]
  rest = [
    deliver(:reply, a1),
    deliver(:reply, b1),
    deliver(:request, r1),
    deliver(:credit, r1),
    deliver(:debit, b1),
    deliver(:bank_answer, b1),
  ]
  expect line_after(Behavior { on_extra: :refund }, opening, rest).sentence
    == "The gateway hears again that ch_2 was paid, which is old news. It keeps “refunding”."
}
