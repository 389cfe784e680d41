import ../rules/behavior { Behavior }
import ../rules/examples { Example }
import ../rules/moves { Move }
import ../rules/scripts { run_from }

fn sentences(run: Run) -> List<Text> {
  List.filled_by(run.steps.size, index => tell(run, index + 1).sentence)
}

fn story(example: Example, behavior: Behavior) -> List<Text> {
  sentences(example.scenario().run_with(behavior))
}

test "the lost reply is told step by step" {
  expect story(:lost_reply, Behavior {})[..10] == [
    "The customer clicks Pay. The shop sends request A1 for $49.00, with no key.",
    "The gateway receives A1, opens charge ch_1 and asks the bank for $49.00.",
    "The bank takes $49.00 for ch_1.",
    "The gateway learns that ch_1 is paid. It sends the shop a reply and a notification.",
    "The reply to A1 is lost on its way to the shop. Nobody is told.",
    "The shop gets no reply to A1 in time. That doesn’t show that it failed. The shop sends request A2 for $49.00, with no key.",
    "The gateway receives A2. It has no key, so nothing marks it as a repeat. The gateway opens another charge, ch_2.",
    "A notification tells the shop that ch_1 is pending. It marks the order pending.",
    "A notification tells the shop that ch_1 is paid. It marks the order paid.",
    "A notification tells the shop that ch_2 is pending.",
  ]
}

test "a repeat and a refusal each name the key" {
  expect story(:lost_reply, Behavior { keys: :per_click })[6]
    == "The gateway receives A2 and recognizes key_A. It opens no new charge, and replies that ch_1 is paid."
  expect story(:changed_cart, Behavior { keys: :per_order }).has(
    "The gateway receives B1 for $64.00, but key_order was first used for $49.00. It refuses the request."
  )
}

test "old news is told as each shop treats it" {
  opening = "A notification tells the shop that ch_1 is pending, which is old news. The shop"
  expect story(:out_of_order, Behavior {})[6]
    == "{opening} believes whatever came last, and overwrites “paid”."
  expect story(:out_of_order, Behavior { on_news: :keep_result })[6..] == [
    "{opening} has a final result, and keeps “paid”.",
    "The customer clicks Pay again. The shop knows that the order is paid, and sends nothing.",
  ]
}

test "the bank is said to take money just as often as it does" (
  behavior: Behavior,
  picks: [u8; 30],
) {
  run = run_from(behavior, picks)
  expect sentences(run).count(sentence => sentence.starts_with("The bank takes"))
    == run.end().bank.times_charged()
}

test "a lookup that overtakes its request is told as that, and a new key is named" {
  expect story(:slow_request, Behavior { on_timeout: :ask, keys: :per_request })[1..6] == [
    "The shop gets no reply to A1 in time. That doesn’t show that it failed. The shop sends lookup A2 to ask the gateway what happened.",
    "The gateway receives lookup A2, and replies that it has no charge for that click.",
    "The shop hears that the gateway had no charge when it asked, and sends request A3 for $49.00, with key_A3.",
    "The gateway receives A1, opens charge ch_1 and asks the bank for $49.00.",
    "The gateway receives A3. Its key, key_A3, is new, so nothing marks it as a repeat. The gateway opens another charge, ch_2.",
  ]
}

test "no timeout is told as a failure" {
  tags = List.filled_by(4, index => Tag { click: 1, attempt: index + 1 })
  script = [Move.pay] + tags.map(tag => Move.shop_timeout(tag))
  expect sentences(Run(Behavior {}, 49.00, script))[4]
    == "The shop gets no reply to A4 in time. It stops trying, but doesn’t count that as a failure."
  expect sentences(Run(Behavior { on_timeout: :wait }, 49.00, script))[1]
    == "The shop gets no reply to A1 in time. That doesn’t show that it failed, so the shop waits for news."

  silent = story(:silent_bank, Behavior {})
  expect silent[6]
    == "The gateway gets no answer about ch_1 in time. That isn’t a failure, so it keeps the charge pending and asks the bank again."
  expect silent.has("The bank has already decided ch_1. It repeats its answer, and moves no money.")
}
