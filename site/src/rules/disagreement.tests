import ./behavior { Behavior }
import ./examples { Example }
import ./moves { Move }
import ./replay { replay }
import ../fixtures/cases { overtaken_notice, with_refunds }
import ../fixtures/generated { runs_of_each_kind }
import ../fixtures/scripts { a1, a2, b1, deliver, lose, r1, taking, with_steps, world_after }

fn first_of(example: Example) -> (Int, Disagreement)? {
  case = example.scenario()
  run = case.played()
  position = try first_in(run)
  (position, try find(run.at(position)))
}

test "each example's first disagreement is where it was meant to be" {
  expect first_of(:lost_reply) is some((5, :shop_behind(Charge { status: :paid, .. })))
  expect first_of(:double_click) is some((4, :extra_charges(2)))
  expect first_of(:out_of_order) is some((7, :shop_behind(Charge { status: :paid, .. })))
  expect first_of(:slow_request) is some((5, :shop_behind(Charge { status: :pending, .. })))
  expect first_of(:silent_bank) is some((4, :gateway_behind(Entry { is_paid: true, .. })))
  expect first_of(:changed_cart) is some((5, :shop_behind(_)))
}

test "a charge for the old total disagrees with the new one" {
  run = replay(Example.changed_cart.scenario().played(), Behavior { keys: :per_order })
  expect find(run.end()) is some(:wrong_amount(Charge { number: 0, .. }))
}

test "news that's on its way is no disagreement, whether it's good or bad" (behavior: Behavior) {
  clean = Run(behavior, 49.00, [])
  expect first_in(clean) is none
  expect not do_records_match(clean.at(4)) and do_records_match(clean.end())
  declined = clean.branch(2, :decline(a1))
  expect first_in(Run(behavior, 49.00, declined)) is none
}

test "a reply excuses the shop only while it's awaited, whichever request it answers" {
  keyed = Behavior { keys: :per_click }
  expect find(world_after(keyed, taking(a1))) is none
  given_up = taking(a1) + [Move.shop_timeout(a1)]
  expect find(world_after(keyed, given_up)) is some(:shop_behind(_))
  expect find(world_after(keyed, given_up + [deliver(:request, a2)])) is none
}

test "a reply that's out of date excuses nothing" {
  script: List<Move> = [
    :pay,
    deliver(:request, a1),
    :shop_timeout(a1),
    deliver(:request, a2),
    deliver(:debit, a1),
    deliver(:bank_answer, a1),
  ]
  expect find(world_after(Behavior { keys: :per_click }, script[..5])) is none
  expect find(world_after(Behavior { keys: :per_click }, script))
    is some(:shop_behind(Charge { status: :paid, .. }))
}

test "the bank's answer about another charge doesn't excuse the gateway" {
  script: List<Move> = [
    :pay,
    deliver(:request, a1),
    :decline(a1),
    :gateway_timeout(a1),
    deliver(:debit, a1),
    deliver(:bank_answer, a1),
    deliver(:reply, a1),
    :pay,
    deliver(:request, b1),
    deliver(:debit, b1),
    lose(:bank_answer, b1),
  ]
  expect find(world_after(Behavior {}, script[..10])) is none
  expect find(world_after(Behavior {}, script)) is some(:gateway_behind(Entry { number: 1, .. }))
}

test "at the end, agreement means that the shop knows just what the bank took" (
  behavior: Behavior,
  picks: [u8; 16],
) {
  for run in runs_of_each_kind(behavior, picks) {
    end = run.end()
    is_paid = end.shop.belief() == :paid
    is_right = end.bank.taken() - end.bank.given_back()
        == (if is_paid { end.shop.total } else { 0.0 })
      and end.bank.times_charged() - end.bank.refunded.size <= 1
    expect (find(end) is none) == (is_right and do_records_match(end))
  }
}

test "a second charge counts until the gateway has it as refunded" {
  run = with_refunds(:lost_reply).played()
  expect first_in(run) == 5
  for step in 15..=16 { expect find(run.at(step)) == some(:extra_charges(2)) }
  for step in 17..=19 { expect find(run.at(step)) is none }
  expect not do_records_match(run.at(17)) and do_records_match(run.at(18))
}

test "a refunded charge for the old total is no disagreement" {
  expect find(with_refunds(:changed_cart).played().end()) is none
}

test "the reply about a refund excuses the shop only while it's coming and awaited" {
  mishap = each(lose(:reply, r1), Move.shop_timeout(r1))
  run = with_steps(with_refunds(:lost_reply), [(18, mishap)]).played()
  expect find(run.at(18)) is some(:shop_behind(Charge { status: :refunded, .. }))
  expect find(run.end()) is none
}

test "a shop that has a refunded charge as paid again is behind" {
  expect find(overtaken_notice().played().end()) is some(:shop_behind(Charge { number: 1, .. }))
}
