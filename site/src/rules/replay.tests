// How a case plays with another shop. scenario.tests has what saving that shop does to the case.
import ./behavior { Keys, OnExtra, OnNews, OnTimeout }
import ./disagreement
import ./examples { Example }
import ./messages { Message, Status }
import ./scenario { Scenario }
import ../fixtures/cases { cart_by_hand, lost_request, retry_by_hand, with_refunds }
import ../fixtures/generated {
  by_hand_case, offered, patient_case, refund_script, refunding, resumed_case, script_from,
  timed_out_case,
}
import ../fixtures/replay_model { expect_a_fair_replay }
import ../fixtures/runs { asked, ending, has_a_merchant, is_an_end }
import ../fixtures/scripts { a1, a2, a3, b1, b2, deliver, lose, r1, r2, second_try, with_steps }

// There are two ways to give a case another shop: as a change, and by correcting its details.
fn replays(case: Scenario, behavior: Behavior) -> List<Run> {
  var corrected = copy case
  expect corrected.correct(case.total, behavior)
  [replay(case.played(), behavior), corrected.played()]
}

fn with_every_shop(case: Scenario) -> List<Run> {
  Keys.all.flat_map(keys => OnTimeout.all.flat_map(on_timeout => replays(case, Behavior {
    ..case.behavior,
    keys,
    on_timeout,
  })))
}

// The steps that a replay takes

test "a replay with the same shop is the exchange as it happened, whatever the script skipped" (
  behavior: Behavior,
  other: Behavior,
  picks: [u8; 12],
) {
  misfit = Scenario { title: "", behavior, script: script_from(other, picks) }
  for case in [resumed_case(behavior, picks), by_hand_case(behavior, picks), misfit] {
    again = replay(case.played(), case.behavior)
    expect again.steps == case.played().steps and again.dropped == 0
  }
}

test "with every shop, an example plays just as its script is written" {
  case = each(Example.all).scenario()
  (on_news, on_extra) = (each(OnNews.all), each(OnExtra.all))
  for keys in Keys.all {
    for on_timeout in OnTimeout.all {
      shop = Behavior { keys, on_timeout, on_news, on_extra }
      expect replay(case.played(), shop).steps == Run(shop, case.total, case.script).steps
    }
  }
}

test "a replay has its built steps in order, waits where the customer did, and plays out at an end" (
  behavior: Behavior,
  changed: Behavior,
  picks: [u8; 9],
  more_picks: [u8; 12],
) {
  for case in [patient_case(behavior, picks), resumed_case(behavior, more_picks)] {
    for run in with_every_shop(case) + replays(case, changed) { expect_a_fair_replay(case, run) }
  }
}

// Declines and losses

test "a card that was declined is declined for a shop that asks first too" {
  case = Scenario { title: "", script: second_try() + [Move.decline(a2)] }
  expect case.played().end().bank.ledger.map(entry => entry.is_paid) == [false]
  for run in replays(case, Behavior { on_timeout: :ask }) {
    expect run.end().bank.ledger.map(entry => entry.is_paid) == [false]
  }
}

test "the lost reply to a lookup is lost again when the lookup becomes a retry" {
  script = second_try() + [lose(:reply, a2)]
  case = Scenario { title: "", behavior: Behavior { on_timeout: :ask }, script }
  for run in replays(case, Behavior { on_timeout: :retry }) {
    moves = run.steps.map(step => step.move)
    expect moves.has(lose(:reply, a2)) and not moves.has(deliver(:reply, a2))
  }
}

// A charge gets the answer that its request got. If that request opened no charge as it happened,
// it's declined just when the bank had nothing but declines for its click.
fn expect_the_same_card(case: Scenario) {
  happened = copy case.played().end().gateway.charges
  for run in with_every_shop(case) {
    for charge in run.end().gateway.charges {
      of_click = happened.filter(other => other.origin.click() == charge.origin.click())
      is_declined = match of_click.first_where(other => other.origin == charge.origin) {
        some(same) => same.status == :declined
        none => not of_click.is_empty() and of_click.all(other => other.status == :declined)
      }

      expect (charge.status == :declined) == is_declined
    }
  }
}

test "no change to the shop changes what the bank says of the card" (
  behavior: Behavior,
  picks: [u8; 10],
) {
  expect_the_same_card(timed_out_case(behavior, picks))
}

fn expect_the_same_losses(case: Scenario) {
  happened = case.played().steps.map(step => step.move)
  for run in with_every_shop(case) {
    for index, step in run.steps {
      if step.move is :deliver(label) and happened.has(:lose(label)) {
        // Another shop can use a refund request's name sooner, before an end that the loss follows.
        expect happened.has(step.move)
          or (label.kind == :debit and happened.has(:decline(label.tag)))
          or (label.tag.is_refund()
            and index < steps_out_of_reach(:lose(label), case, run.end().shop.behavior))
      }

      if step.move is :lose(_) {
        expect run.steps.count(other => other.move == step.move)
          <= happened.count(move => move == step.move)
      }
    }
  }
}

// How many steps a replay takes up to the last end before this loss, which can change none of them.
fn steps_out_of_reach(loss: Move, case: Scenario, behavior: Behavior) -> Int {
  happened = case.played()
  var end = case.script.find(loss) else panic("a loss is a built step")
  while not is_an_end(happened.at(end)) { end -= 1 }
  if end == 0 { return 0 }
  replay(Scenario { ..case, script: case.script[..end] }.played(), behavior).steps.size
}

test "a change to the shop loses what never arrived, and nothing that wasn't lost" (
  behavior: Behavior,
  picks: [u8; 10],
) {
  expect_the_same_losses(timed_out_case(behavior, picks))
}

test "a customer's wait undoes no loss and no decline" (behavior: Behavior, picks: [u8; 9]) {
  case = patient_case(behavior, picks)
  expect_the_same_card(case)
  expect_the_same_losses(case)
}

test "playing out at an end undoes no loss and no decline" (behavior: Behavior, picks: [u8; 12]) {
  case = resumed_case(behavior, picks)
  expect_the_same_card(case)
  expect_the_same_losses(case)
}

// A customer who waited

fn built(behavior: Behavior, moves: [(Int, Move)]) -> Scenario {
  with_steps(Scenario { title: "", behavior }, moves)
}

fn move_at(run: Run, number: Int) -> Move { run.steps[number - 1].move }

fn payments(run: Run) -> Int { run.end().bank.times_charged() }

fn is_idle_click(run: Run, number: Int) -> Bool {
  move_at(run, number) is :pay | :pay_for(_) and run.steps[number - 1].sent.is_empty()
}

const asking = Behavior { on_timeout: :ask }

test "a customer who waited for the retry's answer waits for a shop that asks first too" {
  case =
    built(Behavior {}, [(2, lose(:request, a1)), (each(9, 10), each(Move.pay, :pay_for(64.00)))])
  expect payments(case.played()) == 1
  for run in replays(case, asking) {
    expect payments(run) == 1 and run.steps.size == 12
    expect move_at(run, 6) == deliver(:request, a3) and is_idle_click(run, 12)
  }
}

test "a customer who didn't wait clicks as early in a replay" {
  case = built(Behavior {}, [(2, lose(:request, a1)), (5, :pay)])
  expect payments(case.played()) == 2
  for run in replays(case, asking) {
    expect payments(run) == 2 and run.steps.size == 18 and move_at(run, 5) == :pay
  }
}

test "a card is declined while the customer waits" {
  case = built(Behavior {}, [(2, lose(:request, a1)), (6, :decline(a2)), (10, :pay)])
  for run in replays(case, asking) {
    expect move_at(run, 8) == :decline(a3) and move_at(run, 12) == :pay and run.steps.size == 18
    expect run.end().gateway.charges.map(charge => (charge.origin, charge.status))
      == [(a3, Status.declined), (b1, Status.paid)]
  }
}

test "a slow request stays slow while the customer waits" {
  case = built(Behavior { on_timeout: :wait }, [(2, :shop_timeout(a1)), (3, :pay)])
  expect payments(case.played()) == 2
  for run in replays(case, Behavior {}) {
    expect run.at(8).shop.belief() == :paid and is_idle_click(run, 9)
    expect move_at(run, 10) == deliver(:request, a1) and payments(run) == 2
  }

  for run in replays(case, Behavior { keys: :per_click }) {
    expect run.end().gateway.repeats.map(repeat => repeat.tag) == [a1]
    expect payments(run) == 1 and run.steps.size == 11
  }
}

test "a customer who clicks while only a refund is awaited has waited" {
  run = with_steps(with_refunds(:lost_reply), [(14, :pay)]).played()
  expect run.at(13).shop.is_waiting_for(r1)
  expect stretches_of(run).flat_map(stretch => stretch.waits.map(wait => wait.click)) == [2]
}

// What came after an end

test "a reply that's lost before the end is timed out on before a click that came after it" {
  case = built(asking, [(2, lose(:request, a1)), (5, lose(:reply, a2)), (15, :pay)])
  expect payments(replay(case.played(), asking)) == 1
    and replay(case.played(), asking).steps.size == 15
  for run in replays(case, Behavior {}) {
    expect move_at(run, 8) == lose(:reply, a2) and move_at(run, 10) == :shop_timeout(a2)
    expect is_idle_click(run, 11) and run.steps.size == 11 and payments(run) == 1
  }
}

test "a click that came when all was over overtakes nothing, whatever the shop" (
  behavior: Behavior,
  picks: [u8; 6],
) {
  opening: List<Move> = [:pay, lose(:request, a1), :shop_timeout(a1)]
  before = Run(behavior, 49.00, script_from(behavior, picks, opening: opening))
  clicks = before.end().shop.clicks
  case = Scenario { title: "", behavior, script: before.branch(before.steps.size, :pay) }
  for run in with_every_shop(case) {
    for index, step in run.steps {
      if step.after.shop.clicks > clicks and run.at(index).shop.clicks == clicks {
        expect run.at(index).in_flight.is_empty()
      }
    }
  }
}

test "a step about a charge that the changed shop never has doesn't spoil its cure" {
  example = Example.double_click.scenario()
  case = with_steps(example, [(15, each(Move.refund_by_hand(b1), :notify_again(b1)))])
  cure = Behavior { keys: :per_order }
  run = replay(case.played(), cure)
  expect ending(run) == ("Charged once", 10) and disagreement.first_in(run) is none
  expect run.steps == replay(example.played(), cure).steps
}

test "a refund after the end doesn't get a shop that asks first paid twice" {
  var case =
    with_steps(Example.double_click.scenario(), [(3, lose(:request, a1)), (4, :shop_timeout(b1))])
  expect case.correct(case.total, Behavior { keys: :no_key })
  expect ending(replay(case.played(), asking)) == ("Charged once", 13)

  refunded = with_steps(case, [(18, :refund_by_hand(b2))])
  expect ending(refunded.played()) == ("Charged twice, refunded", 23)
  expect replay(refunded.played(), asking).steps == replay(case.played(), asking).steps
}

test "a click after the end doesn't get a shop with a key paid twice" {
  var case =
    with_steps(Example.clean.scenario(), [(2, :shop_timeout(a1)), (8, :decline(a2)), (15, :pay)])
  cure = Behavior { keys: :per_click }
  run = replay(case.played(), cure)
  expect ending(run) == ("Charged once", 11)
  expect run.steps[10].move == :pay and run.steps[10].sent.is_empty()
  expect case.correct(case.total, cure) and case.played().steps == run.steps
}

test "up to each end, a replay plays as it would if the case stopped there" (
  behavior: Behavior,
  changed: Behavior,
  picks: [u8; 12],
) {
  case = resumed_case(behavior, picks)
  (happened, whole) = (case.played(), replay(case.played(), changed))
  for position in 1..case.script.size {
    if not is_an_end(happened.at(position)) { continue }
    stopped = Scenario { ..case, script: case.script[..position] }
    expect starts_with(whole, replay(stopped.played(), changed))
  }
}

test "adding a step after the end never changes a replay's earlier steps" (
  behavior: Behavior,
  changed: Behavior,
  picks: [u8; 8],
) {
  script = script_from(behavior, picks, opening: [:pay, :shop_timeout(a1)])
  case = Scenario { title: "", behavior, script }
  (happened, before) = (case.played(), replay(case.played(), changed))
  for move in offered(happened.end()) {
    extended = with_steps(case, [(happened.steps.size + 1, move)])
    expect starts_with(replay(extended.played(), changed), before)
  }
}

fn starts_with(run: Run, earlier: Run) -> Bool {
  earlier.steps.size <= run.steps.size and run.steps[..earlier.steps.size] == earlier.steps
}

// Refunds

test "a lost refund request is lost again for a shop that then sends another" {
  case = lost_request()
  expect case.played().steps[15..].map(step => step.move) == [:shop_timeout(r1)]
  run = replay(case.played(), Behavior { ..case.behavior, on_timeout: each(OnTimeout.retry, :ask) })
  expect run.steps[14..17].map(step => step.move)
    == [lose(:request, r1), :shop_timeout(r1), deliver(:request, r2)]
  expect run.steps.size == 21
}

test "a loss of R1 that comes after an end doesn't befall an R1 that arrived before it" {
  behavior = Behavior { keys: :per_click, on_timeout: :ask, on_extra: :refund }
  case = patient_case(behavior, [12, 10, 5, 0, 3, 0, 0, 0, 0])
  expect is_an_end(case.played().at(11)) and move_at(case.played(), 29) == lose(:request, r1)
  run = replay(case.played(), Behavior { on_extra: :refund })
  expect move_at(run, 24) == deliver(:request, r1) and is_an_end(run.at(33))
  expect run.steps.all(step => step.move != lose(:request, r1))
  expect_the_same_losses(case)
}

fn is_about_a_refund(message: Message) -> Bool {
  match message.body {
    :refund_request(_) | :credit(_, _) | :credit_answer(_) => true
    :notification(charge) => charge.status is :refunding | :refunded
    else => false
  }
}

test "no mishap of a shop that never refunded befalls a refund" (
  behavior: Behavior,
  picks: [u8; 16],
) {
  original = Behavior { ..refunding(behavior), on_extra: :nothing }
  case = Scenario { title: "", behavior: original, script: refund_script(original, picks) }
  expect asked(case.played()).is_empty()
  run = replay(case.played(), refunding(behavior))
  for step in run.steps {
    if step.taken is some(message) and is_about_a_refund(message) {
      expect step.move is :deliver(_)
    }
  }

  expect run.end().bank.refunded.size == asked(run).size and asked(run).size > 0
}

test "a shop that has the charge still takes the merchant's step" {
  case = with_steps(Example.double_click.scenario(), [(15, :refund_by_hand(b1))])
  run = replay(case.played(), Behavior { keys: :no_key })
  expect ending(run) == ("Charged twice, refunded", 20)
    and run.steps[14].move == :refund_by_hand(b1)
}

test "a replay takes the merchant's step, unless there's no such charge or the shop has asked" {
  case = retry_by_hand()
  expect asked(replay(case.played(), Behavior { keys: :per_request })) == [(15, 1)]
  expect asked(replay(case.played(), Behavior { keys: :per_click })).is_empty()
  by_itself = replay(case.played(), Behavior { on_extra: :refund })
  expect asked(by_itself) == [(13, 1)] and not has_a_merchant(by_itself)
}

test "a replay skips the merchant's step if the shop has asked to refund the other payment" {
  case = cart_by_hand(b1)
  run = replay(case.played(), Behavior { ..case.behavior, on_extra: :refund })
  expect not has_a_merchant(run) and run.end().bank.refunded == [0]
}

test "a replay knows the merchant's charge by its request, though its number changes" {
  script: List<Move> = [:pay, :shop_timeout(a1), :pay]
  case = with_steps(Scenario { title: "", script }, [(22, :refund_by_hand(b1))])
  expect case.played().end().bank.refunded == [2]
  end = copy replay(case.played(), Behavior { keys: :per_click, on_news: :keep_result }).end()
  expect end.bank.refunded == [1] and end.gateway.charges[1].origin == b1
  expect replay(case.played(), Behavior { keys: :per_click }).end().bank.refunded == [1]

  // Before the end, the step holds up the reply to A2. That turns ch_1 back to pending, so the shop
  // knows of no payment to keep.
  sooner = with_steps(Scenario { title: "", script }, [(21, :refund_by_hand(b1))])
  forgetful = replay(sooner.played(), Behavior { keys: :per_click })
  expect forgetful.end().shop.copy_of(0)?.status == some(:pending) and not has_a_merchant(forgetful)
}

test "in any replay, a payment is kept, and a shop that does nothing asks only as it was told" (
  behavior: Behavior,
  changed: Behavior,
  picks: [u8; 30],
) {
  case = by_hand_case(behavior, picks)
  for run in [case.played(), replay(case.played(), changed)] {
    end = run.end()
    expect end.bank.refunded.is_empty() or not end.bank.held().is_empty()
    if end.shop.behavior.on_extra == :refund {
      expect not has_a_merchant(run)
      continue
    }

    for (step, number) in asked(run) {
      chosen = Move.refund_by_hand(end.gateway.charges[number].origin)
      expect run.steps[..step].count(earlier => earlier.move == chosen) == 1
    }
  }
}
