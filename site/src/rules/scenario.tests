import ./behavior { Keys, OnTimeout }
import ./examples { Example }
import ./messages { Status }
import ../fixtures/generated {
  patient_case, patient_script, resumed_case, script_from, timed_out_case,
}
import ../fixtures/replay_model { expect_a_fair_replay }
import ../fixtures/runs { plays_as_written }
import ../fixtures/scripts { a1, a2, a3, b1, deliver, lose, second_try, taking, with_steps }

// There are two ways to give a case another shop: as a change, and by correcting its details.
fn replays(case: Scenario, behavior: Behavior) -> List<Run> {
  var corrected = copy case
  expect corrected.correct(case.total, behavior)
  [replay(case.played(), behavior), corrected.played()]
}

test "a card that was declined is declined for a shop that asks first too" {
  case = Scenario { title: "", script: second_try() + [Move.decline(a2)] }
  expect case.played().end().bank.ledger.map(entry => entry.is_paid) == [false]
  for run in replays(case, Behavior { on_timeout: :ask }) {
    expect run.end().bank.ledger.map(entry => entry.is_paid) == [false]
  }
}

test "the lost reply to a lookup is lost again when the lookup becomes a retry" {
  script = second_try() + [lose(:reply, a2)]
  case = Scenario { title: "", behavior: Behavior { on_timeout: :ask }, script }
  for run in replays(case, Behavior { on_timeout: :retry }) {
    moves = run.steps.map(step => step.move)
    expect moves.has(lose(:reply, a2)) and not moves.has(deliver(:reply, a2))
  }
}

fn with_every_shop(case: Scenario) -> List<Run> {
  Keys.all.flat_map(keys => OnTimeout.all.flat_map(on_timeout => replays(case, Behavior {
    ..case.behavior,
    keys,
    on_timeout,
  })))
}

// A charge gets the answer that its request got. If that request opened no charge as it happened,
// it's declined just when the bank had nothing but declines for its click.
fn expect_the_same_card(case: Scenario) {
  happened = copy case.played().end().gateway.charges
  for run in with_every_shop(case) {
    for charge in run.end().gateway.charges {
      of_click = happened.filter(other => other.origin.click == charge.origin.click)
      is_declined = match of_click.first_where(other => other.origin == charge.origin) {
        some(same) => same.status == :declined
        none => not of_click.is_empty() and of_click.all(other => other.status == :declined)
      }

      expect (charge.status == :declined) == is_declined
    }
  }
}

test "no change to the shop changes what the bank says of the card" (
  behavior: Behavior,
  picks: [u8; 10],
) {
  expect_the_same_card(timed_out_case(behavior, picks))
}

fn expect_the_same_losses(case: Scenario) {
  happened = case.played().steps.map(step => step.move)
  for run in with_every_shop(case) {
    for step in run.steps {
      if step.move is :deliver(label) and happened.has(:lose(label)) {
        expect happened.has(step.move)
          or (label.kind == :debit and happened.has(:decline(label.tag)))
      }

      if step.move is :lose(_) {
        expect run.steps.count(other => other.move == step.move)
          <= happened.count(move => move == step.move)
      }
    }
  }
}

test "a change to the shop loses what never arrived, and nothing that wasn't lost" (
  behavior: Behavior,
  picks: [u8; 10],
) {
  expect_the_same_losses(timed_out_case(behavior, picks))
}

fn built(behavior: Behavior, moves: [(Int, Move)]) -> Scenario {
  with_steps(Scenario { title: "", behavior }, moves)
}

fn move_at(run: Run, number: Int) -> Move { run.steps[number - 1].move }

fn payments(run: Run) -> Int { run.end().bank.times_charged() }

fn is_idle_click(run: Run, number: Int) -> Bool {
  move_at(run, number) is :pay | :pay_for(_) and run.steps[number - 1].sent.is_empty()
}

const asking = Behavior { on_timeout: :ask }

test "a customer who waited for the retry's answer waits for a shop that asks first too" {
  case =
    built(Behavior {}, [(2, lose(:request, a1)), (each(9, 10), each(Move.pay, :pay_for(64.00)))])
  expect payments(case.played()) == 1
  for run in replays(case, asking) {
    expect payments(run) == 1 and run.steps.size == 12
    expect move_at(run, 6) == deliver(:request, a3) and is_idle_click(run, 12)
  }
}

test "a customer who didn't wait clicks as early in a replay" {
  case = built(Behavior {}, [(2, lose(:request, a1)), (5, :pay)])
  expect payments(case.played()) == 2
  for run in replays(case, asking) {
    expect payments(run) == 2 and run.steps.size == 18 and move_at(run, 5) == :pay
  }
}

test "a card is declined while the customer waits" {
  case = built(Behavior {}, [(2, lose(:request, a1)), (6, :decline(a2)), (10, :pay)])
  for run in replays(case, asking) {
    expect move_at(run, 8) == :decline(a3) and move_at(run, 12) == :pay and run.steps.size == 18
    expect run.end().gateway.charges.map(charge => (charge.origin, charge.status))
      == [(a3, Status.declined), (b1, Status.paid)]
  }
}

test "a slow request stays slow while the customer waits" {
  case = built(Behavior { on_timeout: :wait }, [(2, :shop_timeout(a1)), (3, :pay)])
  expect payments(case.played()) == 2
  for run in replays(case, Behavior {}) {
    expect run.at(8).shop.belief() == :paid and is_idle_click(run, 9)
    expect move_at(run, 10) == deliver(:request, a1) and payments(run) == 2
  }

  for run in replays(case, Behavior { keys: :per_click }) {
    expect run.end().gateway.repeats.map(repeat => repeat.tag) == [a1]
    expect payments(run) == 1 and run.steps.size == 11
  }
}

test "a reply that's lost before the end is timed out on before a click that came after it" {
  case = built(asking, [(2, lose(:request, a1)), (5, lose(:reply, a2)), (15, :pay)])
  expect payments(replay(case.played(), asking)) == 1
    and replay(case.played(), asking).steps.size == 15
  for run in replays(case, Behavior {}) {
    expect move_at(run, 8) == lose(:reply, a2) and move_at(run, 10) == :shop_timeout(a2)
    expect is_idle_click(run, 11) and run.steps.size == 11 and payments(run) == 1
  }
}

test "a replay has its built steps in order, waits where the customer did, and plays out at an end" (
  behavior: Behavior,
  changed: Behavior,
  picks: [u8; 9],
  more_picks: [u8; 12],
) {
  for case in [patient_case(behavior, picks), resumed_case(behavior, more_picks)] {
    for run in with_every_shop(case) + replays(case, changed) { expect_a_fair_replay(case, run) }
  }
}

test "a click that came when all was over overtakes nothing, whatever the shop" (
  behavior: Behavior,
  picks: [u8; 6],
) {
  opening: List<Move> = [:pay, lose(:request, a1), :shop_timeout(a1)]
  before = Run(behavior, 49.00, script_from(behavior, picks, opening: opening))
  clicks = before.end().shop.clicks
  case = Scenario { title: "", behavior, script: before.branch(before.steps.size, :pay) }
  for run in with_every_shop(case) {
    for index, step in run.steps {
      if step.after.shop.clicks > clicks and run.at(index).shop.clicks == clicks {
        expect run.at(index).in_flight.is_empty()
      }
    }
  }
}

test "waiting undoes no loss and no decline" (behavior: Behavior, picks: [u8; 9]) {
  case = patient_case(behavior, picks)
  expect_the_same_card(case)
  expect_the_same_losses(case)
}

test "nor does playing out at an end" (behavior: Behavior, picks: [u8; 12]) {
  case = resumed_case(behavior, picks)
  expect_the_same_card(case)
  expect_the_same_losses(case)
}

test "a corrected shop has the steps that the change showed" (
  behavior: Behavior,
  corrected: Behavior,
  picks: [u8; 9],
  more_picks: [u8; 12],
) {
  for case in [patient_case(behavior, picks), resumed_case(behavior, more_picks)] {
    runs = replays(case, corrected)
    expect runs[0].steps == runs[1].steps
  }
}

test "a correction is said to lose steps just when its replay misses one that was built" (
  behavior: Behavior,
  corrected: Behavior,
  picks: [u8; 9],
  more_picks: [u8; 12],
) {
  for case in [patient_case(behavior, picks), resumed_case(behavior, more_picks)] {
    missed = expect_a_fair_replay(case, replay(case.played(), corrected))
    expect case.would_lose_steps(case.total, corrected) == not missed.is_empty()
  }
}

test "a loss that only comes later isn't removed, but a delivery that can't come so soon is" {
  script = second_try() + [lose(:reply, a2)]
  expect not Scenario { title: "", behavior: asking, script }.would_lose_steps(49.00, Behavior {})
  expect Example.slow_request.scenario().would_lose_steps(49.00, Behavior {})
}

test "a new total that matches no changed cart leaves the steps as they were" (
  behavior: Behavior,
  picks: [u8; 12],
) {
  case = resumed_case(behavior, picks)
  var revised = copy case
  expect not case.would_lose_steps(19.99, behavior) and revised.correct(19.99, behavior)
  expect revised.played().steps.map(step => step.move)
    == replay(case.played(), behavior).steps.map(step => step.move)
}

test "a total that gets the changed cart accepted removes the retry that followed its refusal" {
  script = [Move.pay, :pay_for(64.00)][..]
    + taking(a1)[1..]
    + [deliver(:request, b1), deliver(:reply, b1), :shop_timeout(a1), lose(:request, a2)]
  case = Scenario { title: "", behavior: Behavior { keys: :per_order }, script }
  expect plays_as_written(case.played(), script)
  expect case.would_lose_steps(64.00, case.behavior)
}

test "near the limit, a correction is made in full or, if it has no room, not at all" (
  behavior: Behavior,
  corrected: Behavior,
  picks: [u8; 9],
  slack: u8,
) {
  var opening: List<Move> = [:pay, deliver(:request, a1)]
  for _ in 0..(70 - slack % 12) { opening += [lose(:debit, a1), :gateway_timeout(a1)] }
  script = patient_script(behavior, opening + [Move.shop_timeout(a1)], picks)
  case = Scenario { title: "", behavior, script: script[..min(script.size, max_moves)] }
  shown = replay(case.played(), corrected)
  var revised = copy case
  if revised.correct(case.total, corrected) {
    expect revised.played().steps.map(step => step.move) == shown.steps.map(step => step.move)
  } else {
    expect revised == case and shown.steps.size > max_moves
    expect not case.would_lose_steps(case.total, corrected)
  }
}
