// What changing or correcting the shop does to a case.
import json
import ./examples { Example }
import ../fixtures/cases { retry_by_hand }
import ../fixtures/generated { patient_case, patient_script, resumed_case }
import ../fixtures/replay_model { expect_a_fair_replay }
import ../fixtures/runs { has_a_merchant, plays_as_written }
import ../fixtures/scripts { a1, a2, b1, deliver, lose, second_try, taking }

test "a scenario reads back as it was written" (case: Scenario) {
  expect json.try_decode<Scenario>(json.encode(case)) == case
}

test "a change back to how the shop already behaves is no change" {
  var case = Example.lost_reply.scenario()
  case.change_to(Behavior {})
  expect case.changed is none
  case.change_to(Behavior { keys: :per_order })
  expect case.correct(case.total, Behavior { keys: :per_order })
  expect case.changed is none
}

test "a shop that never retried keeps no moves about a retry" {
  var case = Example.lost_reply.scenario()
  before = copy case.script
  expect case.correct(case.total, Behavior { on_timeout: :wait })
  expect case.script == before[..6]
}

test "a corrected shop keeps the merchant's step if it can take it, and otherwise drops it" {
  var case = retry_by_hand()
  expect case.correct(case.total, Behavior { keys: :per_request }) and has_a_merchant(case.played())
  expect case.correct(case.total, Behavior { keys: :per_click })
  expect not has_a_merchant(replay(case.played(), Behavior {}))
}

test "a corrected shop has the steps that the change showed" (
  behavior: Behavior,
  corrected: Behavior,
  picks: [u8; 9],
  more_picks: [u8; 12],
) {
  for case in [patient_case(behavior, picks), resumed_case(behavior, more_picks)] {
    var revised = copy case
    expect revised.correct(case.total, corrected)
    expect revised.played().steps == replay(case.played(), corrected).steps
  }
}

test "a correction is said to lose steps just when its replay misses one that was built" (
  behavior: Behavior,
  corrected: Behavior,
  picks: [u8; 9],
  more_picks: [u8; 12],
) {
  for case in [patient_case(behavior, picks), resumed_case(behavior, more_picks)] {
    missed = expect_a_fair_replay(case, replay(case.played(), corrected))
    expect case.would_lose_steps(case.total, corrected) == not missed.is_empty()
  }
}

test "a loss that only comes later isn't removed, but a delivery that can't come so soon is" {
  script = second_try() + [lose(:reply, a2)]
  case = Scenario { title: "", behavior: Behavior { on_timeout: :ask }, script }
  expect not case.would_lose_steps(49.00, Behavior {})
  expect Example.slow_request.scenario().would_lose_steps(49.00, Behavior {})
}

test "a new total that matches no changed cart leaves the steps as they were" (
  behavior: Behavior,
  picks: [u8; 12],
) {
  case = resumed_case(behavior, picks)
  var revised = copy case
  expect not case.would_lose_steps(19.99, behavior) and revised.correct(19.99, behavior)
  expect revised.played().steps.map(step => step.move)
    == replay(case.played(), behavior).steps.map(step => step.move)
}

test "a total that gets the changed cart accepted removes the retry that followed its refusal" {
  script = [Move.pay, :pay_for(64.00)][..]
    + taking(a1)[1..]
    + [deliver(:request, b1), deliver(:reply, b1), :shop_timeout(a1), lose(:request, a2)]
  case = Scenario { title: "", behavior: Behavior { keys: :per_order }, script }
  expect plays_as_written(case.played(), script)
  expect case.would_lose_steps(64.00, case.behavior)
}

test "near the limit, a correction is made in full or, if it has no room, not at all" (
  behavior: Behavior,
  corrected: Behavior,
  picks: [u8; 9],
  slack: u8,
) {
  var opening: List<Move> = [:pay, deliver(:request, a1)]
  for _ in 0..(70 - slack % 12) { opening += [lose(:debit, a1), :gateway_timeout(a1)] }
  script = patient_script(behavior, opening + [Move.shop_timeout(a1)], picks)
  case = Scenario { title: "", behavior, script: script[..min(script.size, max_moves)] }
  shown = replay(case.played(), corrected)
  var revised = copy case
  if revised.correct(case.total, corrected) {
    expect revised.played().steps.map(step => step.move) == shown.steps.map(step => step.move)
  } else {
    expect revised == case and shown.steps.size > max_moves
    expect not case.would_lose_steps(case.total, corrected)
  }
}
