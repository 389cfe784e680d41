// What came after the end comes after the end in a replay too.
import ./behavior { Behavior, Keys, OnExtra, OnNews, OnTimeout }
import ./disagreement
import ./examples { Example }
import ./moves { Move }
import ./replay { replay }
import ./run { Run }
import ./scenario { Scenario }
import ../fixtures/generated { offered, resumed_case, script_from }
import ../fixtures/runs { ending, is_an_end }
import ../fixtures/scripts { a1, a2, b1, b2, lose, with_steps }

test "a step about a charge that the changed shop never has doesn't spoil its cure" {
  example = Example.double_click.scenario()
  case = with_steps(example, [(15, each(Move.refund_by_hand(b1), :notify_again(b1)))])
  cure = Behavior { keys: :per_order }
  run = replay(case.played(), cure)
  expect ending(run) == ("Charged once", 10) and disagreement.first_in(run) is none
  expect run.steps == replay(example.played(), cure).steps
}

test "a shop that has the charge still takes the merchant's step" {
  case = with_steps(Example.double_click.scenario(), [(15, :refund_by_hand(b1))])
  run = replay(case.played(), Behavior { keys: :no_key })
  expect ending(run) == ("Charged twice, refunded", 20)
    and run.steps[14].move == :refund_by_hand(b1)
}

test "a refund after the end doesn't get a shop that asks first paid twice" {
  var case =
    with_steps(Example.double_click.scenario(), [(3, lose(:request, a1)), (4, :shop_timeout(b1))])
  expect case.correct(case.total, Behavior { keys: :no_key })
  asking = Behavior { on_timeout: :ask }
  expect ending(replay(case.played(), asking)) == ("Charged once", 13)

  refunded = with_steps(case, [(18, :refund_by_hand(b2))])
  expect ending(refunded.played()) == ("Charged twice, refunded", 23)
  expect replay(refunded.played(), asking).steps == replay(case.played(), asking).steps
}

test "a click after the end doesn't get a shop with a key paid twice" {
  var case =
    with_steps(Example.clean.scenario(), [(2, :shop_timeout(a1)), (8, :decline(a2)), (15, :pay)])
  cure = Behavior { keys: :per_click }
  run = replay(case.played(), cure)
  expect ending(run) == ("Charged once", 11)
  expect run.steps[10].move == :pay and run.steps[10].sent.is_empty()
  expect case.correct(case.total, cure) and case.played().steps == run.steps
}

test "up to each end, a replay plays as it would if the case stopped there" (
  behavior: Behavior,
  changed: Behavior,
  picks: [u8; 12],
) {
  case = resumed_case(behavior, picks)
  (happened, whole) = (case.played(), replay(case.played(), changed))
  for position in 1..case.script.size {
    if not is_an_end(happened.at(position)) { continue }
    stopped = Scenario { ..case, script: case.script[..position] }
    expect starts_with(whole, replay(stopped.played(), changed))
  }
}

test "adding a step after the end never changes a replay's earlier steps" (
  behavior: Behavior,
  changed: Behavior,
  picks: [u8; 8],
) {
  script = script_from(behavior, picks, opening: [:pay, :shop_timeout(a1)])
  case = Scenario { title: "", behavior, script }
  (happened, before) = (case.played(), replay(case.played(), changed))
  for move in offered(happened.end()) {
    extended = with_steps(case, [(happened.steps.size + 1, move)])
    expect starts_with(replay(extended.played(), changed), before)
  }
}

fn starts_with(run: Run, earlier: Run) -> Bool {
  earlier.steps.size <= run.steps.size and run.steps[..earlier.steps.size] == earlier.steps
}

test "with every shop, an example plays just as its script is written" {
  case = each(Example.all).scenario()
  (on_news, on_extra) = (each(OnNews.all), each(OnExtra.all))
  for keys in Keys.all {
    for on_timeout in OnTimeout.all {
      shop = Behavior { keys, on_timeout, on_news, on_extra }
      expect replay(case.played(), shop).steps == Run(shop, case.total, case.script).steps
    }
  }
}
