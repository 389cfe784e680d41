// What came after the end comes after the end in a replay too.
import ./behavior { Behavior }
import ./disagreement
import ./examples { Example }
import ./messages { Tag }
import ./moves { Move }
import ./refund_cases { played }
import ./run { Run }
import ./scenario { Scenario }
import ./scripts { a1, a2, b1, lose, with_steps }
import ../words/outcome { verdict }

fn ending(run: Run) -> (Text, Int) { (verdict(run.end()).text, run.steps.size) }

test "a step about a charge that the changed shop never has doesn't spoil its cure" {
  example = Example.double_click.scenario()
  case = with_steps(example, [(15, each(Move.refund_by_hand(b1), :notify_again(b1)))])
  cure = Behavior { keys: :per_order }
  run = case.run_with(cure)
  expect ending(run) == ("Charged once", 10) and disagreement.first_in(run) is none
  expect run.steps == example.run_with(cure).steps
}

test "a shop that has the charge still takes the merchant's step" {
  case = with_steps(Example.double_click.scenario(), [(15, :refund_by_hand(b1))])
  run = case.run_with(Behavior { keys: :no_key })
  expect ending(run) == ("Charged twice, refunded", 20)
    and run.steps[14].move == :refund_by_hand(b1)
}

test "a refund after the end doesn't get a shop that asks first paid twice" {
  var case =
    with_steps(Example.double_click.scenario(), [(3, lose(:request, a1)), (4, :shop_timeout(b1))])
  expect case.set_behavior(Behavior { keys: :no_key })
  asking = Behavior { on_timeout: :ask }
  expect ending(case.run_with(asking)) == ("Charged once", 13)

  refunded = with_steps(case, [(18, :refund_by_hand(Tag { click: 2, attempt: 2 }))])
  expect ending(played(refunded)) == ("Charged twice, refunded", 23)
  expect refunded.run_with(asking).steps == case.run_with(asking).steps
}

test "a click after the end doesn't get a shop with a key paid twice" {
  var case =
    with_steps(Example.clean.scenario(), [(2, :shop_timeout(a1)), (8, :decline(a2)), (15, :pay)])
  cure = Behavior { keys: :per_click }
  run = case.run_with(cure)
  expect ending(run) == ("Charged once", 11)
  expect run.steps[10].move == :pay and run.steps[10].sent.is_empty()
  expect case.set_behavior(cure) and played(case).steps == run.steps
}
