import ./money { Dollars }
import ./replay { replay }
import ./run { Run }
import ../fixtures/cases { lost_request }
import ../fixtures/runs { plays_as_written }

fn taken(example: Example, behavior: Behavior) -> Dollars {
  replay(example.scenario().played(), behavior).end().bank.taken()
}

test "each example plays as it's written, and goes wrong" (example: Example) {
  case = example.scenario()
  run = case.played()
  expect plays_as_written(run, case.script)
  expect run.end().bank.times_charged() == if example == :clean { 1 } else { 2 }
}

test "one key for the order mends every example" (example: Example, behavior: Behavior) {
  expect taken(example, Behavior { ..behavior, keys: :per_order }) == 49.00
}

test "with one key for each click, retries that all arrive add no charge to either click" {
  script: List<Move> = [
    :pay,
    :pay_for(64.00),
    :shop_timeout(a1),
    :shop_timeout(b1),
    :shop_timeout(a2),
  ]
  end = copy Run(Behavior { keys: :per_click }, 49.00, script).end()
  expect end.gateway.charges.map(charge => charge.origin) == [a1, b1]
  expect end.gateway.repeats.map(repeat => (repeat.number, repeat.is_refused))
    == [(0, false), (1, false), (0, false)]
  expect end.bank.taken() == 113.00
}

test "the lesser changes mend only what they're aimed at" {
  expect taken(:lost_reply, Behavior { keys: :per_click }) == 49.00
  expect taken(:lost_reply, Behavior { keys: :per_request }) == 98.00
  expect taken(:lost_reply, Behavior { on_timeout: :ask }) == 49.00
  expect taken(:lost_reply, Behavior { on_news: :keep_result }) == 98.00
  expect taken(:out_of_order, Behavior { on_news: :keep_result }) == 49.00
  expect taken(:double_click, Behavior { on_timeout: :wait }) == 98.00
  expect taken(:slow_request, Behavior { on_timeout: :ask, keys: :per_click }) == 49.00
  expect taken(:changed_cart, Behavior { keys: :per_click }) == 113.00
}

test "the lost refund is the double click, with R1 lost at step 15" {
  expect Example.lost_refund.scenario() == Scenario { ..lost_request(), title: "The lost refund" }
}
