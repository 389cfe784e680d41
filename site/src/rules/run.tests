import ./behavior { Keys, OnNews }
import ./messages { Tag }
import ./moves { Label }
import ./scripts { offered, run_from, script_from }

const a1 = Tag { click: 1, attempt: 1 }

test "an empty script is a checkout in which nothing goes wrong" {
  run = Run(Behavior {}, 49.00, [])
  expect run.steps.size == 7 and run.skipped == 0
  expect run.at(3).bank.taken() == 0.0 and run.at(4).bank.taken() == 49.00
}

test "a branch keeps the steps before it, and the rest follows from the new move" {
  reply = Label { kind: :reply, tag: a1 }
  script = Run(Behavior {}, 49.00, []).branch(5, :lose(reply))
  expect script.size == 6
  run = Run(Behavior {}, 49.00, script)
  expect run.steps[6].move == :deliver(Label { kind: :final_notice, tag: a1 })
  expect run.steps[7].move == :shop_timeout(a1) and run.steps.size == 8
}

test "a move that another shop gives no cause for is skipped" {
  retry = Label { kind: :request, tag: Tag { click: 1, attempt: 2 } }
  script: List<Move> = [:pay, :shop_timeout(a1), :deliver(retry)]
  expect Run(Behavior {}, 49.00, script).skipped == 0
  expect Run(Behavior { on_timeout: :wait }, 49.00, script).skipped == 1
}

test "any script ends, with any shop" (first: Behavior, second: Behavior, picks: [u8; 30]) {
  end = copy Run(second, 49.00, script_from(first, picks)).end()
  expect end.in_flight.is_empty()
  expect end.shop.requests.all(request => request.progress != :waiting)
  expect Set.of(end.shop.requests.map(request => request.tag)).size == end.shop.requests.size
  expect end.bank.ledger.size == end.gateway.charges.size
}

test "even a script of nonsense ends" (behavior: Behavior, script: List<Move>) {
  expect Run(behavior, 49.00, script).end().in_flight.is_empty()
}

// The harm in calling an order failed is that its customer has paid, or is still about to.
fn expect_no_false_failure(world: World) {
  if world.shop.belief() is not (:declined | :unpaid) { return }
  var rest = copy world
  while rest.next_by_itself() is some(move) { _ = rest.play(move) }
  expect rest.bank.times_charged() == 0
}

test "an order that looks failed is never charged" (behavior: Behavior, picks: [u8; 30]) {
  for step in run_from(behavior, picks).steps { expect_no_false_failure(step.after) }
}

fn explore(world: World, depth: Int) {
  expect_no_false_failure(world)
  if depth == 0 { return }
  for move in offered(world) {
    var next = copy world
    expect next.play(move) is not none
    explore(next, depth - 1)
  }
}

test "nor is it in any four moves after a retry has been declined" (keys: Keys, on_news: OnNews) {
  a2 = Tag { click: 1, attempt: 2 }
  opening: List<Move> = [
    :pay,
    :shop_timeout(a1),
    :deliver(Label { kind: :request, tag: a2 }),
    :decline(a2),
  ]
  var world = World(Behavior { keys, on_news }, 49.00)
  for move in opening { expect world.play(move) is not none }
  explore(world, 4)
}
