import ./behavior { Keys, OnNews }
import ./messages { Status }
import ../fixtures/generated { offered, run_from, script_from }
import ../fixtures/scripts { a1, a2, deliver, lose, world_after }

test "an empty script is a checkout in which nothing goes wrong" {
  run = Run(Behavior {}, 49.00, [])
  expect run.steps.size == 7 and run.dropped == 0
  expect run.at(3).bank.taken() == 0.0 and run.at(4).bank.taken() == 49.00
}

test "a branch keeps the steps before it, and the rest follows from the new move" {
  reply = Label { kind: :reply, tag: a1 }
  script = Run(Behavior {}, 49.00, []).branch(5, :lose(reply))
  expect script.size == 6
  run = Run(Behavior {}, 49.00, script)
  expect run.steps[6].move == deliver(:final_notice, a1)
  expect run.steps[7].move == :shop_timeout(a1) and run.steps.size == 8
}

test "a move that another shop gives no cause for is skipped" {
  retry = Label { kind: :request, tag: a2 }
  script: List<Move> = [:pay, :shop_timeout(a1), :deliver(retry)]
  expect Run(Behavior {}, 49.00, script).dropped == 0
  expect Run(Behavior { on_timeout: :wait }, 49.00, script).dropped == 1
}

test "a replay has every move of the script that it can play, in order, before any other" (
  first: Behavior,
  second: Behavior,
  picks: [u8; 30],
) {
  script = script_from(first, picks)
  var world = World(second, 49.00), played = List<Move>()
  for move in script {
    if world.play(move) is not none { played.push(move) }
  }

  run = Run(second, 49.00, script)
  expect run.steps[..played.size].map(step => step.move) == played
  expect run.at(played.size) == world

  // The others are dropped, but for the losses and declines that happen once the script is over.
  late = run.steps[played.size..].count(step => step.move is :lose(_) | :decline(_))
  expect run.dropped == script.size - played.size - late
}

test "any script ends, with any shop" (first: Behavior, second: Behavior, picks: [u8; 30]) {
  end = copy Run(second, 49.00, script_from(first, picks)).end()
  expect end.in_flight.is_empty()
  expect end.shop.requests.all(request => request.progress != :waiting)
  expect Set.of(end.shop.requests.map(request => request.tag)).size == end.shop.requests.size
  expect end.bank.ledger.size == end.gateway.charges.size
}

test "even a script of nonsense ends" (behavior: Behavior, script: List<Move>) {
  expect Run(behavior, 49.00, script).end().in_flight.is_empty()
}

// The harm in calling an order failed is that its customer has paid, or is still about to. Only a
// shop that lets old news overwrite the decline can go on to charge, and only by a new request.
fn expect_no_false_failure(world: World) {
  if world.shop.belief() is not (:declined | :unpaid) { return }
  var rest = copy world, has_forgotten = false
  while rest.next_by_itself() is some(move) {
    _ = rest.play(move)
    has_forgotten =
      has_forgotten or world.shop.charges.any(known => not rest.shop.charges.has(known))
    if not has_forgotten { expect rest.gateway.charges == world.gateway.charges }
  }

  expect rest.bank.times_charged() == 0
    or (has_forgotten and world.shop.behavior.on_news == :last_wins)
  expect rest.gateway.charges.all(
    charge => charge.status != :paid or world.shop.request(charge.origin) is none
  )
}

test "old news can undo a decline, and then a retry is charged" (on_news: OnNews) {
  script: List<Move> = [
    :pay,
    deliver(:request, a1),
    :decline(a1),
    deliver(:bank_answer, a1),
    lose(:reply, a1),
    deliver(:final_notice, a1),
  ]
  run = Run(Behavior { on_news }, 49.00, script)
  expect run.at(6).shop.belief() == :declined
  expect_no_false_failure(run.at(6))
  expect run.end().gateway.charges.map(charge => (charge.origin.attempt, charge.status))
    == if on_news == :last_wins {
      [(1, Status.declined), (2, Status.paid)]
    } else {
      [(1, Status.declined)]
    }
}

test "an order that looks failed isn't charged" (behavior: Behavior, picks: [u8; 30]) {
  for step in run_from(behavior, picks).steps { expect_no_false_failure(step.after) }
}

fn explore(world: World, depth: Int) {
  expect_no_false_failure(world)
  if depth == 0 { return }
  for move in offered(world) {
    var next = copy world
    expect next.play(move) is not none
    explore(next, depth - 1)
  }
}

test "nor is it in any four moves after a retry has been declined" (keys: Keys, on_news: OnNews) {
  opening: List<Move> = [:pay, :shop_timeout(a1), deliver(:request, a2), :decline(a2)]
  explore(world_after(Behavior { keys, on_news }, opening), 4)
}
