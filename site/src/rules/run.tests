import ../fixtures/generated { script_from }
import ../fixtures/runs { asked }
import ../fixtures/scripts { a1, a2, b1, deliver }

test "an empty script is a checkout in which nothing goes wrong" {
  run = Run(Behavior {}, 49.00, [])
  expect run.steps.size == 7 and run.dropped == 0
  expect run.at(3).bank.taken() == 0.0 and run.at(4).bank.taken() == 49.00
}

test "a branch keeps the steps before it, and the rest follows from the new move" {
  reply = Label { kind: :reply, tag: a1 }
  script = Run(Behavior {}, 49.00, []).branch(5, :lose(reply))
  expect script.size == 6
  run = Run(Behavior {}, 49.00, script)
  expect run.steps[6].move == deliver(:final_notice, a1)
  expect run.steps[7].move == :shop_timeout(a1) and run.steps.size == 8
}

test "a move that another shop gives no cause for is skipped" {
  retry = Label { kind: :request, tag: a2 }
  script: List<Move> = [:pay, :shop_timeout(a1), :deliver(retry)]
  expect Run(Behavior {}, 49.00, script).dropped == 0
  expect Run(Behavior { on_timeout: :wait }, 49.00, script).dropped == 1
}

test "a run has every move of its script that it can play, in order, before any other" (
  first: Behavior,
  second: Behavior,
  picks: [u8; 30],
) {
  script = script_from(first, picks)
  var world = World(second, 49.00), played = List<Move>()
  for move in script {
    if world.play(move) is not none { played.push(move) }
  }

  run = Run(second, 49.00, script)
  expect run.steps[..played.size].map(step => step.move) == played
  expect run.at(played.size) == world

  // The others are dropped, but for the losses and declines that happen once the script is over.
  late = run.steps[played.size..].count(step => step.move is :lose(_) | :decline(_))
  expect run.dropped == script.size - played.size - late
}

test "any script ends, with any shop" (first: Behavior, second: Behavior, picks: [u8; 30]) {
  end = copy Run(second, 49.00, script_from(first, picks)).end()
  expect end.in_flight.is_empty()
  expect end.shop.requests.all(request => request.progress != :waiting)
  expect Set.of(end.shop.requests.map(request => request.tag)).size == end.shop.requests.size
  expect end.bank.ledger.size == end.gateway.charges.size
}

test "even a script of nonsense ends" (behavior: Behavior, script: List<Move>) {
  expect Run(behavior, 49.00, script).end().in_flight.is_empty()
}

test "a skipped refund by hand isn't made up for when the shop hears of the payment later" {
  script: List<Move> = [:pay, :pay, :refund_by_hand(b1)]
  run = Run(Behavior {}, 49.00, script)
  expect run.dropped == 1 and asked(run).is_empty()
  expect after(run.end(), :refund_by_hand(b1)) is not none
}
