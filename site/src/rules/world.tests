import ./behavior { Keys, OnNews }
import ./run { Run }
import ../fixtures/generated { offered, run_from }
import ../fixtures/scripts { a1, a2, b1, deliver, lose, world_after }

fn play_all(edit world: World, moves: [Move]) {
  for move in moves { expect world.play(move) is not none }
}

fn finish(edit world: World) {
  while world.next_by_itself() is some(move) { play_all(edit world, [move]) }
}

fn at_the_bank(behavior: Behavior) -> World { world_after(behavior, [:pay, deliver(:request, a1)]) }

test "when nothing goes wrong, every shop is paid once and knows it" (behavior: Behavior) {
  var world = World(behavior, 49.00)
  finish(edit world)
  expect world.bank.taken() == 49.00 and world.shop.belief() == :paid
}

test "a declined card takes nothing, and the shop hears of it" (behavior: Behavior) {
  var world = at_the_bank(behavior)
  play_all(edit world, [:decline(a1)])
  expect world.shop.belief() == :waiting
  finish(edit world)
  expect world.bank.taken() == 0.0 and world.shop.belief() == :declined
}

test "a gateway that misses the bank's answer asks again, and the money moves once" {
  var world = at_the_bank(Behavior {})
  play_all(edit world, [deliver(:debit, a1), lose(:bank_answer, a1), :gateway_timeout(a1)])
  expect world.gateway.charges[0].status == :pending
  finish(edit world)
  expect world.bank.taken() == 49.00 and world.gateway.charges[0].status == :paid
}

test "a move that has nothing to act on can't be played" {
  var world = World(Behavior {}, 49.00)
  expect world.play(deliver(:reply, a1)) is none
  expect world.play(:shop_timeout(a1)) is none
  expect world.play(:notify_again(a1)) is none
  for _ in 0..max_clicks { play_all(edit world, [:pay]) }
  expect world.play(:pay) is none
}

fn answer_to(edit world: World, move: Move) -> List<Body> {
  effect = world.play(move) else panic("this move can be played")
  effect.sent.map(message => message.body)
}

test "until the bank's answer reaches the gateway, all that it can say is pending" {
  decision = each(deliver(:debit, a1), Move.decline(a1))
  var world = at_the_bank(Behavior { keys: :per_order, on_timeout: :ask })
  play_all(edit world, [decision, :shop_timeout(a1), :pay])
  pending = copy world.gateway.charges[0]
  expect pending.status == :pending and world.bank.ledger.size == 1

  expect answer_to(edit world, deliver(:request, a2)) == [:reply(pending)]
  expect answer_to(edit world, deliver(:request, b1)) == [:reply(pending)]
  expect answer_to(edit world, :notify_again(a1)) == [:notification(pending)]
  expect answer_to(edit world, :gateway_timeout(a1)) == [:debit(0, 49.00)]
}

test "a refusal gets to the shop, and the bank never hears of the request" {
  var world = at_the_bank(Behavior { keys: :per_order })
  play_all(edit world, [:pay_for(64.00)])
  expect answer_to(edit world, deliver(:request, b1)) == [:refusal(49.00)]
  finish(edit world)
  expect world.shop.requests.map(request => request.progress) == [:answered, :refused]
  expect world.bank.ledger == [Entry { number: 0, amount: 49.00, is_paid: true }]
}

// The harm in calling an order failed is that its customer has paid, or is still about to. Only a
// shop that lets old news overwrite the decline can go on to charge, and only by a new request.
fn expect_no_false_failure(world: World) {
  if world.shop.belief() is not (:declined | :unpaid) { return }
  var rest = copy world, has_forgotten = false
  while rest.next_by_itself() is some(move) {
    _ = rest.play(move)
    has_forgotten =
      has_forgotten or world.shop.charges.any(known => not rest.shop.charges.has(known))
    if not has_forgotten { expect rest.gateway.charges == world.gateway.charges }
  }

  expect rest.bank.times_charged() == 0
    or (has_forgotten and world.shop.behavior.on_news == :last_wins)
  expect rest.gateway.charges.all(
    charge => charge.status != :paid or world.shop.request(charge.origin) is none
  )
}

test "old news can undo a decline, and then a retry is charged" (on_news: OnNews) {
  script: List<Move> = [
    :pay,
    deliver(:request, a1),
    :decline(a1),
    deliver(:bank_answer, a1),
    lose(:reply, a1),
    deliver(:final_notice, a1),
  ]
  run = Run(Behavior { on_news }, 49.00, script)
  expect run.at(6).shop.belief() == :declined
  expect_no_false_failure(run.at(6))
  expect run.end().gateway.charges.map(charge => (charge.origin.serial, charge.status))
    == if on_news == :last_wins {
      [(1, Status.declined), (2, Status.paid)]
    } else {
      [(1, Status.declined)]
    }
}

test "an order that looks failed isn't charged" (behavior: Behavior, picks: [u8; 30]) {
  for step in run_from(behavior, picks).steps { expect_no_false_failure(step.after) }
}

fn explore(world: World, depth: Int) {
  expect_no_false_failure(world)
  if depth == 0 { return }
  for move in offered(world) {
    var next = copy world
    expect next.play(move) is not none
    explore(next, depth - 1)
  }
}

test "an order that looks failed isn't charged in any four moves after a declined retry" (
  keys: Keys,
  on_news: OnNews,
) {
  opening: List<Move> = [:pay, :shop_timeout(a1), deliver(:request, a2), :decline(a2)]
  explore(world_after(Behavior { keys, on_news }, opening), 4)
}
