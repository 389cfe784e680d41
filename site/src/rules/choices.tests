import ./behavior { Behavior }
import ./moves { Kind, Label }
import ../fixtures/generated { offered, runs_of_each_kind }

// Every move that can be played, found by trying them all. Three are left out for being no
// different from another choice: declining what the bank has decided, notifying that nothing has
// happened, and notifying of a refund by the name of its charge.
fn possible(world: World) -> List<Move> {
  var moves: List<Move> = [:pay, :pay_for(64.00)]
  for tag in world.shop.requests.map(request => request.tag) {
    for kind in Kind.all {
      moves += [:deliver(Label { kind, tag }), :lose(Label { kind, tag })]
    }

    moves += [:shop_timeout(tag), :gateway_timeout(tag), :refund_by_hand(tag)]
  }

  for charge in world.gateway.charges {
    if world.bank.ledger.all(entry => entry.number != charge.number) {
      moves.push(:decline(charge.origin))
    }

    if charge.status is :paid | :declined { moves.push(:notify_again(charge.origin)) }
    if charge.status == :refunded and charge.refund is some(tag) { moves.push(:notify_again(tag)) }
  }

  moves.filter(move => after(world, move) is not none)
}

test "whatever can happen next is offered once, and nothing else is" (
  behavior: Behavior,
  picks: [u8; 20],
) {
  for step in runs_of_each_kind(behavior, picks).flat_map(run => run.steps) {
    (shown, expected) = (offered(step.after), possible(step.after))
    expect shown.size == expected.size and expected.all(move => shown.has(move))
  }
}
