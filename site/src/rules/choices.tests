import ./behavior { Behavior }
import ./moves { Kind, Label }
import ./scripts { offered, run_from }

// Every move that can be played, found by trying them all. Two are left out for being no different
// from another choice: declining what the bank has decided, and notifying that nothing has
// happened.
fn possible(world: World) -> List<Move> {
  var moves: List<Move> = [:pay, :pay_for(64.00)]
  for request in world.shop.requests {
    tag = request.tag
    for kind in Kind.all {
      moves += [:deliver(Label { kind, tag }), :lose(Label { kind, tag })]
    }

    moves += [:shop_timeout(tag), :gateway_timeout(tag)]
  }

  for charge in world.gateway.charges {
    if world.bank.ledger.all(entry => entry.number != charge.number) {
      moves.push(:decline(charge.origin))
    }

    if charge.status != :pending { moves.push(:notify_again(charge.origin)) }
  }

  moves.filter(move => after(world, move) is not none)
}

test "whatever can happen next is offered once, and nothing else is" (
  behavior: Behavior,
  picks: [u8; 20],
) {
  for step in run_from(behavior, picks).steps {
    (shown, expected) = (offered(step.after), possible(step.after))
    expect shown.size == expected.size and expected.all(move => shown.has(move))
  }
}
