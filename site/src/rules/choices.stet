// What someone who is building an exchange can make happen next.
import ./messages { Message }
import ./moves { Move, label_of }
import ./world { World, after, max_clicks }

// The messages in flight, with just one of each label. The oldest is the one that a move would
// take.
pub fn distinct_messages(world: World) -> List<Message> {
  var found = List<Message>()
  for message in world.in_flight {
    if not found.any(other => label_of(other) == label_of(message)) { found.push(message) }
  }

  found
}

pub fn fates_of(world: World, message: Message) -> List<Move> {
  label = label_of(message)
  if message.body is :debit(number, _) and world.bank.entry_for(number) is none {
    return [:deliver(label), :decline(label.tag), :lose(label)]
  }

  [:deliver(label), :lose(label)]
}

// The moves that don't need a message to arrive. A changed cart needs an amount, so it isn't here.
pub fn actions(world: World) -> List<Move> {
  var found = world.shop.awaited().map(request => Move.shop_timeout(request.tag))
  for charge in world.gateway.charges {
    tag = charge.latest_request()
    found.push(if charge.status.awaits_bank { :gateway_timeout(tag) } else { :notify_again(tag) })
  }

  for charge in world.shop.refundable().sorted_by(charge => charge.number) {
    found.push(:refund_by_hand(charge.origin))
  }

  if can_click(world) { found.push(:pay) }
  found
}

pub fn can_click(world: World) -> Bool {
  claim result == (after(world, :pay) is not none)

  world.shop.clicks < max_clicks
}
