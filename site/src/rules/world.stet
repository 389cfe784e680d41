// The three parties and the network between them. This is the only code that sees them all.
import ./bank { Bank }
import ./behavior { Behavior }
import ./gateway { Gateway }
import ./messages { Charge, Entry, Message, Tag }
import ./money { Amount }
import ./moves { Label, Move, label_of }
import ./shop { Shop }

// Clicks on Pay are named by letters, from A to F.
pub const max_clicks = 6

pub type World {
  pub readonly shop: Shop,
  pub readonly gateway: Gateway,
  pub readonly bank: Bank,
  // These are in the order in which they were sent.
  pub readonly in_flight: List<Message>,
}

// `taken` is the message that a move delivered or lost.
pub data Effect { taken: Message?, sent: List<Message> }

pub fn World.new(behavior: Behavior, total: Amount) -> World {
  World { shop: Shop(behavior, total), gateway: Gateway(), bank: Bank(), in_flight: [] }
}

// Returns none, and changes nothing, if the move can't happen now.
pub fn World.play(edit self, move: Move) -> Effect? {
  // A party's records change only when it acts or receives a message.
  claim move.actor() == some(:shop) or identical(@shop, old @shop)
  claim move.actor() == some(:gateway) or identical(@gateway, old @gateway)
  claim move.actor() == some(:bank) or identical(@bank, old @bank)
  claim if result is none { identical(self, old self) }

  // What it receives is a message that was on its way to it.
  claim if move is :deliver(label) and result is some(effect) {
    effect.taken is some(message) and (old @in_flight).has(message) and label_of(message) == label
  }

  // A timeout changes nobody's record of any charge.
  claim if move is :shop_timeout(_) | :gateway_timeout(_) {
    @shop.charges == old @shop.charges and identical(@gateway, old @gateway)
  }

  effect = try match move {
    :pay => @click(copy @shop.total)
    :pay_for(total) => @click(total)
    :deliver(label) => @deliver(label, true)
    :decline(tag) => @deliver(Label { kind: :debit, tag }, false)
    :lose(label) => @take_from_network(label).map(lost => Effect { taken: lost, sent: [] })
    :shop_timeout(tag) => @time_out_shop(tag)
    :gateway_timeout(tag) => @time_out_gateway(tag)
    :notify_again(tag) => @notify_again(tag)
  }

  @in_flight += effect.sent
  effect
}

// What happens next if nothing more goes wrong. The oldest message arrives, and a party times out
// only when there's nothing left that could answer it.
pub fn World.next_by_itself(self) -> Move? {
  if @shop.clicks == 0 { return some(:pay) }
  if @in_flight.first() is some(message) { return some(:deliver(label_of(message))) }
  if @gateway.charges.first_where(charge => charge.status == :pending) is some(charge) {
    return some(:gateway_timeout(charge.origin))
  }

  request = try @shop.requests.first_where(request => request.progress == :waiting)
  some(:shop_timeout(request.tag))
}

fn World.click(edit self, total: Amount) -> Effect? {
  if @shop.clicks >= max_clicks { return none }
  Effect { taken: none, sent: @shop.take_click(total) }
}

fn World.take_from_network(edit self, label: Label) -> Message? {
  at = try @in_flight.find_where(message => label_of(message) == label)
  @in_flight.remove(at)
}

// Hands a message to the party that it's for, which is shown nothing else.
fn World.deliver(edit self, label: Label, bank_approves: Bool) -> Effect? {
  message = try @take_from_network(label)
  tag = message.tag
  var sent = List<Message>()
  match message.body {
    :charge_request(idempotency_key, amount) => sent = @gateway.charge(tag, idempotency_key, amount)
    :lookup => sent = [@gateway.look_up(tag)]
    :bank_answer(entry) => sent = @gateway.hear_from_bank(entry)
    :debit(number, amount) => sent = [@bank.debit(tag, number, amount, bank_approves)]
    :reply(charge) => @shop.hear_reply(tag, charge)
    :refusal(_) => @shop.hear_refusal(tag)
    :not_found => sent = @shop.hear_not_found(tag)
    :notification(charge) => @shop.hear_news(charge)
  }

  Effect { taken: message, sent }
}

fn World.time_out_shop(edit self, tag: Tag) -> Effect? {
  if not @shop.is_waiting_for(tag) { return none }
  Effect { taken: none, sent: @shop.time_out(tag) }
}

// The bank may have taken the money, so the charge stays pending and the gateway asks again.
fn World.time_out_gateway(self, origin: Tag) -> Effect? {
  charge = try @gateway.charge_from(origin)
  if charge.status != :pending { return none }
  Effect { taken: none, sent: [gateway.debit(charge)] }
}

fn World.notify_again(self, origin: Tag) -> Effect? {
  Effect { taken: none, sent: [gateway.notification(try @gateway.charge_from(origin))] }
}
