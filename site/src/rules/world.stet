// The three parties and the network between them. Only this code can change more than one.
import ./bank { Bank }
import ./behavior { Behavior }
import ./gateway { Gateway, Repeat }
import ./messages { Body, Charge, Entry, IdempotencyKey, Message, Status, Tag }
import ./money { Amount }
import ./moves { Label, Move, label_of }
import ./shop {
  Progress, Request, Shop, accounts_for, comes_after, differ_only_by, has_recorded,
  is_payment_to_keep, is_same_or_advanced, max_attempts, refunds_among, tries_left,
}

part promises
part ending

// Clicks on Pay are named by letters, from A to F.
pub const max_clicks = 6

// What follows from these claims, such as which keys prevent a second charge, is in promises.stet.
pub type World {
  pub readonly shop: Shop,
  pub readonly gateway: Gateway,
  pub readonly bank: Bank,
  // These are in the order in which they were sent.
  pub readonly in_flight: List<Message>,
}
  claim @shop.clicks <= max_clicks
  // The gateway never records a charge as paid, declined or refunded unless that's what the bank
  // did.
  claim every charge in @gateway.charges { is_borne_out(charge, @bank) }
  // The shop is never ahead of the gateway, from which it has all its news.
  claim every charge in @shop.charges { is_copy(charge, @gateway.charges) }
  // The bank handles only the gateway's charges, each for its own amount.
  claim every entry in @bank.ledger { is_on_record(entry.number, entry.amount, @gateway.charges) }
  // Each charge is for the amount that the shop asked for when the customer made that click.
  claim every charge in @gateway.charges {
    was_requested(charge.origin, charge.idempotency_key, charge.amount, @shop.requests)
  }
  // A request is refused only where one key is used for two clicks, and so perhaps for two carts.
  claim @shop.behavior.keys == :per_order or @gateway.repeats.all(repeat => not repeat.is_refused)
  // A request opens at most one charge, even if it has no key.
  claim every a in @gateway.charges {
    every b in @gateway.charges { a.origin != b.origin or a.number == b.number }
  }
  // The shop stops doubting a request only when an answer has told it what came of it.
  claim every request in @shop.requests {
    is_rightly_marked(request, @shop.charges, @gateway.charges)
  }
  // The bank refunds only what the gateway asked it to, the gateway only what the shop did, and the
  // shop asks only about payments.
  claim every number in @bank.refunded {
    number < @gateway.charges.size and @gateway.charges[number].refund is not none
  }
  claim every charge in @gateway.charges {
    if charge.refund is some(tag) { was_asked(tag, charge.number, @shop.requests) }
  }
  claim every request in @shop.requests {
    if request.purpose is :refund(number) {
      number < @gateway.charges.size and is_payment(@gateway.charges[number].status)
    }
  }
  // There's always a payment that the shop hasn't asked to refund.
  claim keeps_a_payment(@gateway.charges, @shop.requests)
  // The rest are what keep the others true from one move to the next.
  claim every message in @in_flight { is_faithful(message, @gateway.charges, @bank) }
  claim every message in @in_flight { has_a_cause(message, @shop, @gateway.charges) }
  claim every i, a in @in_flight {
    every j, b in @in_flight {
      if a.body is :charge_request(_, _) and b.body is :charge_request(_, _) {
        i == j or a.tag != b.tag
      }
    }
  }

spec fn is_payment(status: Status) -> Bool { status is :paid | :refunding | :refunded }

spec fn is_borne_out(charge: Charge, bank: Bank) -> Bool {
  entry = Entry { number: charge.number, amount: charge.amount, is_paid: is_payment(charge.status) }
  (charge.status == :pending or bank.ledger.has(entry))
    and (charge.status != :refunded or bank.refunded.has(charge.number))
}

// The shop has sent this refund request, for this charge.
spec fn was_asked(tag: Tag, number: Size, requests: [Request]) -> Bool {
  any request in requests { request.tag == tag and request.purpose == :refund(number) }
}

spec fn keeps_a_payment(charges: [Charge], requests: [Request]) -> Bool {
  (every request in requests { request.purpose is not :refund(_) })
    or any charge in charges { is_payment_to_keep(charge, requests) }
}

// It's the gateway's record, either as that stands or as it was at an earlier stage.
spec fn is_copy(charge: Charge, charges: [Charge]) -> Bool {
  if charge.number >= charges.size { return false }
  now = charges[charge.number]
  charge == now
    or charge == Charge { ..now, status: :pending, refund: none }
    or (now.refund is not none and charge == Charge { ..now, status: :paid, refund: none })
    or (now.status == :refunded and charge == Charge { ..now, status: :refunding })
}

spec fn is_on_record(number: Size, amount: Amount, charges: [Charge]) -> Bool {
  number < charges.size and charges[number].amount == amount
}

spec fn was_requested(
  tag: Tag,
  idempotency_key: IdempotencyKey?,
  amount: Amount,
  requests: [Request],
) -> Bool {
  any request in requests {
    request.tag == tag
      and request.purpose == :charge(amount)
      and request.idempotency_key == idempotency_key
  }
}

spec fn is_rightly_marked(request: Request, known: [Charge], charges: [Charge]) -> Bool {
  request.purpose is not :charge(_) or match request.progress {
    :waiting | :timed_out => true
    :answered => any charge in known { accounts_for(charge, request) }
    :refused => clashes(request, charges)
    :not_found => false
  }
}

spec fn has_record_of(charge: Charge, known: [Charge]) -> Bool {
  any record in known {
    record.origin == charge.origin and record.idempotency_key == charge.idempotency_key
  }
}

// Its key has been used for another amount.
spec fn clashes(request: Request, charges: [Charge]) -> Bool {
  request.idempotency_key is not none and any charge in charges {
    charge.idempotency_key == request.idempotency_key and request.amount() != charge.amount
  }
}

spec fn is_faithful(message: Message, charges: [Charge], bank: Bank) -> Bool {
  match message.body {
    :charge_request(_, _) => every charge in charges { charge.origin != message.tag }
    :reply(charge) | :notification(charge) => is_copy(charge, charges)
    :debit(number, amount) => is_on_record(number, amount, charges)
    :bank_answer(entry) => bank.ledger.has(entry)
    :credit(number, amount) =>
      is_on_record(number, amount, charges) and charges[number].refund == message.tag
    :credit_answer(number) =>
      bank.refunded.has(number) and number < charges.size and charges[number].refund == message.tag
    :lookup | :refusal(_) | :not_found | :refund_request(_) => true
  }
}

spec fn has_a_cause(message: Message, shop: Shop, charges: [Charge]) -> Bool {
  any request in shop.requests {
    request.tag == message.tag and fits(message.body, request, charges)
  }
}

// Whether a message could be this request, or follow from it. A refund's messages are named after
// refund requests, and no others are.
spec fn fits(body: Body, request: Request, charges: [Charge]) -> Bool {
  match body {
    :charge_request(idempotency_key, amount) =>
      request.purpose == :charge(amount) and request.idempotency_key == idempotency_key
    :lookup | :not_found => request.purpose is :lookup(_)
    :refund_request(number) => request.purpose == :refund(number)
    :reply(charge) => match request.purpose {
      :charge(_) => accounts_for(charge, request)
      :lookup(_) => true
      :refund(_) => charge.refund is not none
    }
    :refusal(_) => clashes(request, charges)
    :notification(charge) => request.tag.is_refund() == (charge.refund is not none)
    :debit(_, _) | :bank_answer(_) => not request.tag.is_refund()
    :credit(_, _) | :credit_answer(_) => request.tag.is_refund()
  }
}

// `taken` is the message that a move delivered or lost.
pub data Effect { taken: Message?, sent: List<Message> }

pub fn World.new(behavior: Behavior, total: Amount) -> World {
  claim result.shop.behavior == behavior and result.shop.total == total and result.shop.clicks == 0
  claim result.shop.requests.is_empty() and result.gateway.charges.is_empty()
  claim result.in_flight.is_empty()

  World { shop: Shop(behavior, total), gateway: Gateway(), bank: Bank(), in_flight: [] }
}

// Returns none, and changes nothing, if the move can't happen now.
pub fn World.play(edit self, move: Move) -> Effect? {
  // A party's records change only when it acts or receives a message.
  claim move.actor() == some(:shop) or identical(@shop, old @shop)
  claim move.actor() == some(:gateway) or identical(@gateway, old @gateway)
  claim move.actor() == some(:bank) or identical(@bank, old @bank)
  claim @shop.behavior == old @shop.behavior
  claim if result is none { identical(self, old self) }

  // What it receives is the oldest message on its way that has the move's label. If there is one,
  // nothing stops the move, and a move that names no message takes none.
  spec at = (old @in_flight).find_where(message => label_of(message) == label_in(move))
  claim if label_in(move) is not none { (result is none) == (at is none) }
  claim if result is some(effect) { effect.taken == at.map(index => (old @in_flight)[index]) }

  // The network only carries messages. It loses that one, gains what was sent, and alters none.
  claim if result is some(effect) {
    match at {
      some(index) =>
        @in_flight == (old @in_flight)[..index] + (old @in_flight)[index + 1..] + effect.sent
      none => @in_flight == old @in_flight + effect.sent
    }
  }

  // Nobody sends in another's name, and a loss sends nothing.
  claim if result is some(effect) {
    every message in effect.sent { label_of(message).kind.from == move.actor() }
  }

  // A timeout changes nobody's record of any charge.
  claim if move is :shop_timeout(_) | :gateway_timeout(_) {
    @shop.charges == old @shop.charges and identical(@gateway, old @gateway)
  }

  claim if move is :shop_timeout(_) | :gateway_timeout(_) and @shop.belief() == :declined {
    old @shop.belief() == :declined
  }

  // The gateway never forgets a charge or its key, and the bank never takes back an entry.
  claim every i, charge in old @gateway.charges {
    i < @gateway.charges.size
      and @gateway.charges[i] == Charge {
        ..charge,
        status: @gateway.charges[i].status,
        refund: @gateway.charges[i].refund,
      }
  }

  claim every entry in old @bank.ledger { @bank.ledger.has(entry) }
  claim every number in old @bank.refunded { @bank.refunded.has(number) }

  // Nor does a shop that keeps final results go back, whichever message brings it older news.
  claim if @shop.behavior.on_news == :keep_result {
    every charge in old @shop.charges { is_same_or_advanced(charge, @shop.charges) }
  }

  // Only a click on Pay counts as one or changes the cart, and a click's requests keep its total.
  claim if move is :pay | :pay_for(_) and result is not none {
    @shop.clicks == old @shop.clicks + 1 and every request in @shop.requests {
      if request.tag.click() == @shop.clicks {
        request.amount() == if move is :pay_for(total) { total } else { old @shop.total }
      }
    }
  } else {
    @shop.clicks == old @shop.clicks and @shop.total == old @shop.total
  }

  claim every i, request in old @shop.requests {
    i < @shop.requests.size
      and @shop.requests[i] == Request { ..request, progress: @shop.requests[i].progress }
  }

  // A charge is opened only by a request that has arrived, and has that request's key and amount.
  claim @gateway.charges.size == old @gateway.charges.size
    or (@gateway.charges.size == old @gateway.charges.size + 1
      and @gateway.charges.last() is some(opened)
      and result?.taken?.body == some(:charge_request(opened.idempotency_key, opened.amount)))

  effect = try match move {
    :pay => @click(copy @shop.total)
    :pay_for(total) => @click(total)
    :deliver(label) => @deliver(label, true)
    :decline(tag) => @deliver(Label { kind: :debit, tag }, false)
    :lose(label) => @take_from_network(label).map(lost => Effect { taken: lost, sent: [] })
    :shop_timeout(tag) => @time_out_shop(tag)
    :gateway_timeout(tag) => @time_out_gateway(tag)
    :notify_again(tag) => @notify_again(tag)
    :refund_by_hand(origin) => @refund_by_hand(origin)
  }

  @in_flight += effect.sent
  effect
}

// Whether the world's claims would still hold with this message in flight. The helpers below claim
// it of what they send, which keeps the proof of `play` short.
spec fn World.can_carry(self, message: Message) -> Bool {
  is_faithful(message, @gateway.charges, @bank)
    and has_a_cause(message, @shop, @gateway.charges)
    and (message.body is not :charge_request(_, _) or every other in @in_flight {
      other.body is not :charge_request(_, _) or other.tag != message.tag
    })
}

// A request to charge is sent alone, so two of these can't have the same tag either.
spec fn World.can_carry_all(self, messages: [Message]) -> Bool {
  every message in messages {
    @can_carry(message) and (messages.size == 1 or message.body is not :charge_request(_, _))
  }
}

// The world after a move, and what the move took from the network and sent. It's for
// claims, which can't make a call that edits.
pub fn after(take world: World, move: Move) -> (World, Effect)? {
  effect = try world.play(move)
  (world, effect)
}

// The label of the message that a move needs.
spec fn label_in(move: Move) -> Label? {
  match move {
    :deliver(label) | :lose(label) => label
    :decline(tag) => Label { kind: :debit, tag }
    else => none
  }
}

pub spec fn World.is_over(self) -> Bool {
  @shop.clicks > 0
    and @in_flight.is_empty()
    and (every charge in @gateway.charges { charge.status is not (:pending | :refunding) })
    and every request in @shop.requests { request.progress != :waiting }
}

// What happens next if nothing more goes wrong. The oldest message arrives, and a party times out
// only when there's nothing left that could answer it.
pub fn World.next_by_itself(self) -> Move? {
  claim (result is none) == @is_over()

  if @shop.clicks == 0 { return some(:pay) }
  if @in_flight.first() is some(message) { return some(:deliver(label_of(message))) }
  if @gateway.charges.first_where(charge => charge.status.awaits_bank) is some(charge) {
    return some(:gateway_timeout(charge.latest_request()))
  }

  request = try @shop.awaited().first()
  some(:shop_timeout(request.tag))
}

fn World.click(edit self, total: Amount) -> Effect? {
  claim if result is some(effect) { @can_carry_all(effect.sent) }

  if @shop.clicks >= max_clicks { return none }
  Effect { taken: none, sent: @shop.take_click(total) }
}

fn World.take_from_network(edit self, label: Label) -> Message? {
  claim if result is some(message) { @can_carry(message) }

  at = try @in_flight.find_where(message => label_of(message) == label)
  @in_flight.remove(at)
}

// Hands a message to the party that it's for, which is shown nothing else.
fn World.deliver(edit self, label: Label, bank_approves: Bool) -> Effect? {
  claim if result is some(effect) { @can_carry_all(effect.sent) }

  message = try @take_from_network(label)
  tag = message.tag
  var sent = List<Message>()
  match message.body {
    :charge_request(idempotency_key, amount) => sent = @gateway.charge(tag, idempotency_key, amount)
    :lookup => sent = [@gateway.look_up(tag)]
    :refund_request(number) => sent = [@gateway.refund(tag, number)]
    :bank_answer(entry) => sent = @gateway.hear_from_bank(entry)
    :credit_answer(number) => sent = @gateway.hear_of_credit(number)
    :debit(number, amount) => sent = [@bank.debit(tag, number, amount, bank_approves)]
    :credit(number, _) => sent = [@bank.credit(tag, number)]
    :reply(charge) => sent = @shop.hear_reply(tag, charge)
    :notification(charge) => sent = @shop.hear_news(charge)
    :refusal(_) => @shop.hear_refusal(tag)
    :not_found => sent = @shop.hear_not_found(tag)
  }

  // The rest shows that the world's claims hold again, for one kind of message at a time. First,
  // the shop's records are still copies of the gateway's.
  prove every charge in @shop.charges { is_copy(charge, @gateway.charges) } by {
    cases message.body
  }

  // A payment is still kept. If the shop has just asked for a refund, it's the one that it chose.
  prove every charge in @shop.charges {
    not is_payment_to_keep(charge, @shop.requests)
      or is_payment_to_keep(@gateway.charges[charge.number], @shop.requests)
  }

  prove keeps_a_payment(@gateway.charges, @shop.requests) by { cases message.body }

  // An answered request still has a record to show for it, and so has the one just answered.
  prove every charge in old @shop.charges { has_record_of(charge, @shop.charges) } by {
    cases message.body
  }

  prove if message.body is :reply(news) { has_record_of(news, @shop.charges) }
  prove every request in @shop.requests {
    is_rightly_marked(request, @shop.charges, @gateway.charges)
  } by {
    cases message.body
  }

  // What's sent in answer is true, and follows from one of the shop's requests.
  prove every answer in sent {
    is_faithful(answer, @gateway.charges, @bank) and has_a_cause(answer, @shop, @gateway.charges)
  } by {
    cases message.body
  }

  Effect { taken: message, sent }
}

fn World.time_out_shop(edit self, tag: Tag) -> Effect? {
  claim if result is some(effect) { @can_carry_all(effect.sent) }

  if not @shop.is_waiting_for(tag) { return none }
  Effect { taken: none, sent: @shop.time_out(tag) }
}

fn World.refund_by_hand(edit self, origin: Tag) -> Effect? {
  claim if result is some(effect) { @can_carry_all(effect.sent) }

  Effect { taken: none, sent: [try @shop.refund_by_hand(origin)] }
}

// The bank may have moved the money, so the charge stays as it is and the gateway asks again.
fn World.time_out_gateway(self, tag: Tag) -> Effect? {
  charge = try @gateway.charge_from(tag)

  match charge.status {
    :pending => Effect { taken: none, sent: [gateway.debit(charge)] }
    :refunding if charge.refund == tag => Effect { taken: none, sent: [gateway.credit(charge)] }
    else => none
  }
}

fn World.notify_again(self, tag: Tag) -> Effect? {
  Effect { taken: none, sent: [gateway.notification(try @gateway.charge_from(tag))] }
}
