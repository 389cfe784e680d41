// The gateway turns the shop's requests into charges, and asks the bank for the money. Each
// function here sees only the gateway's own records and one message, and returns what it sends.
import ./messages { Charge, Entry, IdempotencyKey, Message, Tag }
import ./money { Amount }

// A request whose key had been used before, or whose refund had been asked for before, for the
// charge with this number.
pub data Repeat { tag: Tag, number: Size, is_refused: Bool }

pub type Gateway { pub readonly charges: List<Charge>, pub readonly repeats: List<Repeat> }
  claim every i, charge in @charges { charge.number == i }
  claim every charge in @charges {
    (charge.refund is not none) == (charge.status is :refunding | :refunded)
  }
  // No two charges have the same key.
  claim every i, a in @charges {
    every j, b in @charges {
      i == j or a.idempotency_key is none or a.idempotency_key != b.idempotency_key
    }
  }

pub fn Gateway.new() -> Gateway { Gateway { charges: [], repeats: [] } }

pub fn Gateway.charge(
  edit self,
  tag: Tag,
  idempotency_key: IdempotencyKey?,
  amount: Amount,
) -> List<Message> {
  // A key that has been seen creates nothing, and the bank isn't asked. The shop gets the first
  // charge back if the amount is the same, and a refusal if it isn't.
  claim every first in old @charges {
    if idempotency_key is not none and first.idempotency_key == idempotency_key {
      @charges == old @charges
        and if first.amount == amount {
          result == [Message { tag, body: :reply(first) }]
        } else {
          result == [Message { tag, body: :refusal(first.amount) }]
        }
    }
  }

  // It's also recorded as a repeat of that charge, which an outcome's reason is read from.
  claim every first in old @charges {
    if idempotency_key is not none and first.idempotency_key == idempotency_key {
      @repeats
        == old @repeats + [Repeat { tag, number: first.number, is_refused: first.amount != amount }]
    }
  }

  // Any other request creates exactly one charge, which keeps its key.
  spec is_new =
    idempotency_key is none or (old @charges).all(first => first.idempotency_key != idempotency_key)
  spec created = Charge {
    number: old @charges.size,
    origin: tag,
    idempotency_key,
    amount,
    status: :pending,
  }

  claim if is_new {
    @charges == old @charges + [created] and @repeats == old @repeats
  }

  if idempotency_key is not none
      and @charges.first_where(charge => charge.idempotency_key == idempotency_key) is some(first) {
    is_refused = first.amount != amount
    @repeats.push(Repeat { tag, number: first.number, is_refused })
    return [Message { tag, body: if is_refused { :refusal(first.amount) } else { :reply(first) } }]
  }

  charge = Charge { number: @charges.size, origin: tag, idempotency_key, amount, status: :pending }
  @charges.push(charge)
  [notification(charge), debit(charge)]
}

// Only the bank's answer ends a charge. The shop's request is answered now, and not before.
pub fn Gateway.hear_from_bank(edit self, entry: Entry) -> List<Message> {
  if entry.number >= @charges.size or @charges[entry.number].status != :pending { return [] }
  charge = Charge { ..@charges[entry.number], status: entry.status() }
  @charges[entry.number] = charge
  [Message { tag: charge.origin, body: :reply(charge) }, notification(charge)]
}

// The first request for a charge's refund starts it. Any other is told how the charge stands.
pub fn Gateway.refund(edit self, tag: Tag, number: Size) -> Message {
  if @charges[number].refund is not none {
    @repeats.push(Repeat { tag, number, is_refused: false })
    return Message { tag, body: :reply(@charges[number]) }
  }

  charge = Charge { ..@charges[number], status: :refunding, refund: tag }
  @charges[number] = charge
  credit(charge)
}

// Only the bank's answer to a credit ends a refund.
pub fn Gateway.hear_of_credit(edit self, number: Size) -> List<Message> {
  if @charges[number].status != :refunding { return [] }
  charge = Charge { ..@charges[number], status: :refunded }
  @charges[number] = charge
  [Message { tag: charge.latest_request(), body: :reply(charge) }, notification(charge)]
}

// Tells the shop about the latest charge that came from the same click as its lookup.
pub fn Gateway.look_up(self, tag: Tag) -> Message {
  match @charges.last_where(charge => charge.origin.click() == tag.click()) {
    some(charge) => Message { tag, body: :reply(charge) }
    none => Message { tag, body: :not_found }
  }
}

// The charge that this request created, or whose refund it started.
pub fn Gateway.charge_from(self, tag: Tag) -> Charge? {
  @charges.first_where(charge => charge.origin == tag or charge.refund == tag)
}

// A debit has its charge's number, so the bank knows it if the gateway has to send it again.
pub fn debit(charge: Charge) -> Message {
  Message { tag: charge.origin, body: :debit(charge.number, charge.amount) }
}

pub fn credit(charge: Charge) -> Message {
  Message { tag: charge.latest_request(), body: :credit(charge.number, charge.amount) }
}

pub fn notification(charge: Charge) -> Message {
  Message { tag: charge.latest_request(), body: :notification(charge) }
}
