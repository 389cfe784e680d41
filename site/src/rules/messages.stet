// What the shop, the gateway and the bank can say to each other. It's all that they share.
import json { Json }
import ./money { Amount }

pub table Party | title: Str {
  shop          | "Shop"
  gateway       | "Gateway"
  bank          | "Bank"
}

// Names one of the shop's requests. Each click on Pay starts a series of requests, and the refund
// requests have one of their own. `serial` is a request's place in its series, from 1. The gateway
// sends a tag back, but never uses it to spot a repeat.
pub type Tag { series: Int, pub readonly serial: Int }

// This is how links and saved cases have always written a tag.
pub Tag is Json {
  series as "click"
  serial as "attempt"
}

// A click's series has that click's number, and those count from 1.
const refund_series = 0

pub fn click_tag(click: Int, serial: Int) -> Tag {
  require click >= 1

  Tag { series: click, serial }
}

pub fn refund_tag(serial: Int) -> Tag { Tag { series: refund_series, serial } }

// The next request in the same series.
pub fn Tag.next(self) -> Tag { Tag { series: @series, serial: @serial + 1 } }

pub fn Tag.is_refund(self) -> Bool { @series == refund_series }

// The click on Pay that led to this request. None led to a refund request.
pub fn Tag.click(self) -> Int? {
  if @is_refund() { none } else { @series }
}

// An idempotency key. Its case says what the shop made it from.
pub type IdempotencyKey = order | click(Int) | request(Tag)

// At the gateway, a charge's stage only goes up. `was_paid` stays true after a refund, and a charge
// stands while it costs the customer money, or may yet.
pub table Status | stage: Int | was_paid: Bool | is_standing: Bool | awaits_bank: Bool {
  pending        | 0          | false          | true              | true
  paid           | 1          | true           | true              | false
  declined       | 1          | false          | false             | false
  refunding      | 2          | true           | true              | true
  refunded       | 3          | true           | false             | false
}

// The gateway's record of a charge. `origin` is the request that created it, and `refund` is the
// one that started its refund.
pub data Charge {
  number: Size,
  origin: Tag,
  idempotency_key: IdempotencyKey?,
  amount: Amount,
  status: Status,
  refund: Tag? = none,
}

// The request that the gateway's own messages about this charge now follow from.
pub fn Charge.latest_request(self) -> Tag { @refund else @origin }

// The bank's record of what it did about the charge with this number.
pub data Entry { number: Size, amount: Amount, is_paid: Bool }

pub fn Entry.status(self) -> Status {
  if @is_paid { :paid } else { :declined }
}

pub type Body =
  | charge_request(idempotency_key: IdempotencyKey?, amount: Amount)
  | lookup
  | reply(Charge)
  | refusal(first_amount: Amount)
  | not_found
  | notification(Charge)
  | debit(number: Size, amount: Amount)
  | bank_answer(Entry)
  | refund_request(number: Size)
  | credit(number: Size, amount: Amount)
  | credit_answer(number: Size)

// `tag` is the request that the message follows from.
pub data Message { tag: Tag, body: Body }
