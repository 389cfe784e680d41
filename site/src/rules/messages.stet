// What the shop, the gateway and the bank can say to each other. It's all that they share.
import ./money { Amount }

pub table Party | title: Str {
  shop          | "Shop"
  gateway       | "Gateway"
  bank          | "Bank"
}

// Names one of the shop's requests, by the click on Pay that led to it and by which try it is for
// that click. Both count from 1. The gateway sends it back, but never uses it to spot a repeat.
pub data Tag { click: Int, attempt: Int }

// No click leads to a refund request, so those are counted together under click 0.
pub fn refund_tag(count: Int) -> Tag { Tag { click: 0, attempt: count } }

pub fn Tag.is_refund(self) -> Bool { @click == 0 }

// An idempotency key. Its case says what the shop made it from.
pub type IdempotencyKey = order | click(Int) | request(Tag)

// At the gateway, a charge's stage only goes up. `was_paid` stays true after a refund, and a charge
// stands while it costs the customer money, or may yet.
pub table Status | stage: Int | was_paid: Bool | is_standing: Bool | awaits_bank: Bool {
  pending        | 0          | false          | true              | true
  paid           | 1          | true           | true              | false
  declined       | 1          | false          | false             | false
  refunding      | 2          | true           | true              | true
  refunded       | 3          | true           | false             | false
}

// The gateway's record of a charge. `origin` is the request that created it, and `refund` is the
// one that started its refund.
pub data Charge {
  number: Size,
  origin: Tag,
  idempotency_key: IdempotencyKey?,
  amount: Amount,
  status: Status,
  refund: Tag? = none,
}

// The request that the gateway's own messages about this charge now follow from.
pub fn Charge.latest_request(self) -> Tag { @refund else @origin }

// The bank's record of what it did about the charge with this number.
pub data Entry { number: Size, amount: Amount, is_paid: Bool }

pub fn Entry.status(self) -> Status {
  if @is_paid { :paid } else { :declined }
}

pub type Body =
  | charge_request(idempotency_key: IdempotencyKey?, amount: Amount)
  | lookup
  | reply(Charge)
  | refusal(first_amount: Amount)
  | not_found
  | notification(Charge)
  | debit(number: Size, amount: Amount)
  | bank_answer(Entry)
  | refund_request(number: Size)
  | credit(number: Size, amount: Amount)
  | credit_answer(number: Size)

// `tag` is the request that the message follows from.
pub data Message { tag: Tag, body: Body }
