// What the shop, the gateway and the bank can say to each other. It's all that they share.
import ./money { Amount }

pub table Party | title: Str {
  shop          | "Shop"
  gateway       | "Gateway"
  bank          | "Bank"
}

// Names one of the shop's requests, by the click on Pay that led to it and by which try it is for
// that click. Both count from 1. The gateway sends it back, but never uses it to spot a repeat.
pub data Tag { click: Int, attempt: Int }

// An idempotency key. Its case says what the shop made it from.
pub type IdempotencyKey = order | click(Int) | request(Tag)

pub type Status = pending | paid | declined

// The gateway's record of a charge. `origin` is the request that created it.
pub data Charge {
  number: Size,
  origin: Tag,
  idempotency_key: IdempotencyKey?,
  amount: Amount,
  status: Status,
}

// The bank's record of what it did about the charge with this number.
pub data Entry { number: Size, amount: Amount, is_paid: Bool }

pub fn Entry.status(self) -> Status {
  if @is_paid { :paid } else { :declined }
}

pub type Body =
  | charge_request(idempotency_key: IdempotencyKey?, amount: Amount)
  | lookup
  | reply(Charge)
  | refusal(first_amount: Amount)
  | not_found
  | notification(Charge)
  | debit(number: Size, amount: Amount)
  | bank_answer(Entry)

// `tag` is the request that the message follows from.
pub data Message { tag: Tag, body: Body }
