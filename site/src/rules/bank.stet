// The bank moves the money, so its ledger is what really happened. It has never heard of orders or
// idempotency keys.
import ./messages { Entry, Message, Status, Tag }
import ./money { Amount, Dollars }

// A refund leaves its payment in the ledger, and adds the charge's number to `refunded`.
pub type Bank { pub readonly ledger: List<Entry>, pub readonly refunded: List<Size> }
  // The bank decides each charge once.
  claim every i, a in @ledger {
    every j, b in @ledger { i == j or a.number != b.number }
  }
  // It gives back only a payment that it took, and that at most once.
  claim every number in @refunded { is_payment(number, @ledger) }
  claim every i, a in @refunded {
    every j, b in @refunded { i == j or a != b }
  }

spec fn is_payment(number: Size, ledger: [Entry]) -> Bool {
  any entry in ledger { entry.number == number and entry.is_paid }
}

pub fn Bank.new() -> Bank { Bank { ledger: [], refunded: [] } }

// A debit that has been seen before gets the same answer again, whatever `approves` says.
pub fn Bank.debit(edit self, tag: Tag, number: Size, amount: Amount, approves: Bool) -> Message {
  claim if (old @ledger).any(entry => entry.number == number) {
    @ledger == old @ledger
  } else {
    @ledger == old @ledger + [Entry { number, amount, is_paid: approves }]
  }

  if @entry_for(number) is some(entry) { return Message { tag, body: :bank_answer(entry) } }
  decision = Entry { number, amount, is_paid: approves }
  @ledger.push(decision)
  Message { tag, body: :bank_answer(decision) }
}

// A credit can't be declined. One that has been seen before gets the same answer, and no more
// money.
pub fn Bank.credit(edit self, tag: Tag, number: Size) -> Message {
  proved require is_payment(number, @ledger)

  if not @refunded.has(number) { @refunded.push(number) }
  Message { tag, body: :credit_answer(number) }
}

pub fn Bank.entry_for(self, number: Size) -> Entry? {
  @ledger.first_where(entry => entry.number == number)
}

pub fn Bank.status_of(self, entry: Entry) -> Status {
  if @refunded.has(entry.number) { :refunded } else { entry.status() }
}

pub fn Bank.times_charged(self) -> Int { @ledger.count(entry => entry.is_paid) }

pub fn Bank.taken(self) -> Dollars {
  @ledger.filter(entry => entry.is_paid).sum(entry => Dollars(entry.amount))
}

// The payments that haven't been given back.
pub fn Bank.held(self) -> List<Entry> {
  @ledger.filter(entry => entry.is_paid and not @refunded.has(entry.number))
}

pub fn Bank.given_back(self) -> Dollars {
  @ledger.filter(entry => @refunded.has(entry.number)).sum(entry => Dollars(entry.amount))
}

test "a repeated debit takes nothing more, and a declined one takes nothing" {
  tag = messages.click_tag(1, 1)
  var bank = Bank()
  first = bank.debit(tag, 0, 49.00, true)
  expect bank.debit(tag, 0, 49.00, false) == first
  _ = bank.debit(tag, 1, 20.00, false)
  _ = bank.debit(tag, 2, 15.50, true)
  expect bank.times_charged() == 2 and bank.taken() == 64.50
}

test "a repeated credit gives nothing more, and a late debit doesn't take the money again" {
  (tag, refund) = (messages.click_tag(1, 1), messages.refund_tag(1))
  var bank = Bank()
  _ = bank.debit(tag, 0, 49.00, true)
  paid = bank.debit(tag, 1, 15.50, true)
  for _ in 0..2 {
    expect bank.credit(refund, 1) == Message { tag: refund, body: :credit_answer(1) }
  }

  expect bank.debit(tag, 1, 15.50, true) == paid
  expect bank.refunded == [1] and bank.given_back() == 15.50
  expect bank.times_charged() == 2 and bank.taken() == 64.50
}
