// The bank moves the money, so its ledger is what really happened. It has never heard of orders or
// idempotency keys.
import ./messages { Entry, Message, Tag }
import ./money { Amount, Dollars }

pub type Bank { pub readonly ledger: List<Entry> }
  // The bank decides each charge once.
  claim every i, a in @ledger {
    every j, b in @ledger { i == j or a.number != b.number }
  }

pub fn Bank.new() -> Bank { Bank { ledger: [] } }

// A debit that has been seen before gets the same answer again, whatever `approves` says.
pub fn Bank.debit(edit self, tag: Tag, number: Size, amount: Amount, approves: Bool) -> Message {
  claim if (old @ledger).any(entry => entry.number == number) {
    @ledger == old @ledger
  } else {
    @ledger == old @ledger + [Entry { number, amount, is_paid: approves }]
  }

  if @entry_for(number) is some(entry) { return Message { tag, body: :bank_answer(entry) } }
  decision = Entry { number, amount, is_paid: approves }
  @ledger.push(decision)
  Message { tag, body: :bank_answer(decision) }
}

pub fn Bank.entry_for(self, number: Size) -> Entry? {
  @ledger.first_where(entry => entry.number == number)
}

pub fn Bank.times_charged(self) -> Int { @ledger.count(entry => entry.is_paid) }

pub fn Bank.taken(self) -> Dollars {
  @ledger.filter(entry => entry.is_paid).sum(entry => Dollars(entry.amount))
}

test "a repeated debit takes nothing more, and a declined one takes nothing" {
  tag = Tag { click: 1, attempt: 1 }
  var bank = Bank()
  first = bank.debit(tag, 0, 49.00, true)
  expect bank.debit(tag, 0, 49.00, false) == first
  _ = bank.debit(tag, 1, 20.00, false)
  _ = bank.debit(tag, 2, 15.50, true)
  expect bank.times_charged() == 2 and bank.taken() == 64.50
}
