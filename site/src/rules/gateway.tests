import ../fixtures/scripts { a1, a2, b1, b2, r1, r2 }

test "requests with no key, or with different keys, each create a charge" {
  var gateway = Gateway()
  _ = gateway.charge(a1, none, 49.00)
  _ = gateway.charge(a2, none, 49.00)
  _ = gateway.charge(a1, some(:click(1)), 49.00)
  _ = gateway.charge(b1, some(:click(2)), 49.00)
  expect gateway.charges.map(charge => charge.number) == [0, 1, 2, 3]
  expect gateway.repeats.is_empty()
}

test "a repeat gets the first charge as it stands, even while that's pending" {
  var gateway = Gateway()
  _ = gateway.charge(a1, some(:order), 49.00)
  expect gateway.charge(a2, some(:order), 49.00)
    is [Message { body: :reply(Charge { number: 0, status: :pending, .. }), .. }]
  _ = gateway.hear_from_bank(Entry { number: 0, amount: 49.00, is_paid: true })
  expect gateway.charge(b1, some(:order), 49.00)
    is [Message { body: :reply(Charge { number: 0, status: :paid, .. }), .. }]
  expect gateway.charges.size == 1
}

test "a key that comes back with one cent more is refused" {
  var gateway = Gateway()
  _ = gateway.charge(a1, some(:order), 49.00)
  expect gateway.charge(b1, some(:order), 49.01) == [Message { tag: b1, body: :refusal(49.00) }]
  expect gateway.charges.map(charge => charge.amount) == [49.00]
  expect gateway.repeats == [Repeat { tag: b1, number: 0, is_refused: true }]
}

test "the bank's answer is passed on once, however often it arrives" {
  var gateway = Gateway()
  _ = gateway.charge(a1, none, 49.00)
  entry = Entry { number: 0, amount: 49.00, is_paid: false }
  expect gateway.hear_from_bank(entry).size == 2
  expect gateway.hear_from_bank(entry).is_empty()
  expect gateway.charges[0].status == :declined
}

test "a lookup finds only a charge from its own click" {
  var gateway = Gateway()
  _ = gateway.charge(a1, none, 49.00)
  expect gateway.look_up(a2).body == :reply(gateway.charges[0])
  expect gateway.look_up(b2).body == :not_found
}

const payment = Entry { number: 0, amount: 49.00, is_paid: true }

fn refunding() -> Gateway {
  var gateway = Gateway()
  _ = gateway.charge(a1, some(:click(1)), 49.00)
  _ = gateway.hear_from_bank(payment)
  expect gateway.refund(r1, 0) == Message { tag: r1, body: :credit(0, 49.00) }
  gateway
}

test "a refund is answered when the bank has made it, and a repeat at once" {
  var gateway = refunding()
  expect gateway.refund(r2, 0).body is :reply(Charge { status: :refunding, .. })
  expect gateway.repeats == [Repeat { tag: r2, number: 0, is_refused: false }]

  refunded = Charge { ..gateway.charges[0], status: :refunded }
  expect gateway.hear_of_credit(0) == [
    Message { tag: r1, body: :reply(refunded) },
    Message { tag: r1, body: :notification(refunded) },
  ]
  expect gateway.hear_of_credit(0).is_empty()
  expect gateway.refund(r2, 0) == Message { tag: r2, body: :reply(refunded) }
}

test "a late answer to the debit neither ends a refund nor undoes it" {
  var gateway = refunding()
  if each(false, true) { _ = gateway.hear_of_credit(0) }
  before = copy gateway
  expect gateway.hear_from_bank(payment).is_empty() and gateway == before
}

test "a refund frees no key" {
  var gateway = refunding()
  _ = gateway.hear_of_credit(0)
  expect gateway.charge(a2, some(:click(1)), 49.00)
    is [Message { body: :reply(Charge { number: 0, status: :refunded, .. }), .. }]
  expect gateway.charges.size == 1
}
