import ./behavior { Keys, OnNews }

const a1 = Tag { click: 1, attempt: 1 }
const a2 = Tag { click: 1, attempt: 2 }
const a3 = Tag { click: 1, attempt: 3 }

fn after_click(behavior: Behavior) -> Shop {
  var shop = Shop(behavior, 49.00)
  _ = shop.take_click(49.00)
  shop
}

fn charge_of(origin: Tag, status: Status, idempotency_key: IdempotencyKey? = none) -> Charge {
  Charge { number: 0, origin, idempotency_key, amount: 49.00, status }
}

// The number of different keys on a first request, its retry and a second click.
fn keys_used(keys: Keys) -> Int {
  var shop = after_click(Behavior { keys })
  _ = shop.time_out(a1)
  _ = shop.take_click(49.00)
  Set.of(shop.requests.filter_map(request => request.idempotency_key)).size
}

expect Keys.all.map(keys_used) == [0, 3, 2, 1]

test "a shop that runs out of attempts still doesn't call the order failed" (behavior: Behavior) {
  var shop = after_click(behavior)
  expect shop.belief() == :waiting
  for attempt in 1..=max_attempts + 1 {
    _ = shop.time_out(Tag { click: 1, attempt })
    expect shop.belief() == :unknown
  }

  expect shop.requests.size == if behavior.on_timeout == :wait { 1 } else { 4 }
}

test "a declined retry says nothing about the first request, unless they share a key" {
  var keyless = after_click(Behavior {})
  _ = keyless.time_out(a1)
  keyless.hear_reply(a2, charge_of(a2, :declined))
  expect keyless.belief() == :unknown

  var keyed = after_click(Behavior { keys: :per_order })
  _ = keyed.time_out(a1)
  keyed.hear_reply(a2, charge_of(a2, :declined, idempotency_key: some(:order)))
  expect keyed.belief() == :declined
}

test "a shop that asks first charges again only if the gateway has nothing" {
  var shop = after_click(Behavior { on_timeout: :ask })
  expect shop.time_out(a1) == [Message { tag: a2, body: :lookup }]
  expect shop.hear_not_found(a2) == [Message { tag: a3, body: :charge_request(none, 49.00) }]
  expect shop.belief() == :unknown
}

test "an answer of nothing found is ignored if it's late, or if news has overtaken it" {
  var late = after_click(Behavior { on_timeout: :ask })
  _ = late.time_out(a1)
  var overtaken = copy late
  _ = late.time_out(a2)
  expect late.hear_not_found(a2).is_empty()
  overtaken.hear_news(charge_of(a1, :pending))
  expect overtaken.hear_not_found(a2).is_empty()
}

test "an old notification undoes a payment only where the last one wins" (on_news: OnNews) {
  var shop = after_click(Behavior { on_news })
  shop.hear_news(charge_of(a1, :paid))
  shop.hear_news(charge_of(a1, :pending))
  expect shop.belief() == if on_news == :last_wins { Belief.pending } else { Belief.paid }
}

test "a shop that knows it was paid sends nothing more" (behavior: Behavior) {
  var shop = after_click(behavior)
  shop.hear_news(charge_of(a1, :paid))
  expect shop.time_out(a1).is_empty() and shop.take_click(64.00).is_empty()
  expect shop.total == 49.00
}

test "a retry is for the amount that timed out, though the cart has changed since" {
  var shop = after_click(Behavior { keys: :per_click })
  _ = shop.take_click(64.00)
  expect shop.time_out(a1) == [Message { tag: a2, body: :charge_request(some(:click(1)), 49.00) }]
  expect shop.total == 64.00
}

test "so is the one that follows a lookup, whenever the cart changed" {
  var shop = after_click(Behavior { on_timeout: :ask })
  is_change_early = each(true, false)
  if is_change_early { _ = shop.take_click(64.00) }
  _ = shop.time_out(a1)
  if not is_change_early { _ = shop.take_click(64.00) }
  expect shop.hear_not_found(a2) == [Message { tag: a3, body: :charge_request(none, 49.00) }]
}
