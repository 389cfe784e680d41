import ./behavior { Keys, OnNews, OnTimeout }
import ../fixtures/runs { refunds_asked_by }
import ../fixtures/scripts { a1, a2, a3, b1, r1, r2 }

fn after_click(behavior: Behavior) -> Shop {
  var shop = Shop(behavior, 49.00)
  _ = shop.take_click(49.00)
  shop
}

fn charge_of(origin: Tag, status: Status, idempotency_key: IdempotencyKey? = none) -> Charge {
  Charge { number: 0, origin, idempotency_key, amount: 49.00, status }
}

// The number of different keys on a first request, its retry and a second click.
fn keys_used(keys: Keys) -> Int {
  var shop = after_click(Behavior { keys })
  _ = shop.time_out(a1)
  _ = shop.take_click(49.00)
  Set.of(shop.requests.filter_map(request => request.idempotency_key)).size
}

expect Keys.all.map(keys_used) == [0, 3, 2, 1]

test "a shop that runs out of attempts still doesn't call the order failed" (behavior: Behavior) {
  var shop = after_click(behavior)
  expect shop.belief() == :waiting
  for serial in 1..=max_attempts + 1 {
    _ = shop.time_out(click_tag(1, serial))
    expect shop.belief() == :unknown
  }

  expect shop.requests.size == if behavior.on_timeout == :wait { 1 } else { 4 }
}

test "a declined retry says nothing about the first request, unless they share a key" {
  var keyless = after_click(Behavior {})
  _ = keyless.time_out(a1)
  _ = keyless.hear_reply(a2, charge_of(a2, :declined))
  expect keyless.belief() == :unknown

  var keyed = after_click(Behavior { keys: :per_order })
  _ = keyed.time_out(a1)
  _ = keyed.hear_reply(a2, charge_of(a2, :declined, idempotency_key: some(:order)))
  expect keyed.belief() == :declined
}

test "a shop that asks first charges again only if the gateway has nothing" {
  var shop = after_click(Behavior { on_timeout: :ask })
  expect shop.time_out(a1) == [Message { tag: a2, body: :lookup }]
  expect shop.hear_not_found(a2) == [Message { tag: a3, body: :charge_request(none, 49.00) }]
  expect shop.belief() == :unknown
}

test "an answer of nothing found is ignored if it's late, or if news has overtaken it" {
  var late = after_click(Behavior { on_timeout: :ask })
  _ = late.time_out(a1)
  var overtaken = copy late
  _ = late.time_out(a2)
  expect late.hear_not_found(a2).is_empty()
  _ = overtaken.hear_news(charge_of(a1, :pending))
  expect overtaken.hear_not_found(a2).is_empty()
}

test "an old notification undoes a payment only where the last one wins" (on_news: OnNews) {
  var shop = after_click(Behavior { on_news })
  _ = shop.hear_news(charge_of(a1, :paid))
  _ = shop.hear_news(charge_of(a1, :pending))
  expect shop.belief() == if on_news == :last_wins { Belief.pending } else { Belief.paid }
}

test "a shop that knows it was paid sends nothing more" (behavior: Behavior) {
  var shop = after_click(behavior)
  _ = shop.hear_news(charge_of(a1, :paid))
  expect shop.time_out(a1).is_empty() and shop.take_click(64.00).is_empty()
  expect shop.total == 49.00
}

test "a retry is for the amount that timed out, though the cart has changed since" {
  var shop = after_click(Behavior { keys: :per_click })
  _ = shop.take_click(64.00)
  expect shop.time_out(a1) == [Message { tag: a2, body: :charge_request(some(:click(1)), 49.00) }]
  expect shop.total == 64.00
}

test "the request that follows a lookup is for its click's amount, whenever the cart changed" {
  var shop = after_click(Behavior { on_timeout: :ask })
  is_change_early = each(true, false)
  if is_change_early { _ = shop.take_click(64.00) }
  _ = shop.time_out(a1)
  if not is_change_early { _ = shop.take_click(64.00) }
  expect shop.hear_not_found(a2) == [Message { tag: a3, body: :charge_request(none, 49.00) }]
}

const refunder = Behavior { on_extra: :refund }

fn news_of(number: Size, status: Status, amount: Amount = 49.00) -> Charge {
  Charge { number, origin: click_tag(1, number + 1), idempotency_key: none, amount, status }
}

fn asking(tag: Tag, number: Size) -> List<Message> {
  [Message { tag, body: :refund_request(number) }]
}

// It has heard that two charges are paid, and has sent R1 for the second.
fn after_asking(behavior: Behavior) -> Shop {
  var shop = after_click(Behavior { ..behavior, on_extra: :refund })
  expect shop.hear_news(news_of(0, :paid)).is_empty()
  expect shop.hear_news(news_of(1, :paid)) == asking(r1, 1)
  shop
}

fn refunded_of(lower: Amount, higher: Amount) -> Size {
  news = [news_of(0, :paid, amount: lower), news_of(1, :paid, amount: higher)]
  var in_order = after_click(refunder), reversed = after_click(refunder)
  for charge in news { _ = in_order.hear_news(charge) }
  for charge in reverse news { _ = reversed.hear_news(charge) }
  expect refunds_asked_by(in_order).size == 1 and in_order.requests == reversed.requests
  refunds_asked_by(in_order)[0]
}

test "a shop keeps the payment for the total, or else the lower number, in any order of news" {
  expect refunded_of(49.00, 64.00) == 1 and refunded_of(64.00, 49.00) == 0
  expect refunded_of(49.00, 49.00) == 1 and refunded_of(20.00, 64.00) == 1
}

test "a refund is asked for at most four times, and each charge has its own count" (
  on_timeout: OnTimeout,
) {
  var shop = after_asking(Behavior { on_timeout })
  expect shop.hear_news(news_of(2, :paid)) == asking(r2, 2)
  for count in 1..=9 { _ = shop.time_out(refund_tag(count)) }
  expect refunds_asked_by(shop)
    == if on_timeout == :wait { [1, 2] } else { [1, 2, 1, 2, 1, 2, 1, 2] }
  expect shop.requests[1..].all(refund => refund.progress == :timed_out) and shop.belief() == :paid
}

test "a shop asks again for a refund that's under way, but not for one that it has as made" {
  var shop = after_asking(Behavior { on_timeout: each(OnTimeout.retry, :ask) })
  _ = shop.hear_news(news_of(1, :refunding))
  expect shop.time_out(r1) == asking(r2, 1)
  _ = shop.hear_news(news_of(1, :refunded))
  expect shop.time_out(r2).is_empty()
}

test "old news undoes a refund only where the last one wins, and never asks for it again" (
  on_news: OnNews,
) {
  stages = [Status.pending, :paid, :refunding, :refunded]
  (first, second) = (each(0..4), each(0..4))
  var shop = after_asking(Behavior { on_news })
  for stage in [first, second] { expect shop.hear_news(news_of(1, stages[stage])).is_empty() }
  expect shop.copy_of(1)?.status
    == stages[if on_news == :last_wins { second } else { max(1, max(first, second)) }]
}

test "a click isn't tried again once a try is being refunded, though old news reopens the order" {
  var shop = after_asking(Behavior {})
  _ = shop.hear_news(news_of(1, each(Status.refunding, :refunded)))
  _ = shop.hear_news(news_of(0, :pending))
  expect shop.belief() == :pending and shop.time_out(a1).is_empty()
  expect shop.reason_to_stop(shop.requests[0]) == some(:one_try_has_a_refund)
}

test "refund requests are listed last and time out last, whenever they were sent" {
  var shop = after_asking(Behavior {})
  _ = shop.hear_news(news_of(0, :pending))
  _ = shop.hear_news(news_of(1, :pending))
  _ = shop.take_click(49.00)
  _ = shop.time_out(a1)
  expect shop.requests.map(request => request.tag) == [a1, r1, b1, a2]
  expect shop.refunds_last().map(request => request.tag) == [a1, b1, a2, r1]
  expect shop.awaited().map(request => request.tag) == [b1, a2, r1]
}
