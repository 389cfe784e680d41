// Why every exchange comes to an end. None of this is built into the page.
part of world

// Everything that's under way has a weight: a message in flight, a charge that awaits the bank, and
// a try that the shop has left. Each weighs one more than the most that it can lead to, so every
// step lowers the total, which can't go below 0.
//
// To add a message, give it one more than all that its arrival can send or start, and add its
// weight to whatever can send it.

// A message that leads to nothing, or to what a waiting charge or a try has already paid for.
const plain_weight = 1

// A debit or a credit gets the bank's answer, and the gateway's timeout sends one again.
const bank_request_weight = plain_weight + 1
const gateway_timeout_weight = bank_request_weight + 1

// A refund ends in a reply and a notification, after which the gateway may time out on another
// charge.
const refunding_weight = 2 * plain_weight + gateway_timeout_weight + 1

// A refund request starts the refund and sends a credit, and each further try sends another
// request.
const refund_request_weight = refunding_weight + bank_request_weight + 1
const refund_try_weight = refund_request_weight + 1

// News of a payment can make the shop send a refund request, with all of its tries left.
const payment_news_weight = refund_request_weight + max_attempts * refund_try_weight + 1

// The reply to a lookup can be such news.
const lookup_weight = payment_news_weight + 1

// A pending charge ends as a refund does, but its reply and its notification can be such news too.
const pending_weight = 2 * payment_news_weight + gateway_timeout_weight + 1

// A request to charge opens a pending charge, notifies the shop and sends a debit. Each further try
// for its click sends another, or a lookup.
const charge_request_weight = pending_weight + plain_weight + bank_request_weight + 1
const click_try_weight = max(charge_request_weight, lookup_weight) + 1

// The first click sends a request to charge, with all of its tries left.
const first_click_weight = charge_request_weight + max_attempts * click_try_weight + 1

spec fn weight(message: Message) -> Int {
  match message.body {
    :charge_request(_, _) => charge_request_weight
    :lookup => lookup_weight
    :reply(charge) | :notification(charge) => if charge.status == :paid {
      payment_news_weight
    } else {
      plain_weight
    }
    :refund_request(_) => refund_request_weight
    :debit(_, _) | :credit(_, _) => bank_request_weight
    :refusal(_) | :not_found | :bank_answer(_) | :credit_answer(_) => plain_weight
  }
}

// Each move that happens by itself leaves less to do.
pub proof fn the_next_move_leaves_less_to_do(world: World) {
  claim if world.next_by_itself() is some(move) and after(world, move) is some((next, _)) {
    work_left(next) < work_left(world)
  }

  move = world.next_by_itself() else return
  (next, effect) = after(world, move) else return
  match move {
    :deliver(_) => {
      // The oldest message gives way to what it leads to.
      prove effect.taken == world.in_flight[0]
      prove next.in_flight == world.in_flight[1..] + effect.sent
      prove on_the_way(next.in_flight)
        == on_the_way(world.in_flight) - weight(world.in_flight[0]) + on_the_way(effect.sent)
      a_delivery_weighs_more_than_its_answer(world, move, next, effect, world.in_flight[0])

      // Unless it was part of settling a charge, the messages that were still are, so the gateway
      // has no new cause to time out.
      prove will_settle(world.in_flight[0], world.gateway.charges)
        or every i, message in world.in_flight {
          if will_settle(message, world.gateway.charges) {
            will_settle(next.in_flight[i - 1], next.gateway.charges)
          }
        }

      prove work_left(next) < work_left(world)
    }
    :gateway_timeout(_) => {
      // The gateway asks the bank again, so it has no cause to time out now.
      prove next.in_flight.size == 1 and will_settle(next.in_flight[0], next.gateway.charges)
      prove on_the_way(next.in_flight) == bank_request_weight
      prove work_left(next) < work_left(world)
    }
    :shop_timeout(tag) => {
      // The shop uses up a try, which weighs more than the request that it sends.
      prove tries_left(next.shop.requests, tag.is_refund())
        < tries_left(world.shop.requests, tag.is_refund())
      prove tries_left(next.shop.requests, not tag.is_refund())
        == tries_left(world.shop.requests, not tag.is_refund())
      prove on_the_way(effect.sent)
        < if tag.is_refund() { refund_try_weight } else { click_try_weight }
      prove awaited(next.shop) + on_the_way(effect.sent) < awaited(world.shop)
      prove work_left(next) < work_left(world)
    }
    else => {
      // This is the first click, before which nothing is under way.
      prove world.shop.requests.is_empty()
      prove world.gateway.charges.is_empty()
      prove world.in_flight.is_empty()
      prove awaited(next.shop) + on_the_way(next.in_flight) < first_click_weight
      prove work_left(next) < work_left(world)
    }
  }
}

// So does a delivery out of turn, as long as nobody times out.
pub proof fn any_delivery_leaves_less_to_deliver(world: World, label: Label) {
  claim if after(world, :deliver(label)) is some((next, _)) {
    left_to_deliver(next) < left_to_deliver(world)
  }

  (next, effect) = after(world, :deliver(label)) else return
  at = world.in_flight.find_where(message => label_of(message) == label) else return
  a_delivery_weighs_more_than_its_answer(world, :deliver(label), next, effect, world.in_flight[at])
}

// A message weighs more than all that its arrival sends or starts.
proof fn a_delivery_weighs_more_than_its_answer(
  world: World,
  move: Move,
  next: World,
  effect: Effect,
  message: Message,
) {
  require move is :deliver(_)
    and after(world, move) == some((next, effect))
    and effect.taken == message

  spec saved = awaited(world.shop)
    - awaited(next.shop)
    + unsettled(world.gateway.charges)
    - unsettled(next.gateway.charges)
    + weight(message)
    - on_the_way(effect.sent)
  claim saved > 0

  // If a charge was counting on this message, then it's settled, or the next one is on its way.
  claim if will_settle(message, world.gateway.charges) {
    saved > gateway_timeout_weight
      or (effect.sent.size == 1 and will_settle(effect.sent[0], next.gateway.charges))
  }

  match label_of(message).kind.to {
    :gateway => {
      the_gateway_acts_on_every_message(world, move)
      prove next.shop == world.shop

      // A charge that opens or starts its refund is paid for by the request, and one that ends pays
      // for its reply and its notification.
      (before, now) = (unsettled(world.gateway.charges), unsettled(next.gateway.charges))
      settles = will_settle(message, world.gateway.charges)
      match message.body {
        :charge_request(_, _) => prove saved > 0
        :refund_request(_) => {
          prove now <= before + refunding_weight
          prove saved > 0
        }
        :bank_answer(_) if settles => {
          prove now == before - pending_weight
          prove on_the_way(effect.sent) <= 2 * payment_news_weight
        }
        :credit_answer(_) if settles => {
          prove now == before - refunding_weight
          prove on_the_way(effect.sent) <= 2 * plain_weight
        }
        else => {
          prove next.gateway == world.gateway
          prove saved > 0
        }
      }
    }
    :bank => {
      the_bank_acts_on_every_message(world, move)
      prove next.shop == world.shop and next.gateway == world.gateway
      prove saved > 0
    }
    :shop => {
      prove next.gateway == world.gateway
      (before, now) = (world.shop.requests, next.shop.requests)
      if message.body is :not_found {
        // The request that follows a lookup uses up one of its click's tries.
        prove tries_left(now, for_refunds: false) + effect.sent.size
            <= tries_left(before, for_refunds: false)
          and tries_left(now, for_refunds: true) == tries_left(before, for_refunds: true)
        prove on_the_way(effect.sent) <= charge_request_weight * effect.sent.size
      } else {
        // Otherwise the shop sends only a refund's first request, and only on news of a payment.
        prove effect.sent.is_empty()
            or (effect.sent.size == 1
              and weight(effect.sent[0]) == refund_request_weight
              and weight(message) == payment_news_weight) by {
          cases message.body
        }

        prove tries_left(now, for_refunds: false) <= tries_left(before, for_refunds: false) by {
          cases message.body
        }

        prove tries_left(now, for_refunds: true)
            <= tries_left(before, for_refunds: true) + max_attempts * effect.sent.size by {
          cases message.body
        }
      }

      prove saved > 0
    }
  }
}

// The total weight of all that can still happen by itself.
pub spec fn work_left(world: World) -> Int {
  claim result >= 0

  // The gateway's timeout adds a debit, so it's paid for in advance while nothing else can settle a
  // charge.
  will_time_out = every message in world.in_flight {
    not will_settle(message, world.gateway.charges)
  }

  (if world.shop.clicks == 0 { first_click_weight } else { 0 })
    + awaited(world.shop)
    + on_the_way(world.in_flight)
    + unsettled(world.gateway.charges)
    + if will_time_out { gateway_timeout_weight } else { 0 }
}

pub spec fn left_to_deliver(world: World) -> Int {
  claim result >= 0

  awaited(world.shop) + on_the_way(world.in_flight) + unsettled(world.gateway.charges)
}

spec fn awaited(shop: Shop) -> Int {
  click_try_weight * tries_left(shop.requests, for_refunds: false)
    + refund_try_weight * tries_left(shop.requests, for_refunds: true)
}

spec fn unsettled(charges: [Charge]) -> Int {
  pending_weight * charges.count(charge => charge.status == :pending)
    + refunding_weight * charges.count(charge => charge.status == :refunding)
}

spec fn on_the_way(messages: [Message]) -> Int { messages.sum(weight) }

// Whether it's part of asking the bank about a charge that's still pending, or still refunding.
spec fn will_settle(message: Message, charges: [Charge]) -> Bool {
  match message.body {
    :debit(number, _) | :bank_answer(Entry { number, .. }) =>
      number < charges.size and charges[number].status == :pending
    :credit(number, _) | :credit_answer(number) =>
      number < charges.size and charges[number].status == :refunding
    else => false
  }
}
