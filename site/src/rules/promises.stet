// The rules about the world that compare two of them, or that follow from its claims. None of this
// is built into the page.
part of world

// Nobody records a charge as paid, declined or refunded unless that's what the bank did.
pub proof fn no_record_contradicts_the_bank(world: World) {
  claim every charge in world.shop.charges { is_borne_out(charge, world.bank) }
  claim every charge in world.gateway.charges { is_borne_out(charge, world.bank) }
}

// The harm in a refund is an order that ends up with nothing paid for it.
pub proof fn the_last_payment_is_never_given_back(world: World) {
  claim if not world.bank.refunded.is_empty() {
    any entry in world.bank.ledger { entry.is_paid and not world.bank.refunded.has(entry.number) }
  }

  claim if not world.bank.refunded.is_empty() { world.bank.times_charged() >= 2 }
}

pub proof fn nothing_is_refunded_unless_the_shop_asked(world: World) {
  claim every number in world.bank.refunded { world.shop.has_asked_to_refund(number) }
  claim every charge in world.gateway.charges {
    charge.status is :pending | :paid | :declined or world.shop.has_asked_to_refund(charge.number)
  }
}

// Its other refund requests only ask again. run_promises.stet has what follows for a whole
// exchange.
pub proof fn only_the_merchant_starts_a_refund_for_a_shop_that_does_nothing(
  world: World,
  move: Move,
) {
  require world.shop.behavior.on_extra == :nothing

  claim if after(world, move) is some((next, _)) {
    every request in next.shop.requests {
      if request.purpose is :refund(number) {
        world.shop.has_asked_to_refund(number)
          or move == :refund_by_hand(next.gateway.charges[number].origin)
      }
    }
  }
}

// The merchant's step sends the next refund request, for the charge that was chosen, and does
// nothing else. It can be taken just when the shop can spare that payment, whatever its behavior.
pub proof fn the_merchant_only_asks(world: World, origin: Tag) {
  claim (after(world, :refund_by_hand(origin)) is not none)
    == any chosen in world.shop.charges { chosen.origin == origin and world.shop.can_spare(chosen) }
  claim if after(world, :refund_by_hand(origin)) is some((next, _)) {
    next.bank == world.bank
      and next.gateway == world.gateway
      and next.shop.charges == world.shop.charges
  }

  claim if after(world, :refund_by_hand(origin)) is some((_, effect)) {
    effect.sent is [Message { tag, body: :refund_request(number) }]
      and tag.is_refund()
      and tag.serial == refunds_among(world.shop.requests) + 1
      and world.gateway.charges[number].origin == origin
  }
}

// If the shop has one key for the whole order, the customer is never charged twice.
pub proof fn an_order_is_paid_for_at_most_once(world: World) {
  require world.shop.behavior.keys == :per_order

  claim world.gateway.charges.size <= 1 and world.bank.ledger.size <= 1
}

// However often it retries, a shop with one key for each click opens at most one charge for each
// click. So its customer makes no more payments than clicks.
pub proof fn a_click_is_paid_for_at_most_once(world: World) {
  require world.shop.behavior.keys == :per_click

  claim every a in world.gateway.charges {
    every b in world.gateway.charges {
      a.origin.click() != b.origin.click() or a.number == b.number
    }
  }

  claim world.bank.times_charged() <= world.shop.clicks

  // Each charge has a click of its own, and each payment a charge of its own.
  charges = world.gateway.charges
  pigeonhole_in_range(charges, charge => charge.origin.click() else 0, 1, world.shop.clicks + 1)
  pigeonhole_in_range(world.bank.ledger, entry => entry.number, 0, charges.size)
}

// The harm in calling an order failed is that its customer has paid, or is still about to. However
// many timeouts there have been, neither is so.
pub proof fn an_order_that_looks_failed_has_failed(world: World) {
  require world.shop.belief() is :declined | :unpaid

  claim every entry in world.bank.ledger { not entry.is_paid }
  claim every charge in world.gateway.charges { charge.status == :declined }

  // A request that's still on its way will be taken for a repeat.
  claim every message in world.in_flight {
    if message.body is :charge_request(idempotency_key, _) {
      idempotency_key is not none
        and any charge in world.gateway.charges { charge.idempotency_key == idempotency_key }
    }
  }
}

// The harm in saying that the shop has a click's result is that another try for that click has been
// paid without its knowing, or still could be.
pub proof fn a_click_whose_result_is_known_has_ended(world: World, tried: Request) {
  require not tried.tag.is_refund() and tried.purpose is not :refund(_)
  require world.shop.reason_to_stop(tried) == some(:has_result)

  claim every charge in world.gateway.charges {
    charge.origin.click() != tried.tag.click() or any known in world.shop.charges {
      known.number == charge.number and known.status is :declined | :refunding | :refunded
    }
  }

  // A request that's still on its way will be taken for a repeat.
  claim every message in world.in_flight {
    if message.tag.click() == tried.tag.click()
        and message.body is :charge_request(idempotency_key, _) {
      idempotency_key is not none
        and any charge in world.gateway.charges { charge.idempotency_key == idempotency_key }
    }
  }
}

// "Unpaid" could pass for a failure too, so no timeout or refusal leads back to it.
pub proof fn only_an_order_that_was_never_sent_is_unpaid(world: World) {
  claim (world.shop.belief() == :unpaid) == world.shop.requests.is_empty()
}

// Only another click, or old news that the shop lets overwrite a result, reopens a declined order.
pub proof fn a_declined_order_stays_declined(world: World, move: Move) {
  require world.shop.belief() == :declined and move is not (:pay | :pay_for(_))

  claim if after(world, move) is some((next, _)) {
    next.gateway.charges == world.gateway.charges
      and every entry in next.bank.ledger { not entry.is_paid }
  }

  claim if after(world, move) is some((next, effect)) and next.shop.belief() != :declined {
    world.shop.behavior.on_news == :last_wins
      and effect.taken?.body is some(:reply(news) | :notification(news))
      and news.status == :pending
  }

  an_order_that_looks_failed_has_failed(world)

  // The shop has heard how each click ended, unless they all share a key.
  prove every request in world.shop.requests {
    world.shop.behavior.keys == :per_order
      or any charge in world.shop.charges { charge.origin.click() == request.tag.click() }
  }

  // So it has all of the gateway's records, and no move can open a charge or get one paid.
  prove every charge in world.gateway.charges { world.shop.charges.has(charge) }
  prove every charge in world.shop.charges { charge == world.gateway.charges[charge.number] }
  (next, effect) = after(world, move) else return
  prove next.gateway.charges == world.gateway.charges
  prove every entry in next.bank.ledger { next.gateway.charges[entry.number].status == :declined }
  if world.shop.behavior.on_news == :last_wins
      and effect.taken?.body is some(:reply(news) | :notification(news))
      and news.status == :pending {
    return
  }

  // Any other news is a decline that it already has, or is old and is passed over.
  prove if effect.taken?.body is some(:reply(news) | :notification(news)) {
    is_copy(news, world.gateway.charges)
      and world.shop.charges.has(world.gateway.charges[news.number])
  }

  prove if effect.taken?.body is some(:reply(news) | :notification(news)) {
    world.shop.charges.find_where(charge => charge.number == news.number) is some(at)
      and world.shop.charges[at] == world.gateway.charges[news.number]
      and world.shop.charges[at].status == :declined
  }

  prove next.shop.charges == world.shop.charges

  // Only a shop with one key for the order can still send a request, and the decline answers that.
  prove if world.shop.behavior.keys == :per_order {
    any charge in next.shop.charges { charge.idempotency_key == some(:order) }
  }

  prove world.shop.behavior.keys == :per_order
    or next.shop.requests.size == world.shop.requests.size
  prove every i in 0..world.shop.requests.size { not next.shop.is_in_doubt(next.shop.requests[i]) }
  prove every request in next.shop.requests { not next.shop.is_in_doubt(request) }
}

// Take two worlds in which a party has the same records, and let it make the same move or receive
// the same message in both. However else the worlds differ, it can't tell them apart.
pub proof fn nobody_sees_past_their_messages(a: World, b: World, move: Move) {
  spec is_same_to_actor = match move.actor() {
    some(:shop) => a.shop == b.shop
    some(:gateway) => a.gateway == b.gateway
    some(:bank) => a.bank == b.bank
    none => true
  }

  // It ends up with the same records, and sends the same messages.
  claim if after(a, move) is some((a_after, a_effect))
      and after(b, move) is some((b_after, b_effect))
      and a_effect.taken == b_effect.taken {
    (a.shop != b.shop or a_after.shop == b_after.shop)
      and (a.gateway != b.gateway or a_after.gateway == b_after.gateway)
      and (a.bank != b.bank or a_after.bank == b_after.bank)
      and (not is_same_to_actor or a_effect.sent == b_effect.sent)
  }

  // Whether it can act at all gives nothing away either.
  claim if is_same_to_actor and label_in(move) is none {
    (after(a, move) is none) == (after(b, move) is none)
  }
}

// This covers the whole step in which a reply or a notification reaches the shop, and so whatever
// the shop does before or after it records the news.
pub proof fn news_changes_only_the_record_that_it_is_about(world: World, move: Move) {
  claim if after(world, move) is some((next, effect))
      and effect.taken?.body is some(:reply(news) | :notification(news)) {
    differ_only_by(news, world.shop.charges, next.shop.charges)
  }
}

// A timeout can happen only to a party that's waiting. The shop records it as just that.
pub proof fn a_timeout_is_only_a_timeout(world: World, tag: Tag) {
  claim match after(world, :shop_timeout(tag)) {
    some((next, _)) => is_marked(world.shop, tag, :waiting)
      and is_marked(next.shop, tag, :timed_out)
      and every request in world.shop.requests {
        request.tag == tag or next.shop.requests.has(request)
      }
    none => every request in world.shop.requests {
      request.tag != tag or request.progress != :waiting
    }
  }
}

// The gateway's timeout asks the bank again, about a refund or a charge as its request's name says.
pub proof fn a_gateway_that_times_out_asks_again(world: World, tag: Tag) {
  claim every charge in world.gateway.charges {
    charge.refund != tag or match after(world, :gateway_timeout(tag)) {
      some((_, effect)) => charge.status == :refunding
        and effect.sent == [Message { tag, body: :credit(charge.number, charge.amount) }]
      none => charge.status != :refunding
    }
  }

  claim every charge in world.gateway.charges {
    match after(world, :gateway_timeout(charge.origin)) {
      some((_, effect)) => charge.status == :pending
        and effect.sent
          == [Message { tag: charge.origin, body: :debit(charge.number, charge.amount) }]
      none => charge.status != :pending
    }
  }

  a_request_names_one_charge(world)
}

proof fn a_request_names_one_charge(world: World) {
  claim every charge in world.gateway.charges { world.gateway.charge_from(charge.origin) == charge }
  claim every charge in world.gateway.charges {
    if charge.refund is some(tag) { world.gateway.charge_from(tag) == charge }
  }
}

// So what the shop's own claims say about its retries is true of the network too.
pub proof fn the_shop_sends_just_the_requests_that_it_records(world: World, move: Move) {
  require move.actor() == some(:shop)

  claim if after(world, move) is some((next, effect)) {
    has_recorded(effect.sent, world.shop.requests, next.shop.requests)
  }

  (next, effect) = after(world, move) else return
  message = effect.taken else return
  prove has_recorded(effect.sent, world.shop.requests, next.shop.requests) by { cases message.body }
}

pub proof fn notifying_again_sends_the_record_as_it_stands(world: World) {
  claim every charge in world.gateway.charges {
    tag = charge.refund else charge.origin
    after(world, :notify_again(charge.origin)) is some((next, effect))
      and next.gateway == world.gateway
      and effect.sent == [Message { tag, body: :notification(charge) }]
  }
}

// An exchange that isn't over is never stuck.
pub proof fn the_next_move_can_be_played(world: World) {
  claim if world.next_by_itself() is some(move) { after(world, move) is not none }

  if world.next_by_itself() is some(:shop_timeout(tag)) { prove world.shop.is_waiting_for(tag) }
}

// Parties that ignored their messages would keep most of the claims above. These three say that
// each one is acted on, and what's sent in answer.
pub proof fn the_gateway_acts_on_every_message(world: World, move: Move) {
  claim if move.actor() == some(:gateway)
      and after(world, move) is some((next, effect))
      and effect.taken is some(message) {
    tag = message.tag
    match message.body {
      :charge_request(idempotency_key, amount) => is_charged_once_by_key(
        world.gateway.charges, next.gateway.charges, tag, idempotency_key, amount, effect.sent,
      )
      :lookup => match world.gateway.charges.last_where(
        charge => charge.origin.click() == tag.click()
      ) {
        some(charge) => effect.sent == [Message { tag, body: :reply(charge) }]
        none => effect.sent == [Message { tag, body: :not_found }]
      }
      :bank_answer(entry) => {
        charge = next.gateway.charges[entry.number]
        before = world.gateway.charges[entry.number]
        answer = if entry.is_paid { Status.paid } else { Status.declined }
        charge.status == (if before.refund is none { answer } else { before.status })
          and if before.status == :pending {
            effect.sent == [
              Message { tag: charge.origin, body: :reply(charge) },
              Message { tag: charge.origin, body: :notification(charge) },
            ]
          } else {
            effect.sent.is_empty()
          }
      }
      :refund_request(number) => {
        charge = world.gateway.charges[number]
        if charge.status == :paid {
          next.gateway.charges[number] == Charge { ..charge, status: :refunding, refund: tag }
            and effect.sent == [Message { tag, body: :credit(number, charge.amount) }]
        } else {
          next.gateway.charges == world.gateway.charges
            and next.gateway.repeats
              == world.gateway.repeats + [Repeat { tag, number, is_refused: false }]
            and effect.sent == [Message { tag, body: :reply(charge) }]
        }
      }
      :credit_answer(number) => {
        charge = next.gateway.charges[number]
        charge.status == :refunded
          and charge.refund == tag
          and if world.gateway.charges[number].status == :refunding {
            effect.sent == [
              Message { tag, body: :reply(charge) },
              Message { tag, body: :notification(charge) },
            ]
          } else {
            effect.sent.is_empty()
          }
      }
      else => false
    }
  }
}

pub proof fn the_bank_acts_on_every_message(world: World, move: Move) {
  claim if move.actor() == some(:bank)
      and after(world, move) is some((next, effect))
      and effect.taken is some(message) {
    tag = message.tag
    match message.body {
      :debit(number, amount) => {
        decision = Entry { number, amount, is_paid: move is :deliver(_) }
        entry = world.bank.ledger.first_where(known => known.number == number) else decision
        next.bank.ledger.has(entry) and effect.sent == [Message { tag, body: :bank_answer(entry) }]
      }
      :credit(number, _) => next.bank.refunded.has(number)
        and effect.sent == [Message { tag, body: :credit_answer(number) }]
      else => false
    }
  }
}

pub proof fn the_shop_acts_on_every_message(world: World, move: Move) {
  claim if move.actor() == some(:shop)
      and after(world, move) is some((next, effect))
      and effect.taken is some(message) {
    tag = message.tag
    match message.body {
      :reply(charge) => is_marked(next.shop, tag, :answered) and has_learned(next.shop, charge)
      :notification(charge) => has_learned(next.shop, charge)
      :refusal(_) => is_marked(next.shop, tag, :refused) and next.shop.charges == world.shop.charges
      :not_found =>
        is_marked(next.shop, tag, :not_found) and next.shop.charges == world.shop.charges
      else => false
    }
  }

  (next, effect) = after(world, move) else return
  if effect.taken?.body is some(:reply(news) | :notification(news))
      and move.actor() == some(:shop) {
    prove has_learned(next.shop, news)
  }
}

spec fn is_charged_once_by_key(
  before: [Charge],
  charges: [Charge],
  tag: Tag,
  idempotency_key: IdempotencyKey?,
  amount: Amount,
  sent: [Message],
) -> Bool {
  if idempotency_key is not none
      and before.first_where(charge => charge.idempotency_key == idempotency_key) is some(first) {
    body: Body = if first.amount == amount { :reply(first) } else { :refusal(first.amount) }
    return charges == before and sent == [Message { tag, body }]
  }

  opened = Charge { number: before.size, origin: tag, idempotency_key, amount, status: :pending }
  charges == before + [opened]
    and sent == [
      Message { tag, body: :notification(opened) },
      Message { tag, body: :debit(opened.number, amount) },
    ]
}

spec fn is_marked(shop: Shop, tag: Tag, progress: Progress) -> Bool {
  every request in shop.requests { request.tag != tag or request.progress == progress }
}

// The only news that a shop may pass over is older than the result that it's keeping.
spec fn has_learned(shop: Shop, news: Charge) -> Bool {
  shop.charges.has(news)
    or (shop.behavior.on_news == :keep_result
      and shop.charges.any(
        known => known.number == news.number and comes_after(known.status, news.status)
      ))
}
