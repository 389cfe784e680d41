// Why every exchange comes to an end. None of this is built into the page.
part of world

// Each move that happens by itself leaves less to do.
pub proof fn the_next_move_leaves_less_to_do(world: World) {
  claim if world.next_by_itself() is some(move) and after(world, move) is some((next, _)) {
    work_left(next) < work_left(world)
  }

  move = world.next_by_itself() else return
  (next, effect) = after(world, move) else return
  match move {
    :deliver(_) => {
      prove effect.taken == world.in_flight[0]
      prove next.in_flight == world.in_flight[1..] + effect.sent
      prove on_the_way(next.in_flight)
        == on_the_way(world.in_flight) - weight(world.in_flight[0]) + on_the_way(effect.sent)
      a_delivery_weighs_more_than_its_answer(world, move, next, effect, world.in_flight[0])
      prove will_settle(world.in_flight[0], world.gateway.charges)
        or every i, message in world.in_flight {
          if will_settle(message, world.gateway.charges) {
            will_settle(next.in_flight[i - 1], next.gateway.charges)
          }
        }

      prove work_left(next) < work_left(world)
    }
    :gateway_timeout(_) => {
      prove next.in_flight.size == 1 and will_settle(next.in_flight[0], next.gateway.charges)
      prove on_the_way(next.in_flight) == 2
      prove work_left(next) < work_left(world)
    }
    :shop_timeout(_) => {
      prove awaited(next.shop) + on_the_way(effect.sent) < awaited(world.shop)
      prove work_left(next) < work_left(world)
    }
    else => {
      prove world.shop.requests.is_empty()
      prove world.gateway.charges.is_empty()
      prove world.in_flight.is_empty()
      prove awaited(next.shop) + on_the_way(next.in_flight) <= 1640
      prove work_left(next) < work_left(world)
    }
  }
}

// So does a delivery out of turn, as long as nobody times out.
pub proof fn any_delivery_leaves_less_to_deliver(world: World, label: Label) {
  claim if after(world, :deliver(label)) is some((next, _)) {
    left_to_deliver(next) < left_to_deliver(world)
  }

  (next, effect) = after(world, :deliver(label)) else return
  at = world.in_flight.find_where(message => label_of(message) == label) else return
  a_delivery_weighs_more_than_its_answer(world, :deliver(label), next, effect, world.in_flight[at])
}

proof fn a_delivery_weighs_more_than_its_answer(
  world: World,
  move: Move,
  next: World,
  effect: Effect,
  message: Message,
) {
  require move is :deliver(_)
    and after(world, move) == some((next, effect))
    and effect.taken == message

  spec saved = awaited(world.shop)
    - awaited(next.shop)
    + unsettled(world.gateway.charges)
    - unsettled(next.gateway.charges)
    + weight(message)
    - on_the_way(effect.sent)
  claim saved > 0

  // If a charge was counting on this message, then it's settled, or the next one is on its way.
  claim if will_settle(message, world.gateway.charges) {
    saved > 3 or (effect.sent.size == 1 and will_settle(effect.sent[0], next.gateway.charges))
  }

  every_message_is_acted_on(world, move)
  match message.body {
    :charge_request(_, _) => prove saved > 0
    :lookup => prove saved > 0
    :debit(_, _) => prove saved > 0
    :refund_request(_) => prove saved > 0
    :credit(_, _) => prove saved > 0
    :bank_answer(_) | :credit_answer(_) => {
      prove next.shop == world.shop
      if will_settle(message, world.gateway.charges) {
        prove unsettled(next.gateway.charges)
          == unsettled(world.gateway.charges)
            - if message.body is :bank_answer(_) { 310 } else { 10 }
        prove on_the_way(effect.sent) <= if message.body is :bank_answer(_) { 300 } else { 2 }
      } else {
        prove next.gateway == world.gateway
      }

      prove saved > 0
    }
    :not_found => {
      prove next.gateway == world.gateway
      prove awaited(next.shop) + on_the_way(effect.sent) <= awaited(world.shop)
    }
    else => {
      prove next.gateway == world.gateway
      prove effect.sent.is_empty()
        or (effect.sent.size == 1 and weight(effect.sent[0]) == 20 and weight(message) == 150)
      prove awaited(next.shop) + on_the_way(effect.sent) < awaited(world.shop) + weight(message)
    }
  }
}

// Each thing weighs more than all that it can lead to.
pub spec fn work_left(world: World) -> Int {
  claim result >= 0

  // The gateway's timeout adds a debit, so it's paid for in advance while nothing else can settle a
  // charge.
  will_time_out = every message in world.in_flight {
    not will_settle(message, world.gateway.charges)
  }

  (if world.shop.clicks == 0 { 2000 } else { 0 })
    + awaited(world.shop)
    + on_the_way(world.in_flight)
    + unsettled(world.gateway.charges)
    + if will_time_out { 3 } else { 0 }
}

pub spec fn left_to_deliver(world: World) -> Int {
  claim result >= 0

  awaited(world.shop) + on_the_way(world.in_flight) + unsettled(world.gateway.charges)
}

spec fn awaited(shop: Shop) -> Int {
  shop.requests.sum(request => if request.tag.is_refund() {
    30 * tries_left(request)
  } else {
    330 * tries_left(request)
  })
}

// The request itself, if it's awaited, and the tries that could still follow it.
spec fn tries_left(request: Request) -> Int {
  if request.progress == :waiting { max(max_attempts + 1 - request.attempt, 0) } else { 0 }
}

spec fn unsettled(charges: [Charge]) -> Int {
  310 * charges.count(charge => charge.status == :pending)
    + 10 * charges.count(charge => charge.status == :refunding)
}

spec fn on_the_way(messages: [Message]) -> Int { messages.sum(weight) }

spec fn weight(message: Message) -> Int {
  match message.body {
    :charge_request(_, _) => 320
    :lookup => 160
    // News of a payment can lead to all four tries at a refund.
    :reply(charge) | :notification(charge) => if charge.status == :paid { 150 } else { 1 }
    :refund_request(_) => 20
    :debit(_, _) | :credit(_, _) => 2
    else => 1
  }
}

// Whether it's part of asking the bank about a charge that's still pending, or still refunding.
spec fn will_settle(message: Message, charges: [Charge]) -> Bool {
  match message.body {
    :debit(number, _) | :bank_answer(Entry { number, .. }) =>
      number < charges.size and charges[number].status == :pending
    :credit(number, _) | :credit_answer(number) =>
      number < charges.size and charges[number].status == :refunding
    else => false
  }
}
