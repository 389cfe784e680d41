// Finds where the parties' records part ways. One of them always hears first, so records that
// differ don't count while the reply that will match them up is on its way and is still awaited.
import ./messages { Charge, Entry }
import ./run { Run }
import ./world { World }

pub type Disagreement =
  // The shop has one order, and the gateway has this many charges that are pending, paid or
  // refunding.
  | extra_charges(count: Int)
  // This charge isn't for what the order now costs.
  | wrong_amount(Charge)
  // The shop's record of this charge is missing or out of date.
  | shop_behind(Charge)
  // The gateway doesn't know of this decision of the bank's.
  | gateway_behind(Entry)

// The gravest disagreement that there is at this moment.
pub fn find(world: World) -> Disagreement? {
  // Once nothing is on its way or awaited, no difference between the records is overlooked.
  claim if result is none and world.is_over() { is_all_known(world) }

  // A second charge, or one for the wrong total, is never put down to lag.
  claim if result is none { is_one_right_charge(world) }

  // Until the gateway has heard that a refund is made, its charge is still a second one.
  claim if world.gateway.charges.any(charge => charge.status == :refunding) {
    result is some(:extra_charges(_))
  }

  // A disagreement is never made up.
  claim if is_one_right_charge(world) and is_all_known(world) { result is none }

  // What it reports is so.
  claim match result {
    some(:extra_charges(count)) =>
      count > 1 and count == world.gateway.charges.count(charge => not is_void(charge))
    some(:wrong_amount(charge)) => world.gateway.charges.has(charge)
      and not is_void(charge)
      and charge.amount != world.shop.total
    some(:gateway_behind(entry)) =>
      world.bank.ledger.has(entry) and world.gateway.charges[entry.number].status == :pending
    some(:shop_behind(charge)) =>
      world.gateway.charges.has(charge) and not world.shop.charges.has(charge)
    none => true
  }

  standing = world.gateway.charges.filter(charge => charge.status.is_standing)
  if standing.size > 1 { return some(:extra_charges(standing.size)) }
  if standing.first_where(charge => charge.amount != world.shop.total) is some(charge) {
    return some(:wrong_amount(charge))
  }

  if world.bank.ledger.first_where(entry => is_gateway_behind(world, entry)) is some(entry) {
    return some(:gateway_behind(entry))
  }

  some(:shop_behind(try world.gateway.charges.first_where(charge => is_shop_behind(world, charge))))
}

// The number of the first step after which there's a disagreement.
pub fn first_in(run: Run) -> Int? {
  claim if result is some(step) {
    1 <= step <= run.steps.size and find(run.at(step)) is not none
  }

  claim every step in 1..=run.steps.size {
    (result is some(first) and step >= first) or find(run.at(step)) is none
  }

  (try run.steps.find_where(step => find(step.after) is not none)) + 1
}

pub fn do_records_match(world: World) -> Bool {
  claim result == is_all_known(world)

  world.gateway.charges.all(charge => {
    at_bank =
      world.bank.entry_for(charge.number).map(entry => world.bank.status_of(entry)) else :pending
    charge.status == at_bank and world.shop.copy_of(charge.number) == charge
  })
}

fn is_gateway_behind(world: World, entry: Entry) -> Bool {
  world.gateway.charges[entry.number].status == :pending
    and not world.in_flight.any(message => message.body == :bank_answer(entry))
}

fn is_shop_behind(world: World, charge: Charge) -> Bool {
  is_reply_owed = charge.status == :pending and world.shop.is_waiting_for(charge.origin)
  is_reply_coming = world.in_flight.any(
    message => message.body == :reply(charge) and world.shop.is_waiting_for(message.tag)
  )
  world.shop.copy_of(charge.number) != charge and not is_reply_owed and not is_reply_coming
}

// The shop has each of the gateway's records, and the gateway has heard each of the bank's, with
// no refund under way.
spec fn is_all_known(world: World) -> Bool {
  (every charge in world.gateway.charges { world.shop.charges.has(charge) })
    and every entry in world.bank.ledger {
      world.gateway.charges[entry.number].status is not (:pending | :refunding)
    }
}

// Apart from those that were declined or refunded, there's at most one charge, and it's for the
// order's total.
spec fn is_one_right_charge(world: World) -> Bool {
  world.gateway.charges.count(charge => not is_void(charge)) <= 1
    and every charge in world.gateway.charges {
      is_void(charge) or charge.amount == world.shop.total
    }
}

spec fn is_void(charge: Charge) -> Bool { charge.status is :declined | :refunded }
