// Finds where the parties' records part ways. One of them always hears first, so records that
// differ don't count while the reply that will match them up is on its way and is still awaited.
import ./messages { Charge, Entry }
import ./run { Run }
import ./world { World }

pub type Disagreement =
  // The shop has one order, and the gateway has this many charges that are paid or pending.
  | extra_charges(count: Int)
  // This charge isn't for what the order now costs.
  | wrong_amount(Charge)
  // The shop's record of this charge is missing or out of date.
  | shop_behind(Charge)
  // The gateway doesn't know of this decision of the bank's.
  | gateway_behind(Entry)

// The gravest disagreement that there is at this moment.
pub fn find(world: World) -> Disagreement? {
  standing = world.gateway.charges.filter(charge => charge.status != :declined)
  if standing.size > 1 { return some(:extra_charges(standing.size)) }
  if standing.first_where(charge => charge.amount != world.shop.total) is some(charge) {
    return some(:wrong_amount(charge))
  }

  if world.bank.ledger.first_where(entry => is_gateway_behind(world, entry)) is some(entry) {
    return some(:gateway_behind(entry))
  }

  some(:shop_behind(try world.gateway.charges.first_where(charge => is_shop_behind(world, charge))))
}

// The number of the first step after which there's a disagreement.
pub fn first_in(run: Run) -> Int? {
  (try run.steps.find_where(step => find(step.after) is not none)) + 1
}

pub fn do_records_match(world: World) -> Bool {
  world.gateway.charges.all(charge => {
    at_bank = world.bank.entry_for(charge.number).map(entry => entry.status()) else :pending
    charge.status == at_bank and world.shop.copy_of(charge.number) == charge
  })
}

fn is_gateway_behind(world: World, entry: Entry) -> Bool {
  world.gateway.charges[entry.number].status == :pending
    and not world.in_flight.any(message => message.body == :bank_answer(entry))
}

fn is_shop_behind(world: World, charge: Charge) -> Bool {
  is_reply_owed = charge.status == :pending and world.shop.is_waiting_for(charge.origin)
  is_reply_coming = world.in_flight.any(
    message => message.body == :reply(charge) and world.shop.is_waiting_for(message.tag)
  )
  world.shop.copy_of(charge.number) != charge and not is_reply_owed and not is_reply_coming
}
