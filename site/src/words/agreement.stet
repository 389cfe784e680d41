// Says whether the parties' records agree at one moment.
import ../rules/disagreement { Disagreement }
import ../rules/money { price }
import ../rules/world { World }
import ./names { Tone, charge_name }

pub data Agreement { sentence: Text, tone: Tone }

pub fn agreement_at(world: World) -> Agreement {
  if disagreement.find(world) is some(found) {
    return Agreement { sentence: describe(world, found), tone: :bad }
  }

  if disagreement.do_records_match(world) {
    return Agreement { sentence: "The records agree.", tone: :good }
  }

  Agreement { sentence: "The records differ for now, while an answer is awaited.", tone: :busy }
}

fn describe(world: World, found: Disagreement) -> Text {
  match found {
    :extra_charges(count) => "The shop has one order, but the gateway has {count} charges for it."
    :wrong_amount(charge) => "The shop’s order is for {price(world.shop.total)}, but {charge_name(charge.number)} is for {price(charge.amount)}."
    :gateway_behind(entry) => "The bank has {charge_name(entry.number)} as {entry.status().name}, but the gateway has it as pending."
    :shop_behind(charge) => {
      at_shop = match world.shop.copy_of(charge.number) {
        some(known) => "has it as {known.status.name}"
        none => "has never heard of it"
      }

      "The gateway has {charge_name(charge.number)} as {charge.status.name}, but the shop {at_shop}."
    }
  }
}
