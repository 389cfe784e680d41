// What goes in each party's column. A column is made from that party's records alone.
import ../rules/bank { Bank }
import ../rules/gateway { Gateway, Repeat }
import ../rules/messages { Party }
import ../rules/money { price }
import ../rules/shop { Progress, Request, Shop }
import ../rules/world { World }
import ./names { Badge, belief_badge, charge_name, key_name, status_badge, tag_name }

pub data Record { name: Text, detail: Text, badge: Badge }
pub data Column { summary: Badge, records: List<Record> }

pub fn column_of(world: World, party: Party) -> Column {
  // Each of these is given one party's records, so no column can show what another knows.
  claim if party == :shop { result == shop_column(world.shop) }
  claim if party == :gateway { result == gateway_column(world.gateway) }
  claim if party == :bank { result == bank_column(world.bank) }

  match party {
    :shop => shop_column(world.shop)
    :gateway => gateway_column(world.gateway)
    :bank => bank_column(world.bank)
  }
}

fn shop_column(shop: Shop) -> Column {
  belief = belief_badge(shop.belief())
  charges = shop.charges.sorted_by(charge => charge.number).map(charge => Record {
    name: charge_name(charge.number),
    detail: price(charge.amount),
    badge: status_badge(charge.status),
  })

  Column {
    summary: Badge { ..belief, text: "{price(shop.total)}, {belief.text}" },
    records: shop.refunds_last().map(request => request_record(request)) + charges,
  }
}

fn request_record(request: Request) -> Record {
  Record {
    name: tag_name(request.tag),
    detail: match request.purpose {
      :charge(amount) => "{price(amount)}, {key_name(request.idempotency_key)}"
      :lookup(_) => "lookup"
      :refund(number) => "refund {charge_name(number)}"
    },
    badge: progress_badge(request.progress),
  }
}

table progress_badge(progress: Progress) -> Badge {
  :waiting   => Badge { text: "waiting", tone: :busy }
  :timed_out => Badge { text: "timed out", tone: :doubt }
  :answered  => Badge { text: "answered", tone: :plain }
  :refused   => Badge { text: "refused", tone: :doubt }
  :not_found => Badge { text: "not found", tone: :plain }
}

fn gateway_column(gateway: Gateway) -> Column {
  standing = gateway.charges.count(charge => charge.status.is_standing)
  charges = gateway.charges.map(charge => Record {
    name: charge_name(charge.number),
    detail: "{price(charge.amount)}, {key_name(charge.idempotency_key)}",
    badge: status_badge(charge.status),
  })

  Column {
    summary: Badge {
      text: gateway.charges.size.with_noun("charge", "charges"),
      tone: if standing > 1 { :bad } else { :plain },
    },
    records: charges + gateway.repeats.map(repeat => repeat_record(repeat)),
  }
}

fn repeat_record(repeat: Repeat) -> Record {
  charge = charge_name(repeat.number)

  Record {
    name: tag_name(repeat.tag),
    detail: if repeat.tag.is_refund() { "refund {charge}" } else { "same key as {charge}" },
    badge: if repeat.is_refused {
      progress_badge(:refused)
    } else {
      Badge { text: "repeat", tone: :plain }
    },
  }
}

fn bank_column(bank: Bank) -> Column {
  back = if bank.refunded.is_empty() { "" } else { ", {price(bank.given_back())} refunded" }

  Column {
    summary: Badge {
      text: "{price(bank.taken())} taken{back}",
      tone: match bank.times_charged() {
        0 => :plain
        1 => :good
        else => :bad
      },
    },
    records: bank.ledger.map(entry => Record {
      name: charge_name(entry.number),
      detail: price(entry.amount),
      badge: status_badge(bank.status_of(entry)),
    }),
  }
}
