// What things are called, wherever the page mentions them.
import ../rules/messages { Charge, IdempotencyKey, Message, Status, Tag }
import ../rules/money { price }
import ../rules/shop { Belief, Shop }
import ../rules/world { World }

// The style sheet gives each tone a color.
pub type Tone = plain | busy | good | doubt | bad

// A few words in a color, such as "paid".
pub data Badge { text: Text, tone: Tone }

// "B2" is the second request that came of the second click on Pay, and "R2" the second for a
// refund.
pub fn tag_name(tag: Tag) -> Text {
  letter = tag.click().map(click_name) else "R"
  "{letter}{tag.serial}"
}

fn click_name(click: Int) -> Text { "{Char(u8('A') + u8(click - 1))}" }

pub fn charge_name(number: Int) -> Text { "ch_{number + 1}" }

// The charge that a move of the gateway's or the merchant's names by this tag.
pub fn charge_behind(world: World, tag: Tag) -> Charge {
  world.gateway.charge_from(tag) else panic("this request created a charge or started its refund")
}

pub fn key_name(idempotency_key: IdempotencyKey?) -> Text {
  match idempotency_key {
    none => "no key"
    some(:order) => "key_order"
    some(:click(click)) => "key_{click_name(click)}"
    some(:request(tag)) => "key_{tag_name(tag)}"
  }
}

pub table status_badge(status: Status) -> Badge {
  :pending   => Badge { text: "pending", tone: :busy }
  :paid      => Badge { text: "paid", tone: :good }
  :declined  => Badge { text: "declined", tone: :plain }
  :refunding => Badge { text: "refunding", tone: :busy }
  :refunded  => Badge { text: "refunded", tone: :plain }
}

pub table belief_badge(belief: Belief) -> Badge {
  :unpaid   => Badge { text: "order unpaid", tone: :plain }
  :waiting  => Badge { text: "awaiting reply", tone: :busy }
  :unknown  => Badge { text: "outcome unknown", tone: :doubt }
  :pending  => Badge { text: "order pending", tone: :busy }
  :paid     => Badge { text: "order paid", tone: :good }
  :declined => Badge { text: "card declined", tone: :plain }
}

// The words above and below a message's arrow.
pub data Caption { title: Text, detail: Text }

pub fn caption(message: Message) -> Caption {
  tag = tag_name(message.tag)
  (title, detail) = match message.body {
    :charge_request(idempotency_key, amount) =>
      ("Request {tag}", "{price(amount)}, {key_name(idempotency_key)}")
    :lookup => ("Lookup {tag}", "any charge yet?")
    :reply(charge) => ("Reply to {tag}", news_of(charge.number, charge.status))
    :refusal(_) => ("Reply to {tag}", "refused")
    :not_found => ("Reply to {tag}", "nothing found")
    :notification(charge) => ("Notification", news_of(charge.number, charge.status))
    :debit(number, amount) => ("Debit", "{charge_name(number)}, {price(amount)}")
    :bank_answer(entry) => ("Bank’s answer", news_of(entry.number, entry.status()))
    :refund_request(number) => ("Request {tag}", "refund {charge_name(number)}")
    :credit(number, amount) => ("Credit", "{charge_name(number)}, {price(amount)}")
    :credit_answer(number) => ("Bank’s answer", news_of(number, :refunded))
  }

  Caption { title, detail }
}

fn news_of(number: Int, status: Status) -> Text { "{charge_name(number)} {status.name}" }

// A message as the start of a sentence.
pub fn subject(message: Message) -> Text {
  match message.body {
    :charge_request(_, _) | :lookup | :refund_request(_) => caption(message).title
    :reply(_) | :refusal(_) | :not_found => "The reply to {tag_name(message.tag)}"
    :notification(charge) => "The notification that {state_of(charge)}"
    :debit(number, _) => "The debit for {charge_name(number)}"
    :bank_answer(entry) => "The bank’s answer about {charge_name(entry.number)}"
    :credit(number, _) => "The credit for {charge_name(number)}"
    :credit_answer(number) => "The bank’s answer to the credit for {charge_name(number)}"
  }
}

pub fn state_of(charge: Charge) -> Text { "{charge_name(charge.number)} is {charge.status.name}" }

pub fn listed(names: [Text]) -> Text {
  if names.size <= 2 { return names.join(" and ") }
  "{names[..names.size - 1].join(", ")} and {names[names.size - 1]}"
}

// The requests to charge whose outcome the shop doesn't know, in the order sent.
pub fn doubts_of(shop: Shop) -> Text {
  listed(
    shop.requests.filter(request => shop.is_in_doubt(request)).map(request => tag_name(request.tag))
  )
}

expect listed(["A1", "A2", "B1"]) == "A1, A2 and B1"
expect tag_name(messages.click_tag(2, 3)) == "B3"
expect tag_name(messages.refund_tag(12)) == "R12"
expect key_name(some(:click(6))) == "key_F"
