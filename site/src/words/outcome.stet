// How a run ended, and why.
import ../rules/messages { Charge }
import ../rules/money { price }
import ../rules/shop { Request, Shop }
import ../rules/world { World, the_last_payment_is_never_given_back }
import ./names { Badge, charge_name, doubts_of, key_name, listed, tag_name }

pub data Outcome { verdict: Badge, money: Text, belief: Text, reason: Text }

pub fn outcome_of(end: World) -> Outcome {
  taken = if end.bank.times_charged() == 0 { "nothing" } else { price(end.bank.taken()) }
  back = if end.bank.refunded.is_empty() {
    ""
  } else {
    ", and gave back {price(end.bank.given_back())}"
  }

  Outcome {
    verdict: verdict(end),
    money: "The bank took {taken} for an order of {price(end.shop.total)}{back}.",
    belief: ([belief(end)] + refunds(end.shop)).join(" "),
    reason: reason(end),
  }
}

// One charge is good news only if it's for the right amount and the shop knows of it.
pub fn verdict(end: World) -> Badge {
  spec payments = end.bank.ledger.filter(entry => entry.is_paid)
  spec held =
    end.bank.ledger.filter(entry => entry.is_paid and not end.bank.refunded.has(entry.number))
  claim (result.tone == :bad) == (held.size > 1)
  claim if payments.size == 2 and end.bank.refunded.is_empty() { result.text == "Charged twice" }
  claim (result.text == "Not charged" or result.text == "Not charged, shop unsure")
    == payments.is_empty()
  claim (result.tone == :good)
    == (payments.size == 1
      and payments[0].amount == end.shop.total
      and end.shop.charges.any(charge => charge.status == :paid))
  claim (result.text == "Charged once") == (result.tone == :good)

  // A refund never hides that the customer was charged more than once.
  spec charged = if payments.size == 2 { "Charged twice" } else { "Charged {payments.size} times" }
  spec is_sure = every charge in end.gateway.charges {
    charge.status is :pending | :declined or end.shop.charges.has(charge)
  }

  claim if not end.bank.refunded.is_empty() {
    payments.size > 1
      and result.tone is :bad | :doubt
      and result.text
        == if held.size > 1 {
          "{charged}, partly refunded"
        } else if held[0].amount != end.shop.total {
          "{charged}, refunded, wrong total"
        } else if not is_sure {
          "{charged}, refunded, shop unsure"
        } else {
          "{charged}, refunded"
        }
  }

  proof the_last_payment_is_never_given_back(end)
  shop = end.shop

  match end.bank.times_charged() {
    0 if shop.belief() == :declined => Badge { text: "Not charged", tone: :plain }
    0 => Badge { text: "Not charged, shop unsure", tone: :doubt }
    1 if end.bank.taken() != shop.total => Badge { text: "Charged once, wrong total", tone: :doubt }
    1 if shop.belief() != :paid => Badge { text: "Charged once, shop unsure", tone: :doubt }
    1 => Badge { text: "Charged once", tone: :good }
    2 => with_ending("Charged twice", end)
    times => with_ending("Charged {times} times", end)
  }
}

// A refund adds to the verdict, and never takes its place.
fn with_ending(charged: Str, end: World) -> Badge {
  if end.bank.refunded.is_empty() { return Badge { text: charged, tone: :bad } }
  [kept] = end.bank.held() else return Badge { text: "{charged}, partly refunded", tone: :bad }
  caveat = if kept.amount != end.shop.total {
    ", wrong total"
  } else if end.gateway.charges.any(
    charge => charge.status.was_paid and not end.shop.charges.has(charge)
  ) {
    ", shop unsure"
  } else {
    ""
  }

  Badge { text: "{charged}, refunded{caveat}", tone: :doubt }
}

fn belief(end: World) -> Text {
  known = end.shop.charges.count(charge => charge.status.was_paid)
  declined =
    end.shop.charges.filter(charge => charge.status == :declined).map(charge => charge.number)

  match end.shop.belief() {
    :paid if known < end.bank.times_charged() =>
      "The shop has it as paid, but knows of only {known} of the payments."
    :paid => "The shop has it as paid."
    :declined => "The shop knows that the payment was declined."
    :pending => "The shop still has it as pending."
    :unknown if not declined.is_empty() => "The shop knows that {with_verb(declined)} declined, but never finds out how {doubts_of(end.shop)} ended."
    :unknown | :waiting | :unpaid => "The shop never finds out what happened."
  }
}

// What the shop knows of the refunds that it asked for, from its own records.
fn refunds(shop: Shop) -> List<Text> {
  asked = shop.requests.filter_map(
    request => if request is Request { purpose: :refund(number), attempt: 1, .. } {
      number
    } else {
      none
    }
  )
  made = asked.filter(number => shop.has_as_refunded(number))
  open = asked.filter(number => not shop.has_as_refunded(number))
  var sentences = List<Text>()
  if not made.is_empty() { sentences.push("It knows that {with_verb(made)} refunded.") }
  if not open.is_empty() {
    noun = if open.size == 1 { "refund" } else { "refunds" }
    sentences.push("It doesn’t know how its {noun} of {by_number(open)} ended.")
  }

  sentences
}

fn by_number(charges: [Size]) -> Text {
  listed(charges.sorted().map(number => charge_name(number)))
}

fn with_verb(charges: [Size]) -> Text {
  verb = if charges.size == 1 { "was" } else { "were" }
  "{by_number(charges)} {verb}"
}

fn reason(end: World) -> Text {
  charges = end.gateway.charges
  paid = charges.filter(charge => charge.status.was_paid)
  if paid is [first, second, ..] { return why_another(first, second) }
  if charges.size > 1 {
    return "The gateway opened {charges.size} charges, and the bank declined {charges.size - paid.size}."
  }

  repeats = end.gateway.repeats
  if (repeats.first_where(repeat => repeat.is_refused) else repeats.first()) is some(repeat) {
    first = charges[repeat.number]
    shared = "{tag_name(repeat.tag)} had the same key as {tag_name(first.origin)}"
    if repeat.is_refused {
      return "{shared} but another amount, so the gateway refused it."
    }

    return "{shared}, so the gateway answered with {charge_name(first.number)} and opened no other charge."
  }

  only = charges.first() else return "No request to charge ever reached the gateway."
  sent = end.shop.requests.count(request => request.purpose is :charge(_))
  if sent == 1 { return "The shop sent only one request to charge." }
  "The shop sent {sent} requests to charge, and only {tag_name(only.origin)} reached the gateway."
}

fn why_another(first: Charge, second: Charge) -> Text {
  source = if first.origin.click() == second.origin.click() {
    "one click on Pay"
  } else {
    "separate clicks on Pay"
  }

  keys = if first.idempotency_key is none {
    "neither had a key"
  } else {
    "their keys were {key_name(first.idempotency_key)} and {key_name(second.idempotency_key)}"
  }

  "{tag_name(first.origin)} and {tag_name(second.origin)} came from {source}, and {keys}. So the gateway took them for two payments."
}
