// Says what happened at a step. It reads that off the records before and after, and the messages
// that were sent, so it doesn't have a second copy of the rules.
import ../rules/messages { Charge, Message, Status, Tag }
import ../rules/money { Amount, price }
import ../rules/moves { label_of }
import ../rules/run { Run, Step }
import ../rules/shop { Shop }
import ../rules/world { World }
import ./names {
  Badge, belief_badge, charge_behind, charge_name, doubts_of, key_name, state_of, status_badge,
  subject, tag_name,
}

// `badge` goes on the actor's line in the diagram. A routine step is left out of an explanation.
pub data Line { sentence: Text, badge: Badge, is_routine: Bool = false }

pub fn tell(run: Run, number: Int) -> Line {
  spec told = run.steps[number - 1]

  // The panel says that the shop has heard the result just when that's why it sends nothing.
  claim if told.move is :shop_timeout(tag) and told.after.shop.request(tag) is some(tried) {
    says_it_has_the_result(result, tag)
      == (told.sent.is_empty() and told.after.shop.reason_to_stop(tried) == some(:has_result))
  }

  // It never says so of a click while one of its tries is in doubt.
  claim if told.move is :shop_timeout(tag) and says_it_has_the_result(result, tag) {
    tag.is_refund() or told.after.shop.has_heard_every_try(tag)
  }

  before = run.at(number - 1)
  step = run.steps[number - 1]

  match step.move {
    :pay | :pay_for(_) => click(before, step)
    :shop_timeout(tag) => shop_timeout(tag, step)
    :gateway_timeout(tag) => gateway_timeout(charge_behind(before, tag))
    :notify_again(tag) => Line {
      sentence: "The gateway notifies the shop again that {state_of(charge_behind(before, tag))}.",
      badge: Badge { text: "notifies again", tone: :plain },
    }
    :refund_by_hand(_) => Line {
      sentence: "The merchant asks for a refund by hand. The shop sends {request_in_full(step.sent[0])}.",
      badge: Badge { text: "refund by hand", tone: :busy },
    }
    :lose(_) => loss(message_of(step))
    :deliver(_) | :decline(_) => arrival(before, step, message_of(step))
  }
}

spec fn says_it_has_the_result(line: Line, tag: Tag) -> Bool {
  line.sentence
    == "The shop gets no reply to {tag_name(tag)} in time. It has heard the result by another message, so it sends nothing."
}

fn message_of(step: Step) -> Message { step.taken else panic("this move takes a message") }

fn click(before: World, step: Step) -> Line {
  again = if before.shop.clicks == 0 { "" } else { " again" }
  deed = match step.move {
    :pay_for(total) if total != before.shop.total =>
      "The customer changes the cart to {price(total)} and clicks Pay{again}."
    else => "The customer clicks Pay{again}."
  }

  response = match step.sent.first() {
    some(request) => "The shop sends {request_in_full(request)}."
    none => "The shop knows that the order is paid, and sends nothing."
  }

  Line { sentence: "{deed} {response}", badge: Badge { text: "Pay{again}", tone: :plain } }
}

fn request_in_full(request: Message) -> Text {
  tag = tag_name(request.tag)

  match request.body {
    :charge_request(idempotency_key, amount) =>
      "request {tag} for {price(amount)}, with {key_name(idempotency_key)}"
    :refund_request(number) => "request {tag} to refund {charge_name(number)}"
    else => "lookup {tag} to ask the gateway what happened"
  }
}

fn shop_timeout(tag: Tag, step: Step) -> Line {
  shop = step.after.shop
  tried = shop.request(tag) else panic("the shop times out on a request that it sent")
  response = match (step.sent.first(), shop.reason_to_stop(tried)) {
    (some(request), _) =>
      "That doesn’t show that it failed. The shop sends {request_in_full(request)}."
    (none, some(:order_paid)) => "It already knows that the order is paid, so it sends nothing."
    (none, some(:has_result)) => "It has heard the result by another message, so it sends nothing."
    (none, some(:one_try_declined)) => "It has heard that one try for this click was declined, so it sends nothing, though it doesn’t know how they all ended."
    (none, some(:one_try_has_a_refund)) => "It has asked to refund one try for this click, so it sends nothing, though it doesn’t know how they all ended."
    (none, some(:out_of_attempts)) => "It stops trying, but doesn’t count that as a failure."
    (none, none) => "That doesn’t show that it failed, so the shop waits for news."
  }

  Line {
    sentence: "The shop gets no reply to {tag_name(tag)} in time. {response}",
    badge: Badge { text: "{tag_name(tag)} timed out", tone: :doubt },
  }
}

fn gateway_timeout(charge: Charge) -> Line {
  Line {
    sentence: "The gateway gets no answer about {charge_name(charge.number)} in time. That isn’t a failure, so it keeps the charge {charge.status.name} and asks the bank again.",
    badge: Badge { text: "timed out", tone: :doubt },
  }
}

fn loss(message: Message) -> Line {
  Line {
    sentence: "{subject(message)} is lost on its way to the {label_of(message).kind.to.name}. Nobody is told.",
    badge: Badge { text: "lost", tone: :bad },
  }
}

fn arrival(before: World, step: Step, message: Message) -> Line {
  shop = step.after.shop

  match message.body {
    :charge_request(_, _) => charge_request(before, step, message)
    :lookup => lookup(message.tag, step.sent[0])
    :debit(number, _) => debit(before, step.after, number)
    :bank_answer(entry) => bank_answer(step, entry.number, entry.status())
    :refund_request(number) =>
      refund_request(message.tag, before.gateway.charges[number], step.sent[0])
    :credit(number, amount) => credit(before, number, amount)
    :credit_answer(number) => bank_answer(step, number, :refunded)
    :reply(charge) => with_response(news(before.shop, shop, subject(message), charge), step)
    :notification(charge) => {
      line = news(before.shop, shop, "A notification", charge)
      is_first_word = charge.status == :pending and before.shop.copy_of(charge.number) is none
      with_response(Line { ..line, is_routine: line.is_routine or is_first_word }, step)
    }
    :refusal(_) => at_shop(shop, "The shop learns that {tag_name(message.tag)} was refused.")
    :not_found => {
      response = step.sent.first().map(request => request_in_full(request)) else "nothing more"
      at_shop(
        shop,
        "The shop hears that the gateway had no charge for that click when it asked, and sends {response}.",
      )
    }
  }
}

fn charge_request(before: World, step: Step, request: Message) -> Line {
  :charge_request(idempotency_key, amount) = request.body else panic("this is a request to charge")
  (tag, key) = (tag_name(request.tag), key_name(idempotency_key))

  match step.sent[0].body {
    :refusal(first_amount) => Line {
      sentence: "The gateway receives {tag} for {price(amount)}, but {key} was first used for {price(first_amount)}. It refuses the request.",
      badge: Badge { text: "{tag} refused", tone: :doubt },
    }
    :reply(first) => Line {
      sentence: "The gateway receives {tag} and recognizes {key}. It opens no new charge, and replies that {state_of(first)}.",
      badge: Badge { text: "a repeat", tone: :good },
    }
    else => {
      name = charge_name(before.gateway.charges.size)
      why = if idempotency_key is none { "It has no key" } else { "Its key, {key}, is new" }
      is_extra = before.gateway.charges.any(charge => charge.status != :declined)
      Line {
        sentence: if is_extra {
          "The gateway receives {tag}. {why}, so nothing marks it as a repeat. The gateway opens another charge, {name}."
        } else {
          "The gateway receives {tag}, opens charge {name} and asks the bank for {price(amount)}."
        },
        badge: Badge { text: "opens {name}", tone: if is_extra { :bad } else { :busy } },
      }
    }
  }
}

fn lookup(tag: Tag, answer: Message) -> Line {
  finding = if answer.body is :reply(charge) {
    state_of(charge)
  } else {
    "it has no charge for that click"
  }

  Line {
    sentence: "The gateway receives lookup {tag_name(tag)}, and replies that {finding}.",
    badge: Badge { text: "looks it up", tone: :plain },
  }
}

fn debit(before: World, after: World, number: Size) -> Line {
  name = charge_name(number)
  if before.bank.entry_for(number) is not none {
    return Line {
      sentence: "The bank has already decided {name}. It repeats its answer, and moves no money.",
      badge: Badge { text: "same answer", tone: :plain },
    }
  }

  entry = after.bank.entry_for(number) else panic("the bank has just decided")
  if not entry.is_paid {
    return Line { sentence: "The bank declines {name}.", badge: status_badge(:declined) }
  }

  is_extra = before.bank.times_charged() > 0
  back = if after.bank.refunded.is_empty() {
    ""
  } else {
    ", and had {price(after.bank.given_back())} back"
  }

  in_all = if is_extra {
    " The customer has now paid {price(after.bank.taken())}{back}."
  } else {
    ""
  }

  Line {
    sentence: "The bank takes {price(entry.amount)} for {name}.{in_all}",
    badge: Badge { text: "takes {price(entry.amount)}", tone: if is_extra { :bad } else { :good } },
  }
}

fn refund_request(tag: Tag, charge: Charge, answer: Message) -> Line {
  name = charge_name(charge.number)
  if answer.body is :reply(_) {
    return Line {
      sentence: "The gateway receives {tag_name(tag)}, and has already been asked to refund {name}. It starts no new refund, and replies that {state_of(charge)}.",
      badge: Badge { text: "a repeat", tone: :good },
    }
  }

  Line {
    sentence: "The gateway receives {tag_name(tag)}, marks {name} refunding and sends the bank a credit for {price(charge.amount)}.",
    badge: Badge { text: "{name} refunding", tone: :busy },
  }
}

fn credit(before: World, number: Size, amount: Amount) -> Line {
  name = charge_name(number)
  if before.bank.refunded.has(number) {
    return Line {
      sentence: "The bank has already refunded {name}. It repeats its answer, and gives nothing more.",
      badge: Badge { text: "same answer", tone: :plain },
    }
  }

  Line {
    sentence: "The bank gives back {price(amount)} for {name}.",
    badge: Badge { text: "refunds {name}", tone: :good },
  }
}

fn bank_answer(step: Step, number: Size, answer: Status) -> Line {
  charge = step.after.gateway.charges[number]

  Line {
    sentence: if answer != charge.status {
      "The gateway hears again that {charge_name(number)} was {answer.name}, which is old news. It keeps “{charge.status.name}”."
    } else if step.sent.is_empty() {
      "The gateway hears again that {state_of(charge)}, and does nothing."
    } else {
      "The gateway learns that {state_of(charge)}. It sends the shop a reply and a notification."
    },
    badge: Badge {
      ..status_badge(charge.status),
      text: "{charge_name(number)} {charge.status.name}",
    },
    is_routine: true,
  }
}

fn news(before: Shop, after: Shop, source: Str, charge: Charge) -> Line {
  known = before.copy_of(charge.number)?.status
  told = "{source} tells the shop that {state_of(charge)}"
  if known == charge.status {
    return Line { ..at_shop(after, "{told}, which it already knew."), is_routine: true }
  }

  if known is some(result) and charge.status.stage < result.stage {
    if after.copy_of(charge.number) != charge {
      why = if result == :refunding { "moves only forward" } else { "has a final result" }
      return at_shop(after, "{told}, which is old news. The shop {why}, and keeps “{result.name}”.")
    }

    return Line {
      sentence: "{told}, which is old news. The shop believes whatever came last, and overwrites “{result.name}”.",
      badge: Badge { ..belief_badge(after.belief()), tone: :bad },
    }
  }

  if after.belief() == before.belief() { return at_shop(after, "{told}.") }
  change = match after.belief() {
    :unknown | :waiting => "It still doesn’t know how {doubts_of(after)} ended."
    else => "It marks the order {after.belief().name}."
  }

  at_shop(after, "{told}. {change}")
}

// All that news can make the shop send is a request for a refund.
fn with_response(line: Line, step: Step) -> Line {
  request = step.sent.first() else return line

  Line {
    sentence: "{line.sentence} That’s one payment too many, so the shop sends {request_in_full(request)}.",
    badge: Badge { text: "asks for a refund", tone: :busy },
  }
}

fn at_shop(shop: Shop, sentence: Str) -> Line {
  Line { sentence, badge: belief_badge(shop.belief()) }
}
