// The shop has one order to be paid for. Each function here sees only the shop's own records and
// one message, and returns what it sends.
import ./behavior { Behavior }
import ./messages { Body, Charge, IdempotencyKey, Message, Status, Tag, click_tag, refund_tag }
import ./money { Amount }

// How many requests the shop sends for one click, or one refund, before it leaves the outcome
// unknown.
pub const max_attempts = 4

// What a request asks of the gateway. A lookup has the amount of the request that it asks about, in
// case that has to be sent again.
pub type Purpose = charge(Amount) | lookup(Amount) | refund(number: Size)

pub type Progress = waiting | timed_out | answered | refused | not_found

// `attempt` counts the tries for one click, or for one charge's refund, from 1.
pub data Request {
  tag: Tag,
  purpose: Purpose,
  idempotency_key: IdempotencyKey?,
  attempt: Int,
  progress: Progress,
}

// A refund request has no amount, since it's for all of its charge.
pub fn Request.amount(self) -> Amount? {
  if @purpose is :charge(amount) | :lookup(amount) { amount } else { none }
}

// What the shop believes about its order.
pub type Belief = unpaid | waiting | unknown | pending | paid | declined

// Why the shop sends nothing more for a click or a refund. A try has a refund if its charge is
// refunding or refunded.
pub type Stop = order_paid | has_result | one_try_declined | one_try_has_a_refund | out_of_attempts

pub type Shop {
  pub readonly behavior: Behavior,
  pub readonly total: Amount,
  pub readonly clicks: Int,
  // These are in the order sent.
  pub readonly requests: List<Request>,
  // These are copies of the gateway's records, as messages gave them.
  pub readonly charges: List<Charge>,
}
  claim every i, a in @charges {
    every j, b in @charges { i == j or a.number != b.number }
  }
  claim @clicks >= 0
  claim every request in @requests { 1 <= request.attempt <= 4 }
  claim every request in @requests { is_well_named(request, @clicks, refunds_among(@requests)) }
  // Each series is numbered in the order sent, so no two requests have the same tag.
  claim every i, earlier in @requests {
    every j, later in @requests {
      if i < j and earlier.tag.click() == later.tag.click() {
        earlier.tag.serial < later.tag.serial
      }
    }
  }
  claim every request in @requests {
    request.idempotency_key
      == if request.purpose is :charge(_) { @behavior.keys.key_for(request.tag) } else { none }
  }
  // A lookup asks about a request to charge.
  claim every lookup in @requests {
    lookup.purpose is not :lookup(_) or any request in @requests {
      request.tag.click() == lookup.tag.click() and request.purpose is :charge(_)
    }
  }
  // Every try for a click is for the same amount, whatever has happened to the cart since.
  claim every a in @requests {
    every b in @requests { a.tag.click() != b.tag.click() or a.amount() == b.amount() }
  }
  // The tries for a click, or for a refund, are made one at a time, and are never started over.
  claim every i, earlier in @requests {
    every j, later in @requests {
      if i < j and is_try_for(earlier, later.tag, later.purpose) {
        earlier.attempt < later.attempt and earlier.progress != :waiting
      }
    }
  }

pub fn Shop.new(behavior: Behavior, total: Amount) -> Shop {
  Shop { behavior, total, clicks: 0, requests: [], charges: [] }
}

pub fn Shop.belief(self) -> Belief {
  // The order counts as declined just when a message said so, and no request's outcome is in doubt.
  claim (result == :declined)
    == (@charges.any(charge => charge.status == :declined)
      and @charges.all(charge => charge.status == :declined)
      and @requests.all(request => not @is_in_doubt(request)))

  claim (result == :paid) == @charges.any(charge => charge.status == :paid)

  if @has_heard(:paid) { return :paid }
  if @charges.any(charge => charge.status != :declined) { return :pending }
  if @requests.any(request => @is_in_doubt(request) and request.progress == :timed_out) {
    return :unknown
  }

  if @requests.any(request => @is_in_doubt(request)) { return :waiting }
  if @has_heard(:declined) { :declined } else { :unpaid }
}

fn Shop.has_heard(self, status: Status) -> Bool { @charges.any(charge => charge.status == status) }

// Whether a request may have created a charge that the shop hasn't heard of.
pub fn Shop.is_in_doubt(self, request: Request) -> Bool {
  request.purpose is :charge(_)
    and request.progress is :waiting | :timed_out
    and not @charges.any(charge => accounts_for(charge, request))
}

// A key has at most one charge, so news of that charge answers for every request with the key.
pub fn accounts_for(charge: Charge, request: Request) -> Bool {
  charge.origin == request.tag
    or (request.idempotency_key is not none and charge.idempotency_key == request.idempotency_key)
}

pub fn Shop.request(self, tag: Tag) -> Request? {
  @requests.first_where(request => request.tag == tag)
}

pub fn Shop.is_waiting_for(self, tag: Tag) -> Bool {
  claim every request in @requests {
    request.tag != tag or result == (request.progress == :waiting)
  }

  @request(tag)?.progress == some(:waiting)
}

// The requests in the order in which they're listed, and in which they time out by themselves.
pub fn Shop.refunds_last(self) -> List<Request> {
  @requests.sorted_by(request => request.tag.is_refund())
}

pub fn Shop.awaited(self) -> List<Request> {
  claim every request in result { @requests.has(request) and request.progress == :waiting }
  claim every request in @requests { request.progress != :waiting or result.has(request) }

  @refunds_last().filter(request => request.progress == :waiting)
}

pub fn Shop.has_asked_to_refund(self, number: Size) -> Bool {
  @requests.any(request => request.purpose == :refund(number))
}

pub fn Shop.has_as_refunded(self, number: Size) -> Bool {
  @charges.any(charge => charge.number == number and charge.status == :refunded)
}

pub fn Shop.copy_of(self, number: Size) -> Charge? {
  @charges.first_where(charge => charge.number == number)
}

// The customer clicks Pay, with a cart worth `total`. An order that's known to be paid is closed.
pub fn Shop.take_click(edit self, total: Amount) -> List<Message> {
  spec first = click_tag(old @clicks + 1, 1)
  claim if old @belief() == :paid {
    result.is_empty() and @total == old @total
  } else {
    result == [request_for(first, total, @behavior)] and @total == total
  }

  @clicks += 1
  if @belief() == :paid { return [] }
  @total = total
  [@send(click_tag(@clicks, 1), :charge(total), 1)]
}

pub fn Shop.time_out(edit self, tag: Tag) -> List<Message> {
  // A timeout teaches the shop nothing about any charge, and can't make the order count as failed.
  claim @charges == old @charges
  claim if @belief() == :declined { old @belief() == :declined }
  claim every i, request in old @requests {
    i < @requests.size
      and @requests[i]
        == if request.tag == tag and request.progress == :waiting {
          Request { ..request, progress: :timed_out }
        } else {
          request
        }
  }

  claim if (old @request(tag))?.progress == some(:waiting) {
    tries_left(@requests, tag.is_refund()) < tries_left(old @requests, tag.is_refund())
      and tries_left(@requests, not tag.is_refund())
        == tries_left(old @requests, not tag.is_refund())
  }

  claim has_recorded(result, old @requests, @requests)

  // The next try is for the amount, or the refund, of the one that timed out.
  claim if old @request(tag) is some(tried)
      and tried.progress == :waiting
      and old @may_go_on(tried)
      and @behavior.on_timeout != :wait {
    result is [next] and match tried.purpose {
      :refund(number) => next.body == :refund_request(number)
      :charge(amount) | :lookup(amount) => follows(next.tag, tag)
        and if @behavior.on_timeout == :retry {
          next == request_for(next.tag, amount, @behavior)
        } else {
          next.body == :lookup
        }
    }
  } else {
    result.is_empty()
  }

  tried = @request(tag) else return []
  if tried.progress != :waiting { return [] }
  @mark(tag, :timed_out)
  if @behavior.on_timeout == :wait or @reason_to_stop(tried) is not none { return [] }
  purpose: Purpose = match tried.purpose {
    :charge(amount) | :lookup(amount) => if @behavior.on_timeout == :ask {
      :lookup(amount)
    } else {
      :charge(amount)
    }
    :refund(number) => :refund(number)
  }

  [@try_again(tried, purpose)]
}

// The panel is given this answer, so the claims belong here and not on a helper.
pub fn Shop.reason_to_stop(self, tried: Request) -> Stop? {
  claim (result is none) == @may_go_on(tried)

  spec is_for_a_click = tried.purpose is :charge(_) | :lookup(_)
  spec is_paid = @charges.any(charge => charge.status == :paid)
  spec has_a_decline = @has_a_try_as(:declined, tried.tag)
  spec has_a_refund = @has_a_try_as(:refunding, tried.tag) or @has_a_try_as(:refunded, tried.tag)
  spec has_heard_all = @has_heard_every_try(tried.tag)
  claim (result == some(:order_paid)) == (is_for_a_click and is_paid)

  // The shop has a click's result only when messages have told it how every try ended.
  claim (result == some(:has_result)) == match tried.purpose {
    :refund(number) => @copy_of(number)?.status == some(:refunded)
    :charge(_) | :lookup(_) => not is_paid and (has_a_decline or has_a_refund) and has_heard_all
  }

  spec is_unsure = is_for_a_click and not is_paid and not has_heard_all
  claim (result == some(:one_try_declined)) == (is_unsure and has_a_decline)
  claim (result == some(:one_try_has_a_refund))
    == (is_unsure and has_a_refund and not has_a_decline)

  heard: Stop? = match tried.purpose {
    :refund(number) => if @has_as_refunded(number) { some(:has_result) } else { none }
    :charge(_) | :lookup(_) => @news_that_ends_click(tried.tag)
  }

  if heard is none and tried.attempt >= max_attempts { some(:out_of_attempts) } else { heard }
}

// What the shop has heard, if anything, that ends its tries for the click that this tag is from.
fn Shop.news_that_ends_click(self, tag: Tag) -> Stop? {
  if @belief() == :paid { return some(:order_paid) }
  if @charges.any(charge => charge.origin.click() == tag.click() and charge.status != :pending) {
    is_open = @charges.any(
      charge => charge.origin.click() == tag.click() and charge.status == :pending
    ) or @requests.any(request => request.tag.click() == tag.click() and @is_in_doubt(request))
    if not is_open { return some(:has_result) }
    is_declined =
      @charges.any(charge => charge.origin.click() == tag.click() and charge.status == :declined)
    return some(if is_declined { :one_try_declined } else { :one_try_has_a_refund })
  }

  none
}

// A reply counts even if it comes after its request has timed out.
pub fn Shop.hear_reply(edit self, tag: Tag, charge: Charge) -> List<Message> {
  claim tries_left(@requests, for_refunds: false) <= tries_left(old @requests, for_refunds: false)
  claim tries_left(@requests, for_refunds: true)
    <= tries_left(old @requests, for_refunds: true) + 4 * result.size

  @mark(tag, :answered)
  @hear_news(charge)
}

pub fn Shop.hear_refusal(edit self, tag: Tag) { @mark(tag, :refused) }

// The gateway had no charge when the lookup reached it. The first request may still be on its way,
// so that stays in doubt, but the shop takes this as its cue to send the charge again.
pub fn Shop.hear_not_found(edit self, tag: Tag) -> List<Message> {
  proved require every request in @requests { request.tag != tag or request.purpose is :lookup(_) }
  claim every request in @requests { request.tag != tag or request.progress == :not_found }
  claim has_recorded(result, old @requests, @requests)
  claim tries_left(@requests, for_refunds: false) + result.size
    <= tries_left(old @requests, for_refunds: false)
  claim tries_left(@requests, for_refunds: true) == tries_left(old @requests, for_refunds: true)
  claim if old @request(tag) is some(tried)
      and tried.amount() is some(amount)
      and tried.progress == :waiting
      and old @may_go_on(tried)
      and @charges.all(charge => charge.origin.click() != tag.click()) {
    result is [next] and follows(next.tag, tag) and next == request_for(next.tag, amount, @behavior)
  } else {
    result.is_empty()
  }

  lookup = @request(tag) else return []
  was_waiting = lookup.progress == :waiting
  @mark(tag, :not_found)
  knows_better = @charges.any(charge => charge.origin.click() == tag.click())
  if not was_waiting or knows_better or @reason_to_stop(lookup) is not none { return [] }
  amount = lookup.amount() else panic("a lookup has an amount")
  [@try_again(lookup, :charge(amount))]
}

pub fn Shop.hear_news(edit self, news: Charge) -> List<Message> {
  // News changes only the record of the charge that it's about.
  claim differ_only_by(news, old @charges, @charges)

  // News leads only to a refund that has never been asked for, and leaves a better payment to keep.
  claim if result is [Message { tag, body: :refund_request(number) }] {
    news.status == :paid
      and @requests == old @requests + [first_try_to_refund(tag, number)]
      and any extra in @charges {
        extra.number == number
          and is_payment_to_keep(extra, old @requests)
          and any kept in @charges {
            is_payment_to_keep(kept, @requests) and is_better(kept, extra, @total)
          }
      }
  } else {
    result.is_empty() and @requests == old @requests
  }

  // It asks just when it has recorded the news as a payment to keep, and already has another.
  claim (not result.is_empty())
    == (@behavior.on_extra == :refund
      and @charges.has(news)
      and is_payment_to_keep(news, old @requests)
      and any other in @charges {
        other.number != news.number and is_payment_to_keep(other, old @requests)
      })

  claim has_recorded(result, old @requests, @requests)
  claim tries_left(@requests, for_refunds: true)
    == tries_left(old @requests, for_refunds: true) + 4 * result.size
  claim tries_left(@requests, for_refunds: false) == tries_left(old @requests, for_refunds: false)

  @record(news)
  extra = @extra_payment(news) else return []
  [@send(@next_refund_tag(), :refund(extra), 1)]
}

// If this news has left the shop with two payments to choose from, the number of the one to refund.
fn Shop.extra_payment(self, news: Charge) -> Size? {
  if @behavior.on_extra == :nothing or not (@charges.has(news) and @means_to_keep(news)) {
    return none
  }

  other =
    try @charges.first_where(charge => charge.number != news.number and @means_to_keep(charge))
  (lower, higher) = if news.number < other.number { (news, other) } else { (other, news) }
  if higher.amount == @total and lower.amount != @total { lower.number } else { higher.number }
}

// The merchant asks to refund the charge that this request opened. Returns none if that can't be
// done.
pub fn Shop.refund_by_hand(edit self, origin: Tag) -> Message? {
  claim (result is not none)
    == any chosen in old @charges { chosen.origin == origin and old @can_spare(chosen) }
  claim if result is some(request) {
    request.tag.is_refund()
      and request.tag.serial == refunds_among(old @requests) + 1
      and any chosen in @charges {
        chosen.origin == origin
          and old @can_spare(chosen)
          and request.body == :refund_request(chosen.number)
          and @requests == old @requests + [first_try_to_refund(request.tag, chosen.number)]
      }
  } else {
    identical(self, old self)
  }

  chosen = try @refundable().first_where(charge => charge.origin == origin)
  @send(@next_refund_tag(), :refund(chosen.number), 1)
}

// The payments that the merchant can choose from. The last one is never given back, and the shop
// has only its own records to tell it that there's another.
pub fn Shop.refundable(self) -> List<Charge> {
  claim every charge in result { @charges.has(charge) and @can_spare(charge) }
  claim every charge in @charges { not @can_spare(charge) or result.has(charge) }

  payments = @charges.filter(charge => @means_to_keep(charge))
  if payments.size > 1 { payments } else { [] }
}

fn Shop.means_to_keep(self, charge: Charge) -> Bool {
  charge.status == :paid and not @has_asked_to_refund(charge.number)
}

fn Shop.record(edit self, news: Charge) {
  claim differ_only_by(news, old @charges, @charges)

  // A shop that keeps final results moves only forward, in whatever order its news arrives.
  claim if @behavior.on_news == :keep_result {
    every charge in old @charges { is_same_or_advanced(charge, @charges) }
  }

  at = @charges.find_where(charge => charge.number == news.number) else return @charges.push(news)
  if @behavior.on_news == :last_wins or news.status.stage > @charges[at].status.stage {
    @charges[at] = news
  }
}

fn Shop.mark(edit self, tag: Tag, progress: Progress) {
  proved require progress != :waiting
  claim every request in @requests { request.tag != tag or request.progress == progress }
  claim @requests.size == old @requests.size and every i, request in old @requests {
    @requests[i] == if request.tag == tag { Request { ..request, progress } } else { request }
  }

  claim every for_refunds: Bool {
    tries_left(@requests, for_refunds)
      == tries_left(old @requests, for_refunds)
        - if old @request(tag) is some(tried) { tries_left([tried], for_refunds) } else { 0 }
  }

  if @requests.find_where(request => request.tag == tag) is some(at) {
    @requests[at].progress = progress
  }
}

fn Shop.try_again(edit self, tried: Request, purpose: Purpose) -> Message {
  proved require @is_next_try(tried.tag, purpose, tried.attempt + 1)
  proved require tried.tag.is_refund() or tried.tag.serial == tried.attempt

  tag = if tried.tag.is_refund() { @next_refund_tag() } else { tried.tag.next() }
  @send(tag, purpose, tried.attempt + 1)
}

fn Shop.next_refund_tag(self) -> Tag {
  refund_tag(@requests.count(request => request.tag.is_refund()) + 1)
}

fn Shop.send(edit self, tag: Tag, purpose: Purpose, attempt: Int) -> Message {
  proved require @is_next_try(tag, purpose, attempt)
  proved require tag.serial == if tag.is_refund() { refunds_among(@requests) + 1 } else { attempt }

  idempotency_key = if purpose is :charge(_) { @behavior.keys.key_for(tag) } else { none }
  @requests.push(Request { tag, purpose, idempotency_key, attempt, progress: :waiting })
  body: Body = match purpose {
    :charge(amount) => :charge_request(idempotency_key, amount)
    :lookup(_) => :lookup
    :refund(number) => :refund_request(number)
  }

  Message { tag, body }
}

// The claims have their own words for what the shop should do, so that a slip can't change both.
spec fn request_for(tag: Tag, amount: Amount, behavior: Behavior) -> Message {
  Message { tag, body: :charge_request(behavior.keys.key_for(tag), amount) }
}

// The requests have grown by just these messages.
pub spec fn has_recorded(sent: [Message], before: [Request], requests: [Request]) -> Bool {
  requests.size == before.size + sent.size and every i, message in sent {
    message.tag == requests[before.size + i].tag
      and (message.body is :refund_request(_)) == message.tag.is_refund()
  }
}

// It's the next try for the same click.
spec fn follows(tag: Tag, tried: Tag) -> Bool {
  tag.click() == tried.click() and tag.serial == tried.serial + 1
}

spec fn first_try_to_refund(tag: Tag, number: Size) -> Request {
  Request { tag, purpose: :refund(number), idempotency_key: none, attempt: 1, progress: :waiting }
}

pub spec fn refunds_among(requests: [Request]) -> Int {
  requests.count(request => request.tag.is_refund())
}

// A click's tries are named after that click, and refund requests are counted together.
spec fn is_well_named(request: Request, clicks: Int, refunds: Int) -> Bool {
  match request.tag.click() {
    some(click) => request.purpose is not :refund(_)
      and 1 <= click <= clicks
      and request.tag.serial == request.attempt
    none => request.purpose is :refund(_) and 1 <= request.tag.serial <= refunds
  }
}

// It's a try for this tag's click, or for the refund of the same charge.
spec fn is_try_for(request: Request, tag: Tag, purpose: Purpose) -> Bool {
  if purpose is :refund(_) {
    request.purpose == purpose
  } else {
    request.tag.click() == tag.click()
  }
}

// What the shop's claims ask of a try that's about to be sent, in this tag's series.
spec fn Shop.is_next_try(self, tag: Tag, purpose: Purpose, attempt: Int) -> Bool {
  is_in_its_series = match tag.click() {
    some(click) => purpose is not :refund(_) and 1 <= click <= @clicks
    none => purpose is :refund(_)
  }

  is_in_its_series
    and 1 <= attempt <= max_attempts
    and (purpose is not :lookup(_)
      or any earlier in @requests { earlier.tag.click() == tag.click() })
    and every earlier in @requests {
      if is_try_for(earlier, tag, purpose) {
        earlier.attempt < attempt
          and earlier.progress != :waiting
          and if purpose is :charge(amount) | :lookup(amount) { earlier.amount() == amount }
      }
    }
}

// It has tries left, and hasn't heard how this refund, or this click, ended.
spec fn Shop.may_go_on(self, tried: Request) -> Bool {
  tried.attempt < 4 and match tried.purpose {
    :refund(number) => @copy_of(number)?.status != some(:refunded)
    :charge(_) | :lookup(_) => @is_click_open(tried.tag)
  }
}

// It has heard neither that the order is paid nor how a try for this tag's click ended.
spec fn Shop.is_click_open(self, tag: Tag) -> Bool {
  every charge in @charges {
    charge.status == :pending or (charge.status != :paid and charge.origin.click() != tag.click())
  }
}

// A try for this tag's click opened a charge, which the shop has with this status.
spec fn Shop.has_a_try_as(self, status: Status, tag: Tag) -> Bool {
  any charge in @charges {
    charge.origin.click() == tag.click() and charge.status == status
  }
}

// Messages have told it how every try for this tag's click ended.
pub spec fn Shop.has_heard_every_try(self, tag: Tag) -> Bool {
  not @has_a_try_as(:pending, tag) and every request in @requests {
    request.tag.click() != tag.click() or not @is_in_doubt(request)
  }
}

// It's paid, and the shop hasn't asked to refund it.
pub spec fn is_payment_to_keep(charge: Charge, requests: [Request]) -> Bool {
  charge.status == :paid and every request in requests { request.purpose != :refund(charge.number) }
}

// It's a payment that the shop hasn't asked to refund, and it has another.
pub spec fn Shop.can_spare(self, charge: Charge) -> Bool {
  is_payment_to_keep(charge, @requests) and any other in @charges {
    other.number != charge.number and is_payment_to_keep(other, @requests)
  }
}

// The one to keep is the one for the order's total, or the lower number if both or neither are.
spec fn is_better(kept: Charge, extra: Charge, total: Amount) -> Bool {
  if (kept.amount == total) == (extra.amount == total) {
    kept.number < extra.number
  } else {
    kept.amount == total
  }
}

// Nothing but the news has been added, and only its own charge's record has given way to it.
pub spec fn differ_only_by(news: Charge, before: [Charge], charges: [Charge]) -> Bool {
  (every charge in charges { charge == news or before.has(charge) }) and every charge in before {
    charges.has(charge) or (charge.number == news.number and charges.has(news))
  }
}

// The record is still there, or has given way to a later one: pending, paid, refunding, refunded.
pub spec fn is_same_or_advanced(charge: Charge, charges: [Charge]) -> Bool {
  any now in charges {
    now == charge or (now.number == charge.number and comes_after(now.status, charge.status))
  }
}

pub spec fn comes_after(later: Status, earlier: Status) -> Bool {
  match earlier {
    :pending => later != :pending
    :paid | :declined => later is :refunding | :refunded
    :refunding => later == :refunded
    :refunded => false
  }
}

// The requests that are awaited, and the tries that could still follow them, either for refunds or
// for clicks. The proof that an exchange ends counts these down.
pub spec fn tries_left(requests: [Request], for_refunds: Bool) -> Int {
  claim result >= 0

  requests.sum(
    request => if request.progress == :waiting and request.tag.is_refund() == for_refunds {
      max(max_attempts + 1 - request.attempt, 0)
    } else {
      0
    }
  )
}
