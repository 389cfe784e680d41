// The shop has one order to be paid for. Each function here sees only the shop's own records and
// one message, and returns what it sends.
import ./behavior { Behavior }
import ./messages { Charge, IdempotencyKey, Message, Status, Tag, click_tag, refund_tag }
import ./money { Amount }

// How many requests the shop sends for one click, or one refund, before it leaves the outcome
// unknown.
pub const max_attempts = 4

pub type Progress = waiting | timed_out | answered | refused | not_found

// A lookup has the amount of the request that it asks about, in case that has to be sent again.
pub data Request {
  tag: Tag,
  is_lookup: Bool,
  idempotency_key: IdempotencyKey?,
  amount: Amount,
  progress: Progress,
}

// A request to refund the charge with this number. `attempt` counts the requests for that charge.
pub data Refund { tag: Tag, number: Size, attempt: Int, progress: Progress }

// What the shop believes about its order.
pub type Belief = unpaid | waiting | unknown | pending | paid | declined

// Why the shop sends nothing more for a click or a refund. A try has a refund if its charge is
// refunding or refunded.
pub type Stop = order_paid | has_result | one_try_declined | one_try_has_a_refund | out_of_attempts

pub type Shop {
  pub readonly behavior: Behavior,
  pub readonly total: Amount,
  pub readonly clicks: Int,
  pub readonly requests: List<Request>,
  pub readonly refunds: List<Refund>,
  // These are copies of the gateway's records, as messages gave them.
  pub readonly charges: List<Charge>,
}
  claim every i, a in @charges {
    every j, b in @charges { i == j or a.number != b.number }
  }
  claim @clicks >= 0
  claim every request in @requests {
    request.tag.click() is some(click)
      and 1 <= click <= @clicks
      and 1 <= request.tag.serial <= max_attempts
  }
  claim every request in @requests {
    request.is_lookup or request.idempotency_key == @behavior.keys.key_for(request.tag)
  }
  // A lookup asks about a request to charge.
  claim every lookup in @requests {
    any request in @requests {
      request.tag.click() == lookup.tag.click() and not request.is_lookup
    }
  }
  // Every try for a click is for the same amount, whatever has happened to the cart since.
  claim every a in @requests {
    every b in @requests { a.tag.click() != b.tag.click() or a.amount == b.amount }
  }
  // A click's tries are made one at a time, so no two have the same tag.
  claim every i, earlier in @requests {
    every j, later in @requests {
      if i < j and earlier.tag.click() == later.tag.click() {
        earlier.tag.serial < later.tag.serial and earlier.progress != :waiting
      }
    }
  }
  claim every i, refund in @refunds {
    refund.tag.is_refund() and refund.tag.serial == i + 1 and 1 <= refund.attempt <= 4
  }
  // A refund's tries are made one at a time too, and it's never started over.
  claim every i, earlier in @refunds {
    every j, later in @refunds {
      if i < j and earlier.number == later.number {
        earlier.attempt < later.attempt and earlier.progress != :waiting
      }
    }
  }

pub fn Shop.new(behavior: Behavior, total: Amount) -> Shop {
  Shop { behavior, total, clicks: 0, requests: [], refunds: [], charges: [] }
}

pub fn Shop.belief(self) -> Belief {
  // The order counts as declined just when a message said so, and no request's outcome is in doubt.
  claim (result == :declined)
    == (@charges.any(charge => charge.status == :declined)
      and @charges.all(charge => charge.status == :declined)
      and @requests.all(request => not @is_in_doubt(request)))

  claim (result == :paid) == @charges.any(charge => charge.status == :paid)

  if @has_heard(:paid) { return :paid }
  if @charges.any(charge => charge.status != :declined) { return :pending }
  if @requests.any(request => @is_in_doubt(request) and request.progress == :timed_out) {
    return :unknown
  }

  if @requests.any(request => @is_in_doubt(request)) { return :waiting }
  if @has_heard(:declined) { :declined } else { :unpaid }
}

fn Shop.has_heard(self, status: Status) -> Bool { @charges.any(charge => charge.status == status) }

// Whether a request may have created a charge that the shop hasn't heard of.
pub fn Shop.is_in_doubt(self, request: Request) -> Bool {
  not request.is_lookup
    and request.progress is :waiting | :timed_out
    and not @charges.any(charge => accounts_for(charge, request))
}

// A key has at most one charge, so news of that charge answers for every request with the key.
pub fn accounts_for(charge: Charge, request: Request) -> Bool {
  charge.origin == request.tag
    or (request.idempotency_key is not none and charge.idempotency_key == request.idempotency_key)
}

pub fn Shop.request(self, tag: Tag) -> Request? {
  @requests.first_where(request => request.tag == tag)
}

pub fn Shop.refund(self, tag: Tag) -> Refund? { @refunds.first_where(refund => refund.tag == tag) }

pub fn Shop.is_waiting_for(self, tag: Tag) -> Bool {
  claim every request in @requests {
    request.tag != tag or result == (request.progress == :waiting)
  }

  claim every refund in @refunds { refund.tag != tag or result == (refund.progress == :waiting) }

  @request(tag)?.progress == some(:waiting) or @refund(tag)?.progress == some(:waiting)
}

pub fn Shop.has_asked_to_refund(self, number: Size) -> Bool {
  @refunds.any(refund => refund.number == number)
}

pub fn Shop.has_as_refunded(self, number: Size) -> Bool {
  @charges.any(charge => charge.number == number and charge.status == :refunded)
}

pub fn Shop.copy_of(self, number: Size) -> Charge? {
  @charges.first_where(charge => charge.number == number)
}

// The customer clicks Pay, with a cart worth `total`. An order that's known to be paid is closed.
pub fn Shop.take_click(edit self, total: Amount) -> List<Message> {
  spec first = click_tag(old @clicks + 1, 1)
  claim if old @belief() == :paid {
    result.is_empty() and @total == old @total
  } else {
    result == [request_for(first, total, @behavior)] and @total == total
  }

  @clicks += 1
  if @belief() == :paid { return [] }
  @total = total
  [@send_charge(click_tag(@clicks, 1), total)]
}

pub fn Shop.time_out(edit self, tag: Tag) -> List<Message> {
  // A timeout teaches the shop nothing about any charge, and can't make the order count as failed.
  claim @charges == old @charges
  claim if @belief() == :declined { old @belief() == :declined }
  claim if (old @request(tag))?.progress == some(:waiting) {
    tries_left(@requests) < tries_left(old @requests)
  }

  // The next try is for the amount of the one that timed out.
  claim if old @request(tag) is some(tried) and tried.progress == :waiting and old @may_go_on(tag) {
    match @behavior.on_timeout {
      :retry => result == [request_for(try_after(tag), tried.amount, @behavior)]
      :ask => result == [Message { tag: try_after(tag), body: :lookup }]
      :wait => result.is_empty()
    }
  } else {
    result.is_empty()
  }

  request = @request(tag) else return []
  if request.progress != :waiting { return [] }
  @mark(tag, :timed_out)
  if @reason_to_stop(tag) is not none { return [] }

  match @behavior.on_timeout {
    :retry => [@send_charge(tag.next(), request.amount)]
    :ask => [@send_lookup(tag.next(), request.amount)]
    :wait => []
  }
}

pub fn Shop.time_out_refund(edit self, tag: Tag) -> List<Message> {
  claim @charges == old @charges
  claim every i, refund in old @refunds {
    i < @refunds.size
      and @refunds[i]
        == if refund.tag == tag and refund.progress == :waiting {
          Refund { ..refund, progress: :timed_out }
        } else {
          refund
        }
  }

  claim if (old @refund(tag))?.progress == some(:waiting) {
    refund_tries_left(@refunds) < refund_tries_left(old @refunds)
  }

  claim if old @refund(tag) is some(tried)
      and tried.progress == :waiting
      and tried.attempt < 4
      and @behavior.on_timeout != :wait
      and @copy_of(tried.number)?.status != some(:refunded) {
    result is [request] and request.body == :refund_request(tried.number)
  } else {
    result.is_empty()
  }

  refund = @refund(tag) else return []
  if refund.progress != :waiting { return [] }
  @mark_refund(tag, :timed_out)
  if @behavior.on_timeout == :wait or @reason_to_stop_asking(refund) is not none { return [] }
  [@send_refund(refund.number, refund.attempt + 1)]
}

pub fn Shop.reason_to_stop_asking(self, refund: Refund) -> Stop? {
  if @has_as_refunded(refund.number) { return some(:has_result) }
  if refund.attempt >= max_attempts { some(:out_of_attempts) } else { none }
}

pub fn Shop.reason_to_stop(self, tag: Tag) -> Stop? {
  claim (result is none) == @may_go_on(tag)
  claim (result == some(:order_paid)) == @charges.any(charge => charge.status == :paid)

  // The shop has a click's result only when messages have told it how every try ended.
  spec has_a_decline =
    @charges.any(charge => charge.origin.click() == tag.click() and charge.status == :declined)
  spec has_heard_all = @charges.all(
    charge => charge.origin.click() != tag.click() or charge.status != :pending
  ) and @requests.all(request => request.tag.click() != tag.click() or not @is_in_doubt(request))
  spec has_a_refund = @charges.any(
    charge => charge.origin.click() == tag.click() and charge.status is :refunding | :refunded
  )
  claim (result == some(:has_result))
    == (@belief() != :paid and (has_a_decline or has_a_refund) and has_heard_all)
  claim (result == some(:one_try_declined))
    == (@belief() != :paid and has_a_decline and not has_heard_all)

  if @belief() == :paid { return some(:order_paid) }
  if @charges.any(charge => charge.origin.click() == tag.click() and charge.status != :pending) {
    is_open = @charges.any(
      charge => charge.origin.click() == tag.click() and charge.status == :pending
    ) or @requests.any(request => request.tag.click() == tag.click() and @is_in_doubt(request))
    if not is_open { return some(:has_result) }
    is_declined =
      @charges.any(charge => charge.origin.click() == tag.click() and charge.status == :declined)
    return some(if is_declined { :one_try_declined } else { :one_try_has_a_refund })
  }

  if tag.serial >= max_attempts { some(:out_of_attempts) } else { none }
}

// A reply counts even if it comes after its request has timed out.
pub fn Shop.hear_reply(edit self, tag: Tag, charge: Charge) -> List<Message> {
  if tag.is_refund() { @mark_refund(tag, :answered) } else { @mark(tag, :answered) }
  @hear_news(charge)
}

pub fn Shop.hear_refusal(edit self, tag: Tag) { @mark(tag, :refused) }

// The gateway had no charge when the lookup reached it. The first request may still be on its way,
// so that stays in doubt, but the shop takes this as its cue to send the charge again.
pub fn Shop.hear_not_found(edit self, tag: Tag) -> List<Message> {
  claim every request in @requests { request.tag != tag or request.progress == :not_found }
  claim tries_left(@requests) + result.size <= tries_left(old @requests)
  claim if old @request(tag) is some(tried)
      and tried.progress == :waiting
      and old @may_go_on(tag)
      and @charges.all(charge => charge.origin.click() != tag.click()) {
    result == [request_for(try_after(tag), tried.amount, @behavior)]
  } else {
    result.is_empty()
  }

  lookup = @request(tag) else return []
  was_waiting = lookup.progress == :waiting
  @mark(tag, :not_found)
  knows_better = @charges.any(charge => charge.origin.click() == tag.click())
  if not was_waiting or knows_better or @reason_to_stop(tag) is not none { return [] }
  [@send_charge(tag.next(), lookup.amount)]
}

pub fn Shop.hear_news(edit self, news: Charge) -> List<Message> {
  // News changes only the record of the charge that it's about.
  claim differ_only_by(news, old @charges, @charges)

  // News leads only to a refund that has never been asked for, and leaves a better payment to keep.
  claim if result is [Message { tag, body: :refund_request(number) }] {
    news.status == :paid
      and @refunds == old @refunds + [Refund { tag, number, attempt: 1, progress: :waiting }]
      and any extra in @charges {
        extra.number == number
          and is_payment_to_keep(extra, old @refunds)
          and any kept in @charges {
            is_payment_to_keep(kept, @refunds) and is_better(kept, extra, @total)
          }
      }
  } else {
    result.is_empty() and @refunds == old @refunds
  }

  // It asks just when it has recorded the news as a payment to keep, and already has another.
  claim (not result.is_empty())
    == (@behavior.on_extra == :refund
      and @charges.has(news)
      and is_payment_to_keep(news, old @refunds)
      and any other in @charges {
        other.number != news.number and is_payment_to_keep(other, old @refunds)
      })

  claim refund_tries_left(@refunds) == refund_tries_left(old @refunds) + 4 * result.size

  @record(news)
  extra = @extra_payment(news) else return []
  [@send_refund(extra, 1)]
}

// If this news has left the shop with two payments to choose from, the number of the one to refund.
fn Shop.extra_payment(self, news: Charge) -> Size? {
  if @behavior.on_extra == :nothing or not (@charges.has(news) and @means_to_keep(news)) {
    return none
  }

  other =
    try @charges.first_where(charge => charge.number != news.number and @means_to_keep(charge))
  (lower, higher) = if news.number < other.number { (news, other) } else { (other, news) }
  if higher.amount == @total and lower.amount != @total { lower.number } else { higher.number }
}

// The merchant asks to refund the charge that this request opened. Returns none if that can't be
// done.
pub fn Shop.refund_by_hand(edit self, origin: Tag) -> Message? {
  claim (result is not none)
    == any chosen in old @charges { chosen.origin == origin and old @can_spare(chosen) }
  claim if result is some(request) {
    tag = refund_tag(old @refunds.size + 1)
    any chosen in @charges {
      chosen.origin == origin
        and old @can_spare(chosen)
        and request == Message { tag, body: :refund_request(chosen.number) }
        and @refunds
          == old @refunds + [Refund { tag, number: chosen.number, attempt: 1, progress: :waiting }]
    }
  } else {
    identical(self, old self)
  }

  chosen = try @refundable().first_where(charge => charge.origin == origin)
  @send_refund(chosen.number, 1)
}

// The payments that the merchant can choose from. The last one is never given back, and the shop
// has only its own records to tell it that there's another.
pub fn Shop.refundable(self) -> List<Charge> {
  claim every charge in result { @charges.has(charge) and @can_spare(charge) }
  claim every charge in @charges { not @can_spare(charge) or result.has(charge) }

  payments = @charges.filter(charge => @means_to_keep(charge))
  if payments.size > 1 { payments } else { [] }
}

fn Shop.means_to_keep(self, charge: Charge) -> Bool {
  charge.status == :paid and not @has_asked_to_refund(charge.number)
}

fn Shop.record(edit self, news: Charge) {
  claim differ_only_by(news, old @charges, @charges)

  // A shop that keeps final results moves only forward, in whatever order its news arrives.
  claim if @behavior.on_news == :keep_result {
    every charge in old @charges { is_same_or_advanced(charge, @charges) }
  }

  at = @charges.find_where(charge => charge.number == news.number) else return @charges.push(news)
  if @behavior.on_news == :last_wins or news.status.stage > @charges[at].status.stage {
    @charges[at] = news
  }
}

fn Shop.mark(edit self, tag: Tag, progress: Progress) {
  proved require progress != :waiting
  claim every request in @requests { request.tag != tag or request.progress == progress }
  claim tries_left(@requests)
    == tries_left(old @requests)
      - if (old @request(tag))?.progress == some(:waiting) {
        max_attempts + 1 - tag.serial
      } else {
        0
      }

  if @requests.find_where(request => request.tag == tag) is some(at) {
    @requests[at].progress = progress
  }
}

fn Shop.mark_refund(edit self, tag: Tag, progress: Progress) {
  proved require progress != :waiting
  claim every refund in @refunds { refund.tag != tag or refund.progress == progress }
  claim refund_tries_left(@refunds)
    == refund_tries_left(old @refunds)
      - if old @refund(tag) is some(tried) and tried.progress == :waiting {
        max_attempts + 1 - tried.attempt
      } else {
        0
      }

  if @refunds.find_where(refund => refund.tag == tag) is some(at) {
    @refunds[at].progress = progress
  }
}

fn Shop.send_refund(edit self, number: Size, attempt: Int) -> Message {
  proved require 1 <= attempt <= max_attempts
  proved require every earlier in @refunds {
    earlier.number != number or (earlier.attempt < attempt and earlier.progress != :waiting)
  }

  tag = refund_tag(@refunds.size + 1)
  @refunds.push(Refund { tag, number, attempt, progress: :waiting })
  Message { tag, body: :refund_request(number) }
}

fn Shop.send_charge(edit self, tag: Tag, amount: Amount) -> Message {
  proved require @is_next_try(tag, amount)

  idempotency_key = @behavior.keys.key_for(tag)
  @requests.push(Request { tag, is_lookup: false, idempotency_key, amount, progress: :waiting })
  Message { tag, body: :charge_request(idempotency_key, amount) }
}

fn Shop.send_lookup(edit self, tag: Tag, amount: Amount) -> Message {
  proved require @is_next_try(tag, amount)
  proved require any request in @requests { request.tag.click() == tag.click() }

  @requests.push(Request {
    tag,
    is_lookup: true,
    idempotency_key: none,
    amount,
    progress: :waiting,
  })

  Message { tag, body: :lookup }
}

// The claims have their own words for what the shop should do, so that a slip can't change both.
spec fn request_for(tag: Tag, amount: Amount, behavior: Behavior) -> Message {
  Message { tag, body: :charge_request(behavior.keys.key_for(tag), amount) }
}

spec fn try_after(tag: Tag) -> Tag {
  claim result.click() == tag.click() and result.serial == tag.serial + 1

  tag.next()
}

// It has tries left, and has heard neither that the order is paid nor how this click ended.
spec fn Shop.may_go_on(self, tag: Tag) -> Bool {
  tag.serial < 4 and every charge in @charges {
    charge.status == :pending or (charge.status != :paid and charge.origin.click() != tag.click())
  }
}

// It's paid, and the shop hasn't asked to refund it.
pub spec fn is_payment_to_keep(charge: Charge, refunds: [Refund]) -> Bool {
  charge.status == :paid and every refund in refunds { refund.number != charge.number }
}

// It's a payment that the shop hasn't asked to refund, and it has another.
pub spec fn Shop.can_spare(self, charge: Charge) -> Bool {
  is_payment_to_keep(charge, @refunds) and any other in @charges {
    other.number != charge.number and is_payment_to_keep(other, @refunds)
  }
}

// The one to keep is the one for the order's total, or the lower number if both or neither are.
spec fn is_better(kept: Charge, extra: Charge, total: Amount) -> Bool {
  if (kept.amount == total) == (extra.amount == total) {
    kept.number < extra.number
  } else {
    kept.amount == total
  }
}

// Nothing but the news has been added, and only its own charge's record has given way to it.
pub spec fn differ_only_by(news: Charge, before: [Charge], charges: [Charge]) -> Bool {
  (every charge in charges { charge == news or before.has(charge) }) and every charge in before {
    charges.has(charge) or (charge.number == news.number and charges.has(news))
  }
}

// The record is still there, or has given way to a later one: pending, paid, refunding, refunded.
pub spec fn is_same_or_advanced(charge: Charge, charges: [Charge]) -> Bool {
  any now in charges {
    now == charge or (now.number == charge.number and comes_after(now.status, charge.status))
  }
}

pub spec fn comes_after(later: Status, earlier: Status) -> Bool {
  match earlier {
    :pending => later != :pending
    :paid | :declined => later is :refunding | :refunded
    :refunding => later == :refunded
    :refunded => false
  }
}

spec fn Shop.is_next_try(self, tag: Tag, amount: Amount) -> Bool {
  tag.click() is some(click)
    and 1 <= click <= @clicks
    and 1 <= tag.serial <= max_attempts
    and every earlier in @requests {
      if earlier.tag.click() == tag.click() {
        earlier.tag.serial < tag.serial
          and earlier.progress != :waiting
          and earlier.amount == amount
      }
    }
}

// The requests that are awaited, and the tries that could still follow them.
pub spec fn tries_left(requests: [Request]) -> Int {
  claim result >= 0

  requests.sum(request => if request.progress == :waiting {
    max(max_attempts + 1 - request.tag.serial, 0)
  } else {
    0
  })
}

pub spec fn refund_tries_left(refunds: [Refund]) -> Int {
  claim result >= 0

  refunds.sum(refund => if refund.progress == :waiting {
    max(max_attempts + 1 - refund.attempt, 0)
  } else {
    0
  })
}
