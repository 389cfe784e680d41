// Cases in which the shop refunds, for the tests of both the rules and the words.
import ./behavior { Behavior, OnNews, OnTimeout }
import ./examples { Example }
import ./messages { Tag }
import ./moves { Label, label_of }
import ./scenario { Scenario }
import ./scripts { a1, a2, b1, deliver, lose, r1, with_steps }

// An example whose shop has been corrected, as Case details does it.
pub fn with_refunds(
  example: Example,
  on_timeout: OnTimeout = :retry,
  on_news: OnNews = :last_wins,
) -> Scenario {
  var case = example.scenario()
  corrected = Behavior { ..case.behavior, on_timeout, on_news, on_extra: :refund }
  expect case.correct(case.total, corrected)
  case
}

pub fn lost_request() -> Scenario {
  with_steps(with_refunds(:double_click, on_timeout: :wait, on_news: :keep_result), [
    (15, lose(:request, r1)),
  ])
}

pub fn lost_answer() -> Scenario {
  with_steps(with_refunds(:lost_reply), [(17, lose(:bank_answer, r1)), (18, :shop_timeout(r1))])
}

pub fn overtaken_notice() -> Scenario {
  with_steps(with_refunds(:lost_reply), [
    (14, deliver(:request, r1)),
    (15, deliver(:credit, r1)),
    (16, deliver(:bank_answer, r1)),
    (17, deliver(:reply, r1)),
    (18, deliver(:final_notice, r1)),
  ])
}

pub fn third_click() -> Scenario {
  with_steps(with_refunds(:double_click, on_timeout: :wait), [(3, :pay)])
}

pub fn one_of_two_lost() -> Scenario { with_steps(third_click(), [(22, lose(:request, r1))]) }

pub fn unheard_payment() -> Scenario {
  with_steps(with_refunds(:double_click, on_timeout: :wait), [
    (13, lose(:reply, b1)),
    (14, lose(:final_notice, b1)),
  ])
}

pub fn lost_new_total() -> Scenario {
  c1 = Tag { click: 3, attempt: 1 }
  with_steps(with_refunds(:double_click, on_timeout: :wait), [
    (3, :pay_for(64.00)),
    (4, lose(:request, c1)),
  ])
}

// Every other message arrives before the retry B2.
pub fn slow_retry() -> Scenario {
  retry = Label { kind: :request, tag: Tag { click: 2, attempt: 2 } }
  var case = with_steps(with_refunds(:double_click), [(3, :shop_timeout(b1))])
  loop {
    labels = case.played().at(case.script.size).in_flight.map(label_of)
    next = labels.first_where(label => label != retry) else return case
    case = with_steps(copy case, [(case.script.size + 1, :deliver(next))])
  }
}

// In the rest, the shop has "Do nothing" and the merchant refunds by hand.
pub fn retry_by_hand() -> Scenario {
  with_steps(Example.lost_reply.scenario(), [(15, :refund_by_hand(a2))])
}

pub fn cart_by_hand(origin: Tag) -> Scenario {
  with_steps(Example.changed_cart.scenario(), [(16, :refund_by_hand(origin))])
}

pub fn lost_by_hand() -> Scenario {
  with_steps(Example.double_click.scenario(), [(15, :refund_by_hand(a1)), (16, lose(:request, r1))])
}

pub fn third_by_hand() -> Scenario {
  c1 = Tag { click: 3, attempt: 1 }
  with_steps(Example.double_click.scenario(), [(3, :pay), (22, :refund_by_hand(c1))])
}

pub fn two_by_hand() -> Scenario { with_steps(third_by_hand(), [(28, :refund_by_hand(b1))]) }

pub fn late_by_hand() -> Scenario {
  with_steps(Example.double_click.scenario(), [
    (13, lose(:reply, b1)),
    (14, lose(:final_notice, b1)),
    (16, :notify_again(b1)),
    (18, :refund_by_hand(b1)),
  ])
}
