// Ready-made cases. Each script stops once the damage is done, and the run plays out the rest.
import ./behavior { Behavior }
import ./messages { Tag, click_tag, refund_tag }
import ./moves { Kind, Label, Move }
import ./scenario { Scenario }

pub table Example | title: Str                   | hint: Str {
  lost_reply      | "The lost reply"             | "The charge works, but the shop never hears."
  double_click    | "The double click"           | "Nothing is lost. The customer is just impatient."
  out_of_order    | "Notifications out of order" | "Old news turns a paid order back to pending."
  slow_request    | "The slow request"           | "The shop asks before it retries, and that isn’t enough."
  silent_bank     | "The silent bank"            | "There is a key, but the retry has a new one."
  changed_cart    | "The changed cart"           | "The second try is for another amount."
  lost_refund     | "The lost refund"            | "The shop asks for a refund, but the gateway never hears."
  clean           | "A new exchange"             | "Nothing goes wrong until you make it."
}

const a1 = click_tag(1, 1)
const a2 = click_tag(1, 2)
const b1 = click_tag(2, 1)

fn deliver(kind: Kind, tag: Tag) -> Move { :deliver(Label { kind, tag }) }

fn lose(kind: Kind, tag: Tag) -> Move { :lose(Label { kind, tag }) }

pub fn Example.scenario(self) -> Scenario {
  Scenario { title: @title, behavior: behavior_in(self), script: script_in(self) }
}

table behavior_in(example: Example) -> Behavior {
  :lost_reply or :clean                           => Behavior {}
  :double_click or :out_of_order or :changed_cart => Behavior { keys: :per_click }
  :slow_request                                   => Behavior { on_timeout: :ask }
  :silent_bank                                    => Behavior { keys: :per_request }
  :lost_refund                                    => Behavior { keys: :per_click, on_timeout: :wait, on_news: :keep_result, on_extra: :refund }
}

fn script_in(example: Example) -> List<Move> {
  to_the_bank: List<Move> = [:pay, deliver(:request, a1), deliver(:debit, a1)]
  to_the_gateway = to_the_bank + [deliver(:bank_answer, a1)]

  match example {
    :lost_reply => to_the_gateway + [lose(:reply, a1), :shop_timeout(a1), deliver(:request, a2)]
    :double_click => [:pay, :pay]
    :out_of_order => to_the_gateway
      + [deliver(:reply, a1), deliver(:final_notice, a1), deliver(:early_notice, a1), :pay]
    :slow_request => [:pay, :shop_timeout(a1), deliver(:request, a2), deliver(:reply, a2)]
    :silent_bank => to_the_bank
      + [lose(:bank_answer, a1), :shop_timeout(a1), deliver(:request, a2), :gateway_timeout(a1)]
    :changed_cart => to_the_gateway + [lose(:reply, a1), :pay_for(64.00)]
    :lost_refund => [
      :pay,
      :pay,
      deliver(:request, a1),
      deliver(:request, b1),
      deliver(:early_notice, a1),
      deliver(:debit, a1),
      deliver(:early_notice, b1),
      deliver(:debit, b1),
      deliver(:bank_answer, a1),
      deliver(:bank_answer, b1),
      deliver(:reply, a1),
      deliver(:final_notice, a1),
      deliver(:reply, b1),
      deliver(:final_notice, b1),
      lose(:request, refund_tag(1)),
    ]
    :clean => []
  }
}
