// The things that can happen next in an exchange. A move names a message by its kind and its tag,
// and not by its place, so the same moves can be played against a shop that behaves differently.
import ./messages { Message, Party, Tag }
import ./money { Amount }

pub table Kind | from: Party | to: Party {
  request      | :shop       | :gateway
  reply        | :gateway    | :shop
  early_notice | :gateway    | :shop
  final_notice | :gateway    | :shop
  debit        | :gateway    | :bank
  credit       | :gateway    | :bank
  bank_answer  | :bank       | :gateway
}

pub data Label { kind: Kind, tag: Tag }

pub fn label_of(message: Message) -> Label {
  kind: Kind = match message.body {
    :charge_request(_, _) | :lookup | :refund_request(_) => :request
    :reply(_) | :refusal(_) | :not_found => :reply
    :notification(charge) => if charge.status.awaits_bank { :early_notice } else { :final_notice }
    :debit(_, _) => :debit
    :credit(_, _) => :credit
    :bank_answer(_) | :credit_answer(_) => :bank_answer
  }

  Label { kind, tag: message.tag }
}

// The merchant's moves, the gateway's and the bank's name a charge by the request that created it,
// and its refund by the request that started that.
pub type Move =
  | pay
  | pay_for(Amount)
  | deliver(Label)
  | lose(Label)
  | decline(Tag)
  | shop_timeout(Tag)
  | gateway_timeout(Tag)
  | notify_again(Tag)
  | refund_by_hand(Tag)

// The party that acts or receives a message. A message that's lost reaches nobody.
pub fn Move.actor(self) -> Party? {
  match self {
    :pay | :pay_for(_) | :shop_timeout(_) | :refund_by_hand(_) => some(:shop)
    :gateway_timeout(_) | :notify_again(_) => some(:gateway)
    :decline(_) => some(:bank)
    :deliver(label) => some(label.kind.to)
    :lose(_) => none
  }
}

// The delivery that a loss or a decline takes the place of.
pub fn Move.spoils(self) -> Move? {
  match self {
    :lose(label) => some(:deliver(label))
    :decline(tag) => some(:deliver(Label { kind: :debit, tag }))
    else => none
  }
}
