// The ways in which one shop's checkout code differs from another's.
import ./messages { IdempotencyKey, Tag }

pub table Keys | label: Str {
  no_key       | "No key"
  per_request  | "A new key for every request"
  per_click    | "One key for each click on Pay"
  per_order    | "One key for the whole order"
}

// There's no case for calling the payment failed, since a timeout doesn't show that it did.
pub table OnTimeout | label: Str {
  retry             | "Send the charge again"
  ask               | "Ask the gateway first"
  wait              | "Wait for news"
}

pub table OnNews | label: Str {
  last_wins      | "Believe whatever came last"
  keep_result    | "Keep a final result"
}

pub table OnExtra | label: Str {
  nothing         | "Do nothing"
  refund          | "Refund it"
}

pub data Behavior {
  keys: Keys = :no_key,
  on_timeout: OnTimeout = :retry,
  on_news: OnNews = :last_wins,
  on_extra: OnExtra = :nothing,
}

pub fn Keys.key_for(self, tag: Tag) -> IdempotencyKey? {
  match self {
    :no_key => none
    :per_request => some(:request(tag))
    :per_click => some(:click(tag.click))
    :per_order => some(:order)
  }
}

// The gateway only compares keys, so this is all that each choice means.
pub proof fn which_requests_share_a_key(keys: Keys, a: Tag, b: Tag) {
  claim (keys.key_for(a) is none) == (keys == :no_key)
  claim if keys == :per_request { (keys.key_for(a) == keys.key_for(b)) == (a == b) }
  claim if keys == :per_click { (keys.key_for(a) == keys.key_for(b)) == (a.click == b.click) }
  claim if keys == :per_order { keys.key_for(a) == keys.key_for(b) }
}
