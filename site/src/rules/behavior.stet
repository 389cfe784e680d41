// The ways in which one shop's checkout code differs from another's.
import ./messages { IdempotencyKey, Tag }

pub table Keys | label: Str {
  no_key       | "No key"
  per_request  | "A new key for every request"
  per_click    | "One key for each click on Pay"
  per_order    | "One key for the whole order"
}

// There's no case for calling the payment failed, since a timeout doesn't show that it did.
pub table OnTimeout | label: Str {
  retry             | "Send the charge again"
  ask               | "Ask the gateway first"
  wait              | "Wait for news"
}

pub table OnNews | label: Str {
  last_wins      | "Believe whatever came last"
  keep_result    | "Keep a final result"
}

pub table OnExtra | label: Str {
  nothing         | "Do nothing"
  refund          | "Refund it"
}

pub data Behavior {
  keys: Keys = :no_key,
  on_timeout: OnTimeout = :retry,
  on_news: OnNews = :last_wins,
  on_extra: OnExtra = :nothing,
}

// The four parts of a behavior, for the forms that treat them all alike.
pub type Habit = keys | timeout | news | extra

// One way to settle a habit, and the whole behavior that comes of choosing it.
pub data Option { name: Text, label: Text, behavior: Behavior }

// This behavior with each choice for one habit, and the other habits as they are.
pub fn Behavior.options(self, habit: Habit) -> List<Option> {
  match habit {
    :keys => Keys.all.map(keys => Option {
      name: keys.name,
      label: keys.label,
      behavior: Behavior { ..self, keys },
    })
    :timeout => OnTimeout.all.map(on_timeout => Option {
      name: on_timeout.name,
      label: on_timeout.label,
      behavior: Behavior { ..self, on_timeout },
    })
    :news => OnNews.all.map(on_news => Option {
      name: on_news.name,
      label: on_news.label,
      behavior: Behavior { ..self, on_news },
    })
    :extra => OnExtra.all.map(on_extra => Option {
      name: on_extra.name,
      label: on_extra.label,
      behavior: Behavior { ..self, on_extra },
    })
  }
}

// The name of this behavior's own choice for one habit.
pub fn Behavior.choice(self, habit: Habit) -> Text {
  match habit {
    :keys => @keys.name
    :timeout => @on_timeout.name
    :news => @on_news.name
    :extra => @on_extra.name
  }
}

// A refund request has no key.
pub fn Keys.key_for(self, tag: Tag) -> IdempotencyKey? {
  click = try tag.click()

  match self {
    :no_key => none
    :per_request => some(:request(tag))
    :per_click => some(:click(click))
    :per_order => some(:order)
  }
}

// The gateway only compares keys, so this is all that each choice means.
pub proof fn which_requests_share_a_key(keys: Keys, a: Tag, b: Tag) {
  claim (keys.key_for(a) is none) == (keys == :no_key or a.is_refund())
  claim if keys.key_for(a) is some(first) and keys.key_for(b) is some(second) {
    (first == second) == match keys {
      :per_request => a == b
      :per_click => a.click() == b.click()
      :per_order | :no_key => true
    }
  }
}
