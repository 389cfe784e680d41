// The numbered account of a run that's given to a merchant.
import ../rules/behavior { Behavior, Keys, OnNews, OnTimeout }
import ../rules/disagreement
import ../rules/run { Run }
import ./agreement { agreement_at }
import ./narration { tell }
import ./outcome { Outcome, outcome_of }

// `disagreement` is given at the step where the records first part.
pub data Point { step: Int, sentence: Text, disagreement: Text? }

// `routine` has the sentences of the steps that are left out of the points.
pub data Explanation { shop: Text, points: List<Point>, routine: List<Text>, outcome: Outcome }

pub fn explain(run: Run) -> Explanation {
  first = disagreement.first_in(run)
  var points = List<Point>(), routine = List<Text>()
  for step in 1..=run.steps.size {
    line = tell(run, step)
    if first == step {
      points.push(Point {
        step,
        sentence: line.sentence,
        disagreement: agreement_at(run.at(step)).sentence,
      })
    } else if line.is_routine {
      routine.push(line.sentence)
    } else {
      points.push(Point { step, sentence: line.sentence, disagreement: none })
    }
  }

  Explanation {
    shop: describe(run.end().shop.behavior),
    points,
    routine,
    outcome: outcome_of(run.end()),
  }
}

// Whether this happens in the run, even if it's too routine to be listed.
pub fn Explanation.says(self, sentence: Str) -> Bool {
  @points.any(point => point.sentence == sentence) or @routine.has(sentence)
}

// As plain text, to paste into a ticket.
pub fn Explanation.written(self, heading: Str) -> Text {
  var lines: List<Text> = ["{heading}: {@outcome.verdict.text}", @shop, ""]
  for index, point in @points {
    lines.push("{index + 1}. {point.sentence}")
    if point.disagreement is some(text) { lines.push("   First disagreement: {text}") }
  }

  lines += ["", "{@outcome.reason} {@outcome.money} {@outcome.belief}"]
  lines.join("\n")
}

fn describe(behavior: Behavior) -> Text {
  refunds = if behavior.on_extra == :refund {
    " It refunds an extra payment when it hears of one."
  } else {
    ""
  }

  "The shop {keys_habit(behavior.keys)}, {timeout_habit(behavior.on_timeout)} and {news_habit(behavior.on_news)}.{refunds}"
}

table keys_habit(keys: Keys) -> Str {
  :no_key      => "sends no idempotency key"
  :per_request => "makes a new idempotency key for every request"
  :per_click   => "uses one idempotency key for each click on Pay"
  :per_order   => "uses one idempotency key for the whole order"
}

table timeout_habit(on_timeout: OnTimeout) -> Str {
  :retry => "retries after a timeout"
  :ask   => "asks the gateway after a timeout"
  :wait  => "waits after a timeout"
}

table news_habit(on_news: OnNews) -> Str {
  :last_wins   => "believes whatever news came last"
  :keep_result => "keeps a final result when older news arrives"
}
