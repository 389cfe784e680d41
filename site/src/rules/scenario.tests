import ./behavior { Keys, OnTimeout }
import ./scripts { a1, a2, deliver, lose, script_from }

// The first request is lost, and the shop's second try gets through.
fn second_try() -> List<Move> {
  [:pay, lose(:request, a1), :shop_timeout(a1), deliver(:request, a2)]
}

// There are two ways to give a case another shop: as a change, and by correcting its details.
fn replays(case: Scenario, behavior: Behavior) -> List<Run> {
  var corrected = copy case
  corrected.set_behavior(behavior)
  [case.run_with(behavior), corrected.run_with(behavior)]
}

test "a card that was declined is declined for a shop that asks first too" {
  case = Scenario { title: "", script: second_try() + [Move.decline(a2)] }
  expect case.run_with(case.behavior).end().bank.ledger.map(entry => entry.is_paid) == [false]
  for run in replays(case, Behavior { on_timeout: :ask }) {
    expect run.end().bank.ledger.map(entry => entry.is_paid) == [false]
  }
}

test "the lost reply to a lookup is lost again when the lookup becomes a retry" {
  script = second_try() + [lose(:reply, a2)]
  case = Scenario { title: "", behavior: Behavior { on_timeout: :ask }, script }
  for run in replays(case, Behavior { on_timeout: :retry }) {
    moves = run.steps.map(step => step.move)
    expect moves.has(lose(:reply, a2)) and not moves.has(deliver(:reply, a2))
  }
}

// Shops differ most after a timeout, so every generated case has one.
fn case_from(behavior: Behavior, picks: [u8; 10]) -> Scenario {
  var opening: List<Move> = [:pay, :shop_timeout(a1)]
  if behavior.on_timeout != :wait { opening.push(deliver(:request, a2)) }
  Scenario { title: "", behavior, script: script_from(behavior, picks, opening: opening) }
}

fn with_every_shop(case: Scenario) -> List<Run> {
  Keys.all.flat_map(keys => OnTimeout.all.flat_map(on_timeout => replays(case, Behavior {
    ..case.behavior,
    keys,
    on_timeout,
  })))
}

// A charge gets the answer that its request got. If that request opened no charge as it happened,
// it's declined just when the bank had nothing but declines for its click.
test "no change to the shop changes what the bank says of the card" (
  behavior: Behavior,
  picks: [u8; 10],
) {
  case = case_from(behavior, picks)
  happened = copy case.run_with(behavior).end().gateway.charges
  for run in with_every_shop(case) {
    for charge in run.end().gateway.charges {
      of_click = happened.filter(other => other.origin.click == charge.origin.click)
      is_declined = match of_click.first_where(other => other.origin == charge.origin) {
        some(same) => same.status == :declined
        none => not of_click.is_empty() and of_click.all(other => other.status == :declined)
      }

      expect (charge.status == :declined) == is_declined
    }
  }
}

test "a change to the shop loses what never arrived, and nothing that wasn't lost" (
  behavior: Behavior,
  picks: [u8; 10],
) {
  case = case_from(behavior, picks)
  happened = case.run_with(behavior).steps.map(step => step.move)
  for run in with_every_shop(case) {
    for step in run.steps {
      if step.move is :deliver(label) and happened.has(:lose(label)) {
        expect happened.has(step.move)
          or (label.kind == :debit and happened.has(:decline(label.tag)))
      }

      if step.move is :lose(_) {
        expect run.steps.count(other => other.move == step.move)
          <= happened.count(move => move == step.move)
      }
    }
  }
}
