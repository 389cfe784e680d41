// Works out what a replay takes from the run that really happened: the steps that were built, the
// clicks that the customer waited to make, and what the bank says of the card.
import ./behavior { Behavior }
import ./messages { Charge, Tag, click_tag }
import ./money { Amount }
import ./moves { Move, label_of }
import ./run { Run, Stretch, Wait }
import ./shop { max_attempts }
import ./world { World }

// Plays the same steps against a shop that behaves in this way from the very first request. The
// order starts with the same total, unless it's given another.
pub fn replay(happened: Run, behavior: Behavior, total: Amount? = none) -> Run {
  claim result.at(0) == World(behavior, total else happened.at(0).shop.total)
  claim if happened.end().is_over() { result.end().is_over() }
  claim terminates

  original = happened.at(0).shop

  // The same shop has all its declines in the steps.
  declined: List<Tag> = if behavior == original.behavior {
    []
  } else {
    hopeless_tries(happened.end().gateway.charges)
  }

  Run.through(behavior, total else original.total, stretches_of(happened), declined)
}

// Cuts a run at each of its ends. A stretch is made from its own steps alone, so what came after an
// end comes after it in a replay too.
fn stretches_of(run: Run) -> List<Stretch> {
  claim if run.end().is_over() { not result.is_empty() }

  var found = List<Stretch>(), from = 0
  for to in 1..=run.steps.size {
    if run.at(to).next_by_itself() is not none { continue }
    found.push(Stretch {
      script: built_between(run, from, to),
      waits: waits_between(run, from, to),
    })

    from = to
  }

  found
}

// The moves from one position to another, up to the last that wouldn't have happened by itself.
pub fn built_between(run: Run, from: Int, to: Int) -> List<Move> {
  var last = to
  while last > from and run.at(last - 1).next_by_itself() == run.steps[last - 1].move { last -= 1 }
  run.steps[from..last].map(step => step.move)
}

// Each click after the first that came while the shop wasn't waiting for any reply, other than one
// about a refund.
fn waits_between(run: Run, from: Int, to: Int) -> List<Wait> {
  var found = List<Wait>()
  for index in from..to {
    shop = run.at(index).shop
    if run.steps[index].move is not (:pay | :pay_for(_)) or shop.clicks == 0 { continue }
    if shop.requests.any(request => request.progress == :waiting and not request.tag.is_refund()) {
      continue
    }

    held = run.steps[index + 1..to].filter_map(later => later.taken.map(label_of))
    found.push(Wait { click: shop.clicks + 1, held })
  }

  found
}

// If the bank had nothing but declines for a click, it would have declined any other try for it.
fn hopeless_tries(charges: [Charge]) -> List<Tag> {
  var tries = List<Tag>()
  for click in Set.of(charges.filter_map(charge => charge.origin.click())) {
    if charges.all(charge => charge.origin.click() != click or charge.status == :declined) {
      for serial in 1..=max_attempts { tries.push(click_tag(click, serial)) }
    }
  }

  tries
}
