import ../fixtures/cases { lost_answer, with_refunds }
import ../fixtures/generated { runs_of_each_kind }
import ../fixtures/scripts { a1, a2, b1, b2, declining, deliver, taking, world_after }
import ../rules/behavior { Behavior }
import ../rules/moves { Move }

fn lines(world: World, party: Party) -> List<Text> {
  column = column_of(world, party)
  [column.summary.text]
    + column.records.map(record => "{record.name} {record.detail} {record.badge.text}")
}

test "each record has its own amount and result, after a decline and a changed cart" {
  second: List<Move> = [
    deliver(:reply, a1),
    :pay_for(64.00),
    deliver(:request, b1),
    deliver(:debit, b1),
    :shop_timeout(b1),
    deliver(:request, b2),
  ]
  world = world_after(Behavior { keys: :per_click }, declining(a1) + second)
  expect lines(world, :shop) == [
    "$64.00, outcome unknown",
    "A1 $49.00, key_A answered",
    "B1 $64.00, key_B timed out",
    "B2 $64.00, key_B waiting",
    "ch_1 $49.00 declined",
  ]
  expect lines(world, :gateway) == [
    "2 charges",
    "ch_1 $49.00, key_A declined",
    "ch_2 $64.00, key_B pending",
    "B2 same key as ch_2 repeat",
  ]
  expect lines(world, :bank) == ["$64.00 taken", "ch_1 $49.00 declined", "ch_2 $64.00 paid"]
  expect Party.all.map(party => column_of(world, party).summary.tone) == [:doubt, :plain, :good]
}

test "a lookup that finds nothing leaves the outcome unknown" {
  script: List<Move> = [:pay, :shop_timeout(a1), deliver(:request, a2), deliver(:reply, a2)]
  expect lines(world_after(Behavior { on_timeout: :ask }, script), :shop) == [
    "$49.00, outcome unknown",
    "A1 $49.00, no key timed out",
    "A2 lookup not found",
    "A3 $49.00, no key waiting",
  ]
}

test "the shop is still waiting, though the others know that it's paid" {
  expect lines(world_after(Behavior {}, taking(a1)), :shop)
    == ["$49.00, awaiting reply", "A1 $49.00, no key waiting"]
}

// The page keeps a column's rows apart by their names.
test "no two records in a column have the same name" (behavior: Behavior, picks: [u8; 30]) {
  for run in runs_of_each_kind(behavior, picks) {
    for party in Party.all {
      names = column_of(run.end(), party).records.map(record => record.name)
      expect Set.of(names).size == names.size
    }
  }
}

test "only the bank has a refund as made while its answer is lost" {
  world = copy lost_answer().played().at(19)
  expect lines(world, :shop) == [
    "$49.00, order paid",
    "A1 $49.00, no key timed out",
    "A2 $49.00, no key answered",
    "R1 refund ch_2 timed out",
    "R2 refund ch_2 waiting",
    "ch_1 $49.00 paid",
    "ch_2 $49.00 paid",
  ]
  expect lines(world, :gateway) == [
    "2 charges",
    "ch_1 $49.00, no key paid",
    "ch_2 $49.00, no key refunding",
    "R2 refund ch_2 repeat",
  ]
  expect lines(world, :bank)
    == ["$98.00 taken, $49.00 refunded", "ch_1 $49.00 paid", "ch_2 $49.00 refunded"]
}

test "the bank adds up what it took and what it gave back, and not what's left" {
  expect lines(with_refunds(:changed_cart).played().end(), :bank)
    == ["$113.00 taken, $49.00 refunded", "ch_1 $49.00 refunded", "ch_2 $64.00 paid"]
}
