// The diagram, and what the eye hides in it.
import test_tabs { BrowserTab, css, open_tab, wait }
import ./fixtures/cases { lost_new_total }
import ./fixtures/page { step, summaries }
import ./rules/link

with test_tabs

test "the diagram has each message where it arrives, and each deed on its party's line" {
  tab = open_tab("/")
  expect tab.texts(css(".caption"))[..5] == [
    "Request A1 $49.00, no key", "Debit ch_1, $49.00", "Bank’s answer ch_1 paid",
    "Reply to A1, lost ch_1 paid", "Request A2 $49.00, no key",
  ]
  expect tab.texts(css(".deed[data-lane=gateway]"))
    == ["opens ch_1", "ch_1 paid", "opens ch_2", "ch_2 paid"]
  expect tab.texts(css(".deed[data-lane=bank]")) == ["takes $49.00", "takes $49.00"]
}

test "a row goes to its step, where the messages in flight are marked" {
  tab = open_tab("/")
  expect tab.count(css(".trail")) == 0
  tab.click(css("#diagram li:nth-child(4) button"))
  expect step(tab) == "Step 4 of 14"
  expect tab.count(css(".trail")) == 3 and tab.count(css(".notice .trail")) == 2
  expect tab.count(css("#diagram li.ahead")) == 10 and tab.count(css(".wire:not(.ahead)")) == 3
}

fn middle_of_row(tab: BrowserTab, number: Int) -> F64 {
  row = tab.bounding_box(css("#diagram li:nth-child({number})"))
  row.y + row.height / 2.0
}

test "the lost reply's wire runs from the gateway at step 4 toward the shop at step 5" {
  tab = open_tab("/")
  wire = tab.bounding_box(css(".wire.lost"))
  gateway = tab.bounding_box(css("#diagram li:nth-child(4) .deed"))
  cross = tab.bounding_box(css(".wire.lost .across"))
  expect (wire.y - middle_of_row(tab, 4)).abs() < 1.0
  expect (wire.y + wire.height - middle_of_row(tab, 5)).abs() < 1.0
  expect (wire.x + wire.width - gateway.x).abs() < 1.0
  expect cross.x > wire.x + 10.0

  // A notification is waiting on each side of it, and the three don't hide each other.
  turns = tab.bounding_boxes(css(".wire[data-to=shop] .down")).map(box => box.x)
  expect turns[0] - 5.0 > turns[1] > turns[2] + 5.0
}

test "the current step is kept in sight in a short window" {
  tab = open_tab("/")
  tab.resize(1280, 600)
  frame = tab.bounding_box(css("#diagram"))
  for number in [1, 14, 7] {
    tab.type("Step", "{number}")
    wait(100ms)
    expect frame.y < middle_of_row(tab, number) < frame.y + frame.height
  }
}

test "from the shop's viewpoint, there's no sign that the bank has taken anything" {
  tab = open_tab("/")
  tab.type("Step", "7")
  tab.click("See only what the shop sees")
  expect tab.texts(css(".deed")) == ["Pay", "A1 timed out"] and tab.count(css(".caption")) == 0
  expect tab.count(css(".wire")) == 2 and tab.count(css(".wire.leaving")) == 2
  expect summaries(tab) == ["$49.00, outcome unknown"]

  tab.click("See only what the bank sees")
  expect tab.texts(css(".caption")) == ["Debit ch_1, $49.00"] and summaries(tab) == ["$49.00 taken"]
  tab.click("See only what the bank sees")
  expect summaries(tab).size == 3
}

test "the gateway can't see that its reply was lost, or what it has yet to send" {
  tab = open_tab("/")
  tab.type("Step", "6")
  tab.click("See only what the gateway sees")

  // It has received a request and the bank's answer, and sent a debit, a reply and two notices.
  expect tab.count(css(".wire")) == 6 and tab.count(css(".wire.leaving")) == 4
  expect tab.count(css(".lost")) == 0 and tab.count(css(".flag")) == 0
  expect tab.texts(css(".deed")) == ["opens ch_1", "ch_1 paid"]

  // Nor does a screen reader hear of another's step, or of one that's still to come.
  for number in [3, 5, 7] {
    expect tab.name_of(css("#diagram li:nth-child({number}) button")) == "Step {number}"
  }
}

test "the diagram stays still when the bank's column gains its refund" {
  tab = open_tab("/#{link.write(lost_new_total())}")
  tab.resize(each(390, 1100), 800)
  at_the_end = tab.bounding_box(css(".parties")).height
  tab.type("Step", "17")
  expect summaries(tab)[2] == "$98.00 taken"
  expect tab.bounding_box(css(".parties")).height == at_the_end
}
