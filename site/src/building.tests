// Building an exchange, under What happens next?
import test_tabs { BrowserTab, css, open_tab }
import ./fixtures/page {
  agreement, open_case, records, refund_by_hand_sentence, sentence, step, summaries, verdict,
}

with test_tabs

fn at_step(number: Int) -> BrowserTab {
  tab = open_tab("/")
  tab.type("Step", "{number}")
  tab
}

// The choices that are the customer's, or the merchant's.
fn choices_of(person: Str, tab: BrowserTab) -> List<Text> {
  tab.texts(css(".builder button")).filter(words => words.starts_with(person))
}

test "the choices are the messages in flight and the timeouts that can happen" {
  tab = at_step(2)
  expect tab.texts(css(".builder li > span")) == ["Notification ch_1 pending", "Debit ch_1, $49.00"]
  expect tab.texts(css(".builder li button")) == ["Deliver", "Lose", "Deliver", "Decline", "Lose"]
  expect tab.texts(css(".builder .actions button")) == [
    "Shop times out on A1",
    "Gateway times out on ch_1",
    "Customer clicks Pay again",
    "Customer changes the cart…",
  ]
  expect tab.name_of(css(".builder .next")) == "Deliver: Debit, ch_1, $49.00"
}

test "choosing what already comes next keeps the later steps" {
  tab = at_step(2)
  tab.click("Deliver: Debit, ch_1, $49.00")
  expect step(tab) == "Step 3 of 14" and tab.is_disabled("Undo")
}

test "another choice replaces the later steps, and Undo and Redo go between the two" {
  tab = at_step(4)
  tab.click("Deliver: Reply to A1, ch_1 paid")
  expect step(tab) == "Step 5 of 7" and verdict(tab) == "Charged once"
  tab.click("Undo")
  expect step(tab) == "Step 4 of 14" and verdict(tab) == "Charged twice"
  tab.click("Redo")
  expect step(tab) == "Step 5 of 7" and tab.is_disabled("Redo")
}

test "the bank can decline" {
  tab = at_step(2)
  tab.click("Decline: Debit, ch_1, $49.00")
  expect sentence(tab) == "The bank declines ch_1." and verdict(tab) == "Not charged"
  expect tab.is_visible("The records never disagree in this exchange.")
  tab.click("Go to the end")
  expect summaries(tab) == ["$49.00, card declined", "1 charge", "$0.00 taken"]
}

test "a lost message changes nobody's records" {
  tab = at_step(3)
  tab.click("Lose: Bank’s answer, ch_1 paid")
  expect tab.count(css(".fresh")) == 0
  tab.click("Gateway times out on ch_1")
  expect records(tab, "gateway") == ["ch_1 $49.00, no key pending"]
}

test "a changed cart needs a real total, and a canceled one changes nothing" {
  tab = at_step(1)
  tab.click("Customer changes the cart…")
  for mistake in ["", "0", "-5", "lots", "1.234"] {
    tab.type("New total in dollars", mistake)
    tab.click("Click Pay with this total")
    expect step(tab) == "Step 1 of 14"
  }

  tab.click("Cancel")
  expect tab.is_disabled("Undo")
  tab.click("Customer changes the cart…")
  tab.type("New total in dollars", "1250.5")
  tab.click("Click Pay with this total")
  expect records(tab, "shop") == ["A1 $49.00, no key waiting", "B1 $1,250.50, no key waiting"]
  tab.click("Go to the end")
  expect summaries(tab) == ["$1,250.50, order paid", "2 charges", "$1,299.50 taken"]
}

test "before step 1, the only choice is the first click" {
  tab = open_tab("/")
  open_case(tab, "The lost reply")
  tab.click("Go to the start")
  expect step(tab) == "Before step 1"
  expect sentence(tab) == "The customer is at the checkout. Nothing has been sent yet."
  expect tab.texts(css(".builder button")) == ["Customer clicks Pay"]
}

test "the customer can click six times, and no more" {
  tab = open_tab("/")
  open_case(tab, "A new exchange")
  for _ in 2..=5 { tab.click("Customer clicks Pay again") }
  expect step(tab) == "Step 5 of 35"
  expect choices_of("Customer", tab) == ["Customer clicks Pay again", "Customer changes the cart…"]
  tab.click("Customer clicks Pay again")
  expect step(tab) == "Step 6 of 42" and choices_of("Customer", tab).is_empty()
  tab.click("Go to the end")
  expect step(tab) == "Step 42 of 42" and choices_of("Customer", tab).is_empty()
  expect verdict(tab) == "Charged 6 times" and summaries(tab)[2] == "$294.00 taken"
}

test "a lookup that's answered after its timeout leads to no other request" {
  tab = open_tab("/")
  open_case(tab, "The slow request")
  tab.type("Step", "3")
  tab.click("Shop times out on A2")
  tab.click("Deliver: Reply to A2, nothing found")
  expect step(tab) == "Step 5 of 13" and verdict(tab) == "Charged once"
  expect sentence(tab)
    == "The shop hears that the gateway had no charge for that click when it asked, and sends nothing more."
}

test "a double charge can be built from a clean checkout, with notifications out of order" {
  tab = open_tab("/")
  open_case(tab, "A new exchange")
  expect step(tab) == "Step 1 of 7" and verdict(tab) == "Charged once"
  for choice in [
    "Deliver: Request A1, $49.00, no key",
    "Deliver: Debit, ch_1, $49.00",
    "Deliver: Bank’s answer, ch_1 paid",
    "Lose: Reply to A1, ch_1 paid",
    "Deliver: Notification, ch_1 paid",
    "Deliver: Notification, ch_1 pending",
  ] {
    tab.click(choice)
  }

  expect agreement(tab) == "The gateway has ch_1 as paid, but the shop has it as pending."
  expect verdict(tab) == "Charged twice"
  tab.click("With a change")
  tab.click("Keep a final result")
  expect verdict(tab) == "Charged once"
}

test "a refund's messages can be lost and timed out on, but its credit can't be declined" {
  tab = open_tab("/")
  tab.click("Case details")
  tab.type("When it hears of an extra payment", "Refund it")
  tab.click("Save")
  tab.type("Step", "15")
  expect tab.texts(css(".builder button")) == [
    "Deliver",
    "Lose",
    "Shop times out on R1",
    "Notify again about ch_1",
    "Gateway times out on ch_2",
    "Customer clicks Pay again",
    "Customer changes the cart…",
  ]

  tab.click("Deliver: Credit, ch_2, $49.00")
  tab.click("Lose: Bank’s answer, ch_2 refunded")
  tab.click("Shop times out on R1")
  tab.reload()
  expect step(tab) == "Step 25 of 25" and verdict(tab) == "Charged twice, refunded"
  expect records(tab, "gateway")[1..] == ["ch_2 $49.00, no key refunded", "R2 refund ch_2 repeat"]
  tab.click("Notify again about ch_2")
  expect sentence(tab) == "The gateway notifies the shop again that ch_2 is refunded."
}

test "the merchant refunds the lost reply's second payment, which is drawn and explained" {
  tab = open_tab("/")
  expect choices_of("Merchant", tab) == ["Merchant refunds ch_1", "Merchant refunds ch_2"]
  tab.click("Merchant refunds ch_2")
  expect step(tab) == "Step 15 of 20" and sentence(tab) == refund_by_hand_sentence
  expect records(tab, "shop")[2..]
    == ["R1 refund ch_2 waiting", "ch_1 $49.00 paid", "ch_2 $49.00 paid"]
  expect tab.texts(css("[aria-current=step] .deed[data-lane=shop]")) == ["refund by hand"]
  expect choices_of("Merchant", tab).is_empty() and summaries(tab)[2] == "$98.00 taken"

  tab.type("Step", "17")
  expect summaries(tab)[2] == "$98.00 taken, $49.00 refunded"
  tab.click("Both outcomes")
  expect tab.texts(css(".point")).has(refund_by_hand_sentence)
  expect tab.texts(css(".conclusion"))[0].ends_with(
    "The bank took $98.00 for an order of $49.00, and gave back $49.00. The shop has it as paid. It knows that ch_2 was refunded."
  )
}

test "a refund by hand is offered only once the shop has heard of both payments" {
  tab = open_tab("/")
  open_case(tab, "The double click")
  tab.type("Step", "12")
  tab.click("Lose: Reply to B1, ch_2 paid")
  tab.click("Lose: Notification, ch_2 paid")
  tab.type("Step", "15")
  expect records(tab, "shop").has("ch_2 $49.00 pending") and choices_of("Merchant", tab).is_empty()
  tab.click("Notify again about ch_2")
  expect choices_of("Merchant", tab).is_empty()
  tab.type("Step", "17")
  tab.click("Merchant refunds ch_2")
  expect step(tab) == "Step 18 of 23" and verdict(tab) == "Charged twice, refunded"
}

test "a lost credit is sent again when the gateway times out" {
  tab = open_tab("/")
  tab.click("Merchant refunds ch_2")
  tab.type("Step", "16")
  tab.click("Lose: Credit, ch_2, $49.00")
  expect step(tab) == "Step 17 of 22" and verdict(tab) == "Charged twice, refunded"
  expect sentence(tab) == "The credit for ch_2 is lost on its way to the bank. Nobody is told."
  tab.click("Step forward")
  expect sentence(tab).starts_with("The gateway gets no answer about ch_2 in time.")
}
