import test_tabs { BrowserTab, css, open_tab }
import ./fixtures/page { open_case, records, sentence, step, summaries, verdict }

with test_tabs

fn at_step(number: Int) -> BrowserTab {
  tab = open_tab("/")
  tab.type("Step", "{number}")
  tab
}

test "the choices are the messages in flight and the timeouts that can happen" {
  tab = at_step(2)
  expect tab.texts(css(".builder li > span")) == ["Notification ch_1 pending", "Debit ch_1, $49.00"]
  expect tab.texts(css(".builder li button")) == ["Deliver", "Lose", "Deliver", "Decline", "Lose"]
  expect tab.texts(css(".builder .actions button")) == [
    "Shop times out on A1",
    "Gateway times out on ch_1",
    "Customer clicks Pay again",
    "Customer changes the cart…",
  ]
  expect tab.name_of(css(".builder .next")) == "Deliver: Debit, ch_1, $49.00"
}

test "choosing what already comes next keeps the later steps" {
  tab = at_step(2)
  tab.click("Deliver: Debit, ch_1, $49.00")
  expect step(tab) == "Step 3 of 14" and tab.is_disabled("Undo")
}

test "another choice replaces the later steps, and Undo and Redo go between the two" {
  tab = at_step(4)
  tab.click("Deliver: Reply to A1, ch_1 paid")
  expect step(tab) == "Step 5 of 7" and verdict(tab) == "Charged once"
  tab.click("Undo")
  expect step(tab) == "Step 4 of 14" and verdict(tab) == "Charged twice"
  tab.click("Redo")
  expect step(tab) == "Step 5 of 7" and tab.is_disabled("Redo")
}

test "the bank can decline" {
  tab = at_step(2)
  tab.click("Decline: Debit, ch_1, $49.00")
  expect sentence(tab) == "The bank declines ch_1." and verdict(tab) == "Not charged"
  expect tab.is_visible("The records never disagree in this exchange.")
  tab.click("Go to the end")
  expect summaries(tab) == ["$49.00, card declined", "1 charge", "$0.00 taken"]
}

test "a lost message changes nobody's records" {
  tab = at_step(3)
  tab.click("Lose: Bank’s answer, ch_1 paid")
  expect tab.count(css(".fresh")) == 0
  tab.click("Gateway times out on ch_1")
  expect records(tab, "gateway") == ["ch_1 $49.00, no key pending"]
}

test "a changed cart needs a real total, and a canceled one changes nothing" {
  tab = at_step(1)
  tab.click("Customer changes the cart…")
  for mistake in ["", "0", "-5", "lots", "1.234"] {
    tab.type("New total in dollars", mistake)
    tab.click("Click Pay with this total")
    expect step(tab) == "Step 1 of 14"
  }

  tab.click("Cancel")
  expect tab.is_disabled("Undo")
  tab.click("Customer changes the cart…")
  tab.type("New total in dollars", "1250.5")
  tab.click("Click Pay with this total")
  expect records(tab, "shop") == ["A1 $49.00, no key waiting", "B1 $1,250.50, no key waiting"]
  tab.click("Go to the end")
  expect summaries(tab) == ["$1,250.50, order paid", "2 charges", "$1,299.50 taken"]
}

test "before step 1, the only choice is the first click" {
  tab = open_tab("/")
  open_case(tab, "The lost reply")
  tab.click("Go to the start")
  expect step(tab) == "Before step 1"
  expect sentence(tab) == "The customer is at the checkout. Nothing has been sent yet."
  expect tab.texts(css(".builder button")) == ["Customer clicks Pay"]
}

fn clicks_offered(tab: BrowserTab) -> List<Text> {
  tab.texts(css(".builder button")).filter(words => words.starts_with("Customer"))
}

test "the customer can click six times, and no more" {
  tab = open_tab("/")
  open_case(tab, "A new exchange")
  for _ in 2..=5 { tab.click("Customer clicks Pay again") }
  expect step(tab) == "Step 5 of 35"
  expect clicks_offered(tab) == ["Customer clicks Pay again", "Customer changes the cart…"]
  tab.click("Customer clicks Pay again")
  expect step(tab) == "Step 6 of 42" and clicks_offered(tab).is_empty()
  tab.click("Go to the end")
  expect step(tab) == "Step 42 of 42" and clicks_offered(tab).is_empty()
  expect verdict(tab) == "Charged 6 times" and summaries(tab)[2] == "$294.00 taken"
}

test "a lookup that's answered after its timeout leads to no other request" {
  tab = open_tab("/")
  open_case(tab, "The slow request")
  tab.type("Step", "3")
  tab.click("Shop times out on A2")
  tab.click("Deliver: Reply to A2, nothing found")
  expect step(tab) == "Step 5 of 13" and verdict(tab) == "Charged once"
  expect sentence(tab)
    == "The shop hears that the gateway had no charge for that click when it asked, and sends nothing more."
}
