// What the panel says when the shop times out and sends nothing.
import test_tabs { BrowserTab, open_tab }
import ./fixtures/page { open_case, sentence, step, summaries, verdict }

with test_tabs

// A new exchange, in which the shop times out on A1 at step 2 and on A2 at step 3.
fn at_third_try(keys: Str = "No key") -> BrowserTab {
  tab = open_tab("/")
  open_case(tab, "A new exchange")
  tab.click("Case details")
  tab.type("The key that the shop sent", keys)
  tab.click("Save")
  tab.click("Shop times out on A1")
  tab.click("Shop times out on A2")
  tab
}

fn decline_a1(tab: BrowserTab, key: Str = "no key") {
  tab.click("Deliver: Request A1, $49.00, {key}")
  tab.click("Decline: Debit, ch_1, $49.00")
  tab.click("Deliver: Bank’s answer, ch_1 declined")
  tab.click("Deliver: Reply to A1, ch_1 declined")
}

const one_try_declined = "It has heard that one try for this click was declined, so it sends nothing, though it doesn’t know how they all ended."

test "a first try's decline isn't told as the result of a third, which the bank has just paid" {
  tab = at_third_try()
  decline_a1(tab)
  tab.click("Deliver: Request A3, $49.00, no key")
  tab.click("Deliver: Debit, ch_2, $49.00")
  tab.click("Shop times out on A3")
  expect sentence(tab) == "The shop gets no reply to A3 in time. {one_try_declined}"
  expect summaries(tab) == ["$49.00, outcome unknown", "2 charges", "$49.00 taken"]
  expect step(tab) == "Step 10 of 22" and verdict(tab) == "Charged twice"
}

test "a first try's decline is still the reason given at the last try" {
  tab = at_third_try()
  tab.click("Shop times out on A3")
  decline_a1(tab)
  tab.click("Shop times out on A4")
  expect sentence(tab) == "The shop gets no reply to A4 in time. {one_try_declined}"
  expect step(tab) == "Step 9 of 29" and verdict(tab) == "Charged 3 times"
}

test "a shop that runs out of tries isn't said to have heard anything" {
  tab = at_third_try()
  tab.click("Shop times out on A3")
  tab.click("Shop times out on A4")
  expect sentence(tab)
    == "The shop gets no reply to A4 in time. It stops trying, but doesn’t count that as a failure."
  expect summaries(tab)[0] == "$49.00, outcome unknown"
  expect step(tab) == "Step 5 of 29" and verdict(tab) == "Charged 4 times"
}

test "a first try's decline is the result of a third that has the same key" {
  tab = at_third_try(keys: "One key for each click on Pay")
  decline_a1(tab, key: "key_A")
  tab.click("Shop times out on A3")
  expect sentence(tab)
    == "The shop gets no reply to A3 in time. It has heard the result by another message, so it sends nothing."
  expect summaries(tab)[0] == "$49.00, card declined"
  expect step(tab) == "Step 8 of 14" and verdict(tab) == "Not charged"
}

test "a first try's payment is still the reason given at the last try" {
  tab = at_third_try()
  tab.click("Shop times out on A3")
  tab.click("Deliver: Request A1, $49.00, no key")
  tab.click("Deliver: Debit, ch_1, $49.00")
  tab.click("Deliver: Bank’s answer, ch_1 paid")
  tab.click("Deliver: Reply to A1, ch_1 paid")
  tab.click("Shop times out on A4")
  expect sentence(tab)
    == "The shop gets no reply to A4 in time. It already knows that the order is paid, so it sends nothing."
  expect step(tab) == "Step 9 of 29" and verdict(tab) == "Charged 4 times"
}
