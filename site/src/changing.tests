import test_tabs { BrowserTab, css, open_tab, role }
import ./fixtures/page { agreement, open_case, records, sentence, step, summaries, verdict }

with test_tabs

fn previews(tab: BrowserTab) -> List<Text> {
  tab.texts(css(".changes .chip")).map(text => text.replace("Charged ", ""))
}

test "she rewinds, gives the shop a key, and the retry is recognized" {
  tab = open_tab("/")
  tab.click("Rewind to the first disagreement")
  tab.click(role(:button, "Change the shop’s behavior"))
  expect verdict(tab) == "Charged twice" and tab.is_checked("No key")
  tab.click("One key for each click on Pay")
  expect step(tab) == "Step 5 of 10" and verdict(tab) == "Charged once"
  expect tab.has_text(css(".changes label", showing: "No key"), "(as it was)")
  tab.click("Go to the end")
  expect records(tab, "gateway") == ["ch_1 $49.00, key_A paid", "A2 same key as ch_1 repeat"]
  expect summaries(tab) == ["$49.00, order paid", "1 charge", "$49.00 taken"]

  tab.click("As it happened")
  expect step(tab) == "Step 14 of 14" and verdict(tab) == "Charged twice"
}

test "each choice says how it would end, along with the others that are chosen" {
  tab = open_tab("/")
  tab.click("With a change")
  expect previews(tab) == [
    "twice", "twice", "once", "once", "twice", "once", "once", "twice", "twice", "twice",
    "twice, refunded",
  ]
  tab.click("Wait for news")
  expect tab.texts(css(".changes .words")).filter(words => words.ends_with("(as it was)")) == [
    "No key (as it was)",
    "Send the charge again (as it was)",
    "Believe whatever came last (as it was)",
    "Do nothing (as it was)",
  ]
  expect previews(tab)
    == ["once", "once", "once", "once", "twice", "once", "once", "once", "once", "once", "once"]
}

test "Undo takes back a change, and shows where it was made" {
  tab = open_tab("/")
  tab.click("With a change")
  tab.click("Ask the gateway first")
  tab.click("As it happened")
  tab.click("Undo")
  expect tab.is_checked("Send the charge again") and verdict(tab) == "Charged twice"
}

test "the changed exchange has the case's total, and its own first disagreement" {
  tab = open_tab("/")
  open_case(tab, "The double click")
  tab.click("Case details")
  tab.type("Order total in dollars", "19.99")
  tab.click("Save")
  tab.click("With a change")
  expect not tab.is_visible("The records never disagree in this exchange.")
  tab.click("One key for the whole order")
  expect summaries(tab) == ["$19.99, order paid", "1 charge", "$19.99 taken"]
  expect agreement(tab) == "The records agree."
  expect tab.is_visible("The records never disagree in this exchange.")
}

test "another case opens as it happened, and not with a change" {
  tab = open_tab("/")
  tab.click("With a change")
  open_case(tab, "The double click")
  expect tab.is_visible(css(".builder")) and not tab.is_visible(css(".changes"))
}

// The first request is lost, the retry is paid, and only then does the customer click again.
fn with_a_late_click() -> BrowserTab {
  tab = open_tab("/")
  open_case(tab, "A new exchange")
  tab.click("Lose: Request A1, $49.00, no key")
  tab.click("Go to the end")
  tab.click("Customer clicks Pay again")
  expect step(tab) == "Step 10 of 10" and verdict(tab) == "Charged once"
  tab
}

test "asking first isn't blamed for a click that came after the shop's answer" {
  tab = with_a_late_click()
  tab.click("With a change")
  expect previews(tab) == List.filled(11, Text("once"))
  tab.click("Ask the gateway first")
  expect step(tab) == "Step 12 of 12" and verdict(tab) == "Charged once"
  expect tab.has_text(css(".changes .hint"), "A customer who waited for the shop waits here too")
  tab.click("Both outcomes")
  expect tab.texts(css(".account h3")) == ["Charged once", "Charged once"]
}

test "nor is it when that's how the shop really behaved" {
  tab = with_a_late_click()
  tab.click("Case details")
  tab.type("What it did after a timeout", "Ask the gateway first")
  tab.click("Save")
  if each(false, true) { tab.reload() }
  expect step(tab) == "Step 12 of 12" and verdict(tab) == "Charged once"
  expect sentence(tab)
    == "The customer clicks Pay again. The shop knows that the order is paid, and sends nothing."
}
