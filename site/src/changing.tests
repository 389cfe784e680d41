// Changing the shop's behavior, under With a change.
import test_tabs { BrowserTab, css, open_tab, role }
import ./fixtures/page {
  agreement, last_step, open_case, records, refund_by_hand_sentence, sentence, step, summaries,
  verdict,
}

with test_tabs

fn previews(tab: BrowserTab) -> List<Text> {
  tab.texts(css(".changes .chip")).map(text => text.replace("Charged ", ""))
}

test "after a rewind, a shop that is given a key has its retry recognized" {
  tab = open_tab("/")
  tab.click("Rewind to the first disagreement")
  tab.click(role(:button, "Change the shop’s behavior"))
  expect verdict(tab) == "Charged twice" and tab.is_checked("No key")
  tab.click("One key for each click on Pay")
  expect step(tab) == "Step 5 of 10" and verdict(tab) == "Charged once"
  expect tab.has_text(css(".changes label", showing: "No key"), "(as it was)")
  tab.click("Go to the end")
  expect records(tab, "gateway") == ["ch_1 $49.00, key_A paid", "A2 same key as ch_1 repeat"]
  expect summaries(tab) == ["$49.00, order paid", "1 charge", "$49.00 taken"]

  tab.click("As it happened")
  expect step(tab) == "Step 14 of 14" and verdict(tab) == "Charged twice"
}

test "each choice says how it would end, along with the others that are chosen" {
  tab = open_tab("/")
  tab.click("With a change")
  expect previews(tab) == [
    "twice", "twice", "once", "once", "twice", "once", "once", "twice", "twice", "twice",
    "twice, refunded",
  ]
  tab.click("Wait for news")
  expect tab.texts(css(".changes .words")).filter(words => words.ends_with("(as it was)")) == [
    "No key (as it was)",
    "Send the charge again (as it was)",
    "Believe whatever came last (as it was)",
    "Do nothing (as it was)",
  ]
  expect previews(tab)
    == ["once", "once", "once", "once", "twice", "once", "once", "once", "once", "once", "once"]
}

test "Undo takes back a change, and shows where it was made" {
  tab = open_tab("/")
  tab.click("With a change")
  tab.click("Ask the gateway first")
  tab.click("As it happened")
  tab.click("Undo")
  expect tab.is_checked("Send the charge again") and verdict(tab) == "Charged twice"
}

test "the changed exchange has the case's total, and its own first disagreement" {
  tab = open_tab("/")
  open_case(tab, "The double click")
  tab.click("Case details")
  tab.type("Order total in dollars", "19.99")
  tab.click("Save")
  tab.click("With a change")
  expect not tab.is_visible("The records never disagree in this exchange.")
  tab.click("One key for the whole order")
  expect summaries(tab) == ["$19.99, order paid", "1 charge", "$19.99 taken"]
  expect agreement(tab) == "The records agree."
  expect tab.is_visible("The records never disagree in this exchange.")
}

test "another case opens as it happened, and not with a change" {
  tab = open_tab("/")
  tab.click("With a change")
  open_case(tab, "The double click")
  expect tab.is_visible(css(".builder")) and not tab.is_visible(css(".changes"))
}

// The first request is lost, the retry is paid, and only then does the customer click again.
fn with_a_late_click() -> BrowserTab {
  tab = open_tab("/")
  open_case(tab, "A new exchange")
  tab.click("Lose: Request A1, $49.00, no key")
  tab.click("Go to the end")
  tab.click("Customer clicks Pay again")
  expect step(tab) == "Step 10 of 10" and verdict(tab) == "Charged once"
  tab
}

test "asking first isn't blamed for a click that came after the shop's answer" {
  tab = with_a_late_click()
  tab.click("With a change")
  expect previews(tab) == List.filled(11, Text("once"))
  tab.click("Ask the gateway first")
  expect step(tab) == "Step 12 of 12" and verdict(tab) == "Charged once"
  expect tab.has_text(css(".changes .hint"), "A customer who waited for the shop waits here too")
  tab.click("Both outcomes")
  expect tab.texts(css(".account h3")) == ["Charged once", "Charged once"]
}

test "a shop that's corrected to ask first isn't blamed for a click that came after its answer" {
  tab = with_a_late_click()
  tab.click("Case details")
  tab.type("What it did after a timeout", "Ask the gateway first")
  tab.click("Save")
  if each(false, true) { tab.reload() }
  expect step(tab) == "Step 12 of 12" and verdict(tab) == "Charged once"
  expect sentence(tab)
    == "The customer clicks Pay again. The shop knows that the order is paid, and sends nothing."
}

test "a key that's reused for a changed cart is refused" {
  tab = open_tab("/")
  open_case(tab, "The changed cart")
  expect summaries(tab)[2] == "$113.00 taken"
  tab.click("With a change")
  tab.click("One key for the whole order")
  expect records(tab, "gateway") == ["ch_1 $49.00, key_order paid", "B1 same key as ch_1 refused"]
  expect records(tab, "shop")[1] == "B1 $64.00, key_order refused"
  expect agreement(tab) == "The shop’s order is for $64.00, but ch_1 is for $49.00."
}

test "when the changed shop refunds, both outcomes say that the customer was charged twice" {
  tab = open_tab("/")
  tab.click("With a change")
  tab.click("Refund it")
  expect step(tab) == "Step 19 of 19" and verdict(tab) == "Charged twice, refunded"
  expect summaries(tab) == ["$49.00, order paid", "2 charges", "$98.00 taken, $49.00 refunded"]
  expect agreement(tab) == "The records agree."
  expect tab.texts(css(".caption")).reversed()[..5] == [
    "Notification ch_2 refunded",
    "Reply to R1 ch_2 refunded",
    "Bank’s answer ch_2 refunded",
    "Credit ch_2, $49.00",
    "Request R1 refund ch_2",
  ]

  tab.click("Both outcomes")
  expect tab.texts(css(".account h3")) == ["Charged twice", "Charged twice, refunded"]
  expect tab.texts(css(".conclusion"))[1].ends_with(
    "The bank took $98.00 for an order of $49.00, and gave back $49.00. The shop has it as paid. It knows that ch_2 was refunded."
  )
}

test "the lost refund is mended by a shop that asks again" {
  tab = open_tab("/")
  open_case(tab, "The lost refund")
  expect step(tab) == "Step 16 of 16" and verdict(tab) == "Charged twice"
  expect tab.is_visible(
    "The bank took $98.00 for an order of $49.00. The shop has it as paid. It doesn’t know how its refund of ch_2 ended."
  )

  tab.click("With a change")
  tab.click(each("Send the charge again", "Ask the gateway first"))
  expect step(tab) == "Step 21 of 21" and verdict(tab) == "Charged twice, refunded"
}

test "a changed shop takes the merchant's step if it can" {
  tab = open_tab("/")
  tab.click("Merchant refunds ch_2")
  tab.click("With a change")
  tab.click("A new key for every request")
  expect verdict(tab) == "Charged twice, refunded"
    and last_step(tab) == 20
    and sentence(tab) == refund_by_hand_sentence
  tab.click("One key for each click on Pay")
  expect verdict(tab) == "Charged once" and last_step(tab) == 10
  tab.click("No key")
  tab.click("Refund it")
  expect verdict(tab) == "Charged twice, refunded" and last_step(tab) == 19
}

test "a refund that's added at the end leaves the right cure as it was" {
  tab = open_tab("/")
  open_case(tab, "The double click")
  tab.click("Merchant refunds ch_2")
  tab.click("With a change")
  expect tab.texts(css(".changes .chip"))[3] == "Charged once"
  tab.click("One key for the whole order")
  expect verdict(tab) == "Charged once" and last_step(tab) == 10
  expect tab.is_visible("The records never disagree in this exchange.")
  tab.click("Both outcomes")
  expect tab.texts(css(".account h3")) == ["Charged twice, refunded", "Charged once"]
}
