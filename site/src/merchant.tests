import test_tabs { BrowserTab, css, open_tab }
import ./fixtures/page { last_step, open_case, records, sentence, step, summaries, verdict }

with test_tabs

const by_hand = "The merchant asks for a refund by hand. The shop sends request R1 to refund ch_2."

fn refunds_offered(tab: BrowserTab) -> List<Text> {
  tab.texts(css(".builder button")).filter(words => words.starts_with("Merchant"))
}

test "the merchant refunds the lost reply's second payment, which is drawn and explained" {
  tab = open_tab("/")
  expect refunds_offered(tab) == ["Merchant refunds ch_1", "Merchant refunds ch_2"]
  tab.click("Merchant refunds ch_2")
  expect step(tab) == "Step 15 of 20" and sentence(tab) == by_hand
  expect records(tab, "shop")[2..]
    == ["R1 refund ch_2 waiting", "ch_1 $49.00 paid", "ch_2 $49.00 paid"]
  expect tab.texts(css("[aria-current=step] .deed[data-lane=shop]")) == ["refund by hand"]
  expect refunds_offered(tab).is_empty() and summaries(tab)[2] == "$98.00 taken"

  tab.type("Step", "17")
  expect summaries(tab)[2] == "$98.00 taken, $49.00 refunded"
  tab.click("Both outcomes")
  expect tab.texts(css(".point")).has(by_hand)
  expect tab.texts(css(".conclusion"))[0].ends_with(
    "The bank took $98.00 for an order of $49.00, and gave back $49.00. The shop has it as paid. It knows that ch_2 was refunded."
  )
}

test "a link, the saved case and undo keep the merchant's step" {
  tab = open_tab("/")
  tab.click("Merchant refunds ch_2")
  tab.click("Copy link")
  linked = open_tab("/#{(tab.copied() else "").cut('#').1 else ""}", browser: "merchant")
  for other in [linked, open_tab("/")] {
    expect verdict(other) == "Charged twice, refunded" and last_step(other) == 20
    other.type("Step", "15")
    expect sentence(other) == by_hand
  }

  tab.click("Undo")
  expect verdict(tab) == "Charged twice" and last_step(tab) == 14
  tab.click("Redo")
  expect step(tab) == "Step 15 of 20" and sentence(tab) == by_hand
}

test "a changed shop takes the merchant's step if it can" {
  tab = open_tab("/")
  tab.click("Merchant refunds ch_2")
  tab.click("With a change")
  tab.click("A new key for every request")
  expect verdict(tab) == "Charged twice, refunded"
    and last_step(tab) == 20
    and sentence(tab) == by_hand
  tab.click("One key for each click on Pay")
  expect verdict(tab) == "Charged once" and last_step(tab) == 10
  tab.click("No key")
  tab.click("Refund it")
  expect verdict(tab) == "Charged twice, refunded" and last_step(tab) == 19
}

test "the step is offered only once the shop has heard of both payments" {
  tab = open_tab("/")
  open_case(tab, "The double click")
  tab.type("Step", "12")
  tab.click("Lose: Reply to B1, ch_2 paid")
  tab.click("Lose: Notification, ch_2 paid")
  tab.type("Step", "15")
  expect records(tab, "shop").has("ch_2 $49.00 pending") and refunds_offered(tab).is_empty()
  tab.click("Notify again about ch_2")
  expect refunds_offered(tab).is_empty()
  tab.type("Step", "17")
  tab.click("Merchant refunds ch_2")
  expect step(tab) == "Step 18 of 23" and verdict(tab) == "Charged twice, refunded"
}

test "a refund that's added at the end leaves the right cure as it was" {
  tab = open_tab("/")
  open_case(tab, "The double click")
  tab.click("Merchant refunds ch_2")
  tab.click("With a change")
  expect tab.texts(css(".changes .chip"))[3] == "Charged once"
  tab.click("One key for the whole order")
  expect verdict(tab) == "Charged once" and last_step(tab) == 10
  expect tab.is_visible("The records never disagree in this exchange.")
  tab.click("Both outcomes")
  expect tab.texts(css(".account h3")) == ["Charged twice, refunded", "Charged once"]
}

test "a lost credit is sent again when the gateway times out" {
  tab = open_tab("/")
  tab.click("Merchant refunds ch_2")
  tab.type("Step", "16")
  tab.click("Lose: Credit, ch_2, $49.00")
  expect step(tab) == "Step 17 of 22" and verdict(tab) == "Charged twice, refunded"
  expect sentence(tab) == "The credit for ch_2 is lost on its way to the bank. Nobody is told."
  tab.click("Step forward")
  expect sentence(tab).starts_with("The gateway gets no answer about ch_2 in time.")
}
