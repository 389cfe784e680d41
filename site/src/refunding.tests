import codec
import test_tabs { css, open_tab }
import ./fixtures/cases { lost_new_total }
import ./fixtures/page { agreement, open_case, records, sentence, step, summaries, title, verdict }
import ./rules/link
import ./rules/scenario { Scenario }

with test_tabs

test "she lets the shop refund, and both outcomes say that the customer was charged twice" {
  tab = open_tab("/")
  tab.click("With a change")
  tab.click("Refund it")
  expect step(tab) == "Step 19 of 19" and verdict(tab) == "Charged twice, refunded"
  expect summaries(tab) == ["$49.00, order paid", "2 charges", "$98.00 taken, $49.00 refunded"]
  expect agreement(tab) == "The records agree."
  expect tab.texts(css(".caption")).reversed()[..5] == [
    "Notification ch_2 refunded",
    "Reply to R1 ch_2 refunded",
    "Bank’s answer ch_2 refunded",
    "Credit ch_2, $49.00",
    "Request R1 refund ch_2",
  ]

  tab.click("Both outcomes")
  expect tab.texts(css(".account h3")) == ["Charged twice", "Charged twice, refunded"]
  expect tab.texts(css(".conclusion"))[1].ends_with(
    "The bank took $98.00 for an order of $49.00, and gave back $49.00. The shop has it as paid. It knows that ch_2 was refunded."
  )
}

test "a refund's messages can be lost and timed out on, but its credit can't be declined" {
  tab = open_tab("/")
  tab.click("Case details")
  tab.type("When it hears of an extra payment", "Refund it")
  tab.click("Save")
  tab.type("Step", "15")
  expect tab.texts(css(".builder button")) == [
    "Deliver",
    "Lose",
    "Shop times out on R1",
    "Notify again about ch_1",
    "Gateway times out on ch_2",
    "Customer clicks Pay again",
    "Customer changes the cart…",
  ]

  tab.click("Deliver: Credit, ch_2, $49.00")
  tab.click("Lose: Bank’s answer, ch_2 refunded")
  tab.click("Shop times out on R1")
  tab.reload()
  expect step(tab) == "Step 25 of 25" and verdict(tab) == "Charged twice, refunded"
  expect records(tab, "gateway")[1..] == ["ch_2 $49.00, no key refunded", "R2 refund ch_2 repeat"]
  tab.click("Notify again about ch_2")
  expect sentence(tab) == "The gateway notifies the shop again that ch_2 is refunded."
}

test "the lost refund is mended by a shop that asks again" {
  tab = open_tab("/")
  open_case(tab, "The lost refund")
  expect step(tab) == "Step 16 of 16" and verdict(tab) == "Charged twice"
  expect tab.is_visible(
    "The bank took $98.00 for an order of $49.00. The shop has it as paid. It doesn’t know how its refund of ch_2 ended."
  )

  tab.click("With a change")
  tab.click(each("Send the charge again", "Ask the gateway first"))
  expect step(tab) == "Step 21 of 21" and verdict(tab) == "Charged twice, refunded"
}

test "a link or a saved case from before there were refunds has a shop that does nothing" {
  saved = `{"title":"Old","total":49.00,"behavior":{"keys":"per_click","on_timeout":"retry","on_news":"last_wins"},"script":["pay","pay"]}`
  is_link = each(true, false)
  if not is_link { open_tab("/").store(:local, "case", saved) }
  tab = open_tab(if is_link { "/#{codec.base64_url(saved)}" } else { "/" })
  expect title(tab) == "Old" and step(tab) == "Step 14 of 14" and verdict(tab) == "Charged twice"
  tab.click("With a change")
  expect tab.is_checked("Do nothing")
}

test "the longest verdict and the largest refund fit a phone" {
  tab = open_tab("/#{link.write(Scenario { ..lost_new_total(), total: 999_999.99 })}")
  tab.resize(360, 740)
  for version in ["As it happened", "With a change", "Both outcomes"] {
    tab.click(version)
    expect not tab.overflows_horizontally(css("html"))
  }

  expect not tab.overflows_horizontally(css(".changes"))
}

test "the diagram stays still when the bank's column gains its refund" {
  tab = open_tab("/#{link.write(lost_new_total())}")
  tab.resize(each(390, 1100), 800)
  at_the_end = tab.bounding_box(css(".parties")).height
  tab.type("Step", "17")
  expect summaries(tab)[2] == "$98.00 taken"
  expect tab.bounding_box(css(".parties")).height == at_the_end
}
