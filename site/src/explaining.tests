// The numbered explanations, under Both outcomes.
import test_tabs { BrowserTab, css, open_tab }
import ./fixtures/page { open_case, sentence, step, verdict }
import ./fixtures/scripts { a1, deliver }
import ./rules/behavior { Behavior }
import ./rules/link
import ./rules/scenario { Scenario }

with test_tabs

fn with_a_key() -> BrowserTab {
  tab = open_tab("/")
  tab.click("With a change")
  tab.click("One key for each click on Pay")
  tab.click("Explain both outcomes")
  tab
}

test "both outcomes are explained, and what differs between them is marked" {
  tab = with_a_key()
  expect tab.texts(css(".account h3")) == ["Charged twice", "Charged once"]
  expect tab.texts(css(".original .conclusion")) == [
    "A1 and A2 came from one click on Pay, and neither had a key. So the gateway took them for two payments. The bank took $98.00 for an order of $49.00. The shop has it as paid.",
  ]
  expect tab.texts(css(".original li button"))
    == [1, 2, 3, 5, 6, 7, 9, 11, 13].map(number => "step {number}")
  expect tab.texts(css(".changed .differs button")) == ["step 1", "step 6", "step 7"]
  expect tab.texts(css(".original li:nth-child(8) .point"))
    == ["The bank takes $49.00 for ch_2. The customer has now paid $98.00."]
  expect tab.count(css("li:nth-child(4) .parting")) == 2
}

test "a step that happens in both isn't marked, though only one explanation lists it" {
  case = Scenario {
    title: "A slow bank",
    behavior: Behavior { on_timeout: :wait },
    changed: Behavior { on_timeout: :retry },
    script: [:pay, deliver(:request, a1), deliver(:early_notice, a1), :shop_timeout(a1)],
  }

  tab = open_tab("/#{link.write(case)}")
  tab.click("Both outcomes")
  learning = "The gateway learns that ch_1 is paid. It sends the shop a reply and a notification."
  expect tab.texts(css(".original .point")).has(learning)
  expect not tab.texts(css(".changed .point")).has(learning)
  expect tab.texts(css(".original .differs button")) == ["step 4"]
}

test "a point leads to its step, in its own version" {
  tab = with_a_key()
  tab.click("See step 11, As it happened")
  expect step(tab) == "Step 11 of 14"
  tab.click("Both outcomes")
  tab.click("See step 7, With a change")
  expect step(tab) == "Step 7 of 10" and sentence(tab).contains("recognizes key_A")
}

test "the copied text has both outcomes" {
  tab = with_a_key()
  tab.click("Copy as text")
  lines = (tab.copied() else "").lines().map(line => Text(line))
  expect lines[..3] == ["The lost reply", "", "As it happened: Charged twice"]
  expect lines.has("With a change: Charged once")
  expect lines.count(line => line.starts_with("7. ")) == 2
}

test "until there's a change, there's one outcome and a prompt" {
  tab = open_tab("/")
  tab.click("Both outcomes")
  expect tab.texts(css(".account h3")) == ["Charged twice"] and tab.is_visible(css(".no-change"))
  expect tab.count(css(".differs")) == 0
  tab.click("Wait for news")
  expect tab.texts(css(".account h3")) == ["Charged twice", "Charged once"]
  tab.click("Send the charge again")
  expect tab.is_visible(css(".no-change"))
}

test "a shop that has heard of a decline is told as doubting only the lost request" {
  tab = open_tab("/")
  open_case(tab, "A new exchange")
  tab.click("Lose: Request A1, $49.00, no key")
  tab.type("Step", "5")
  tab.click("Decline: Debit, ch_1, $49.00")
  tab.type("Step", "8")
  expect sentence(tab)
    == "The reply to A2 tells the shop that ch_1 is declined. It still doesn’t know how A1 ended."
  expect verdict(tab) == "Not charged, shop unsure"
  tab.click("Both outcomes")
  expect tab.texts(css(".conclusion")) == [
    "The shop sent 2 requests to charge, and only A2 reached the gateway. The bank took nothing for an order of $49.00. The shop knows that ch_1 was declined, but never finds out how A1 ended.",
  ]
}
