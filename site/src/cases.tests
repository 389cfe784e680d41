import test_tabs { css, open_tab, wait }
import ./fixtures/page { agreement, open_case, records, step, summaries, title, verdict }
import ./rules/examples { Example }
import ./rules/link

with test_tabs

test "a double charge can be built from a clean checkout, with notifications out of order" {
  tab = open_tab("/")
  open_case(tab, "A new exchange")
  expect step(tab) == "Step 1 of 7" and verdict(tab) == "Charged once"
  for choice in [
    "Deliver: Request A1, $49.00, no key",
    "Deliver: Debit, ch_1, $49.00",
    "Deliver: Bank’s answer, ch_1 paid",
    "Lose: Reply to A1, ch_1 paid",
    "Deliver: Notification, ch_1 paid",
    "Deliver: Notification, ch_1 pending",
  ] {
    tab.click(choice)
  }

  expect agreement(tab) == "The gateway has ch_1 as paid, but the shop has it as pending."
  expect verdict(tab) == "Charged twice"
  tab.click("With a change")
  tab.click("Keep a final result")
  expect verdict(tab) == "Charged once"
}

test "a key that's reused for a changed cart is refused" {
  tab = open_tab("/")
  open_case(tab, "The changed cart")
  expect summaries(tab)[2] == "$113.00 taken"
  tab.click("With a change")
  tab.click("One key for the whole order")
  expect records(tab, "gateway") == ["ch_1 $49.00, key_order paid", "B1 same key as ch_1 refused"]
  expect records(tab, "shop")[1] == "B1 $64.00, key_order refused"
  expect agreement(tab) == "The shop’s order is for $64.00, but ch_1 is for $49.00."
}

test "opening a case stops the playing, and is no edit to undo" {
  tab = open_tab("/")
  tab.click("Play")
  open_case(tab, "The silent bank")
  expect tab.is_visible("Play")
  tab.click("Rewind to the first disagreement")
  wait(10s)
  expect agreement(tab)
    == "First disagreement. The bank has ch_1 as paid, but the gateway has it as pending."
  expect tab.is_disabled("Undo")
}

test "the details set the title, the total and how the shop behaved" {
  tab = open_tab("/")
  tab.click("Case details")
  tab.type("Title", " Order 1042 ")
  tab.type("Order total in dollars", "19.99")
  tab.type("The key that the shop sent", "A new key for every request")
  tab.click("Save")
  expect title(tab) == "Order 1042" and summaries(tab)[2] == "$39.98 taken"
  expect records(tab, "gateway") == ["ch_1 $19.99, key_A1 paid", "ch_2 $19.99, key_A2 paid"]
}

test "details that are unfinished or canceled change nothing" {
  tab = open_tab("/")
  tab.click("Case details")
  tab.type("Title", "Half done")
  tab.type("Order total in dollars", "0")
  tab.click("Save")
  expect tab.is_visible(css("dialog"))
  tab.press("escape")
  expect title(tab) == "The lost reply" and tab.is_disabled("Undo")
  tab.click("Case details")
  expect tab.value("Title") == "The lost reply"
  tab.type("Title", "  ")
  tab.click("Save")
  expect title(tab) == "Untitled case"
}

test "one case's details aren't saved over another that Back has brought up" {
  tab = open_tab("/")
  open_case(tab, "The double click")
  tab.click("Case details")
  tab.back()
  if tab.is_visible("Save") { tab.click("Save") }
  expect title(tab) == "The lost reply"
  expect records(tab, "gateway") == ["ch_1 $49.00, no key paid", "ch_2 $49.00, no key paid"]
}

test "a form stays open just as long as the case that it was opened for" {
  tab = open_tab("/")
  for name in ["The double click", "The silent bank"] { open_case(tab, name) }
  tab.back()
  tab.click(each("Case details", "Customer changes the cart…"))
  match each(0..4) {
    0 => tab.back()
    1 => tab.forward()
    2 => tab.visit("/#{link.write(Example.slow_request.scenario())}")
    else => tab.visit("/#damaged")
  }

  expect tab.is_visible(css("dialog form")) == (title(tab) == "The double click")
}
