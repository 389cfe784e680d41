// Case details warns before it removes a step that was built.
import test_tabs { BrowserTab, css, open_tab }
import ./reading { open_case, step, verdict }

with test_tabs

const on_timeout = "What it did after a timeout"
const on_extra = "When it hears of an extra payment"
const keys = "The key that the shop sent"

fn warns(tab: BrowserTab) -> Bool {
  tab.is_visible(
    "With this shop, some of the steps that were built can’t happen. Saving removes them."
  )
}

fn details_of(example: Str, added: [Str] = []) -> BrowserTab {
  tab = open_tab("/")
  open_case(tab, example)
  for choice in added { tab.click(choice) }
  tab.click("Case details")
  tab
}

test "the warning follows the form, Save still works, and Undo brings the steps back" {
  tab = details_of("The slow request")
  tab.type(on_timeout, "Wait for news")
  expect warns(tab)
  tab.type(on_timeout, "Ask the gateway first")
  expect not warns(tab)
  tab.type(on_timeout, "Wait for news")
  tab.click("Save")
  expect not tab.is_visible(css("dialog"))
  expect verdict(tab) == "Charged once" and step(tab) == "Step 8 of 8"
  tab.click("Undo")
  expect verdict(tab) == "Charged twice" and step(tab) == "Step 16 of 16"
}

test "it warns of a loss that can't happen" {
  tab = details_of("The lost refund")
  tab.type(on_extra, "Do nothing")
  expect warns(tab)
}

test "it warns of a merchant's step that can't happen" {
  tab = details_of("The lost reply", added: ["Merchant refunds ch_2"])
  tab.type("Title", "Order 1042")
  tab.type("Order total in dollars", "19.99")
  expect not warns(tab)
  tab.type(on_extra, "Refund it")
  expect warns(tab)
}

test "it doesn't warn of steps that only played by themselves on the way to an end" {
  tab = details_of(
    "The lost reply",
    added: if each(false, true) { ["Customer clicks Pay again"] } else { [] },
  )
  tab.type(keys, "One key for each click on Pay")
  expect not warns(tab)
}
