// Case details, and its warning that saving would remove a step that was built.
import random
import test_tabs { BrowserTab, css, open_tab }
import ./fixtures/generated { resumed_case }
import ./fixtures/page { open_case, records, sentence, step, summaries, title, verdict }
import ./fixtures/replay_model { expect_a_fair_replay }
import ./rules/behavior { Behavior, Keys, OnExtra, OnTimeout }
import ./rules/examples { Example }
import ./rules/link
import ./rules/replay { replay }

with test_tabs

const on_timeout = "What it did after a timeout"
const on_news = "What it did with news that was out of order"
const on_extra = "When it hears of an extra payment"
const keys = "The key that the shop sent"

fn warns(tab: BrowserTab) -> Bool {
  tab.is_visible(
    "With this shop, some of the steps that were built can’t happen. Saving removes them."
  )
}

fn details_of(example: Str, added: [Str] = []) -> BrowserTab {
  tab = open_tab("/")
  open_case(tab, example)
  for choice in added { tab.click(choice) }
  tab.click("Case details")
  tab
}

test "the details set the title, the total and how the shop behaved" {
  tab = open_tab("/")
  tab.click("Case details")
  tab.type("Title", " Order 1042 ")
  tab.type("Order total in dollars", "19.99")
  tab.type("The key that the shop sent", "A new key for every request")
  tab.click("Save")
  expect title(tab) == "Order 1042" and summaries(tab)[2] == "$39.98 taken"
  expect records(tab, "gateway") == ["ch_1 $19.99, key_A1 paid", "ch_2 $19.99, key_A2 paid"]
}

test "details that are unfinished or canceled change nothing" {
  tab = open_tab("/")
  tab.click("Case details")
  tab.type("Title", "Half done")
  tab.type("Order total in dollars", "0")
  tab.click("Save")
  expect tab.is_visible(css("dialog"))
  tab.press("escape")
  expect title(tab) == "The lost reply" and tab.is_disabled("Undo")
  tab.click("Case details")
  expect tab.value("Title") == "The lost reply"
  tab.type("Title", "  ")
  tab.click("Save")
  expect title(tab) == "Untitled case"
}

test "one case's details aren't saved over another that Back has brought up" {
  tab = open_tab("/")
  open_case(tab, "The double click")
  tab.click("Case details")
  tab.back()
  if tab.is_visible("Save") { tab.click("Save") }
  expect title(tab) == "The lost reply"
  expect records(tab, "gateway") == ["ch_1 $49.00, no key paid", "ch_2 $49.00, no key paid"]
}

test "a form stays open just as long as the case that it was opened for" {
  tab = open_tab("/")
  for name in ["The double click", "The silent bank"] { open_case(tab, name) }
  tab.back()
  tab.click(each("Case details", "Customer changes the cart…"))
  match each(0..4) {
    0 => tab.back()
    1 => tab.forward()
    2 => tab.visit("/#{link.write(Example.slow_request.scenario())}")
    else => tab.visit("/#damaged")
  }

  expect tab.is_visible(css("dialog form")) == (title(tab) == "The double click")
}

test "the warning follows the form, Save still works, and Undo brings the steps back" {
  tab = details_of("The slow request")
  tab.type(on_timeout, "Wait for news")
  expect warns(tab)
  tab.type(on_timeout, "Ask the gateway first")
  expect not warns(tab)
  tab.type(on_timeout, "Wait for news")
  tab.click("Save")
  expect not tab.is_visible(css("dialog"))
  expect verdict(tab) == "Charged once" and step(tab) == "Step 8 of 8"
  tab.click("Undo")
  expect verdict(tab) == "Charged twice" and step(tab) == "Step 16 of 16"
}

test "Case details warns of a loss that can't happen" {
  tab = details_of("The lost refund")
  tab.type(on_extra, "Do nothing")
  expect warns(tab)
}

test "Case details warns of a merchant's step that can't happen" {
  tab = details_of("The lost reply", added: ["Merchant refunds ch_2"])
  tab.type("Title", "Order 1042")
  tab.type("Order total in dollars", "19.99")
  expect not warns(tab)
  tab.type(on_extra, "Refund it")
  expect warns(tab)
}

test "Case details doesn't warn of steps that only played by themselves on the way to an end" {
  tab = details_of(
    "The lost reply",
    added: if each(false, true) { ["Customer clicks Pay again"] } else { [] },
  )
  tab.type(keys, "One key for each click on Pay")
  expect not warns(tab)
}

test "for any case and shop, Case details warns just when a built step would be left out" {
  set_time_limit(120s)
  var dice = random.new(each(1..=6)), picks: [u8; 12] = [0; 12]
  for edit pick in picks { pick = u8(dice.below(256)) }
  case = resumed_case(shop_from(edit dice), picks)
  tab = open_tab("/#{link.write(case)}")
  tab.click("Case details")
  for _ in 0..8 {
    shop = shop_from(edit dice)
    tab.type(keys, shop.keys.label)
    tab.type(on_timeout, shop.on_timeout.label)
    tab.type(on_extra, shop.on_extra.label)
    expect warns(tab) == not expect_a_fair_replay(case, replay(case.played(), shop)).is_empty()
  }
}

fn shop_from(edit dice: random.Rng) -> Behavior {
  Behavior {
    keys: Keys.all[dice.below(Keys.all.size)],
    on_timeout: OnTimeout.all[dice.below(OnTimeout.all.size)],
    on_extra: OnExtra.all[dice.below(OnExtra.all.size)],
  }
}

test "a new total is warned of if another payment is then refunded, which removes a step" {
  tab = details_of("The changed cart")
  tab.type(on_extra, "Refund it")
  tab.click("Save")
  tab.click("Notify again about ch_2")
  tab.click("Lose: Notification, ch_2 paid")
  expect step(tab) == "Step 22 of 22"
  expect sentence(tab)
    == "The notification that ch_2 is paid is lost on its way to the shop. Nobody is told."

  tab.click("Case details")
  tab.type("Order total in dollars", "19.99")
  expect not warns(tab)
  tab.type("Order total in dollars", "64")
  expect warns(tab)
  tab.click("Save")
  expect tab.is_visible(
    "The bank took $128.00 for an order of $64.00, and gave back $64.00. The shop has it as paid. It knows that ch_2 was refunded."
  )
}

test "an ordinary delivery counts as built just when a chosen step follows it" {
  is_click_after_it = each(true, false)
  tab = open_tab("/")
  open_case(tab, "A new exchange")
  tab.click("Lose: Request A1, $49.00, no key")
  tab.type("Step", "5")
  expect sentence(tab).starts_with("A notification tells the shop that ch_1 is pending.")
  if not is_click_after_it { tab.click("Step back") }
  tab.click("Customer clicks Pay again")
  tab.click("Case details")
  tab.type(on_timeout, "Ask the gateway first")
  expect warns(tab) == is_click_after_it
  tab.click("Save")
  tab.click("Go to the end")
  expect verdict(tab) == "Charged twice" and step(tab) == "Step 18 of 18"
}

test "a change that's saved as how the shop behaved is no longer a change, until that's undone" {
  tab = open_tab("/")
  tab.click("With a change")
  tab.click("One key for the whole order")
  tab.click("Case details")
  tab.type(keys, "One key for the whole order")
  tab.click("Save")
  tab.click("Both outcomes")
  expect tab.texts(css(".account h3")) == ["Charged once"] and tab.is_visible(css(".no-change"))
  tab.click("Undo")
  tab.click("Both outcomes")
  expect tab.texts(css(".account h3")) == ["Charged twice", "Charged once"]
}

test "Case details opens with the shop's four choices, and saves each by itself" {
  tab = details_of("The lost refund")
  fields = [keys, on_timeout, on_news, on_extra]
  expect fields.map(field => tab.value(field)) == ["per_click", "wait", "keep_result", "refund"]
  tab.type(on_news, "Believe whatever came last")
  tab.click("Save")
  tab.click("Case details")
  expect fields.map(field => tab.value(field)) == ["per_click", "wait", "last_wins", "refund"]
}
