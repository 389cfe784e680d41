// What a link, a reload, Undo, Back and the bare address bring up.
import codec
import random
import test_tabs { BrowserTab, css, open_tab, role }
import ./fixtures/page {
  last_step, open_case, records, refund_by_hand_sentence, rename, sentence, step, title, verdict,
}
import ./fixtures/tab_model { Deed, walk }

with test_tabs

test "a case outlasts a reload and a closed tab, and so does an Undo" {
  tab = open_tab("/")
  open_case(tab, "The double click")
  rename(tab, "Order 1042")
  tab.click("Undo")
  tab.reload()
  expect title(tab) == "The double click"
  tab.close()
  expect title(open_tab("/")) == "The double click"
}

test "two tabs each keep their own case" {
  (first, second) = (open_tab("/"), open_tab("/"))
  open_case(first, "The double click")
  open_case(second, "The silent bank")
  expect title(first) == "The double click"
  first.reload()
  expect title(first) == "The double click" and title(second) == "The silent bank"
}

test "a copied link opens the case and its change in another browser" {
  tab = open_tab("/")
  open_case(tab, "The slow request")
  tab.click("With a change")
  tab.click("One key for the whole order")
  tab.click("Copy link")
  address = tab.copied() else ""
  expect address.starts_with("http")
  merchant = open_tab("/#{address.cut('#').1 else ""}", browser: "merchant")
  expect title(merchant) == "The slow request" and verdict(merchant) == "Charged twice"
  merchant.click("Both outcomes")
  expect merchant.texts(css(".account h3")) == ["Charged twice", "Charged once"]
}

test "a link that's pasted into an open tab is taken back by Back, and not by Undo" {
  tab = open_tab("/")
  tab.visit("/#{link.write(Example.double_click.scenario())}")
  expect title(tab) == "The double click" and tab.is_disabled("Undo")
  tab.back()
  expect title(tab) == "The lost reply"
}

test "a damaged link says so, and damaged storage is passed over" {
  tab = open_tab("/#eyJ0aXRsZ")
  expect tab.is_visible("That link is damaged, so its case wasn’t opened.")
  tab.store(:local, "case", "nonsense")
  expect title(open_tab("/")) == "The lost reply"
}

test "a tab that was opened at the bare address keeps its case when another tab is edited" {
  yesterday = open_tab("/")
  rename(yesterday, "Order 1042")
  yesterday.close()
  first = open_tab("/")
  rename(open_tab("/"), "Order 1043")
  first.reload()
  expect title(first) == "Order 1042"
}

test "a tab that a damaged link was pasted into keeps its case when another tab is edited" {
  first = open_tab("/")
  open_case(first, "The double click")
  first.visit("/#eyJ0aXRsZ")
  rename(open_tab("/"), "Order 1043")
  first.reload()
  expect title(first) == "The double click"
}

test "a case that's replaced by an example can be got back, even after a reload" {
  tab = open_tab("/")
  rename(tab, "Order 1042")
  open_case(tab, "The double click")
  tab.reload()
  tab.back()
  expect title(tab) == "Order 1042"
}

test "examples that are opened one after another from the keyboard are each a step back" {
  tab = open_tab("/")
  for name in ["The double click", "The silent bank"] {
    tab.press_in("Open a case", "enter")
    tab.press_in(role(:menuitem, name), "enter")
  }

  for name in ["The double click", "The lost reply"] {
    tab.back()
    expect title(tab) == name
  }
}

test "a link, the saved case and undo keep the merchant's step" {
  tab = open_tab("/")
  tab.click("Merchant refunds ch_2")
  tab.click("Copy link")
  linked = open_tab("/#{(tab.copied() else "").cut('#').1 else ""}", browser: "merchant")
  for other in [linked, open_tab("/")] {
    expect verdict(other) == "Charged twice, refunded" and last_step(other) == 20
    other.type("Step", "15")
    expect sentence(other) == refund_by_hand_sentence
  }

  tab.click("Undo")
  expect verdict(tab) == "Charged twice" and last_step(tab) == 14
  tab.click("Redo")
  expect step(tab) == "Step 15 of 20" and sentence(tab) == refund_by_hand_sentence
}

test "a link or a saved case from before there were refunds has a shop that does nothing" {
  saved = `{"title":"Old","total":49.00,"behavior":{"keys":"per_click","on_timeout":"retry","on_news":"last_wins"},"script":["pay","pay"]}`
  is_link = each(true, false)
  if not is_link { open_tab("/").store(:local, "case", saved) }
  tab = open_tab(if is_link { "/#{codec.base64_url(saved)}" } else { "/" })
  expect title(tab) == "Old" and step(tab) == "Step 14 of 14" and verdict(tab) == "Charged twice"
  tab.click("With a change")
  expect tab.is_checked("Do nothing")
}

fn with_ticket_7() -> BrowserTab {
  tab = open_tab("/")
  open_case(tab, "A new exchange")
  tab.click("Lose: Request A1, $49.00, no key")
  rename(tab, "Ticket 7")
  tab
}

test "Undo after Back takes back only an edit, and leaves both cases in the history" {
  tab = with_ticket_7()
  open_case(tab, "The silent bank")
  expect tab.is_disabled("Undo")
  tab.back()
  expect title(tab) == "Ticket 7" and tab.is_disabled("Undo") and tab.is_disabled("Redo")
  for keys in ["control+z", "control+shift+z"] {
    tab.press(keys)
    expect title(tab) == "Ticket 7"
  }

  rename(tab, "Ticket 8")
  tab.click("Undo")
  expect title(tab) == "Ticket 7"
  tab.reload()
  expect title(tab) == "Ticket 7" and records(tab, "shop")[0] == "A1 $49.00, no key timed out"
  tab.forward()
  expect title(tab) == "The silent bank"
}

test "the bare address opens the case that was last edited, and not one that was only looked at" {
  with_ticket_7().close()
  tab = open_tab("/")
  open_case(tab, "The silent bank")
  tab.click("Step back")
  tab.visit("/#{link.write(Example.double_click.scenario())}")
  tab.reload()
  expect title(tab) == "The double click" and title(open_tab("/")) == "Ticket 7"

  tab.click("With a change")
  tab.click("One key for the whole order")
  later = open_tab("/")
  later.click("With a change")
  expect title(later) == "The double click" and later.is_checked("One key for the whole order")
}

test "after any two deeds, a tab's address holds its case, and Back reaches each that it has left" {
  set_time_limit(120s)
  deeds = [Deed.rename, :open_example, :paste_link, :paste_damaged_link, :edit_elsewhere, :reload]
  walk([(each(deeds), 1), (each(deeds), 2)])
}

test "whatever is done in a tab, just its edits are undone, redone and remembered" {
  set_time_limit(120s)
  var dice = random.new(each(1..=4)), deeds = List<(Deed, Int)>()

  // Undo and Redo are drawn more often, or they'd seldom have anything to act on.
  pool = Deed.all[..] + [Deed.undo, :undo, :redo]
  for _ in 0..48 { deeds.push((pool[dice.below(pool.size)], dice.below(1000))) }
  walk(deeds + [(Deed.reload, 0)])
}
