import codec
import test_tabs { css, open_tab, role }
import ./fixtures/page {
  last_step, open_case, refund_by_hand_sentence, rename, sentence, step, title, verdict,
}

with test_tabs

test "a case outlasts a reload and a closed tab, and so does an Undo" {
  tab = open_tab("/")
  open_case(tab, "The double click")
  rename(tab, "Order 1042")
  tab.click("Undo")
  tab.reload()
  expect title(tab) == "The double click"
  tab.close()
  expect title(open_tab("/")) == "The double click"
}

test "two tabs each keep their own case" {
  (first, second) = (open_tab("/"), open_tab("/"))
  open_case(first, "The double click")
  open_case(second, "The silent bank")
  expect title(first) == "The double click"
  first.reload()
  expect title(first) == "The double click" and title(second) == "The silent bank"
}

test "a copied link opens the case and its change in another browser" {
  tab = open_tab("/")
  open_case(tab, "The slow request")
  tab.click("With a change")
  tab.click("One key for the whole order")
  tab.click("Copy link")
  address = tab.copied() else ""
  expect address.starts_with("http")
  merchant = open_tab("/#{address.cut('#').1 else ""}", browser: "merchant")
  expect title(merchant) == "The slow request" and verdict(merchant) == "Charged twice"
  merchant.click("Both outcomes")
  expect merchant.texts(css(".account h3")) == ["Charged twice", "Charged once"]
}

test "a link that's pasted into an open tab is taken back by Back, and not by Undo" {
  tab = open_tab("/")
  tab.visit("/#{link.write(Example.double_click.scenario())}")
  expect title(tab) == "The double click" and tab.is_disabled("Undo")
  tab.back()
  expect title(tab) == "The lost reply"
}

test "a damaged link says so, and damaged storage is passed over" {
  tab = open_tab("/#eyJ0aXRsZ")
  expect tab.is_visible("That link is damaged, so its case wasn’t opened.")
  tab.store(:local, "case", "nonsense")
  expect title(open_tab("/")) == "The lost reply"
}

test "a tab that was opened at the bare address keeps its case when another tab is edited" {
  yesterday = open_tab("/")
  rename(yesterday, "Order 1042")
  yesterday.close()
  first = open_tab("/")
  rename(open_tab("/"), "Order 1043")
  first.reload()
  expect title(first) == "Order 1042"
}

test "a tab that a damaged link was pasted into keeps its case when another tab is edited" {
  first = open_tab("/")
  open_case(first, "The double click")
  first.visit("/#eyJ0aXRsZ")
  rename(open_tab("/"), "Order 1043")
  first.reload()
  expect title(first) == "The double click"
}

test "a case that's replaced by an example can be got back, even after a reload" {
  tab = open_tab("/")
  rename(tab, "Order 1042")
  open_case(tab, "The double click")
  tab.reload()
  tab.back()
  expect title(tab) == "Order 1042"
}

type Deed = rename | open_example | paste_link | paste_damaged_link | edit_elsewhere | reload

test "a tab's address always holds its case, and Back reaches each one that it has left" {
  deeds = [Deed.all[each(0..Deed.all.size)], Deed.all[each(0..Deed.all.size)]]
  (tab, other) = (open_tab("/"), open_tab("/"))
  var shown = "The lost reply", left = List<Text>()
  for index, deed in deeds {
    example = Example.all[index + 1]
    match deed {
      :rename => rename(tab, "Order {index}")
      :open_example => open_case(tab, example.title)
      :paste_link => tab.visit("/#{link.write(example.scenario())}")
      :paste_damaged_link => tab.visit("/#eyJ0aXRsZ")
      :edit_elsewhere => rename(other, "Another order {index}")
      :reload => tab.reload()
    }

    if deed == :rename { shown = "Order {index}" }
    if deed is :open_example | :paste_link { left.push(replace(edit shown, example.title)) }
    expect title(tab) == shown
    expect link.parse(tab.address().cut('#').1 else "")?.title == shown
  }

  for earlier in reverse left {
    while title(tab) != earlier { tab.back() }
  }
}

test "examples that are opened one after another from the keyboard are each a step back" {
  tab = open_tab("/")
  for name in ["The double click", "The silent bank"] {
    tab.press_in("Open a case", "enter")
    tab.press_in(role(:menuitem, name), "enter")
  }

  for name in ["The double click", "The lost reply"] {
    tab.back()
    expect title(tab) == name
  }
}

test "a link, the saved case and undo keep the merchant's step" {
  tab = open_tab("/")
  tab.click("Merchant refunds ch_2")
  tab.click("Copy link")
  linked = open_tab("/#{(tab.copied() else "").cut('#').1 else ""}", browser: "merchant")
  for other in [linked, open_tab("/")] {
    expect verdict(other) == "Charged twice, refunded" and last_step(other) == 20
    other.type("Step", "15")
    expect sentence(other) == refund_by_hand_sentence
  }

  tab.click("Undo")
  expect verdict(tab) == "Charged twice" and last_step(tab) == 14
  tab.click("Redo")
  expect step(tab) == "Step 15 of 20" and sentence(tab) == refund_by_hand_sentence
}

test "a link or a saved case from before there were refunds has a shop that does nothing" {
  saved = `{"title":"Old","total":49.00,"behavior":{"keys":"per_click","on_timeout":"retry","on_news":"last_wins"},"script":["pay","pay"]}`
  is_link = each(true, false)
  if not is_link { open_tab("/").store(:local, "case", saved) }
  tab = open_tab(if is_link { "/#{codec.base64_url(saved)}" } else { "/" })
  expect title(tab) == "Old" and step(tab) == "Step 14 of 14" and verdict(tab) == "Charged twice"
  tab.click("With a change")
  expect tab.is_checked("Do nothing")
}
