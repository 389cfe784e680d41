// What Undo, Back and the bare address bring up.
import test_tabs { BrowserTab, css, open_tab }
import ./reading { open_case, records, rename, title }

with test_tabs

fn with_ticket_7() -> BrowserTab {
  tab = open_tab("/")
  open_case(tab, "A new exchange")
  tab.click("Lose: Request A1, $49.00, no key")
  rename(tab, "Ticket 7")
  tab
}

test "Undo after Back takes back only an edit, and leaves both cases in the history" {
  tab = with_ticket_7()
  open_case(tab, "The silent bank")
  expect tab.is_disabled("Undo")
  tab.back()
  expect title(tab) == "Ticket 7" and tab.is_disabled("Undo") and tab.is_disabled("Redo")
  for keys in ["control+z", "control+shift+z"] {
    tab.press(keys)
    expect title(tab) == "Ticket 7"
  }

  rename(tab, "Ticket 8")
  tab.click("Undo")
  expect title(tab) == "Ticket 7"
  tab.reload()
  expect title(tab) == "Ticket 7" and records(tab, "shop")[0] == "A1 $49.00, no key timed out"
  tab.forward()
  expect title(tab) == "The silent bank"
}
