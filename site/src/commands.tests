import test_tabs { css, open_tab, role, wait }
import ./fixtures/page { step }

with test_tabs

test "the keys step, rewind and undo" {
  tab = open_tab("/")
  tab.press("right")
  tab.press("left")
  expect step(tab) == "Step 13 of 14"
  tab.press("d")
  expect step(tab) == "Step 5 of 14"
  tab.click("Deliver: Notification, ch_1 paid")
  tab.press("left")
  expect step(tab).starts_with("Step 5 of")
  tab.press("control+z")
  expect step(tab) == "Step 5 of 14"
}

test "the keys redo, play and pause" {
  tab = open_tab("/")
  tab.type("Step", "4")
  tab.click("Deliver: Reply to A1, ch_1 paid")
  tab.press("control+z")
  tab.press("control+shift+z")
  expect step(tab) == "Step 5 of 7"
  tab.press("p")
  wait(3s)
  tab.press("p")
  wait(10s)
  expect step(tab) == "Step 6 of 7"
}

test "an arrow key does just one thing on the slider, the tabs and the radio buttons" {
  tab = open_tab("/")
  tab.press_in("Step", "left")
  expect step(tab) == "Step 13 of 14"
  tab.type("Step", "5")
  tab.press_in(role(:tab, "As it happened"), "right")
  expect step(tab) == "Step 5 of 14" and tab.is_checked("No key")
  tab.press_in("No key", "right")
  expect step(tab) == "Step 5 of 14" and tab.is_checked("A new key for every request")
}

test "the help lists the keys, which do nothing while it's open" {
  tab = open_tab("/")
  tab.click("How to read it")
  expect tab.has_text(css("dialog"), "Go to the first disagreement")
  tab.press("d")
  tab.click("Close")
  expect step(tab) == "Step 14 of 14"
}

test "the keys that move through the steps do nothing in Both outcomes" {
  tab = open_tab("/")
  tab.type("Step", "9")
  tab.click("Both outcomes")
  for key in ["left", "d", "p"] { tab.press_in("Copy as text", key) }
  wait(3s)
  tab.click("As it happened")
  expect step(tab) == "Step 9 of 14" and tab.is_visible("Play")
}
