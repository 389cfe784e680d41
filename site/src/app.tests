// The page as it opens, and the buttons that move through an exchange.
import test_tabs { css, open_tab, role, wait }
import ./fixtures/page { agreement, open_case, records, sentence, step, summaries, verdict }

with test_tabs

test "the page opens on an order that has become two charges" {
  tab = open_tab("/")
  expect step(tab) == "Step 14 of 14"
  expect summaries(tab) == ["$49.00, order paid", "2 charges", "$98.00 taken"]
  expect records(tab, "shop") == [
    "A1 $49.00, no key timed out",
    "A2 $49.00, no key answered",
    "ch_1 $49.00 paid",
    "ch_2 $49.00 paid",
  ]
  expect records(tab, "gateway") == ["ch_1 $49.00, no key paid", "ch_2 $49.00, no key paid"]
  expect records(tab, "bank") == ["ch_1 $49.00 paid", "ch_2 $49.00 paid"]
}

test "each column shows only what its party knows at that step" {
  tab = open_tab("/")
  tab.click("Go to the start")
  expect summaries(tab) == ["$49.00, order unpaid", "0 charges", "$0.00 taken"]
  expect tab.count(css(".nothing")) == 3 and tab.is_disabled("Step back")
  tab.type("Step", "3")
  expect sentence(tab) == "The bank takes $49.00 for ch_1."
  expect records(tab, "shop") == ["A1 $49.00, no key waiting"]
  expect records(tab, "gateway") == ["ch_1 $49.00, no key pending"]
  expect tab.texts(css(".fresh")) == ["ch_1 $49.00 paid"]
  for _ in 0..3 { tab.click("Step forward") }
  expect summaries(tab) == ["$49.00, outcome unknown", "1 charge", "$49.00 taken"]
}

test "Play starts over from the end, stops when a step is chosen, and ends by itself" {
  tab = open_tab("/")
  tab.click("Play")
  wait(5s)
  expect step(tab) == "Step 3 of 14"
  tab.click("Step back")
  wait(5s)
  expect step(tab) == "Step 2 of 14"
  tab.click("Play")
  wait(1m)
  expect step(tab) == "Step 14 of 14" and tab.is_visible("Play")
}

test "rewinding goes to the step where the records part, and says how they differ" {
  tab = open_tab("/")
  expect verdict(tab) == "Charged twice"
  expect tab.is_visible("The bank took $98.00 for an order of $49.00. The shop has it as paid.")
  expect agreement(tab) == "The shop has one order, but the gateway has 2 charges for it."
  tab.click("Rewind to the first disagreement")
  expect step(tab) == "Step 5 of 14" and tab.count(css("[aria-current=step] .flag")) == 1
  expect agreement(tab)
    == "First disagreement. The gateway has ch_1 as paid, but the shop has never heard of it."
  tab.click("Step back")
  expect agreement(tab) == "The records differ for now, while an answer is awaited."
  tab.click("Go to the start")
  expect agreement(tab) == "The records agree."
}

test "opening a case stops the playing, and is no edit to undo" {
  tab = open_tab("/")
  tab.click("Play")
  open_case(tab, "The silent bank")
  expect tab.is_visible("Play")
  tab.click("Rewind to the first disagreement")
  wait(10s)
  expect agreement(tab)
    == "First disagreement. The bank has ch_1 as paid, but the gateway has it as pending."
  expect tab.is_disabled("Undo")
}

test "the README's example runs as it's shown" {
  tab = open_tab("/")
  open_case(tab, "The lost reply")
  expect verdict(tab) == "Charged twice" and step(tab) == "Step 14 of 14"
  tab.click("Rewind to the first disagreement")
  expect step(tab) == "Step 5 of 14" and sentence(tab).starts_with("The reply to A1 is lost")
  expect agreement(tab)
    .ends_with("The gateway has ch_1 as paid, but the shop has never heard of it.")
  tab.click(role(:button, "Change the shop’s behavior"))
  tab.click("One key for each click on Pay")
  tab.click("Explain both outcomes")
  expect tab.texts(css(".account h3")) == ["Charged twice", "Charged once"]
  expect tab.texts(css(".conclusion")) == [
    "A1 and A2 came from one click on Pay, and neither had a key. So the gateway took them for two payments. The bank took $98.00 for an order of $49.00. The shop has it as paid.",
    "A2 had the same key as A1, so the gateway answered with ch_1 and opened no other charge. The bank took $49.00 for an order of $49.00. The shop has it as paid.",
  ]
}
