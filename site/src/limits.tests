// The longest exchanges, the largest totals and the smallest screens.
import test_tabs { css, open_tab }
import ./fixtures/cases { lost_new_total }
import ./fixtures/page { records, step }
import ./fixtures/scripts { a1, b1, declining, deliver }
import ./rules/behavior { Behavior }
import ./rules/link
import ./rules/moves { Move }
import ./rules/scenario { Scenario, max_moves }

with test_tabs

test "every version fits a phone, with the largest total and a long title" {
  case = Scenario { title: "W".repeat(80), total: 999_999.99, script: [:pay, :pay] }
  tab = open_tab("/#{link.write(case)}")
  tab.resize(360, 740)
  for version in ["As it happened", "With a change", "Both outcomes"] {
    tab.click(version)
    expect not tab.overflows_horizontally(css("html"))
    expect not tab.overflows_horizontally(css("[role=tablist]"))
  }
}

fn long_script(size: Int) -> List<Move> {
  opening: List<Move> = [:pay, deliver(:request, a1)]
  opening + List.filled(size - 2, Move.gateway_timeout(a1))
}

test "an exchange stops growing at its limit, and says so" {
  script = long_script(max_moves - 1)
  tab = open_tab("/#{link.write(Scenario { title: "Long", script })}")
  tab.type("Step", "{max_moves - 1}")
  tab.click("Customer clicks Pay again")
  expect step(tab).starts_with("Step 150 of") and tab.count(css(".builder button")) == 0
  expect tab.has_text(css(".builder"), "The exchange is as long as it can be.")
}

test "random clicking never breaks the page" {
  set_time_limit(120s)
  tab = open_tab("/")
  tab.type("Step", each("1", "4", "7"))
  tab.run_random_steps(60)
}

test "a changed cart isn't added to a full exchange that has been pasted in meanwhile" {
  tab = open_tab("/")
  tab.click("Customer changes the cart…")
  tab.type("New total in dollars", "64")
  tab.visit("/#{link.write(Scenario { title: "Full", script: long_script(max_moves) })}")
  if tab.is_visible("Click Pay with this total") { tab.click("Click Pay with this total") }
  expect tab.has_text(css(".builder"), "The exchange is as long as it can be.")
  expect not tab.is_visible(css("dialog"))
}

test "correcting the shop in a full exchange doesn't undo its last decline" {
  slow = long_script(max_moves - 4) + [Move.shop_timeout(a1)] + declining(b1)[..3]
  case = Scenario { title: "Full", behavior: Behavior { on_timeout: :wait }, script: slow }
  tab = open_tab("/#{link.write(case)}")
  expect records(tab, "bank") == ["ch_2 $49.00 declined", "ch_1 $49.00 paid"]
  tab.click("Case details")
  tab.type("What it did after a timeout", "Send the charge again")
  tab.click("Save")
  expect records(tab, "bank").any(record => record.ends_with("declined"))
  expect tab.has_text(css("dialog [role=alert]"), "past step 150, so nothing was saved")

  tab.type("What it did after a timeout", "Wait for news")
  expect not tab.is_visible(css("dialog [role=alert]"))
  tab.click("Save")
  expect not tab.is_visible(css("dialog")) and tab.is_disabled("Undo")
}

test "the longest verdict and the largest refund fit a phone" {
  tab = open_tab("/#{link.write(Scenario { ..lost_new_total(), total: 999_999.99 })}")
  tab.resize(360, 740)
  for version in ["As it happened", "With a change", "Both outcomes"] {
    tab.click(version)
    expect not tab.overflows_horizontally(css("html"))
  }

  expect not tab.overflows_horizontally(css(".changes"))
}
