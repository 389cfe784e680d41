// What Undo, Back and the bare address bring up.
import json
import random
import test_tabs { BrowserTab, css, open_tab }
import ./fixtures/page { open_case, records, rename, title }
import ./rules/behavior { Keys }
import ./rules/examples { Example }
import ./rules/link
import ./rules/scenario { Scenario }

with test_tabs

fn with_ticket_7() -> BrowserTab {
  tab = open_tab("/")
  open_case(tab, "A new exchange")
  tab.click("Lose: Request A1, $49.00, no key")
  rename(tab, "Ticket 7")
  tab
}

test "Undo after Back takes back only an edit, and leaves both cases in the history" {
  tab = with_ticket_7()
  open_case(tab, "The silent bank")
  expect tab.is_disabled("Undo")
  tab.back()
  expect title(tab) == "Ticket 7" and tab.is_disabled("Undo") and tab.is_disabled("Redo")
  for keys in ["control+z", "control+shift+z"] {
    tab.press(keys)
    expect title(tab) == "Ticket 7"
  }

  rename(tab, "Ticket 8")
  tab.click("Undo")
  expect title(tab) == "Ticket 7"
  tab.reload()
  expect title(tab) == "Ticket 7" and records(tab, "shop")[0] == "A1 $49.00, no key timed out"
  tab.forward()
  expect title(tab) == "The silent bank"
}

test "the bare address opens the case that was last edited, and not one that was only looked at" {
  with_ticket_7().close()
  tab = open_tab("/")
  open_case(tab, "The silent bank")
  tab.click("Step back")
  tab.visit("/#{link.write(Example.double_click.scenario())}")
  tab.reload()
  expect title(tab) == "The double click" and title(open_tab("/")) == "Ticket 7"

  tab.click("With a change")
  tab.click("One key for the whole order")
  later = open_tab("/")
  later.click("With a change")
  expect title(later) == "The double click" and later.is_checked("One key for the whole order")
}

type Deed =
  | build
  | rename
  | change_shop
  | undo
  | redo
  | open_example
  | paste_link
  | back
  | forward
  | reload

// A tab's history, in which the case at `at` is open, and that case's other versions.
// `last_edited` is what the bare address should open.
data Model {
  entries: List<Scenario>,
  at: Int = 0,
  undone: List<Scenario> = [],
  earlier: List<Scenario> = [],
  last_edited: Scenario? = none,
}

fn Model.edited(edit self, case: Scenario) {
  if case == @entries[@at] { return }
  @earlier.push(@put(case))
  @undone = []
}

// Returns the version that gives way.
fn Model.put(edit self, case: Scenario) -> Scenario {
  @last_edited = case
  replace(edit @entries[@at], case)
}

fn Model.opened(edit self, case: Scenario) {
  if case == @entries[@at] { return }
  @entries = @entries[..@at + 1] + [case]
  @go_to(@at + 1)
}

fn Model.go_to(edit self, at: Int) {
  if @entries[at] != @entries[@at] { (@earlier, @undone) = ([], []) }
  @at = at
}

fn case_in(tab: BrowserTab) -> Scenario {
  link.parse(tab.address().cut('#').1 else "") else panic("the address holds a case")
}

fn Model.carry_out(edit self, tab: BrowserTab, deed: Deed, pick: Int) {
  example = Example.all[pick % Example.all.size]
  match deed {
    :build => {
      tab.click("As it happened")
      if tab.is_visible("Customer clicks Pay again") { tab.click("Customer clicks Pay again") }
    }
    :rename => rename(tab, "Order {pick}")
    :change_shop => {
      tab.click("With a change")
      tab.click(Keys.all[pick % Keys.all.size].label)
    }
    :undo => {
      tab.press("control+z")
      if @earlier.pop() is some(case) { @undone.push(@put(case)) }
    }
    :redo => {
      tab.press("control+shift+z")
      if @undone.pop() is some(case) { @earlier.push(@put(case)) }
    }
    :open_example => open_case(tab, example.title)
    // Browsers differ on whether the address that's already open makes a new entry.
    :paste_link => if example.scenario() != @entries[@at] {
      tab.visit("/#{link.write(example.scenario())}")
    }
    :back => if @at > 0 {
      tab.back()
      @go_to(@at - 1)
    }
    :forward => if @at + 1 < @entries.size {
      tab.forward()
      @go_to(@at + 1)
    }
    :reload => {
      tab.reload()
      (@earlier, @undone) = ([], [])
    }
  }

  if deed is :build | :rename | :change_shop { @edited(case_in(tab)) }
  if deed is :open_example | :paste_link { @opened(example.scenario()) }
}

test "whatever is done in a tab, just its edits are undone, redone and remembered" {
  set_time_limit(120s)
  var dice = random.new(each(1..=4))
  tab = open_tab("/")
  var model = Model { entries: [case_in(tab)] }
  for _ in 0..40 {
    // Undo and Redo are drawn more often, or they'd seldom have anything to act on.
    deeds = Deed.all[..] + [Deed.undo, :undo, :redo]
    model.carry_out(tab, deeds[dice.below(deeds.size)], dice.below(1000))
    shown = model.entries[model.at]
    expect case_in(tab) == shown and title(tab) == shown.title
    expect tab.is_disabled("Undo") == model.earlier.is_empty()
    expect tab.is_disabled("Redo") == model.undone.is_empty()
    expect json.try_decode<Scenario>(tab.stored(:local, "case") else "") == model.last_edited
  }

  tab.reload()
  for _ in 0..model.at { tab.back() }
  for index, case in model.entries {
    if index > 0 { tab.forward() }
    expect case_in(tab) == case and title(tab) == case.title
  }

  expect case_in(open_tab("/")) == model.last_edited
}
