// Where a case lives outside the page. Each tab has its own in its address, so that two tickets can
// be open at once, and the browser remembers the latest edit for a visit to the bare address.
import router
import storage
import ./rules/examples { Example }
import ./rules/link
import ./rules/scenario { Scenario }

live latest = storage.slot("case", Example.lost_reply.scenario())

pub fn first_case() -> Scenario { link.parse(router.fragment()) else @latest.value }

pub fn keep(case: Scenario) {
  @latest.set(case)
  put_in_address(case)
}

pub fn put_in_address(case: Scenario) { router.replace("#{link.write(case)}") }

// Leaves the case that's open in the tab's history, where Back finds it even after a reload.
pub fn go_on_to(case: Scenario) { router.step("#{link.write(case)}") }
