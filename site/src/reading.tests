// Reads the page back, for the page tests.
import test_tabs { BrowserTab, css, role }

pub fn records(tab: BrowserTab, party: Str) -> List<Text> {
  tab.texts(css(".party.{party} .record"))
}

pub fn summaries(tab: BrowserTab) -> List<Text> { tab.texts(css(".party .summary")) }

pub fn step(tab: BrowserTab) -> Text { tab.texts(css(".this-step h2")).join("|") }

pub fn sentence(tab: BrowserTab) -> Text { tab.texts(css(".sentence")).join("|") }

pub fn verdict(tab: BrowserTab) -> Text { tab.texts(css(".verdict h2")).join("|") }

pub fn agreement(tab: BrowserTab) -> Text { tab.texts(css(".agreement")).join("|") }

pub fn title(tab: BrowserTab) -> Text { tab.texts(css(".sheets h2")).join("|") }

pub fn open_case(tab: BrowserTab, name: Str) {
  tab.click("Open a case")
  tab.click(role(:menuitem, name))
}

pub fn rename(tab: BrowserTab, name: Str) {
  tab.click("Case details")
  tab.type("Title", name)
  tab.click("Save")
}
