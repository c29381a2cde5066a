// What several files of tests read off the page.
import test_tabs { BrowserTab, css, role }

pub fn force(tab: BrowserTab) -> Text { tab.texts(css("#force")).join(" ") }

// The banner's sentence that changes each second.
pub fn countdown(tab: BrowserTab) -> Text { tab.texts(role(:timer)).join(" ") }

// The banner's caution, which has to be both in sight and told to a screen reader.
pub fn caution(tab: BrowserTab) -> Text? {
  id = tab.attribute("Open the gates", "aria-describedby")
  expect tab.has_text(css(".siege"), "would lose") == (id is not none)
  tab.texts(css(".siege #{try id}")).join(" ")
}

pub fn would_lose(domains: Str) -> Text {
  "Opening the gates now would lose {domains}, which waiting would keep."
}

pub fn is_steward_short(tab: BrowserTab) -> Bool {
  tab.is_visible("The steward can't pay for a feast in time.")
}
