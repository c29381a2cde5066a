// What tests of several subjects read off the page.
import test_tabs { BrowserTab, css, role }

pub fn force(tab: BrowserTab) -> Text { tab.texts(css("#force")).join(" ") }

// The banner's sentence that changes each second.
pub fn countdown(tab: BrowserTab) -> Text { tab.texts(role(:timer)).join(" ") }
