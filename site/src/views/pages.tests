// Helpers for the page tests.
import test_tabs { BrowserTab, css, open_tab }

pub fn open_with(source: Str) -> BrowserTab {
  tab = open_tab("/")
  tab.type("Stylesheet", source)
  tab.click("Find its colors")
  tab
}

pub fn headline(tab: BrowserTab) -> Text { tab.texts(css("h1")).join("") }

// The new stylesheet's last line.
pub fn rewritten(tab: BrowserTab) -> Text {
  tab.click("Download CSS")
  file = tab.downloads().last() else panic("nothing was downloaded")
  file.text().lines().last() else ""
}
