// Helpers for the page tests.
import test_tabs { BrowserTab, css, open_tab }
import ../helpers { color }

pub fn open_with(source: Str) -> BrowserTab {
  tab = open_tab("/")
  tab.type("Stylesheet", source)
  tab.click("Find its colors")
  tab
}

pub fn headline(tab: BrowserTab) -> Text { tab.texts(css("h1")).join("") }

fn download(tab: BrowserTab, button: Str) -> Text {
  tab.click(button)
  file = tab.downloads().last() else panic("nothing was downloaded")
  file.text()
}

// Downloads the new stylesheet.
pub fn css_text(tab: BrowserTab) -> Text { download(tab, "Download CSS") }

// Downloads the report, and leaves Contrast open.
pub fn report_text(tab: BrowserTab) -> Text {
  tab.click("Contrast")
  download(tab, "Download report")
}

// The new stylesheet's last line.
pub fn rewritten(tab: BrowserTab) -> Text { css_text(tab).lines().last() else "" }

// The new stylesheet's variables, without their comments.
pub fn palette(tab: BrowserTab) -> List<Text> {
  css_text(tab).lines().filter(it => it.starts_with("  --")).map(it => Text(it.cut(';').0.trim()))
}

pub fn rename(tab: BrowserTab, hex: Str, name: Str) {
  tab.type("Name for {hex}", name)
  tab.press("enter")
}

// Whether an element's own style has this color. A real browser gives that back as rgb().
pub fn is_styled(tab: BrowserTab, selector: Str, hex: Str) -> Bool {
  style = tab.attribute(css(selector), "style") else return false
  wanted = color(hex)
  style.contains(hex) or style.contains("rgb({wanted.red()}, {wanted.green()}, {wanted.blue()})")
}

pub fn edit_source(tab: BrowserTab, source: Str) {
  tab.click("Edit source")
  tab.type("Stylesheet", source)
  tab.click("Find its colors")
}
