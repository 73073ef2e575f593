// Helpers for the tests of what's kept in the browser.
import json
import test_tabs { BrowserTab, css, open_tab, role }
import ../rules/manuscript { Details, Manuscript }
import ../rules/sketch { sew_as_sheets }

pub fn fragment(shelfmark: Str) -> Text {
  json.encode(Manuscript(sew_as_sheets(["o o o o"]).gatherings, details: Details { shelfmark }))
}

// The stored text, as the first version of the page wrote it.
pub fn shelved(books: [Text], open: Int) -> Text {
  "\{\"books\":[{books.join(",")}],\"open\":{open}}"
}

pub fn open_with(stored: Str) -> BrowserTab {
  tab = open_tab("/")
  tab.store(:unsent, "manuscripts", stored, is_heard: false)
  tab.reload()
  tab
}

pub fn shown(tab: BrowserTab) -> Text { tab.texts(css("h1")).join("") }

pub fn lost(tab: BrowserTab) -> Text { tab.texts(css(".term-lost")).join("") }

pub fn listed(tab: BrowserTab) -> List<Text> {
  tab.click("Manuscripts")
  shelfmarks = tab.texts(role(:menuitemradio))
  tab.press("escape")
  shelfmarks
}

pub fn choose(tab: BrowserTab, item: Str) {
  tab.click("Manuscripts")
  tab.click(item)
}

pub fn lose(tab: BrowserTab, folio: Str) {
  tab.click(folio)
  tab.click("Lost")
}
