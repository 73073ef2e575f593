// Helpers that the tests of the page share.
import json
import test_tabs { BrowserTab, css, open_tab, role }
import ../rules/manuscript { Details, Manuscript }
import ../rules/sketch { sew_as_sheets }

pub fn fragment(shelfmark: Str) -> Text {
  json.encode(Manuscript(sew_as_sheets(["o o o o"]).gatherings, details: Details { shelfmark }))
}

// The stored text, as the first version of the page wrote it.
pub fn shelved(books: [Text], open: Int) -> Text {
  "\{\"books\":[{books.join(",")}],\"open\":{open}}"
}

pub fn open_with(stored: Str) -> BrowserTab {
  tab = open_tab("/")
  tab.store(:unsent, "manuscripts", stored, is_heard: false)
  tab.reload()
  tab
}

// Opens the page with just this manuscript kept in the browser.
pub fn open_book(book: Manuscript) -> BrowserTab { open_with(shelved([json.encode(book)], 0)) }

// Gives this text to "Open a file".
pub fn open_file(tab: BrowserTab, contents: Str) {
  tab.add_file("book.json", "application/json", contents.bytes)
  tab.type(css("input[type=file]"), "book.json")
}

pub fn saved_file(tab: BrowserTab) -> Text {
  tab.click("Save a file")
  (tab.downloads().last() else panic("nothing was downloaded")).text()
}

// The paragraphs of a part of the description. If that isn't showing, this visits it, and comes
// back to the drawing.
pub fn part(tab: BrowserTab, title: Str) -> List<Text> {
  is_hidden = tab.count(css(".entry")) == 0
  if is_hidden { tab.click("Description") }
  paragraphs = tab.texts(css(".entry [aria-label='{title}'] p"))
  if is_hidden { tab.click("Gatherings") }
  paragraphs
}

pub fn shown(tab: BrowserTab) -> Text { tab.texts(css("h1")).join("") }

pub fn lost(tab: BrowserTab) -> Text { tab.texts(css(".term-lost")).join("") }

pub fn listed(tab: BrowserTab) -> List<Text> {
  tab.click("Manuscripts")
  shelfmarks = tab.texts(role(:menuitemradio))
  tab.press("escape")
  shelfmarks
}

pub fn choose(tab: BrowserTab, item: Str) {
  tab.click("Manuscripts")
  tab.click(item)
}

pub fn lose(tab: BrowserTab, folio: Str) {
  tab.click(folio)
  tab.click("Lost")
}
