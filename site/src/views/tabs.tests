import json
import test_tabs { BrowserTab, css, open_tab, wait }
import ../rules/example
import ./browsing { choose, fragment, listed, lose, lost, open_with, shelved, shown }

with test_tabs

fn two_tabs() -> (BrowserTab, BrowserTab) {
  first = open_with(shelved([json.encode(example.manuscript()), fragment("AM 1")], 1))
  (first, open_tab("/"))
}

fn delete(tab: BrowserTab) {
  choose(tab, "Delete this manuscript…")
  tab.click("Delete it")
}

test "work on another manuscript leaves a tab's own, its dialog and its Undo alone" {
  (first, second) = two_tabs()
  lose(first, "f. 4")
  first.click("f. 2")
  first.click("Text begins")
  first.type("Title", "Njáls saga")
  choose(second, "Example 1 4to")
  lose(second, "f. 3")
  expect shown(first) == "AM 1" and first.value("Title") == "Njáls saga"

  first.click("Save mark")
  expect first.texts(css(".marks .what")) == ["Njáls saga begins"]
  first.click("Undo")
  expect first.count(css(".marks .what")) == 0 and lost(first) == "1 lost"
  first.click("Undo")
  expect lost(first) == "0 lost" and lost(second) == "8 lost" and second.is_enabled("Undo")

  for tab in [first, second] { tab.reload() }
  expect shown(first) == "AM 1" and lost(first) == "0 lost"
  expect shown(second) == "Example 1 4to" and lost(second) == "8 lost"
  expect shown(open_tab("/")) == "Example 1 4to"
}

test "a tab keeps its manuscript when another is deleted, and is told when its own is" {
  (first, second) = two_tabs()
  choose(second, "Example 1 4to")
  delete(second)
  lose(first, "f. 2")
  expect shown(first) == "AM 1" and listed(first) == ["AM 1"] and first.count(css(".toast")) == 0
  expect shown(second) == "AM 1" and lost(second) == "1 lost"

  first.click("Edit details")
  delete(second)
  wait(10m)
  expect first.has_text(css(".toast"), "AM 1 was deleted in another tab")
  expect shown(first) == "Untitled manuscript" and first.count(css("dialog")) == 0
  expect first.is_disabled("Undo") and second.count(css(".toast")) == 0
}
