import test_tabs { BrowserTab, css }
import ./browsing { fragment, listed, lose, lost, open_with, shelved, shown }

with test_tabs

const cut_short = `{"books": [{"details": {"shelfmark": "AM 1"`

fn crossed(shelfmark: Str) -> Text {
  fragment(shelfmark).replace(
    `[{"first":0,"last":3},{"first":1,"last":2}]`,
    `[{"first":0,"last":2},{"first":1,"last":3}]`,
  )
}

fn one_damaged(open: Int) -> Text {
  shelved([fragment("AM 1"), crossed("AM 2"), fragment("AM 3")], open)
}

fn is_warned(tab: BrowserTab) -> Bool { tab.has_text(css("main .alert"), "couldn't be read") }

fn rescued(tab: BrowserTab) -> Text {
  tab.click("Save the unreadable work")
  (tab.downloads().last() else panic("nothing was downloaded")).text()
}

fn discard(tab: BrowserTab) {
  tab.click("Discard it")
  tab.click(css("dialog button.primary"))
}

test "one damaged manuscript is kept until it's discarded, and the others stay" {
  tab = open_with(one_damaged(0))
  expect shown(tab) == "AM 1" and listed(tab) == ["AM 1", "AM 3"] and is_warned(tab)
  lose(tab, "f. 2")
  tab.reload()
  expect lost(tab) == "1 lost" and listed(tab) == ["AM 1", "AM 3"] and is_warned(tab)
  expect rescued(tab) == crossed("AM 2")

  tab.click("Discard it")
  tab.click("Cancel")
  expect is_warned(tab)
  discard(tab)
  expect not is_warned(tab)
  tab.reload()
  expect lost(tab) == "1 lost" and listed(tab) == ["AM 1", "AM 3"] and not is_warned(tab)
}

test "the manuscript that was open still opens, or another if it's the damaged one" {
  open = each(0..3)
  expect shown(open_with(one_damaged(open))) == ["AM 1", "AM 1", "AM 3"][open]
}

test "text that's cut short is kept whole, and later damage is kept beside it" {
  tab = open_with(cut_short)
  expect shown(tab) == "Example 1 4to" and is_warned(tab)
  lose(tab, "f. 3")
  tab.reload()
  expect lost(tab) == "8 lost" and rescued(tab) == cut_short

  tab.store(:unsent, "manuscripts", "AM 9?")
  tab.reload()
  lose(tab, "f. 3")
  tab.reload()
  expect rescued(tab) == "{cut_short}\n\nAM 9?"
}

test "work that an earlier version set aside is offered too" {
  tab = open_with(shelved([fragment("AM 1")], 0))
  expect not is_warned(tab)
  tab.store(:unsent, "manuscripts.unread", one_damaged(0))
  tab.reload()
  expect rescued(tab) == one_damaged(0)
  discard(tab)
  tab.reload()
  expect listed(tab) == ["AM 1"] and not is_warned(tab)
}
