import test_tabs { BrowserTab, css, open_tab }
import ./browsing { choose, fragment, listed, lose, lost, open_with, saved_file, shelved, shown }

with test_tabs

const cut_short = `{"books": [{"details": {"shelfmark": "AM 1"`

fn crossed(shelfmark: Str) -> Text {
  fragment(shelfmark).replace(
    `[{"first":0,"last":3},{"first":1,"last":2}]`,
    `[{"first":0,"last":2},{"first":1,"last":3}]`,
  )
}

fn one_damaged(open: Int) -> Text {
  shelved([fragment("AM 1"), crossed("AM 2"), fragment("AM 3")], open)
}

fn is_warned(tab: BrowserTab) -> Bool {
  tab.count(css("main .alert"), showing: "couldn't be read") == 1
}

fn rescued(tab: BrowserTab) -> Text {
  tab.click("Save the unreadable work")
  (tab.downloads().last() else panic("nothing was downloaded")).text()
}

fn discard(tab: BrowserTab) {
  tab.click("Discard it")
  tab.click(css("dialog button.primary"))
}

test "one damaged manuscript is kept until it's discarded, and the others stay" {
  tab = open_with(one_damaged(0))
  expect shown(tab) == "AM 1" and listed(tab) == ["AM 1", "AM 3"] and is_warned(tab)
  lose(tab, "f. 2")
  tab.reload()
  expect lost(tab) == "1 lost" and listed(tab) == ["AM 1", "AM 3"] and is_warned(tab)
  expect rescued(tab) == crossed("AM 2")

  tab.click("Discard it")
  tab.click("Cancel")
  expect is_warned(tab)
  discard(tab)
  expect not is_warned(tab)
  tab.reload()
  expect lost(tab) == "1 lost" and listed(tab) == ["AM 1", "AM 3"] and not is_warned(tab)
}

test "the manuscript that was open still opens, or another if it's the damaged one" {
  open = each(0..3)
  expect shown(open_with(one_damaged(open))) == ["AM 1", "AM 1", "AM 3"][open]
}

test "text that's cut short is kept whole, and later damage is kept beside it" {
  tab = open_with(cut_short)
  expect shown(tab) == "Example 1 4to" and is_warned(tab)
  lose(tab, "f. 3")
  tab.reload()
  expect lost(tab) == "8 lost" and rescued(tab) == cut_short

  tab.store(:unsent, "manuscripts", "AM 9?")
  tab.reload()
  lose(tab, "f. 3")
  tab.reload()
  expect rescued(tab) == "{cut_short}\n\nAM 9?"
}

test "work that an earlier version set aside is offered too" {
  tab = open_with(shelved([fragment("AM 1")], 0))
  expect not is_warned(tab)
  tab.store(:unsent, "manuscripts.unread", one_damaged(0))
  tab.reload()
  expect rescued(tab) == one_damaged(0)
  discard(tab)
  tab.reload()
  expect listed(tab) == ["AM 1"] and not is_warned(tab)
}

test "later damage replaces nothing, even with no edit between" {
  tab = open_with(cut_short)
  tab.store(:unsent, "manuscripts.unread", "older")
  tab.store(:unsent, "manuscripts", one_damaged(0))
  tab.reload()
  tab.reload()
  expect rescued(tab) == "older\n\n{cut_short}\n\n{crossed("AM 2")}"
}

test "unreadable work that there's no room to copy is saved with the rest" {
  tab = open_tab("/")
  tab.store(:unsent, "manuscripts", one_damaged(0), is_heard: false)
  tab.set_storage_full(true)
  tab.reload()
  lose(tab, "f. 2")
  expect is_warned(tab) and tab.has_text(css("main .alert"), "Save a file")
  tab.set_storage_full(false)
  lose(tab, "f. 2")
  tab.reload()
  expect lost(tab) == "2 lost" and rescued(tab) == crossed("AM 2")
}

test "discarding clears every tab's warning, but keeps what was damaged since the question" {
  first = open_with(one_damaged(0))
  second = open_tab("/")
  expect is_warned(second)
  first.click("Discard it")
  first.store(:unsent, "manuscripts.unread", "later", is_heard: false)
  first.click(css("dialog button.primary"))
  expect rescued(first) == "later"
  discard(first)
  lose(second, "f. 2")
  first.reload()
  expect not is_warned(first) and not is_warned(second)
  expect first.stored_keys(:unsent) == ["manuscripts"]
}

type Harm = cut | drop_byte | brace | quote | digit

// Damages a manuscript's text at one place. A cut takes all that follows it too.
fn harmed(books: [Text], victim: Size, harm: Harm, place: u16) -> Text {
  own = books[victim]
  at = 1 + Int(place) % (own.size - 1)
  damaged = own[..at] + match harm {
    :cut => return "\{\"books\":[{(books[..victim] + [Text(own[..at])]).join(",")}"
    :drop_byte => own[at + 1..]
    :brace => "\{{own[at..]}"
    :quote => "\"{own[at..]}"
    :digit => "9{own[at..]}"
  }

  shelved(books[..victim] + [damaged] + books[victim + 1..], victim)
}

test "whatever is damaged and however, every other manuscript stays as it was" (
  harm: Harm,
  place: u16,
) {
  set_time_limit(120s)
  shelfmarks: List<Text> = ["AM 1", "AM 2", "AM 3"]
  books = shelfmarks.map(it => fragment(it))
  victim = Int(place) % 3
  tab = open_with(harmed(books, victim, harm, place))
  tab.click("New")
  tab.reload()

  // The damaged one is either still listed, or else kept.
  intact = if harm == :cut { victim } else { 3 }
  expect listed(tab).size == 4 or (is_warned(tab) and not rescued(tab).is_empty())
  for at in 0..intact {
    if at == victim { continue }
    choose(tab, shelfmarks[at])
    expect saved_file(tab) == books[at]
  }
}
