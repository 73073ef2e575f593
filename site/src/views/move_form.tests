import json
import test_tabs { BrowserTab, css, open_tab }
import ../rules/leaf { Mark }
import ../rules/moves { Beside }
import ../rules/samples { egil_with_slip }
import ../rules/scribe_model { given_away }
import ../rules/sketch { misbind, sew_with_singles }
import ./browsing { open_book, part, shelved }

with test_tabs

fn move(tab: BrowserTab, leaf: Str, beside: Str, other: Str) {
  tab.click(leaf)
  tab.click("Move this leaf…")
  tab.type("Put it", beside)
  tab.type("Which leaf", other)
  tab.click("Move it")
}

fn selected(tab: BrowserTab) -> List<Text> { tab.texts(css(".inspector hgroup > *")) }

test "a moved leaf stays selected, is drawn and described there, and outlasts a reload" {
  tab = open_book(egil_with_slip())
  move(tab, "f. 2", "Just after", "f. 4")
  expect selected(tab) == ["Folio 4", "Gathering I, leaf 4"] and tab.count(css("dialog")) == 0
  expect tab.value("Number written on the leaf") == "1bis"
  expect tab.value("Note on this leaf") == "A paper slip."
  for _ in 0..2 {
    expect tab.attribute("f. 4", "aria-description") == "Inserted"
    expect tab.texts(css("[aria-label='f. 4'] .written")) == ["1bis"]
    expect part(tab, "Contents")
      == ["1. Egils saga (1r–5v): complete.", "2. Vísa 1 (4r–4v): complete."]
    expect part(tab, "Collation")[1] == "I, ff. 1–5. Sheets: 1+5, 2+3. Single: 4. F. 4 is inserted."
    expect part(tab, "Numbering")[0].contains("f. 4 as 1bis")
    expect part(tab, "Notes") == ["On f. 4: A paper slip."] and part(tab, "Order").is_empty()
    tab.reload()
  }
}

test "one Undo takes a move back, with the selection" {
  tab = open_book(egil_with_slip())
  move(tab, "f. 2", "Just after", "f. 4")
  tab.press("ctrl+z")
  expect selected(tab)[0] == "Folio 2" and tab.is_disabled("Undo")
  expect part(tab, "Contents")[1] == "2. Vísa 1 (2r–2v): complete."
  tab.press("ctrl+shift+z")
  expect selected(tab)[0] == "Folio 4"
}

test "Undo of a move past a leaf that's just like it doesn't take back an earlier change" {
  tab = open_book(sew_with_singles(["o i i o"]))
  tab.click("f. 4")
  tab.click("Lost")
  move(tab, "f. 2", "Just after", "f. 3")
  expect selected(tab)[0] == "Folio 3"
  tab.click("Undo")
  expect selected(tab)[0] == "Folio 2" and tab.texts(css(".term-lost")) == ["1 lost"]
}

test "a leaf stays selected in another gathering, even if its own is removed" {
  tab = open_book(sew_with_singles(["o o o o", "i", "o o o o"]))
  move(tab, "f. 5", "Just before", "f. 6")
  expect selected(tab) == ["Folio 5", "Gathering II, leaf 1"]
  expect tab.texts(css(".gathering .folios")) == ["ff. 1–4", "ff. 5–9"]
  move(tab, "f. 5", "Just after", "f. 4")
  expect selected(tab) == ["Folio 5", "Gathering I, leaf 5"]
  expect tab.texts(css(".gathering .folios")) == ["ff. 1–5", "ff. 6–9"]
}

test "a leaf can go beside one that's gone, and one that's gone can be moved" {
  tab = open_book(sew_with_singles(["<N o x x o N> r"]))
  expect tab.count(css(".query")) == 2
  move(tab, "f. 5", "Just after", "leaf 4 of gathering I (lost)")
  tab.click("Close this leaf")
  expect tab.is_visible("Nothing to examine")
  move(tab, "leaf 4 of gathering I", "Just after", "f. 3")
  expect selected(tab) == ["Lost leaf", "Gathering I, leaf 5"]
}

test "a move that's refused says why, and changes nothing" {
  tab = open_book(sew_with_singles(["o o o o", "o o"]))
  (other, reason) = each(
    ("f. 1", "A leaf can't go before or after itself."),
    ("f. 2", "Its fold would cross another there. Separate it from its mate first."),
    ("f. 5", "A leaf can't leave its mate in another gathering. Separate them first."),
  )

  move(tab, "f. 1", "Just after", other)
  expect tab.texts(css("dialog [role=alert]")) == [reason]
  tab.type("Which leaf", "f. 6")
  expect tab.count(css("dialog [role=alert]")) == 0
  expect tab.is_visible("That leaf is in gathering II.")
  tab.click("Cancel")
  expect selected(tab)[0] == "Folio 1" and tab.is_disabled("Undo")
}

test "the dialog starts where the leaf stands, and moving it there changes nothing" {
  var book = sew_with_singles(["<N o x x o N> r"])
  misbind(edit book, 7, 7, 4)
  tab = open_book(book)
  (leaf, heading) = each(("f. 1", "Folio 1"), ("f. 5", "Folio 5"))
  tab.click(leaf)
  tab.click("Move this leaf…")
  tab.click("Move it")
  expect tab.count(css("dialog")) == 0 and selected(tab)[0] == heading and tab.is_disabled("Undo")
  expect part(tab, "Order") == ["Bound out of order. Read ff. 1–2, 5, 3–4."]
}

test "the dialog closes if another tab takes away the leaves that it names" {
  tab = open_book(sew_with_singles(["o i o", "o o"]))
  tab.click("f. 2")
  tab.click("Move this leaf…")
  tab.type("Which leaf", "f. 5")
  other = open_tab("/")
  other.click("Change gathering II")
  other.click("Remove this gathering")
  expect tab.count(css("dialog")) == 0 and tab.texts(css(".gathering .folios")) == ["ff. 1–3"]
}

test "a tab that missed another's work doesn't save a move over it" {
  tab = open_book(egil_with_slip())
  tab.store(
    :unsent,
    "manuscripts",
    shelved([json.encode(sew_with_singles(["o o"]))], 0),
    is_heard: false,
  )
  move(tab, "f. 2", "Just after", "f. 5")
  expect tab.has_text(css(".toast"), "Another tab had changed your work")
  expect tab.count(css("dialog, .inspector")) == 0 and tab.is_disabled("Undo")
  expect tab.texts(css(".gathering .folios")) == ["ff. 1–2"]
}

test "a leaf that's moved far is scrolled into sight" {
  tab = open_book(sew_with_singles(["o i o"] + List.filled(12, "o o o o o o o o")))
  tab.resize(360, 740)
  move(tab, "f. 2", "Just after", "f. 90")
  leaf = tab.bounding_box("f. 90")
  expect 0.0 < leaf.y and leaf.y + leaf.height < tab.bounding_box(css(".margin")).y
}

fn warnings(tab: BrowserTab, beside: Str, other: Str) -> List<Text> {
  tab.type("Put it", beside)
  tab.type("Which leaf", other)
  tab.texts(css("dialog .warning"))
}

test "the dialog names the leaves that a move would give to another scribe" {
  tab = open_tab("/")
  before = part(tab, "Scribes")
  tab.click("f. 20")
  tab.click("Move this leaf…")
  expect warnings(tab, "Just after", "f. 21") == ["This changes the scribe of ff. 22–30."]
  expect warnings(tab, "Just after", "f. 19") == []
  expect warnings(tab, "Just after", "f. 20") == []
  expect warnings(tab, "Just before", "f. 19") == ["This changes the scribe of f. 19."]
  expect warnings(tab, "Just after", "f. 3") == ["This changes the scribe of ff. 4–19."]
  tab.click("Cancel")
  expect part(tab, "Scribes") == before and tab.is_disabled("Undo")
  tab.click("Close this leaf")
  move(tab, "f. 20", "Just after", "f. 21")
  expect part(tab, "Scribes").has("Hand C: 21r–30v, 31r–31v.")
}

test "a move among one scribe's leaves has no warning" {
  var book = sew_with_singles(["o i o o o"])
  book.add_mark(book.places()[0], Mark { event: :new_scribe, name: "Hand A" })
  tab = open_book(book)
  tab.click("f. 2")
  tab.click("Move this leaf…")
  expect warnings(tab, "Just after", "f. 4") == []
}

// The folios in a warning, one by one.
fn named_in(warning: Str) -> List<Int> {
  spans = warning.cut('.').1 else panic("it cites a folio")
  spans.replace(".", "").trim().split_text(", ").list().flat_map(span => {
    ends = span.split_text("–").list().filter_map(end => end.to_int())
    List.filled_by(ends[ends.size - 1] - ends[0] + 1, at => ends[0] + at)
  })
}

test "every move in a misbound book warns of just the leaves whose scribes it changes" {
  set_time_limit(120s)
  var book = sew_with_singles(["o i x o o", "i", "o i o"])
  places = book.places()
  book.add_mark(places[0], Mark { event: :new_scribe, name: "Hand A", side: :verso })
  book.add_mark(places[1], Mark { event: :new_scribe, name: "Hand B" })
  book.add_mark(places[6], Mark { event: :new_scribe, name: "Hand A", line: 9 })
  misbind(edit book, 7, 9, 4)
  tab = open_book(book)
  (position, label) = each((0, "f. 1"), (1, "f. 2"), (2, "leaf 3 of gathering I"), (5, "f. 5"))
  tab.click(label)
  tab.click("Move this leaf…")
  for at, other in tab.texts(css("dialog label:last-child option")) {
    for beside in Beside.all {
      expect warnings(tab, beside.label, other).flat_map(warning => named_in(warning))
        == given_away(book, places[position], beside, places[at])
    }
  }
}

test "a move that was warned of can take away the book's last gathering" {
  var book = sew_with_singles(["o o", "i"])
  book.add_mark(book.places()[2], Mark { event: :new_scribe, name: "Hand A" })
  tab = open_book(book)
  move(tab, "f. 3", "Just before", "f. 1")
  expect tab.count(css("dialog, .toast")) == 0 and part(tab, "Scribes") == ["Hand A: 1r–3v."]
}

test "a slip that starts a hand takes that hand away from some leaves, and gives it to others" {
  var book = sew_with_singles(["o i o o o o o o o"])
  for (at, name) in [(0, "Hand A"), (1, "Hand B"), (3, "Hand A")] {
    book.add_mark(book.places()[at], Mark { event: :new_scribe, name })
  }

  tab = open_book(book)
  tab.click("f. 2")
  tab.click("Move this leaf…")
  expect warnings(tab, "Just after", "f. 6") == ["This changes the scribe of ff. 3, 7–9."]
  tab.click("Move it")
  expect part(tab, "Scribes") == ["Hand A: 1r–2v, 3r–5v.", "Hand B: 6r–9v."]
}
