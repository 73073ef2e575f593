import json
import test_tabs { BrowserTab, css, open_tab, wait }
import ../rules/example
import ./browsing { choose, fragment, listed, lose, lost, open_with, shelved, shown }

with test_tabs

fn two_tabs() -> (BrowserTab, BrowserTab) {
  first = open_with(shelved([json.encode(example.manuscript()), fragment("AM 1")], 1))
  (first, open_tab("/"))
}

fn delete(tab: BrowserTab) {
  choose(tab, "Delete this manuscript…")
  tab.click("Delete it")
}

test "work on another manuscript leaves a tab's own, its dialog and its Undo alone" {
  (first, second) = two_tabs()
  lose(first, "f. 4")
  first.click("f. 2")
  first.click("Text begins")
  first.type("Title", "Njáls saga")
  choose(second, "Example 1 4to")
  lose(second, "f. 3")
  expect shown(first) == "AM 1" and first.value("Title") == "Njáls saga"

  first.click("Save mark")
  expect first.texts(css(".marks .what")) == ["Njáls saga begins"]
  first.click("Undo")
  expect first.count(css(".marks .what")) == 0 and lost(first) == "1 lost"
  first.click("Undo")
  expect lost(first) == "0 lost" and lost(second) == "8 lost" and second.is_enabled("Undo")

  for tab in [first, second] { tab.reload() }
  expect shown(first) == "AM 1" and lost(first) == "0 lost"
  expect shown(second) == "Example 1 4to" and lost(second) == "8 lost"
  expect shown(open_tab("/")) == "Example 1 4to"
}

test "a tab keeps its manuscript when another is deleted, and is told when its own is" {
  (first, second) = two_tabs()
  choose(second, "Example 1 4to")
  delete(second)
  lose(first, "f. 2")
  expect shown(first) == "AM 1" and listed(first) == ["AM 1"] and first.count(css(".toast")) == 0
  expect shown(second) == "AM 1" and lost(second) == "1 lost"

  first.click("Edit details")
  delete(second)
  wait(10m)
  expect first.has_text(css(".toast"), "AM 1 was deleted in another tab")
  expect shown(first) == "Untitled manuscript" and first.count(css("dialog")) == 0
  expect first.is_disabled("Undo") and second.count(css(".toast")) == 0
}

// Does something in one tab while the other is asleep, and so doesn't hear of it.
fn unheard_by(sleeper: BrowserTab, work: fn(BrowserTab)) {
  elsewhere = open_tab("/", browser: "elsewhere")
  elsewhere.store(:unsent, "manuscripts", sleeper.stored(:unsent, "manuscripts"), is_heard: false)
  elsewhere.reload()
  work(elsewhere)
  sleeper.store(:unsent, "manuscripts", elsewhere.stored(:unsent, "manuscripts"), is_heard: false)
}

test "a tab that has missed work on another manuscript goes on, and keeps that work" {
  (tab, _) = two_tabs()
  lose(tab, "f. 1")
  unheard_by(tab, other => {
    choose(other, "Example 1 4to")
    lose(other, "f. 3")
  })

  lose(tab, "f. 2")
  expect lost(tab) == "2 lost" and tab.count(css(".toast")) == 0
  for _ in 0..2 { tab.click("Undo") }
  expect lost(tab) == "0 lost"
  choose(tab, "Example 1 4to")
  expect lost(tab) == "8 lost"
}

test "a tab that has missed its manuscript's deletion is told, and edits no other" {
  (tab, _) = two_tabs()
  tab.click("f. 2")
  unheard_by(tab, other => delete(other))
  if each(true, false) { tab.click("Lost") } else { tab.reload() }
  expect tab.count(css(".toast")) == 1 and tab.has_text(css(".toast"), "AM 1 was deleted")
  expect listed(tab) == ["Example 1 4to"] and lost(tab) == "7 lost"
  tab.reload()
  expect tab.count(css(".toast")) == 0
}

test "a tab that still lists a deleted manuscript opens no other in its place" {
  (tab, _) = two_tabs()
  unheard_by(tab, other => {
    choose(other, "Example 1 4to")
    delete(other)
    choose(other, "Add the example")
  })

  choose(tab, "Example 1 4to")
  expect shown(tab) == "AM 1" and tab.has_text(css(".toast"), "no longer there")
}

test "damage to another manuscript leaves a tab alone, and damage to its own isn't a deletion" {
  (first, second) = two_tabs()
  choose(second, "Example 1 4to")
  lose(first, "f. 2")
  saved = first.stored(:unsent, "manuscripts") else ""
  for tab in [first, second] {
    tab.store(:unsent, "manuscripts", saved.replace("Hvalnes", `"`))
  }

  expect lost(first) == "1 lost" and first.is_enabled("Undo") and first.count(css(".toast")) == 0
  expect shown(second) == "AM 1" and second.has_text(css(".toast"), "can no longer be read")
}

test "work that couldn't be saved outlasts another tab's work on another manuscript" {
  (first, second) = two_tabs()
  choose(second, "Example 1 4to")
  first.set_storage_full(true)
  lose(first, "f. 2")
  first.set_storage_full(false)
  delete(second)
  expect lost(first) == "1 lost" and first.is_enabled("Undo")
  expect first.has_text(css("main .alert"), "Save a file")
  lose(first, "f. 2")
  expect lost(second) == "2 lost" and first.count(css("main .alert")) == 0
}

test "no kind of unsaved work is lost to any work on another manuscript" {
  (first, second) = two_tabs()
  choose(second, "Example 1 4to")
  first.set_storage_full(true)
  if each(true, false) { first.click("New") } else { first.click("Edit details") }
  first.type("Shelfmark", "Unsaved")
  first.click("Save details")
  if each(true, false) { choose(first, "Example 1 4to") }
  first.set_storage_full(false)
  lose(second, "f. 3")
  match each(0..3) {
    0 => second.click("Undo")
    1 => choose(second, "Add the example")
    else => delete(second)
  }

  expect listed(first).has("Unsaved") and first.has_text(css("main .alert"), "Save a file")
  choose(first, "Unsaved")
  expect listed(second) == listed(first)
}

type Move = pick(u8) | add | rename | undo | start_typing | remove | reload | reopen
type Moves = List<(Bool, Move)> where it.size <= 12

// A plain account of a tab. `book` is a position among all the manuscripts that there have been.
data Seat { book: Size, earlier_names: List<Text> = [], is_typing: Bool = false }

// A manuscript that has been deleted has no name.
data Model { names: List<Text?>, seats: List<Seat>, last_opened: Size }

fn Model.standing(self) -> List<Size> {
  List.filled_by(@names.size, at => Size(at)).filter(at => @names[at] is not none)
}

fn Model.open(edit self, seat: Size, book: Size) {
  if @seats[seat].book != book { @seats[seat] = Seat { book } }
  @last_opened = book
}

fn Model.add(edit self, seat: Size) {
  @names.push("Untitled manuscript")
  @open(seat, @names.size - 1)
}

// Returns the name that it had. Only a tab on the same manuscript is disturbed.
fn Model.rename(edit self, seat: Size, name: Text?) -> Text {
  book = @seats[seat].book
  if @seats[1 - seat].book == book { @seats[1 - seat] = Seat { book } }
  replace(edit @names[book], name) else panic("a tab's manuscript has a name")
}

fn make(move: Move, seat: Size, name: Text, edit tab: BrowserTab, edit model: Model) {
  if replace(edit model.seats[seat].is_typing, false) { tab.click("Cancel") }
  (own, standing) = (model.seats[seat].book, model.standing())
  match move {
    :pick(number) => {
      at = Int(number) % standing.size
      choose(tab, css("[role=menuitemradio]:nth-of-type({at + 1})"))
      model.open(seat, standing[at])
    }
    :add => {
      tab.click("New")
      tab.click("Cancel")
      model.add(seat)
    }
    :rename => {
      tab.click("Edit details")
      tab.type("Shelfmark", name)
      tab.click("Save details")
      earlier = model.rename(seat, name)
      model.seats[seat].earlier_names.push(earlier)
    }
    :undo => {
      _ = model.rename(seat, model.seats[seat].earlier_names.pop() else return)
      tab.click("Undo")
    }
    :start_typing => {
      tab.click("Edit details")
      tab.type("Origin", "Hólar")
      model.seats[seat].is_typing = true
    }
    :remove => {
      delete(tab)
      _ = model.rename(seat, none)
      next = standing.first_where(at => at > own) else standing.last_where(at => at < own)
      if next is some(book) { model.open(seat, book) } else { model.add(seat) }
      if model.seats[1 - seat].book == own { model.open(1 - seat, model.last_opened) }
    }
    :reload => {
      tab.reload()
      model.seats[seat] = Seat { book: own }
    }
    :reopen => {
      tab.close()
      tab = open_tab("/")
      model.seats[seat] = Seat { book: model.last_opened }
    }
  }
}

test "two tabs agree with a plain model, whatever is done in each" (moves: Moves) {
  set_time_limit(180s)
  first = open_with(shelved([fragment("AM 1"), fragment("AM 2"), fragment("AM 2")], 1))
  var tabs = [first, open_tab("/")]
  seats: List<Seat> = [Seat { book: 1 }, Seat { book: 1 }]
  var model = Model { names: ["AM 1", "AM 2", "AM 2"], seats, last_opened: 1 }
  for turn, (is_second, move) in moves {
    mover = if is_second { 1 } else { 0 }
    make(move, mover, "Lbs {turn}", edit tabs[mover], edit model)
    for at, seat in model.seats {
      expect shown(tabs[at]) == model.names[seat.book]
      expect tabs[at].count(css("dialog")) == if seat.is_typing { 1 } else { 0 }
      if seat.is_typing {
        expect tabs[at].value("Origin") == "Hólar"
      } else {
        expect tabs[at].is_disabled("Undo") == seat.earlier_names.is_empty()
        expect listed(tabs[at]) == model.names.filter_map(name => name)
      }
    }
  }
}
