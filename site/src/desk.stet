// What's on the cataloger's desk: the open manuscript, the leaf that's being looked at, and the
// steps that can be undone. Every change is saved in the browser at once.
import storage
import unicode
import extra/undo
import widgets/toasts
import ./keeping
import ./report/description
import ./report/discrepancies
import ./report/discrepancy { Discrepancy }
import ./rules/leaf { Mark }
import ./rules/manuscript { Details, Manuscript }
import ./rules/moves { Beside }
import ./rules/names { Role }
import ./rules/place { Place }
import ./rules/shelf { Shelf }
import ./rules/survey { Survey }

// Undo brings back the selection too, since a place means nothing without its manuscript.
data Version { book: Manuscript, selected: Place? }

// What's in the field that's being typed in, and what Undo will bring back.
data Typing { text: Text, before: Version }

// A dialog that's open.
pub type Form =
  | add_gatherings(at: Size)
  | reorder
  | help
  | delete
  | discard(pieces: List<Text>)
  | details
  | rename(role: Role, name: Text)
  | explain(Discrepancy)
  | number_run(from: Place)
  | move(from: Place)
  | out_of_place(from: Place)
  | mark(place: Place, index: Size?, mark: Mark)

pub table Section | label: Str {
  gatherings      | "Gatherings"
  texts           | "Texts and gaps"
  leaves          | "Leaves"
  description     | "Description"
}

const max_undo_steps = 200

var history = undo.History<Version>.new(max_steps: max_undo_steps)
var typing: Typing? = none
var chosen: Place? = none
pub var section = Section.gatherings
pub var form: Form? = none

live other_tabs = storage.watch(keeping.shelf_key, on.outside_change: hear_other_tabs())

pub live book = copy keeping.shelf.open_book()
pub live survey = Survey(@book)
pub live all_discrepancies = discrepancies.find(@survey)
pub live open_discrepancies = @all_discrepancies.filter(found => found.explanation is none)
pub live selected = if @chosen is some(place) and @book.has(place) { some(place) } else { none }
live has_typed = @typing is some(begun) and begun.before.book != @book
pub live can_undo = @history.can_undo() or @has_typed
pub live can_redo = @history.can_redo() and not @has_typed

pub fn select(place: Place?) { @chosen = place }

pub fn show_section(wanted: Section) { @section = wanted }
pub fn open_form(wanted: Form) { @form = wanted }
pub fn close_form() { @form = none }

// Selects a leaf by its position in the book, and scrolls to it.
pub fn show_leaf(position: Int) {
  @chosen = @survey.places.get(position) else return
  Window.scroll_into_view("leaf-{position}")
}

// Makes a change as one step of Undo. Returns false if it was refused, as `keep` explains. If
// `make` fails, nothing changes.
pub fn change<E>(make: fn(edit Manuscript) fails E) -> ignorable Bool fails E {
  changed = draft(make)
  changed == @book or save_step(changed)
}

// Moves a leaf, which stays selected. That's a step of Undo even if it only passes leaves that are
// just like it, or else Undo would take back an earlier change.
pub fn move_leaf(place: Place, beside: Beside, other: Place) {
  var to = place
  changed = draft(book => to = book.move_leaf(place, beside, other))
  if changed == @book and to == place { return }
  if save_step(changed) { show_leaf(@survey.position_of(to)) }
}

// The manuscript as a change would leave it. Any typing is finished first, as a step of its own.
fn draft<E>(make: fn(edit Manuscript) fails E) -> Manuscript fails E {
  finish_typing()
  var changed = copy @book
  make(edit changed)
  changed
}

fn save_step(changed: Manuscript) -> Bool {
  @history.record(Version { book: @book, selected: @selected })
  save(changed)
}

// Saves a field at each key, trimmed. All the keys up to `finish_typing` are one step of Undo.
pub fn type_in(text: Str, put: fn(edit Manuscript, Str)) {
  before = @typing?.before else Version { book: @book, selected: @selected }
  @typing = Typing { text, before }
  var changed = copy @book
  put(edit changed, unicode.trim(text))
  save(changed)
}

// What a field should show. Trimming it at each key would swallow the spaces between words.
pub fn as_typed(saved: Str) -> Text {
  if @typing is some(begun) and unicode.trim(begun.text) == saved { begun.text } else { saved }
}

pub fn finish_typing() {
  if @has_typed and @typing is some(begun) { @history.record(begun.before) }
  @typing = none
}

pub fn undo_change() {
  finish_typing()
  var version = Version { book: @book, selected: @selected }
  if @history.undo(edit version) { restore(version) }
}

pub fn redo_change() {
  finish_typing()
  var version = Version { book: @book, selected: @selected }
  if @history.redo(edit version) { restore(version) }
}

fn restore(version: Version) {
  if save(version.book) { @chosen = version.selected }
}

fn save(revised: Manuscript) -> ignorable Bool { keep(shelf => shelf.revise(revised)) }

// Adds, opens or deletes a manuscript. Returns false if that was refused.
pub fn change_shelf(make: fn(edit Shelf)) -> ignorable Bool {
  before = copy keeping.shelf.open
  (@form, @chosen, @section) = (none, none, :gatherings)
  was_kept = keep(make)
  if keeping.shelf.open != before { forget_steps() }
  was_kept
}

pub fn discard_unreadable(pieces: [Text]) {
  hear_other_tabs()
  keeping.discard(pieces)
  close_form()
}

// A tab that was asleep may have missed another's work on its manuscript, and mustn't save over it.
fn keep(make: fn(edit Shelf)) -> Bool {
  match keeping.catch_up() {
    :untouched => {
      keeping.change(make)
      return true
    }
    :deleted(shelfmark) => tell_of_deletion(shelfmark)
    :changed | :missing => toasts.show(
      "Another tab had changed your work, so that wasn't done. Try it again.",
      kind: :warning,
    )
  }

  start_afresh()
  false
}

fn hear_other_tabs() {
  match keeping.catch_up() {
    :untouched => return
    :changed => {}
    :deleted(shelfmark) => tell_of_deletion(shelfmark)
    :missing => tell_of_switch("This tab's manuscript can no longer be read")
  }

  start_afresh()
}

// A browser may unload a tab that's in the background, and load it again when it's next shown.
task tell_of_deletion_while_away {
  if keeping.shelf.deleted.get(keeping.open_before_load) is some(shelfmark) {
    tell_of_deletion(shelfmark)
  }
}

fn tell_of_deletion(shelfmark: Str) {
  tell_of_switch("{description.shelfmark(Details { shelfmark })} was deleted in another tab")
}

// It stays until it's dismissed, since nobody may be looking at this tab.
fn tell_of_switch(cause: Str) {
  toasts.show("{cause}, so another manuscript is open here.", kind: :warning, duration: 0s)
}

// When another tab has changed this manuscript, places may have moved, and Undo would erase that
// tab's work.
fn start_afresh() {
  forget_steps()
  @form = none
  @chosen = none
}

fn forget_steps() {
  @history.clear()
  @typing = none
}
