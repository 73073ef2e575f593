// The manuscripts that are kept in this browser, as one tab sees them. One of them is always open.
import ./manuscript { Manuscript }

// Each manuscript has an id, since its position changes when another is deleted or damaged.
//
// `open` is this tab's own, and all the rest is shared. `last_opened` is where a new tab starts.
// `deleted` has the shelfmarks of those that are gone, to tell any tab that had one open.
// `unreadable` has the stored text that couldn't be read, until that's set aside or discarded.
pub type Shelf {
  pub readonly books: Map<Text, Manuscript>,
  pub readonly open: Text,
  pub readonly last_opened: Text,
  pub readonly deleted: Map<Text, Text>,
  pub readonly unreadable: List<Text>,
}
  claim @books.has(@open) and @books.has(@last_opened)

// What other tabs have done to this tab's manuscript. One that's `missing` may be damaged.
pub type Fate = untouched | changed | deleted(shelfmark: Text) | missing

pub fn Shelf.new(
  take books: Map<Text, Manuscript>,
  open: Str,
  take deleted: Map<Text, Text>,
  take unreadable: List<Text>,
) -> Shelf {
  require books.has(open)

  Shelf { books, open, last_opened: open, deleted, unreadable }
}

pub fn Shelf.open_book(self) -> read Manuscript { @books[@open] }

// Whether two shelves have the same manuscripts, but for the one with this id.
spec fn same_but_for(id: Str, a: Shelf, b: Shelf) -> Bool {
  a.unreadable == b.unreadable
    and every other: Text { other == id or a.books.get(other) == b.books.get(other) }
}

// Replaces the open manuscript, and leaves the others alone.
pub fn Shelf.revise(edit self, take book: Manuscript) {
  claim @open == old @open and @last_opened == old @last_opened and @open_book() == old book
  claim @books.keys() == old @books.keys() and same_but_for(@open, self, old self)

  @books[@open] = book
}

// `id` itself, unless one of these manuscripts has it.
pub fn free_id(id: Str, books: Map<Text, Manuscript>) -> Text {
  claim not books.has(result)

  var free = Text(id)
  while books.has(free) { free.add("+") }
  free
}

// Adds a manuscript at the end, and opens it.
pub fn Shelf.add(edit self, take book: Manuscript, new_id: Str) {
  claim not (old @books).has(@open) and @last_opened == @open and @open_book() == old book
  claim @books.keys() == old @books.keys() + [@open] and same_but_for(@open, self, old self)

  id = free_id(new_id, @books)
  @books[id] = book
  (@open, @last_opened) = (id, id)
}

// Returns false if there's no such manuscript.
pub fn Shelf.take_down(edit self, id: Str) -> Bool {
  claim result == @books.has(id)
  claim identical(
    self,
    if result { Shelf { ..old self, open: id, last_opened: id } } else { old self },
  )

  if not @books.has(id) { return false }
  (@open, @last_opened) = (id, id)
  true
}

// Goes back to the manuscript that this tab had, if it's still there.
pub fn Shelf.return_to(edit self, id: Str) {
  claim identical(self, Shelf { ..old self, open: if @books.has(id) { id } else { old @open } })

  if @books.has(id) { @open = id }
}

// Deletes the open manuscript. If that was the only one, a blank one takes its place.
pub fn Shelf.discard(edit self, blank_id: Str) {
  spec gone = old @open
  claim not @books.has(gone) and @deleted.get(gone) == (old @open_book()).details.shelfmark
  claim if old @books.size > 1 {
    same_but_for(gone, self, old self)
      and @books.entry_list() == (old @books).entry_list().filter(entry => entry.key != gone)
  } else {
    @books.size == 1 and @open_book() == Manuscript([])
  }

  id = copy @open
  at = @books.position(id) else panic("the open manuscript is on the shelf")
  @deleted[id] = @open_book().details.shelfmark
  if @books.size == 1 { @add(Manuscript([]), blank_id) }
  next = copy @books.key_at(if at + 1 < @books.size { at + 1 } else { at - 1 })
  @books.retain((other, _) => other != id)
  (@open, @last_opened) = (next, next)
}

// Adds the work that a tab has done since `base` but couldn't save, on each manuscript that no
// other tab has changed. Returns whether there was any.
pub fn Shelf.carry_over(edit self, base: Shelf, unsaved: Shelf) -> Bool {
  claim every id: Text {
    is_free = (old @books).get(id) == base.books.get(id)
    @books.get(id)
      == if is_free and unsaved.books.has(id) {
        unsaved.books.get(id)
      } else {
        (old @books).get(id)
      }
  }

  var has_any = false
  for id, book in unsaved.books {
    if @books.get(id) == base.books.get(id) and @books.get(id) != book {
      @books[id] = book
      has_any = true
    }
  }

  has_any
}

// Takes in what other tabs have saved. This tab stays on its own manuscript, unless that has gone.
pub fn Shelf.follow(edit self, take latest: Shelf) -> Fate {
  spec own = old @open
  claim identical(self, Shelf { ..old latest, open: @open })
  claim if @books.has(own) { @open == own }
  claim (result == :untouched) == (@books.get(own) == old @open_book())
  claim (result is :deleted(_)) == (not @books.has(own) and @deleted.has(own))

  fate: Fate = match latest.books.get(@open) {
    some(book) => if book == @open_book() { :untouched } else { :changed }
    none => if latest.deleted.get(@open) is some(shelfmark) {
      :deleted(shelfmark)
    } else {
      :missing
    }
  }

  latest.return_to(@open)
  self = latest
  fate
}

pub fn Shelf.let_go(edit self, pieces: [Text]) {
  claim identical(self, Shelf { ..old self, unreadable: @unreadable })
  claim @unreadable == (old @unreadable).filter(it => not pieces.has(it))

  @unreadable.retain(it => not pieces.has(it))
}
