// The text that a shelf is stored as. Damage to one manuscript in it never hides another.
import crc
import format { Flat }
import json { Json, RawJson }
import ./example
import ./manuscript { Manuscript }
import ./shelf { Shelf }

// The id is inside the manuscript's own text, so it outlasts any damage that the manuscript does.
// Earlier versions of the page wrote none.
pub data Volume { id: Text? = none, book: Flat<Manuscript> }
pub Volume is Json

// `open` is the position of the manuscript that was last opened.
pub data Stored {
  books: List<Volume>,
  open: Size = 0,
  deleted: Map<Text, Text> = Map(),
  unreadable: List<Text> = [],
}

pub Stored is Json { is_saved = true }

// The same, with each manuscript left to be read by itself.
data Outline {
  books: List<RawJson>,
  open: Size,
  deleted: Map<Text, Text> = Map(),
  unreadable: List<Text> = [],
}

Outline is Json

// What a manuscript's text can start with. Inside a JSON string, these quotes would be escaped.
const first_names: List<Text> = [
  `"id"`,
  `"details"`,
  `"numbering"`,
  `"gatherings"`,
  `"reading_order"`,
  `"numbers_are_older"`,
]

pub fn write(kept: Shelf) -> Text {
  json.encode(Stored {
    books: kept.books.map((id, book) => Volume { id, book: Flat(book) }),
    open: kept.books.position(kept.last_opened) else panic("it's on the shelf"),
    deleted: kept.deleted,
    unreadable: kept.unreadable,
  })
}

// Gives every manuscript that can be read, or else the example, and keeps whatever can't be.
pub fn read(text: Str?) -> Shelf {
  given = text else return shelve(just_the_example([]))
  found = json.decode_saved<Stored>(given) catch _ { read_one_by_one(given) }
  shelve(if found.books.is_empty() { just_the_example([given]) } else { found })
}

fn just_the_example(take unreadable: List<Text>) -> Stored {
  Stored { books: [Volume { id: "first", book: Flat(example.manuscript()) }], unreadable }
}

// A manuscript that has no id gets one from its contents, so that all tabs give it the same.
fn shelve(take found: Stored) -> Shelf {
  require not found.books.is_empty()

  var books = Map<Text, Manuscript>()
  for volume in found.books {
    id = volume.id else "{crc.crc32(0, json.encode(volume.book.value))}"
    books[shelf.free_id(id, books)] = volume.book.value
  }

  open = copy books.key_at(min(found.open, books.size - 1))
  Shelf(books, open, found.deleted, found.unreadable)
}

fn read_one_by_one(text: Str) -> Stored {
  outline = json.decode_strict<Outline>(text) catch _ { return salvage(text) }
  var found = Stored { books: [], deleted: outline.deleted, unreadable: outline.unreadable }
  for at, raw in outline.books {
    book = json.decode_saved<Volume>(raw.text()) catch _ {
      // If just a field's name is damaged, the rest of the manuscript can still be read.
      found.unreadable.push(raw.text())
      json.try_decode<Volume>(raw.text()) else continue
    }

    if at <= outline.open { found.open = found.books.size }
    found.books.push(book)
  }

  found
}

// Where the JSON itself is broken, nothing says which parts are damaged, so all of it is kept.
fn salvage(text: Str) -> Stored {
  books = text.bytes.find_all_bytes("\{").filter_map(start => book_at(text[start..]))
  Stored { books, unreadable: [text] }
}

// The manuscript that this text starts with, whatever follows it.
fn book_at(text: Str) -> Volume? {
  if not first_names.any(name => text[1..].trim_start().starts_with(name)) { return none }
  var depth = 0, is_quoted = false, is_escaped = false
  for at, byte in text.bytes {
    if is_escaped {
      is_escaped = false
      continue
    }

    match byte {
      '\\' => is_escaped = true
      '"' => is_quoted = not is_quoted
      '{' if not is_quoted => depth += 1
      '}' if not is_quoted => depth -= 1
      else => {}
    }

    if depth == 0 { return json.try_decode<Volume>(text[..at + 1]) }
  }

  none
}
