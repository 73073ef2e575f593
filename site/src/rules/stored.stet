// The text that a shelf is stored as. Damage to one manuscript in it never hides another.
import json { Json, RawJson }
import ./example
import ./manuscript { Manuscript }
import ./shelf { Shelf }

pub data Stored { books: List<Manuscript>, open: Size = 0, unreadable: List<Text> = [] }
pub Stored is Json { is_saved = true }

// The same, with each manuscript left to be read by itself.
data Outline { books: List<RawJson>, open: Size, unreadable: List<Text> = [] }
Outline is Json

// What a manuscript's text can start with. Inside a JSON string, these quotes would be escaped.
const first_names: List<Text> = [`"details"`, `"numbering"`, `"gatherings"`]

pub fn write(shelf: Shelf) -> Text {
  json.encode(Stored { books: shelf.books, open: shelf.open, unreadable: shelf.unreadable })
}

// Gives every manuscript that can be read, or else the example, and keeps whatever can't be.
pub fn read(text: Str?) -> Shelf {
  given = text else return Shelf(example.manuscript())
  var found = json.decode_saved<Stored>(given) catch _ { read_one_by_one(given) }
  if found.books.is_empty() {
    found = Stored { books: [example.manuscript()], unreadable: [given] }
  }

  Shelf.of(found.books, min(found.open, found.books.size - 1), found.unreadable)
}

fn read_one_by_one(text: Str) -> Stored {
  outline = json.decode_strict<Outline>(text) catch _ { return salvage(text) }
  var found = Stored { books: [], unreadable: outline.unreadable }
  for at, raw in outline.books {
    book = json.decode_saved<Manuscript>(raw.text()) catch _ {
      // If just a field's name is damaged, the rest of the manuscript can still be read.
      found.unreadable.push(raw.text())
      json.try_decode<Manuscript>(raw.text()) else continue
    }

    if at <= outline.open { found.open = found.books.size }
    found.books.push(book)
  }

  found
}

// Where the JSON itself is broken, nothing says which parts are damaged, so all of it is kept.
fn salvage(text: Str) -> Stored {
  books = text.bytes.find_all_bytes("\{").filter_map(start => book_at(text[start..]))
  Stored { books, unreadable: [text] }
}

// The manuscript that this text starts with, whatever follows it.
fn book_at(text: Str) -> Manuscript? {
  if not first_names.any(name => text[1..].trim_start().starts_with(name)) { return none }
  var depth = 0, is_quoted = false, is_escaped = false
  for at, byte in text.bytes {
    if is_escaped {
      is_escaped = false
      continue
    }

    match byte {
      '\\' => is_escaped = true
      '"' => is_quoted = not is_quoted
      '{' if not is_quoted => depth += 1
      '}' if not is_quoted => depth -= 1
      else => {}
    }

    if depth == 0 { return json.try_decode<Manuscript>(text[..at + 1]) }
  }

  none
}
