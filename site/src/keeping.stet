// Keeps the shelf in the browser, and beside it any work that couldn't be read.
//
// It doesn't use a storage.slot, which keeps only the last text that it couldn't read.
import ./rules/shelf { Fate, Shelf }
import ./rules/stored

pub const shelf_key = "manuscripts"

// Each piece of unreadable work has a key of its own that starts with this, so no later damage can
// replace it. Earlier versions of the page used this very key.
const aside_key = "manuscripts.unread"

// This one is in the tab's own storage, and has the id of its manuscript.
const open_key = "open manuscript"

// What the browser held when this tab last read or wrote it.
var known = Storage.get(:unsent, shelf_key)
var aside = read_aside()
pub var open_before_load = Storage.get(:session, open_key) else ""
pub var shelf = load()
pub var has_failed = false

pub live unreadable = @aside.values() + @shelf.unreadable

fn load() -> Shelf {
  var found = stored.read(@known)
  found.return_to(@open_before_load)
  found
}

task keep_unreadable_work { set_aside() }

task remember_open_manuscript {
  restart on @shelf.open

  _ = Storage.set(:session, open_key, @shelf.open)
}

// Changes the shelf, and saves it. If the browser refuses, the change stays on the page.
pub fn change(make: fn(edit Shelf)) {
  make(edit @shelf)
  save()
}

fn save() {
  text = stored.write(@shelf)
  @has_failed = not Storage.set(:unsent, shelf_key, text)
  if not @has_failed { @known = text }
}

// Takes in what other tabs have saved.
pub fn catch_up() -> Fate {
  @aside = read_aside()
  latest = Storage.get(:unsent, shelf_key)
  if latest == @known { return :untouched }
  var theirs = stored.read(latest)
  if @has_failed { @has_failed = theirs.carry_over(stored.read(@known), @shelf) }
  fate = @shelf.follow(theirs)
  @known = latest
  set_aside()
  fate
}

fn read_aside() -> Map<Text, Text> {
  keys = Storage.keys(:unsent).filter(key => key.starts_with(aside_key))
  Map.of_pairs(keys.filter_map(key => Storage.get(:unsent, key).map(piece => (key, piece))))
}

// A piece that there's no room to copy stays on the shelf, and is saved with it.
fn set_aside() {
  for piece in copy @shelf.unreadable {
    if @aside.values().has(piece) { continue }
    var number = @aside.size
    while @aside.has(key_for(number)) { number += 1 }
    if Storage.set(:unsent, key_for(number), piece) { @aside[key_for(number)] = piece }
  }

  @shelf.let_go(@aside.values())
}

fn key_for(number: Int) -> Text { "{aside_key}.{number.zero_pad(4)}" }

// The shelf is saved first, or another tab could find the damage in it and set that aside again.
pub fn discard(pieces: [Text]) {
  @shelf.let_go(pieces)
  save()
  for key, piece in @aside {
    if pieces.has(piece) { _ = Storage.set(:unsent, key, none) }
  }

  @aside = read_aside()
  if @has_failed { save() }
}
