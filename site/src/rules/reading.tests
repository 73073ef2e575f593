import random
import ./leaf { Estimate }
import ./sketch { entry_orders, sketch }

fn read_out(row: Str) -> List<Text> {
  leaves = sketch(row)
  passages(leaves, text_marks(leaves)).map(passage => {
    from = if passage.opening is none { "?" } else { "" }
    to = if passage.closing is none { "?" } else { "" }
    "{passage.title} {passage.from.leaf}{from}-{passage.to.leaf}{to}"
  })
}

fn order_on_page(running: Str, marks: [Mark]) -> List<Text> {
  leaves = sketch(running) + [Leaf { marks }]
  text_marks(leaves)
    .filter(placed => placed.leaf == 1)
    .map(placed => { "{placed.mark.name} {placed.mark.event.verb}" })
}

expect read_out("o x o").is_empty()
expect read_out("<A o A] x [A A> <B,B>") == ["A 0-2", "A 4-5", "B 6-6"]

test "a text on an inserted leaf doesn't interrupt the one around it" {
  expect read_out("<A i:<B,B> A>") == ["A 0-2", "B 1-1"]
}

test "a text that isn't closed runs to the next one, or to the last surviving leaf" {
  expect read_out("<A o <B o x") == ["A 0-2?", "B 2-3?"]
}

test "an end with no start is still listed" { expect read_out("o A> o A]") == ["A 1?-1", "A 3?-3"] }

test "marks that have no lines are read in the order that makes sense" {
  marks = [
    Mark { event: :breaks_off, name: "C" },
    Mark { event: :begins, name: "C" },
    Mark { event: :ends, name: "A" },
  ]

  expect order_on_page("<A", marks) == ["A ends", "C begins", "C breaks off"]
  expect order_on_page("A]", marks + [Mark { event: :resumes, name: "A" }])
    == ["A resumes", "A ends", "C begins", "C breaks off"]
}

test "a text that's whole on one page comes before one that runs on from it" {
  marks = [
    Mark { event: :begins, name: "B" },
    Mark { event: :begins, name: "A" },
    Mark { event: :ends, name: "A" },
  ]

  expect order_on_page("o", marks) == ["A begins", "A ends", "B begins"]
}

test "line numbers come first, even if the texts then overlap" {
  marks = [Mark { event: :ends, name: "A", line: 20 }, Mark { event: :begins, name: "B", line: 3 }]
  expect order_on_page("<A", marks) == ["B begins", "A ends"]
}

// How a page is read, whichever order its marks are entered in. They're given as in "<A A]:10".
fn readings(running: Str, page: Str) -> List<Text> {
  marks = page.words().list().map(word => {
    (mark, line) = word.cut(':')
    Mark { ..sketch(mark)[0].marks[0], side: :recto, line: Line.of(line?.to_int() else 0) }
  })

  var found = List<Text>()
  for entered in entry_orders(marks) {
    read = text_marks(sketch(running) + [Leaf { marks: entered }]).filter(it => it.leaf == 1)
    words = page.words().list()
    found.push_unique(
      read.map(it => Text(words[marks.find(it.mark) else panic("it was entered")])).join(" ")
    )
  }

  found
}

test "these pages are read as they're written here, whichever mark is entered first" {
  for (running, page) in [
    ("o", "<A:1 A]:10 [A"),
    ("o", "<A:5 A> <A:15 A]:20"),
    ("<A", "A> <A"),
    ("<A", "A] <B B> [A"),

    // A resumption that has no line is at the top, unless a break needs it.
    ("<A,A]", "[A A] [A:15"),
    ("<A,A]", "[A:15 A]:20 [A"),

    // A passage doesn't enclose another's lines, unless it's a fragment at the top of the page.
    ("o", "<B:5 B>:10 <A A>:25"),
    ("o", "(A A>:25 <B:25 B>:28"),
    ("o", "(A <B:5 B>:10 A>:25"),
    ("<A,A]", "(B B> [A A>"),
  ] {
    expect readings(running, page) == [page]
  }
}

test "written numbers never change where a text is read to be" (book: List<Leaf>, number: Text) {
  renumbered = book.map(leaf => Leaf { ..leaf, number })
  expect passages(renumbered, text_marks(renumbered)) == passages(book, text_marks(book))
}

fn random_mark(name: Str, event: Event, edit rng: random.Rng) -> Mark {
  line = if rng.chance(0.5) { Line.of(rng.between(1, 4)) } else { none }
  Mark { event, name, line, missing: Estimate.of(rng.below(2)), words: ["", "ok"][rng.below(2)] }
}

// The marks of text A on a page, as they're read after these earlier ones.
fn own_order(earlier: Str, marks: [Mark]) -> List<Mark> {
  read = text_marks(sketch(earlier) + [Leaf { marks }])
  read.filter(placed => placed.leaf == 1 and placed.mark.name == "A").map(placed => placed.mark)
}

test "the order of a text's marks never depends on which was entered first" (seed: Int) {
  var rng = random.new(seed)
  for earlier in ["o", "<A", "<A,A]", "<A,A>", "<B"] {
    marks = List.filled_by(rng.between(2, 5), _ => {
      random_mark(if rng.chance(0.8) { "A" } else { "B" }, Event.all[rng.below(5)], edit rng)
    })

    wanted = own_order(earlier, marks)
    for entered in entry_orders(marks) { expect own_order(earlier, entered) == wanted }
  }
}

// Whether a text begins first, resumes only after a break, and ends last.
fn is_orderly(events: [Event]) -> Bool {
  every at, event in events {
    match event {
      :begins | :begins_midway => at == 0
      :resumes => events.get(at - 1) == :breaks_off
      :ends => at == events.size - 1
      else => true
    }
  }
}

// Whether it also stops just once after each start.
fn is_paired(events: [Event]) -> Bool {
  is_orderly(events) and every at, event in events { event.opens == (at % 2 == 0) }
}

test "a text begins first, resumes after a break and ends last, if its lines allow" (seed: Int) {
  var rng = random.new(seed)
  for earlier in ["o", "<A", "<A,A]"] {
    var events: List<Event> = if earlier == "o" { [Event.all[rng.below(2)]] } else { [] }
    for event in [Event.breaks_off, :resumes, :breaks_off, :resumes, :ends] {
      if rng.chance(0.8) { events.push(event) }
    }

    marks = events.map(event => random_mark("A", event, edit rng))
    before = sketch(earlier)[0].marks
    allowed = entry_orders(marks)
      .filter(order => order.filter_map(mark => mark.line).is_sorted())
      .map(order => (before + order).map(mark => mark.event))
    verse = [Event.begins, :ends].map(event => random_mark("B", event, edit rng))
    found = (before + own_order(earlier, marks + verse)).map(mark => mark.event)
    if allowed.any(order => is_orderly(order)) { expect is_orderly(found) }
    if allowed.any(order => is_paired(order)) { expect is_paired(found) }
  }
}
