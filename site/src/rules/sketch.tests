// Lets a test write out a row of leaves in one line, as in "<A o A] x x [A A>".
//
// Each word is a leaf, and "o", "x", "c", "i" and "r" are bare ones: original, lost, cancelled,
// inserted and replacement. Any other word lists a leaf's marks, with commas between them, and may
// start with "i:" for an inserted leaf or "r:" for a replacement. Marks that open are on the recto,
// and those that close on the verso.
//
//     <A  begins    (A  begins imperfectly    [A  resumes    A]  breaks off    A>  ends
//
// A mark can end with an estimate of the missing leaves, as in "A]=2". A text's title is
// its letter, but E, G and N stand for Egils saga, Gísla saga and Njáls saga.
import random
import ./additions { Addition }
import ./gathering { Gathering }
import ./leaf { Estimate, Event, Leaf, Line, Mark, Side, Status }
import ./manuscript { Manuscript, Numbering }

pub fn sketch(row: Str) -> List<Leaf> { row.words().list().map(word => sketch_leaf(word)) }

// Makes each row a gathering of nested sheets, in which inserted leaves and replacements have mates
// like any other.
pub fn sew_as_sheets(rows: [Str]) -> Manuscript {
  gatherings = rows.map(row => {
    leaves = sketch(row)
    var gathering = Gathering(leaves.size)
    for at, leaf in leaves { gathering.set_leaf(at, leaf) }
    gathering
  })

  Manuscript(gatherings)
}

// Makes each row a gathering whose original leaves are nested sheets. Its inserted leaves and
// replacements are single.
pub fn sew_with_singles(rows: [Str]) -> Manuscript {
  gatherings = rows.map(row => {
    leaves = sketch(row)
    var gathering = Gathering(max(leaves.count(leaf => leaf.status.is_original), 1))
    for at, leaf in leaves {
      if leaf.status.is_original {
        gathering.set_leaf(at, leaf)
      } else {
        gathering.insert(at, leaf)
      }
    }

    // A gathering can't start empty, so a row that has no original leaf has one to spare.
    if gathering.leaves.size > leaves.size { gathering.remove(leaves.size) }
    gathering
  })

  Manuscript(gatherings)
}

// Short rows with many losses and only two texts, so that their marks often meet.
pub fn random_rows(seed: Int) -> List<Text> {
  bare = "o o x x x c i r r".words().list()
  kinds = ["", "", "", "i:", "r:"]
  marked = "<A (A [A [A A] A] A]=1 A]=2 A> [A,A] <B (B=1 [B B] B> <B,B>".words().list()
  var rng = random.new(seed), rows = List<Text>()
  for _ in 0..40 {
    var row = ""
    for _ in 0..rng.between(1, 10) {
      if rng.chance(0.65) {
        row.add("{bare[rng.below(bare.size)]} ")
      } else {
        row.add("{kinds[rng.below(kinds.size)]}{marked[rng.below(marked.size)]} ")
      }
    }

    rows.push(row)
  }

  rows
}

// Rows that have one long gap, in which slips and replacements often part the losses.
pub fn random_gaps(seed: Int) -> List<Text> {
  inside = "x x x c i r r i:<C,C>".words().list()
  (fronts, backs) = (["", "<A,A]", "<A,A]=3", "r:<A,A]"], ["", "[A,A>", "(B,B>", "r:<B,B>"])
  var rng = random.new(seed)
  List.filled_by(40, _ => {
    gap = List.filled_by(rng.between(1, 8), _ => inside[rng.below(inside.size)]).join(" ")
    "{fronts[rng.below(fronts.size)]} {gap} {backs[rng.below(backs.size)]}"
  })
}

// Rows in which other texts start and stop inside a long one, often on slips.
pub fn random_nestings(seed: Int) -> List<Text> {
  inside = "o x c i i r i:<B i:<B i:[B i:B> i:B] <B B> r:B> i:<C,C> i:(C C> A],[A".words().list()
  var rng = random.new(seed)
  List.filled_by(40, _ => {
    "<A {List.filled_by(rng.between(1, 8), _ => inside[rng.below(inside.size)]).join(" ")} A>"
  })
}

// Books of a few random rows, with marks on any side and line, and with scribes, written numbers,
// notes and leaves that were added by hand.
pub fn random_books(seed: Int) -> List<Manuscript> {
  var rng = random.new(seed), books = List<Manuscript>()
  for rows in random_rows(seed).chunks(4) {
    var gatherings = sew_as_sheets(rows[..rng.between(1, rows.size)].map(row => row[..])).gatherings
    numbering = Numbering.all[rng.below(Numbering.all.size)]
    for edit gathering in gatherings {
      added = Leaf { status: Status.all[rng.below(Status.all.size)] }
      addition = Addition.all[rng.below(Addition.all.size)]
      _ = additions.add(edit gathering, rng.below(gathering.leaves.size), addition, added)
      for at, leaf in copy gathering.leaves { gathering.set_leaf(at, written_on(leaf, edit rng)) }
    }

    books.push(Manuscript(gatherings, numbering: numbering))
  }

  books
}

// Has a run of leaves read after another, or else at the front. All three are counted as bound,
// from 1, and lost leaves count too.
pub fn misbind(edit book: Manuscript, first: Size, last: Size, after: Size?) {
  book.read_after(first - 1, last - 1, after.map(at => at - 1)) catch _ { panic("it was refused") }
}

// The same books, each with a few runs of leaves read elsewhere.
pub fn random_misbound_books(seed: Int) -> List<Manuscript> {
  var rng = random.new(seed), books = random_books(seed)
  for edit book in books {
    count = book.leaves().size
    for _ in 0..rng.between(1, 4) {
      first = rng.between(1, count)
      last = min(first + rng.below(5), count)
      after = rng.between(1, count)
      misbind(edit book, first, last, if first <= after <= last { none } else { after })
    }
  }

  books
}

// Each order that these marks could be entered in.
pub fn entry_orders(marks: [Mark]) -> List<List<Mark>> {
  if marks.is_empty() { return [[]] }
  var orders = List<List<Mark>>()
  for at, mark in marks {
    for rest in entry_orders(marks[..at] + marks[at + 1..]) { orders.push([mark] + rest) }
  }

  orders
}

fn written_on(take leaf: Leaf, edit rng: random.Rng) -> Leaf {
  leaf.number = ["", "1", "2", "3", "5", "2bis"][rng.below(6)]
  if rng.chance(0.1) { leaf.note = "Torn & <stained>" }
  while leaf.status.survives and rng.chance(0.2) {
    leaf.marks.push(Mark { event: :new_scribe, name: "Hand {rng.below(3)}" })
  }

  for edit mark in leaf.marks {
    if rng.chance(0.3) { mark.side = Side.all[rng.below(2)] }
    if rng.chance(0.3) { mark.line = Line.of(rng.between(1, 3)) }
  }

  leaf
}

fn sketch_leaf(word: Str) -> Leaf {
  match word {
    "o" => Leaf {}
    "x" => Leaf { status: :lost }
    "c" => Leaf { status: :cancelled }
    "i" => Leaf { status: :inserted }
    "r" => Leaf { status: :replacement }
    else => {
      (kind, rest) = word.cut(':')
      status: Status = if rest is none { :original } else { sketch_leaf(kind).status }
      Leaf { status, marks: (rest else word).split(',').list().map(part => sketch_mark(part)) }
    }
  }
}

fn sketch_mark(part: Str) -> Mark {
  (signed, estimate) = part.cut('=')
  (event, letter) = match signed[0] {
    '<' => (Event.begins, signed[1..])
    '(' => (Event.begins_midway, signed[1..])
    '[' => (Event.resumes, signed[1..])
    else => (if signed[1] == ']' { Event.breaks_off } else { Event.ends }, signed[..1])
  }

  missing = Estimate.of((estimate else "").to_int() else 0)
  Mark { event, name: title_of(letter), side: if event.opens { :recto } else { :verso }, missing }
}

fn title_of(letter: Str) -> Text {
  ["Egils saga", "Gísla saga", "Njáls saga"].first_where(it => it.starts_with(letter)) else letter
}
