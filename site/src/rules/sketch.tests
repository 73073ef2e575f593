// Lets a test write out a row of leaves in one line, as in "<A o A] x x [A A>".
//
// Each word is a leaf, and "o", "x", "c", "i" and "r" are bare ones: original, lost, cancelled,
// inserted and replacement. Any other word lists a leaf's marks, with commas between them, and may
// start with "i:" for an inserted leaf. Marks that open are on the recto, and those that close on
// the verso.
//
//     <A  begins    (A  begins imperfectly    [A  resumes    A]  breaks off    A>  ends
//
// A mark can end with an estimate of the missing leaves, as in "A]=2".
import ./gathering { Gathering }
import ./leaf { Estimate, Event, Leaf, Mark, Status }
import ./manuscript { Manuscript }

pub fn sketch(row: Str) -> List<Leaf> { row.words().list().map(word => sketch_leaf(word)) }

// Sews each row into a gathering of nested sheets.
pub fn bind(rows: [Str]) -> Manuscript {
  gatherings = rows.map(row => {
    leaves = sketch(row)
    var gathering = Gathering(leaves.size)
    for at, leaf in leaves { gathering.set_leaf(at, leaf) }
    gathering
  })

  Manuscript { gatherings }
}

fn sketch_leaf(word: Str) -> Leaf {
  match word {
    "o" => Leaf {}
    "x" => Leaf { status: :lost }
    "c" => Leaf { status: :cancelled }
    "i" => Leaf { status: :inserted }
    "r" => Leaf { status: :replacement }
    else => {
      status: Status = if word.starts_with("i:") { :inserted } else { :original }
      marks = (word.strip_prefix("i:") else word).split(',').list().map(part => sketch_mark(part))
      Leaf { status, marks }
    }
  }
}

fn sketch_mark(part: Str) -> Mark {
  (signed, estimate) = part.cut('=')
  (event, name) = match signed[0] {
    '<' => (Event.begins, signed[1..])
    '(' => (Event.begins_midway, signed[1..])
    '[' => (Event.resumes, signed[1..])
    else => (if signed[1] == ']' { Event.breaks_off } else { Event.ends }, signed[..1])
  }

  missing = Estimate.of((estimate else "").to_int() else 0)
  Mark { event, name, side: if event.opens { :recto } else { :verso }, missing }
}
