// The manuscript that a first visit shows. The sagas are real, but this copy of them is invented,
// with a few puzzles left in it.
import ./foliation { Sequence }
import ./gathering { Gathering }
import ./leaf { Leaf, Mark, Status }
import ./manuscript { Details, Manuscript }
import ./place { Place }

const gisli = "Gísla saga"
const hrafnkell = "Hrafnkels saga"
const confederates = "Bandamanna saga"
const audun = "Auðunar þáttr"
const verse = "Vísa"

const details = Details {
  shelfmark: "Example 1 4to",
  name: "Hvalnesbók",
  repository: "An invented collection",
  origin: "Iceland",
  date: "c. 1400",
  material: "Parchment, with two paper leaves",
  dimensions: "215 × 160 mm",
}

// Each row has a gathering and a leaf, both counted from 1.
const losses: List<(Size, Size, Status)> = [
  (1, 1, :lost),
  (2, 4, :lost),
  (2, 5, :lost),
  (4, 7, :lost),
  (5, 2, :lost),
  (7, 3, :lost),
  (7, 8, :cancelled),
]

const slip = Leaf { status: :inserted, note: "A paper slip, 17th century." }
const supply = Leaf { status: :replacement, note: "Paper, 17th century." }

// These rows count a gathering's inserted leaves too.
const marks: List<(Size, Size, Mark)> = [
  (1, 2, Mark { event: :begins_midway, name: gisli, missing: 1 }),
  (1, 2, Mark { event: :new_scribe, name: "Hand A" }),
  (2, 3, Mark { event: :breaks_off, name: gisli, side: :verso, missing: 2 }),
  (2, 6, Mark { event: :resumes, name: gisli }),
  (
    3,
    2,
    Mark {
      event: :ends,
      name: gisli,
      side: :verso,
      line: 18,
      words: "Lúkum vér hér Gísla sǫgu Súrssonar",
    },
  ),
  (
    3,
    2,
    Mark {
      event: :begins,
      name: hrafnkell,
      side: :verso,
      line: 19,
      words: "Þat var á dǫgum Haralds konungs",
    },
  ),
  (3, 7, Mark { event: :begins, name: verse }),
  (3, 7, Mark { event: :ends, name: verse, side: :verso }),
  (3, 7, Mark { event: :new_scribe, name: "Hand C" }),
  (3, 8, Mark { event: :new_scribe, name: "Hand A" }),
  (4, 6, Mark { event: :breaks_off, name: hrafnkell, side: :verso, missing: 3 }),
  (4, 8, Mark { event: :resumes, name: hrafnkell }),
  (5, 3, Mark { event: :new_scribe, name: "Hand C" }),
  (5, 4, Mark { event: :new_scribe, name: "Hand A" }),
  (5, 5, Mark { event: :ends, name: hrafnkell, side: :verso, line: 24 }),
  (5, 6, Mark { event: :begins, name: confederates, words: "Ófeigr hét maðr" }),
  (5, 6, Mark { event: :new_scribe, name: "Hand B" }),
  (6, 3, Mark { event: :breaks_off, name: confederates, side: :verso, missing: 2 }),
  (6, 4, Mark { event: :resumes, name: confederates }),
  (6, 6, Mark { event: :ends, name: confederates, side: :verso }),
  (7, 1, Mark { event: :begins, name: audun, words: "Maðr hét Auðunn" }),
  (7, 7, Mark { event: :ends, name: audun, line: 11 }),
]

pub fn manuscript() -> Manuscript {
  var book = Manuscript([8, 8, 8, 8, 8, 6, 8].map(size => Gathering(size)), details: details)
  for (gathering, leaf, status) in losses { _ = book.set_status(at(gathering, leaf), status) }
  _ = book.add_leaves(at(3, 6), :leaf_after, slip)
  _ = book.add_leaves(at(5, 2), :leaf_after, supply)
  for (gathering, leaf, mark) in marks { book.add_mark(at(gathering, leaf), mark) }

  number_from(edit book, at(1, 2), 1)
  number_from(edit book, at(2, 6), 13)
  number_from(edit book, at(6, 4), 43)
  book.renumber(at(3, 4), "91")
  book
}

fn at(gathering: Size, leaf: Size) -> Place { Place { gathering: gathering - 1, leaf: leaf - 1 } }

fn number_from(edit book: Manuscript, start: Place, first: Int) {
  places = book.places()
  from = places.find(start) else panic("the example has no such leaf")
  sequence = Sequence { first, counts_lost: false, counts_inserted: false }
  numbers = sequence.numbers(book.leaves()[from..], book.numbering)
  book.renumber_all(numbers.map(((offset, number)) => (places[from + offset], number)))
}
