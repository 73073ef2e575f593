// Everything that can be worked out from a manuscript, gathered in one pass for the page to show.
import ./foliation { Irregularity }
import ./gap_rules
import ./lacunae { Lacuna, Run }
import ./leaf { Leaf }
import ./manuscript { Manuscript }
import ./order
import ./place { Place }
import ./reading { Passage, PlacedMark, Point }
import ./scribes { Stint }
import ./tally { Tally }

part proofs/survey

// `leaves`, `places`, `folios` and `turns` run in step, as bound, and a leaf's *position* is its
// index in them. `order`, `as_read` and `read_folios` run in step too, as read, and its index in
// those is its *turn*. Marks, passages, stints, lacunae and crossings refer to a leaf by its turn.
// Irregularities, and whatever the page selects, refer to it by its position.
pub type Survey {
  pub readonly book: Manuscript,
  pub readonly leaves: List<Leaf>,
  pub readonly places: List<Place>,
  pub readonly folios: List<Size>,
  pub readonly turns: List<Size>,
  pub readonly order: List<Size>,
  pub readonly as_read: List<Leaf>,
  pub readonly read_folios: List<Size>,
  pub readonly tally: Tally,
  pub readonly marks: List<PlacedMark>,
  pub readonly passages: List<Passage>,
  pub readonly titles: List<Text>,
  pub readonly stints: List<Stint>,
  pub readonly scribes: List<Text>,
  pub readonly lacunae: List<Lacuna>,
  pub readonly crossings: List<Lacuna>,
  pub readonly irregularities: List<Irregularity>,
}
  // Only this file can make a Survey, so the reports can rely on all of these.
  claim manuscript.run_in_step(@places, @leaves, @book)
  claim @folios.size == @leaves.size and every at, folio in @folios {
    folio == @leaves[..at + 1].count(leaf => leaf.status.survives)
  }
  claim @order.size == @leaves.size and order.are_inverse(@order, @turns)
  claim @as_read.size == @order.size and every turn, at in @order { @as_read[turn] == @leaves[at] }
  claim are_folios_as_read(@read_folios, @order, @as_read, @folios)
  claim reading.are_marks_of(@marks, @as_read) and reading.are_in_order(@marks)
  claim reading.are_passages_of(@passages, @marks)
  claim every placed in @marks { @titles.count_of(placed.mark.name) == 1 }
  claim @lacunae.filter_map(lacuna => lacuna.broken) == @marks.filter(gap_rules.is_break)
  claim @lacunae.filter_map(lacuna => lacuna.resumed) == @marks.filter(gap_rules.picks_up)
  claim gap_rules.account_for(@lacunae, 0, @as_read.size, @as_read, @marks, @passages)
  claim every lacuna in @lacunae { gap_rules.passes_only_slips(lacuna, @marks, @as_read) }
  claim gap_rules.are_crossings(@crossings, @passages, @as_read)

pub fn Survey.new(book: Manuscript) -> Survey {
  claim result.book == book and result.leaves == book.leaves()
  claim result.order == book.order()
  claim result.marks == reading.text_marks(result.as_read)
  claim result.passages == reading.passages(result.as_read, result.marks)
  claim result.crossings == lacunae.crossings(result.as_read, result.passages)
  claim result.lacunae == lacunae.compare(result.as_read, result.marks, result.passages)
  claim result.irregularities
    == if book.numbers_are_older == true {
      foliation.irregularities(result.as_read, book.numbering)
        .map(odd => odd.placed_by(result.order))
    } else {
      foliation.irregularities(result.leaves, book.numbering)
    }

  claim result.stints == scribes.stints(result.as_read)
  claim result.tally == tally.tally(result.leaves)
  claim result.tally.surviving == book.leaves().count(leaf => leaf.status.survives)
  claim result.tally.original - result.tally.lost + result.tally.inserted == result.tally.surviving

  leaves = book.leaves()
  folios = tally.count_folios(leaves)
  positions = book.order()
  as_read = positions.map(at => leaves[at])
  marks = reading.text_marks(as_read)
  passages = reading.passages(as_read, marks)
  stints = scribes.stints(as_read)
  irregularities = if book.numbers_are_older == true {
    foliation.irregularities(as_read, book.numbering).map(odd => odd.placed_by(positions))
  } else {
    foliation.irregularities(leaves, book.numbering)
  }

  Survey {
    book,
    leaves,
    places: book.places(),
    folios,
    turns: order.turns(positions),
    order: positions,
    as_read,
    read_folios: folios_as_read(positions, as_read, folios),
    tally: tally.tally(leaves),
    marks,
    passages,
    titles: reading.titles(marks),
    stints,
    scribes: scribes.names(stints),
    lacunae: lacunae.compare(as_read, marks, passages),
    crossings: lacunae.crossings(as_read, passages),
    irregularities,
  }
}

// A misbound book has the same texts, gaps and stints as one that has its leaves bound rightly.
pub proof fn misbinding_changes_no_finding(misbound: Manuscript, right: Manuscript) {
  require right.reading_order is none
  claim if Survey(misbound) returns a and Survey(right) returns b and b.leaves == a.as_read {
    a.marks == b.marks
      and a.passages == b.passages
      and a.lacunae == b.lacunae
      and a.crossings == b.crossings
      and a.stints == b.stints
  }
}

// Whether each surviving leaf has its own folio, and each other has that of the surviving leaf
// that's read before it, or 0 if there's none.
spec fn are_folios_as_read(
  found: [Size],
  positions: [Size],
  as_read: [Leaf],
  folios: [Size],
) -> Bool {
  found.size == positions.size == as_read.size and every turn, folio in found {
    if as_read[turn].status.survives {
      folios.get(positions[turn]) == folio
    } else {
      folio == (found.get(turn - 1) else 0)
    }
  }
}

fn folios_as_read(positions: [Size], as_read: [Leaf], folios: [Size]) -> List<Size> {
  require positions.size == as_read.size
  claim are_folios_as_read(result, positions, as_read, folios)

  var found = List<Size>()
  for turn, at in positions {
    found.push(if as_read[turn].status.survives { folios[at] } else { found.last() else 0 })
  }

  found
}

// The position of a gathering's first leaf among all the leaves.
pub fn Survey.start_of(self, gathering: Size) -> Size { @book.start_of(gathering) }

pub fn Survey.position_of(self, place: Place) -> Size {
  claim if @book.has(place) { @places.get(result) == place }

  @start_of(place.gathering) + place.leaf
}

pub fn Survey.turn_of(self, place: Place) -> Size { @turns[@position_of(place)] }

pub fn Survey.mate_of(self, leaf: Size) -> Size? {
  require leaf < @leaves.size
  spec own = @places[leaf]
  claim if result is some(mate) { mate < @leaves.size }
  claim every at, other in @places {
    (result == some(at))
      == (other.gathering == own.gathering
        and @book.gatherings[own.gathering].are_joined(own.leaf, other.leaf))
  }

  place = @places[leaf]
  @start_of(place.gathering) + try @book.gatherings[place.gathering].mate_of(place.leaf)
}

// How many leaves are lost just after this folio, as the book is read. The front of it is folio 0.
pub spec fn Survey.lost_after(self, folio: Int) -> Int {
  range_list(0, @as_read.size)
    .count(at => @as_read[at].status == :lost and @read_folios[at] == folio)
}

// The places where a lacuna's leaves are lost.
pub fn Survey.runs_of(self, lacuna: Lacuna) -> List<Run> {
  proved require @lacunae.has(lacuna)
  claim gap_rules.runs_share_out(result, @as_read, lacuna.from, lacuna.to)
  claim result.sum(run => run.lost) == lacuna.lost
  claim every run in result { run.lost > 0 and is_whole_place(self, run) }

  found = lacunae.runs(@as_read, lacuna.from, lacuna.to)
  prove every run in found { is_whole_place(self, run) } by { a_run_has_its_own_folio(self, run) }
  found
}

// Whether a run has all the leaves that are gone after its folio, and no others.
spec fn is_whole_place(survey: Survey, run: Run) -> Bool {
  run.from < survey.as_read.size
    and run.lost == survey.lost_after(survey.read_folios[run.from])
    and every at, leaf in survey.as_read {
      if not leaf.status.survives {
        (run.from <= at < run.to) == (survey.read_folios[at] == survey.read_folios[run.from])
      }
    }
}

// Every lost leaf is in a run that's cited by the leaf's own folio.
pub proof fn no_loss_goes_untold(survey: Survey, at: Size) {
  require at < survey.as_read.size and survey.as_read[at].status == :lost
  claim any lacuna in survey.lacunae {
    lacuna.lost > 0 and any run in survey.runs_of(lacuna) {
      survey.read_folios[run.from] == survey.read_folios[at]
    }
  }

  // The lacuna that takes the leaf is the one that has its run.
  prove any lacuna in survey.lacunae { lacuna.from <= at < lacuna.to and lacuna.lost > 0 }
}

// No two runs are cited by the same folio, whether they're in the same lacuna or not.
pub proof fn no_loss_is_told_twice(survey: Survey, a: Size, b: Size, run_a: Size, run_b: Size) {
  require a < survey.lacunae.size and b < survey.lacunae.size
  claim if survey.runs_of(survey.lacunae[a]).get(run_a) is some(first)
      and survey.runs_of(survey.lacunae[b]).get(run_b) is some(second)
      and survey.read_folios[first.from] == survey.read_folios[second.from] {
    a == b and run_a == run_b
  }
}

// Part of the reading that keeps to consecutive folios.
pub data Span { from: Point, to: Point }

// Divides what's read from one point to another wherever the folios jump.
pub fn Survey.spans(self, from: Point, to: Point) -> List<Span> {
  var found = List<Span>(), start = from, previous = from.leaf
  for turn in from.leaf + 1..=to.leaf {
    if not @as_read[turn].status.survives { continue }
    if @read_folios[turn] != @read_folios[previous] + 1 {
      found.push(Span { from: start, to: Point { leaf: previous, side: :verso } })
      start = Point { leaf: turn, side: :recto }
    }

    previous = turn
  }

  found + [Span { from: start, to }]
}

// The spans that the whole book is read in. It has more than one just if its surviving leaves
// aren't read as bound.
pub fn Survey.all_spans(self) -> List<Span> {
  first = @as_read.find_where(leaf => leaf.status.survives) else return []
  @spans(Point { leaf: first, side: :recto }, reading.last_page(@as_read))
}
