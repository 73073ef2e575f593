// How leaves, pages and gatherings are cited. A folio is always the true count as bound, whatever
// is written on the leaves.
import ../rules/reading { Passage, Point }
import ../rules/survey { Survey }

// Gives "f. 12" if the leaf survives, and otherwise its place, as in "leaf 4 of gathering II".
pub fn leaf(survey: Survey, position: Size) -> Text {
  if survey.leaves[position].status.survives { return "f. {survey.folios[position]}" }
  own = survey.places[position]
  "leaf {own.leaf + 1} of gathering {roman(own.gathering + 1)}"
}

// Gives a leaf's gathering and its position there, as in "II.4".
pub fn place(survey: Survey, position: Size) -> Text {
  own = survey.places[position]
  "{roman(own.gathering + 1)}.{own.leaf + 1}"
}

// Says where a leaf that's gone used to be read, as in "after f. 10".
pub fn loss(survey: Survey, turn: Size) -> Text {
  folio = survey.read_folios[turn]
  if folio == 0 { "at the front of the book" } else { "after f. {folio}" }
}

// Gives a folio, a side and any line, as in "16v:18".
pub fn point(survey: Survey, at: Point) -> Text {
  require at.leaf < survey.leaves.size
  spec folio = survey.leaves[..survey.order[at.leaf] + 1].count(it => it.status.survives)
  claim result.starts_with(if at.side == :recto { "{folio}r" } else { "{folio}v" })

  line = at.line.map(number => ":{number}") else ""
  "{survey.folios[survey.order[at.leaf]]}{at.side.letter}{line}"
}

// Gives what's read from one point to another, as in "1r–4v, 9r–12v, 5r–8v".
pub fn spans(survey: Survey, from: Point, to: Point) -> Text {
  survey.spans(from, to).map(it => range(point(survey, it.from), point(survey, it.to))).join(", ")
}

// A start or an end that hasn't been marked is a question mark.
pub fn passage(survey: Survey, cited: Passage) -> Text {
  if cited.opening is none { return "?–{point(survey, cited.to)}" }
  if cited.closing is none { return "{point(survey, cited.from)}–?" }
  spans(survey, cited.from, cited.to)
}

// The folios of a gathering, as in "ff. 8–13", or none if the whole of it is gone.
pub fn gathering(survey: Survey, index: Size) -> Text? {
  start = survey.start_of(index)
  leaves = survey.book.gatherings[index].leaves
  first = try leaves.find_where(it => it.status.survives)
  folios_between(survey.folios[start + first], survey.folios[start + leaves.size - 1])
}

// Gives these folios in their own order, as in "ff. 2, 9–12, 5–7".
pub fn folios(all: [Size]) -> Text {
  runs = List.filled_by(all.size, at => at).chunks_by(at => all[at] - at)
  folio_runs(runs.map(run => (all[run[0]], all[run[run.size - 1]])))
}

expect folios([4]) == "f. 4" and folios([2, 5, 6, 7, 9]) == "ff. 2, 5–7, 9"

// Gives these two folios and all between them.
pub fn folios_between(first: Size, last: Size) -> Text { folio_runs([(first, last)]) }

// Each run is given by its first folio and its last.
fn folio_runs(runs: [(Size, Size)]) -> Text {
  is_one_folio = runs is [(first, last)] and first == last
  ranges = runs.map(run => range("{run.0}", "{run.1}"))
  "{if is_one_folio { "f." } else { "ff." }} {ranges.join(", ")}"
}

pub fn range(first: Str, last: Str) -> Text {
  if first == last { first } else { "{first}–{last}" }
}

const numerals: List<(Int, Text)> = [
  (1000, "M"), (900, "CM"), (500, "D"), (400, "CD"), (100, "C"), (90, "XC"), (50, "L"), (40, "XL"),
  (10, "X"), (9, "IX"), (5, "V"), (4, "IV"), (1, "I"),
]

pub fn roman(number: Size) -> Text {
  var written = "", left = number
  for (worth, numeral) in numerals {
    written.add(numeral.repeat(left / worth))
    left %= worth
  }

  written
}

expect [1, 4, 9, 14, 26, 49].map(n => roman(n)) == ["I", "IV", "IX", "XIV", "XXVI", "XLIX"]
