// Describes the gatherings as a catalog would.
import ../rules/leaf { Status }
import ../rules/survey { Survey }
import ../rules/tally
import ./cite { roman }
import ./discrepancy { leaves }

const superscripts: List<Text> = ["⁰", "¹", "²", "³", "⁴", "⁵", "⁶", "⁷", "⁸", "⁹"]

fn raised(number: Size) -> Text {
  if number < 10 { superscripts[number] } else { raised(number / 10) + superscripts[number % 10] }
}

// Gives each gathering's original leaves, losses and insertions, as in "I⁸⁻¹, II⁸, III¹⁰⁺¹".
pub fn formula(survey: Survey) -> Text {
  List
    .filled_by(survey.book.gatherings.size, index => {
      counts = tally.tally(survey.book.gatherings[index].leaves)
      lost = if counts.lost > 0 { "⁻{raised(counts.lost)}" } else { "" }
      inserted = if counts.inserted > 0 { "⁺{raised(counts.inserted)}" } else { "" }
      "{roman(index + 1)}{raised(counts.original)}{lost}{inserted}"
    })
    .join(", ")
}

// As in "II, ff. 8–13. Sheets: 8+13, 9+12, 10+11, lost+lost. 2 leaves lost after f. 10."
pub fn describe(survey: Survey, gathering: Size) -> Text {
  size = survey.book.gatherings[gathering].leaves.size
  folios = cite.gathering(survey, gathering)
    else return "{roman(gathering + 1)}, {leaves(size)}, wholly lost."
  start = survey.start_of(gathering)
  sentences = ["{roman(gathering + 1)}, {folios}"]
    + pairings(survey, start, size)
    + absences(survey, start, size)
    + insertions(survey, start, size)
  sentences.join(". ") + "."
}

fn pairings(survey: Survey, start: Size, size: Size) -> List<Text> {
  var sheets = List<Text>(), singles = List<Text>()
  for at in start..start + size {
    match survey.mate_of(at) {
      some(mate) => if at < mate { sheets.push("{brief(survey, at)}+{brief(survey, mate)}") }
      none => singles.push(brief(survey, at))
    }
  }

  var sentences = List<Text>()
  if not sheets.is_empty() { sentences.push("Sheets: {sheets.join(", ")}") }
  if not singles.is_empty() { sentences.push("Single: {singles.join(", ")}") }
  sentences
}

fn brief(survey: Survey, leaf: Size) -> Text {
  status = survey.leaves[leaf].status
  if status.survives { "{survey.folios[leaf]}" } else { status.name }
}

// Leaves that went in the same way from the same spot are counted together.
fn absences(survey: Survey, start: Size, size: Size) -> List<Text> {
  var counts = Map<(Status, Text), Int>(), has_survivor = false
  for at in start..start + size {
    (status, folio) = (survey.leaves[at].status, survey.folios[at])
    if status.survives {
      has_survivor = true
    } else {
      spot = if has_survivor { "after f. {folio}" } else { "before f. {folio + 1}" }
      counts.get_or_insert((status, spot), 0) += 1
    }
  }

  counts.map(((status, spot), count) => "{leaves(count)} {status.name} {spot}")
}

fn insertions(survey: Survey, start: Size, size: Size) -> List<Text> {
  var sentences = List<Text>()
  for at in start..start + size {
    match survey.leaves[at].status {
      :inserted => sentences.push("F. {survey.folios[at]} is inserted")
      :replacement => sentences.push("F. {survey.folios[at]} is a replacement")
      else => {}
    }
  }

  sentences
}

expect raised(108) == "¹⁰⁸"
