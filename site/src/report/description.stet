// The catalog description.
import ../rules/foliation
import ../rules/lacunae { Lacuna }
import ../rules/manuscript { Details }
import ../rules/survey { Survey }
import ./cite
import ./collation
import ./discrepancy { Discrepancy, leaves }
import ./rows { TextRow }
import ./text_checks

pub table Rubric | label: Str {
  contents       | "Contents"
  extent         | "Extent"
  collation      | "Collation"
  order          | "Order"
  numbering      | "Numbering"
  lacunae        | "Lacunae"
  scribes        | "Scribes"
  notes          | "Notes"
  explained      | "Explained"
  to_examine     | "To examine"
}

pub data Part { key rubric: Rubric, paragraphs: List<Text> }
pub data Description { heading: Text, summary: Text, parts: List<Part> }

pub fn shelfmark(details: Details) -> Text {
  if details.shelfmark.is_empty() { "Untitled manuscript" } else { details.shelfmark }
}

// A name for a file about this manuscript, without its extension.
pub fn file_stem(details: Details) -> Text {
  var stem = ""
  for letter in shelfmark(details).chars {
    stem.push_char(if letter is '/' | '\\' | ':' | '.' { ' ' } else { letter })
  }

  stem.words().list().join("-")
}

// Joins those of these pieces that aren't blank.
pub fn join_given(pieces: [Text], between: Str) -> Text {
  pieces.filter(piece => not piece.is_empty()).join(between)
}

// A part that has nothing to say is left out.
pub fn describe(survey: Survey, found: [Discrepancy]) -> Description {
  claim tell_every_text(result.part(:contents), rows.texts(survey))
  claim tell_every_loss(result.part(:lacunae), survey)
  claim result.part(:to_examine).size == found.count(it => it.explanation is none)
  claim every it in found {
    match it.explanation {
      some(text) => result.part(:explained).has("{it.title} ({it.location}). {text}")
      none => result.part(:to_examine).has("{it.title} ({it.location}).")
    }
  }

  details = survey.book.details
  parts = [
    Part { rubric: :contents, paragraphs: contents(survey) },
    Part { rubric: :extent, paragraphs: [extent(survey)] },
    Part { rubric: :collation, paragraphs: gatherings(survey) },
    Part { rubric: :order, paragraphs: order(survey) },
    Part { rubric: :numbering, paragraphs: numbering(survey) },
    Part { rubric: :lacunae, paragraphs: lacunae(survey) },
    Part {
      rubric: :scribes,
      paragraphs: rows.scribes(survey).map(row => "{row.scribe}: {row.extent}."),
    },
    Part { rubric: :notes, paragraphs: notes(survey) },
    Part { rubric: :explained, paragraphs: explained(found) },
    Part { rubric: :to_examine, paragraphs: unexplained(found) },
  ]

  Description {
    heading: join_given([shelfmark(details), details.name], ", "),
    summary: join_given(
      [details.repository, details.origin, details.date, details.material, details.dimensions],
      " · ",
    ),
    parts: parts.filter(part => not part.paragraphs.is_empty()),
  }
}

pub fn Description.part(self, rubric: Rubric) -> List<Text> {
  @parts.first_where(part => part.rubric == rubric)?.paragraphs else []
}

pub fn Description.plain_text(self) -> Text {
  parts = @parts.map(part => "{part.rubric.label}\n{part.paragraphs.join("\n")}")
  join_given([join_given([@heading, @summary], "\n")] + parts, "\n\n") + "\n"
}

// Whether each text has a paragraph, which gives its title, its folios and its state.
spec fn tell_every_text(paragraphs: [Text], texts: [TextRow]) -> Bool {
  paragraphs.size == texts.size and every index, text in texts {
    paragraphs[index].starts_with("{index + 1}. {text.title} ({text.extent}): {text.state}.")
  }
}

fn contents(survey: Survey) -> List<Text> {
  claim tell_every_text(result, rows.texts(survey))

  texts = rows.texts(survey)
  List.filled_by(texts.size, index => {
    text = texts[index]
    "{index + 1}. {text.title} ({text.extent}): {text.state}.{quotations(text.title, survey)}"
  })
}

fn quotations(title: Str, survey: Survey) -> Text {
  quoted =
    survey.marks.filter(placed => placed.mark.name == title and not placed.mark.words.is_empty())
  quoted
    .map(placed => {
      " It {placed.mark.event.verb} at {cite.point(survey, placed.point())}, “{placed.mark.words}”."
    })
    .join("")
}

fn extent(survey: Survey) -> Text {
  counts = survey.tally
  cancelled = survey.leaves.count(leaf => leaf.status == :cancelled)
  of_which = if cancelled > 0 { " ({cancelled} of them cancelled)" } else { "" }
  "{leaves(counts.surviving)}: {counts.original} original, less {counts.lost} lost{of_which}, plus {counts.inserted} inserted."
}

fn gatherings(survey: Survey) -> List<Text> {
  count = survey.book.gatherings.size
  if count == 0 { return [] }
  ["{count.with_noun("gathering", "gatherings")}: {collation.formula(survey)}."]
    + List.filled_by(count, index => collation.describe(survey, index))
}

pub fn order(survey: Survey) -> List<Text> {
  if survey.read_folios.is_sorted() { return [] }
  read = survey.order.filter(at => survey.leaves[at].status.survives).map(at => survey.folios[at])
  ["Bound out of order. Read {cite.folios(read)}."]
}

fn numbering(survey: Survey) -> List<Text> {
  runs = foliation.runs(survey.leaves, survey.book.numbering)
  if runs.is_empty() { return [] }
  stretches = runs.map(run => {
    (first, last) = (survey.leaves[run.first].number, survey.leaves[run.last].number)
    written = if first.is_empty() { "unnumbered" } else { "as {cite.range(first, last)}" }
    "{cite.folios_between(survey.folios[run.first], survey.folios[run.last])} {written}"
  })

  kind = if survey.book.numbering == :pages {
    "Page numbers written on the rectos"
  } else {
    "Written numbers"
  }

  older = survey.irregularities.filter(odd => odd.step == :counts_losses).map(odd => {
    "The numbers count the loss before {cite.leaf(survey, odd.leaf)}, so they are older than it."
  })

  ["Leaves are cited here by their true count. {kind}: {stretches.join("; ")}."] + older
}

// What's true of the place where this leaf was, as in "2 leaves lost after f. 10".
spec fn true_loss(survey: Survey, at: Size) -> [u8] {
  folio = survey.read_folios.get(at) else 0
  count = survey.lost_after(folio)
  place = if folio == 0 { "at the front of the book" } else { "after f. {folio}" }
  "{count.with_noun("leaf", "leaves")} lost {place}"
}

spec fn true_losses(survey: Survey, lacuna: Lacuna) -> [u8] {
  if lacuna.lost == 0 { return "No leaf is known to be lost" }
  survey.runs_of(lacuna).map(run => true_loss(survey, run.from)).join(", ")
}

// Whether each lacuna has a paragraph, whose first sentence gives its losses and any supply.
spec fn tell_every_loss(paragraphs: [Text], survey: Survey) -> Bool {
  paragraphs.size == survey.lacunae.size and every index, lacuna in survey.lacunae {
    ending = if lacuna.verdict == :supplied { ", and replaced. " } else { ". " }
    paragraphs[index].starts_with(true_losses(survey, lacuna) + ending)
  }
}

fn tell_losses(lacuna: Lacuna, survey: Survey) -> Text {
  proved require survey.lacunae.has(lacuna)
  claim result == true_losses(survey, lacuna)

  if lacuna.lost == 0 { return "No leaf is known to be lost" }
  survey.runs_of(lacuna)
    .map(run => "{leaves(run.lost)} lost {cite.loss(survey, run.from)}")
    .join(", ")
}

fn lacunae(survey: Survey) -> List<Text> {
  claim tell_every_loss(result, survey)

  survey.lacunae.map(lacuna => {
    loss = tell_losses(lacuna, survey)
    text = text_checks.tell_text(lacuna, survey)
    if lacuna.verdict == :supplied { return "{loss}, and replaced. {text}." }
    estimate = lacuna.missing.map(count => ", lacking text for about {leaves(count)}") else ""
    "{loss}. {text}{estimate}."
  })
}

fn notes(survey: Survey) -> List<Text> {
  var found = List<Text>()
  for at, leaf in survey.leaves {
    if not leaf.note.is_empty() { found.push("On {cite.leaf(survey, at)}: {leaf.note}") }
  }

  found
}

fn explained(found: [Discrepancy]) -> List<Text> {
  found.filter_map(it => it.explanation.map(text => "{it.title} ({it.location}). {text}"))
}

fn unexplained(found: [Discrepancy]) -> List<Text> {
  found.filter(it => it.explanation is none).map(it => "{it.title} ({it.location}).")
}
