// The description as a TEI <msDesc> element, which is what manuscript catalogs exchange.
import markup
import ../rules/leaf { Mark }
import ../rules/reading { Passage }
import ../rules/survey { Survey }
import ./cite
import ./description { Description }
import ./rows { TextRow }

// An element, already written out. All text goes in through `say`, which escapes it.
data Xml { lines: List<Text> }

pub fn write(survey: Survey, entry: Description) -> Text {
  details = survey.book.details
  queries = entry.part(:explained) + entry.part(:to_examine)
  document = nest(
    "msDesc",
    [
      nest("msIdentifier", [
        say("repository", details.repository),
        say("idno", description.shelfmark(details)),
        say("msName", details.name),
      ]),
      nest("msContents", rows.texts(survey).map(text => item(text, survey))),
      physical(survey, entry),
      nest("history", [
        nest("origin", [say("origPlace", details.origin), say("origDate", details.date)]),
      ]),
      nest("additional", [nest("adminInfo", [paragraphs("note", queries)])]),
    ],
    attributes: ` xmlns="http://www.tei-c.org/ns/1.0"`,
  )

  `<?xml version="1.0" encoding="UTF-8"?>` + "\n{document.lines.join("\n")}\n"
}

fn physical(survey: Survey, entry: Description) -> Xml {
  details = survey.book.details
  support = nest("supportDesc", [
    say("support", details.material),
    say("extent", description.join_given(entry.part(:extent) + [details.dimensions], " ")),
    paragraphs("foliation", entry.part(:numbering)),
    paragraphs("collation", entry.part(:collation) + entry.part(:order)),
    paragraphs("condition", entry.part(:lacunae) + entry.part(:notes)),
  ])

  hands = entry.part(:scribes).map(scribe => say("handNote", scribe))
  nest("physDesc", [
    nest("objectDesc", [support], attributes: ` form="codex"`),
    nest("handDesc", hands, attributes: " hands=\"{hands.size}\""),
  ])
}

fn item(text: TextRow, survey: Survey) -> Xml {
  places = survey.passages.filter(it => it.title == text.title).flat_map(it => loci(it, survey))
  quoted = survey.marks.filter(it => it.mark.name == text.title).map(it => quotation(it.mark))
  nest("msItem", places + [say("title", text.title)] + quoted + [say("note", text.state)])
}

// Each of a passage's spans has its own, if both its ends are marked.
fn loci(passage: Passage, survey: Survey) -> List<Xml> {
  if passage.opening is none or passage.closing is none { return [locus(passage, survey)] }
  spans = survey.spans(passage.from, passage.to)
  spans.map(part => locus(Passage { ..passage, from: part.from, to: part.to }, survey))
}

// An end that hasn't been marked is only a guess, so it isn't given as an attribute.
fn locus(passage: Passage, survey: Survey) -> Xml {
  from = if passage.opening is none { "" } else { " from=\"{cite.point(survey, passage.from)}\"" }
  to = if passage.closing is none { "" } else { " to=\"{cite.point(survey, passage.to)}\"" }
  say("locus", cite.passage(survey, passage), attributes: from + to)
}

fn quotation(mark: Mark) -> Xml {
  defective = if mark.event.borders_gap { ` defective="true"` } else { "" }
  say(if mark.event.opens { "incipit" } else { "explicit" }, mark.words, attributes: defective)
}

fn paragraphs(tag: Str, texts: [Text]) -> Xml { nest(tag, texts.map(text => say("p", text))) }

// An element that would be empty is left out, here and in `nest`.
fn say(tag: Str, text: Str, attributes: Str = "") -> Xml {
  if text.is_empty() { return Xml { lines: [] } }
  escaped: Html = "{text}"
  Xml { lines: ["<{tag}{attributes}>{escaped.xml()}</{tag}>"] }
}

fn nest(tag: Str, children: [Xml], attributes: Str = "") -> Xml {
  inner = children.flat_map(child => child.lines.map(line => "  {line}"))
  if inner.is_empty() { return Xml { lines: [] } }
  Xml { lines: ["<{tag}{attributes}>"] + inner + ["</{tag}>"] }
}
