import ../rules/sketch { random_books, random_misbound_books, sew_as_sheets }
import ./reports { entry_of, tei_lines }

test "a start or an end that isn't marked isn't given as a fact" {
  expect tei_lines(sew_as_sheets(["A> <B"])).filter(line => line.starts_with("<locus"))
    == [`<locus to="1v">?–1v</locus>`, `<locus from="2r">2r–?</locus>`]
}

test "words at a gap are marked defective, and no others" {
  var book = sew_as_sheets(["o o"])
  book.add_mark(book.places()[0], Mark { event: :begins, name: "A", words: "Maðr hét" })
  book.add_mark(book.places()[1], Mark { event: :breaks_off, name: "A", words: "ok mælti" })
  expect tei_lines(book).filter(line => line.contains("incipit") or line.contains("explicit"))
    == ["<incipit>Maðr hét</incipit>", `<explicit defective="true">ok mælti</explicit>`]
}

test "the TEI has all that the description says, for any book" (seed: Int) {
  for book in random_books(seed) + random_misbound_books(seed) {
    survey = Survey(book)
    lines = tei_lines(book)
    for part in entry_of(book).parts {
      if part.rubric == :contents { continue }
      for paragraph in part.paragraphs {
        escaped = paragraph
          .replace("&", "&amp;")
          .replace("<", "&lt;")
          .replace(">", "&gt;")
          .replace("'", "&#39;")
        expect lines.any(line => line.contains(">{escaped}</"))
      }
    }

    for text in rows.texts(survey) {
      expect lines.has("<title>{text.title}</title>") and lines.has("<note>{text.state}</note>")
    }
  }
}
