import json
import test_tabs { BrowserTab, css, open_tab }
import ../rules/sketch { sew_as_sheets }
import ./browsing { open_file }

with test_tabs

fn cells(tab: BrowserTab, table: Str, column: Int) -> List<Text> {
  tab.texts(css("table[aria-label='{table}'] tbody td:nth-child({column})"))
}

test "every gap is set beside its loss" {
  tab = open_tab("/")
  tab.click("Texts and gaps")
  table = "Gaps against losses"
  expect cells(tab, table, 1) == [
    "at the front of the book",
    "after f. 10",
    "after f. 28",
    "after f. 30",
    "at f. 40",
    "after f. 45",
  ]
  expect cells(tab, table, 2)[..2]
    == ["Gísla saga begins imperfectly at 1r", "Gísla saga breaks off at 10v and resumes at 11r"]
  expect cells(tab, table, 3) == ["1 leaf", "2 leaves", "3 leaves", "none", "2 leaves", "none"]
  expect cells(tab, table, 4) == ["1", "2", "1", "1", "0", "1"]
  expect cells(tab, table, 5)
    == ["Agrees", "Agrees", "Too few leaves lost", "Replaced", "No leaf is lost", "Text runs on"]
}

test "the tables and the TEI follow a book with scattered losses and supplies" {
  book = sew_as_sheets([
    "x x",
    "r:<A r:A>",
    "<B B]=2 x x",
    "r r",
    "[B B]=3 x o",
    "o x o x i i x (C=2 C> o",
  ])
  tab = open_tab("/")
  open_file(tab, json.encode(book))
  tab.click("Texts and gaps")
  table = "Gaps against losses"
  expect cells(tab, table, 1) == [
    "at the front of the book",
    "after f. 4",
    "after f. 8",
    "after f. 10",
    "after f. 11 and after f. 13",
  ]
  expect cells(tab, table, 2) == [
    "A has no break",
    "B breaks off at 4v and resumes at 7r",
    "B breaks off at 8v",
    "No text is recorded",
    "C begins imperfectly at 14r",
  ]
  expect cells(tab, table, 3) == ["none", "none", "3 leaves", "unknown", "2 leaves"]
  expect cells(tab, table, 4) == ["2", "2", "1", "1", "2"]
  expect cells(tab, table, 5)
    == ["Replaced", "Replaced", "Too few leaves lost", "Outside any text", "Agrees"]
  expect cells(tab, "Texts", 3)
    == ["wholly supplied", "ends imperfectly, partly supplied", "begins imperfectly"]
  expect tab.texts(css(".query h3")) == [
    "B lacks text for about 3 leaves, but only 1 leaf is lost",
    "1 leaf is lost where no text is recorded",
  ]

  tab.click("Description")
  tab.click("Download TEI")
  lines = tab.downloads()[0].text().lines().map(line => Text(line.trim()))
  expect lines.has("<note>wholly supplied</note>")
  expect lines.has(
    "<p>2 leaves lost after f. 4, and replaced. B breaks off at 4v and resumes at 7r.</p>"
  )
}

test "a gap that's partly replaced is a queried gap in the tables and the TEI, until explained" {
  book = sew_as_sheets(["<A o A]=3 x", "r i", "x x [A A>"])
  tab = open_tab("/")
  open_file(tab, json.encode(book))
  tab.click("Texts and gaps")
  expect cells(tab, "Gaps against losses", 3) == ["3 leaves"]
  expect tab.texts(css("td .badge.danger")) == ["Partly replaced"]
  expect cells(tab, "Texts", 3) == ["1 gap"]
  tab.click("Explain: Only part of the gap in A is replaced")
  tab.type("What you found", "One leaf has it all.")
  tab.click("Save explanation")
  expect tab.texts(css(".open-count")) == ["Nothing to examine"]

  tab.click("Description")
  tab.click("Download TEI")
  tei = tab.downloads()[0].text()
  expect tei.contains("<note>1 gap</note>") and not tei.contains("and replaced")
  expect tei.contains("is replaced (after f. 3 and after f. 5). One leaf has it all.")
}

test "each text and scribe is listed with its folios" {
  tab = open_tab("/")
  tab.click("Texts and gaps")
  expect cells(tab, "Texts", 2)
    == ["1r–10v, 11r–15v:18", "15v:19–28v, 29r–33v:24", "20r–20v", "34r–40v, 41r–43v", "44r–49r:11"]
  expect cells(tab, "Texts", 3) == [
    "begins imperfectly, 1 gap",
    "1 gap, partly supplied",
    "complete",
    "1 gap",
    "runs across a loss",
  ]
  expect cells(tab, "Scribes", 1) == ["Hand A", "Hand C", "Hand B"]
  expect cells(tab, "Scribes", 2) == ["1r–19v, 21r–30v, 32r–33v", "20r–20v, 31r–31v", "34r–49v"]
}

test "renaming changes every mark, and can make two scribes one" {
  tab = open_tab("/")
  tab.click("Texts and gaps")
  tab.click("Rename Gísla saga")
  tab.type("Title", "  ")
  tab.click("Rename it")
  tab.type("Title", "Gísla Saga")
  tab.click("Rename it")
  expect cells(tab, "Texts", 1)[..2] == ["Gísla Saga", "Hrafnkels saga"]
  tab.click("Rename Hand C")
  tab.type("Scribe", "hand b")
  tab.click("Rename it")
  expect cells(tab, "Scribes", 2) == ["1r–19v, 21r–30v, 32r–33v", "20r–20v, 31r–31v, 34r–49v"]
}

test "the concordance gives each leaf's folio, written number and mate" {
  tab = open_tab("/")
  tab.click("Leaves")
  expect cells(tab, "Leaves", 1)[10..14] == ["II.3", "II.4", "II.5", "II.6"]
  expect cells(tab, "Leaves", 2)[10..14] == ["10", "", "", "11"]
  expect cells(tab, "Leaves", 3)[10..14] == ["10", "", "", "13"]
  expect cells(tab, "Leaves", 5)[10..14] == ["II.6", "II.5", "II.4", "II.3"]
  tab.click(css("td:first-child button", text: "II.6"))
  expect tab.texts(css(".inspector h2")) == ["Folio 11"]
}
