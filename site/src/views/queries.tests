import json
import test_tabs { BrowserTab, css, open_tab }
import ../rules/sketch { sew_as_sheets, sew_with_singles }
import ./browsing { open_book, open_file, part, saved_file }

with test_tabs

const short_loss = "Hrafnkels saga lacks text for about 3 leaves, but only 1 leaf is lost"

fn explain_short_loss(tab: BrowserTab) {
  tab.click("Explain: {short_loss}")
  tab.type("What you found", "This version is abridged.")
  tab.click("Save explanation")
}

test "an explained discrepancy is set aside until its explanation is blanked" {
  tab = open_tab("/")
  expect tab.count(css("button.is-queried")) == 5
  explain_short_loss(tab)
  expect tab.texts(css(".queries .badge")) == ["4"] and tab.count(css("button.is-queried")) == 4
  expect tab.texts(css(".is-explained h3")) == [short_loss]
  tab.click("Reword: {short_loss}")
  expect tab.value("What you found") == "This version is abridged."
  tab.type("What you found", " ")
  tab.click("Save explanation")
  expect tab.texts(css(".queries .badge")) == ["5"]
}

test "an explanation outlasts a change elsewhere, but not a change to its own figures" {
  tab = open_tab("/")
  explain_short_loss(tab)
  tab.click("f. 2")
  tab.click("Cancelled")
  tab.click("Close this leaf")
  expect tab.texts(css(".is-explained .topic button")) == ["after f. 27"]
  tab.click("after f. 27")
  tab.click("Add")
  tab.click("Close this leaf")
  expect tab.count(css(".is-explained")) == 0
  expect tab.is_visible("Hrafnkels saga lacks text for about 3 leaves, but only 2 leaves are lost")
}

test "an explanation follows its text to a new title" {
  tab = open_tab("/")
  explain_short_loss(tab)
  tab.click("Texts and gaps")
  tab.click("Rename Hrafnkels saga")
  tab.type("Title", "Hrafnkatla")
  tab.click("Rename it")
  expect tab.texts(css(".is-explained h3")) == [short_loss.replace("Hrafnkels saga", "Hrafnkatla")]
}

test "explaining one end of a one-leaf fragment leaves the other to examine" {
  tab = open_tab("/")
  open_file(tab, json.encode(sew_as_sheets(["(A,A]"])))
  tab.click(css(".query:first-of-type .advice button"))
  tab.type("What you found", "The exemplar lacked the start.")
  tab.click("Save explanation")
  expect tab.texts(css(".is-explained h3")) == ["A has a gap, but no leaf is lost"]
}

const off_the_loss = "The gap in Egils saga doesn't meet the lost leaves"
const shortfall = "Egils saga lacks text for about 5 leaves, but only 2 leaves are lost"

fn change_mark(tab: BrowserTab, folio: Str, mark: Str, fields: [(Str, Str)]) {
  tab.click(folio)
  tab.click("Edit: {mark}")
  for (label, value) in fields { tab.type(label, value) }
  tab.click("Save mark")
  tab.click("Close this leaf")
}

fn explain_as(tab: BrowserTab, button: Str, text: Str) {
  tab.click(button)
  tab.type("What you found", text)
  tab.click("Save explanation")
}

// What the description has under "Explained", and under "To examine".
fn queries(tab: BrowserTab) -> (List<Text>, List<Text>) {
  (part(tab, "Explained"), part(tab, "To examine"))
}

fn with_rubbed_page() -> BrowserTab {
  tab = open_book(sew_with_singles(["<E o E]=2 x x [E o E>"]))
  change_mark(tab, "f. 3", "Egils saga breaks off", [("Side", "Recto")])
  explain_as(tab, "Explain: {off_the_loss}", "3v is rubbed.")
  tab
}

test "a gap's explanation lapses when its break or its resumption is put on another leaf" {
  tab = with_rubbed_page()
  (folio, mark, leaf, side) = each(
    ("f. 3", "Egils saga breaks off", "f. 1", "Verso"),
    ("f. 4", "Egils saga resumes", "f. 6", "Recto"),
  )

  change_mark(tab, folio, mark, [("Leaf", leaf), ("Side", side)])
  expect queries(tab) == ([], ["{off_the_loss} (after f. 3)."])
  tab.click("Undo")
  expect queries(tab) == (["{off_the_loss} (after f. 3). 3v is rubbed."], [])
}

test "a gap's explanation outlasts a line, a new title, a leaf before it and a reload" {
  tab = with_rubbed_page()
  change_mark(tab, "f. 3", "Egils saga breaks off", [("Line", "12")])
  expect queries(tab) == (["{off_the_loss} (after f. 3). 3v is rubbed."], [])
  tab.click("Texts and gaps")
  tab.click("Rename Egils saga")
  tab.type("Title", "Egla")
  tab.click("Rename it")
  tab.click("Gatherings")
  tab.click("f. 1")
  tab.type("Where to add", "leaf before this")
  tab.type("Kind to add", "Inserted")
  tab.click("Add")
  tab.reload()
  expect queries(tab)
    == (["The gap in Egla doesn't meet the lost leaves (after f. 4). 3v is rubbed."], [])
}

fn give_the_rest_to_gisli(tab: BrowserTab) {
  title = ("Title", "Gísla saga")
  change_mark(tab, "f. 4", "Egils saga resumes", [("What happens", "Begins imperfectly"), title])
  change_mark(tab, "f. 6", "Egils saga ends", [title])
}

const shared_shortfall =
  "Egils saga and Gísla saga lack text for about 5 leaves, but only 2 leaves are lost (after f. 3)."

test "a gap's explanation lapses when its resumption becomes another saga's beginning" {
  tab = open_book(sew_with_singles(["<E o E]=5 x x [E o E>"]))
  explain_as(tab, "Explain: {shortfall}", "Abridged.")
  give_the_rest_to_gisli(tab)
  expect queries(tab) == ([], [shared_shortfall])
}

// A file from before a gap's explanation named its marks, less the fields that had their defaults.
const older_file = `
  {"gatherings": [{
    "leaves": [
      {"marks": [{"event": "begins", "name": "Egils saga"}]},
      {},
      {"marks": [{"event": "breaks_off", "name": "Egils saga", "side": "verso", "missing": 5}]},
      {"status": "lost", "explanations": [
        {"finding": "too_few_lost 2 5", "subject": "Egils saga", "text": "Abridged."}
      ]},
      {"status": "lost"},
      {"marks": [{"event": "resumes", "name": "Egils saga"}]},
      {},
      {"marks": [{"event": "ends", "name": "Egils saga", "side": "verso"}]}
    ],
    "folds": [
      {"first": 0, "last": 7}, {"first": 1, "last": 6},
      {"first": 2, "last": 5}, {"first": 3, "last": 4}
    ]
  }]}
  `

test "an older file's explanation of a gap holds, and goes by its marks once it's saved again" {
  tab = open_tab("/")
  open_file(tab, older_file)
  expect queries(tab) == (["{shortfall} (after f. 3). Abridged."], [])
  explain_as(tab, "Reword: {shortfall}", "Abridged.")
  give_the_rest_to_gisli(tab)
  expect queries(tab) == ([], [shared_shortfall])
}

// The example, as the page saved it in January 2027 with its five discrepancies explained.
const explained_example: Str = embed "explained_example.json"

test "a file that has explanations still opens with them" {
  tab = open_tab("/")
  open_file(tab, explained_example)
  (explained, to_examine) = queries(tab)
  expect explained.size == 5 and explained.all(it => it.ends_with(" Seen.")) and to_examine == []
}

test "explaining the example's discrepancies still saves that file" {
  tab = open_tab("/")
  for _ in 0..5 {
    tab.click(css(".query:first-of-type .advice button"))
    tab.type("What you found", "Seen.")
    tab.click("Save explanation")
  }

  expect saved_file(tab) == explained_example.trim()
}
