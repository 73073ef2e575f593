import json
import test_tabs { BrowserTab, css, open_tab }
import ../rules/sketch { bind }

with test_tabs

const short_loss = "Hrafnkels saga lacks text for about 3 leaves, but only 1 leaf is lost"

fn explain_short_loss(tab: BrowserTab) {
  tab.click("Explain: {short_loss}")
  tab.type("What you found", "This version is abridged.")
  tab.click("Save explanation")
}

test "an explained discrepancy is set aside until its explanation is blanked" {
  tab = open_tab("/")
  expect tab.count(css("button.is-queried")) == 5
  explain_short_loss(tab)
  expect tab.texts(css(".queries .badge")) == ["4"] and tab.count(css("button.is-queried")) == 4
  expect tab.texts(css(".is-explained h3")) == [short_loss]
  tab.click("Reword: {short_loss}")
  expect tab.value("What you found") == "This version is abridged."
  tab.type("What you found", " ")
  tab.click("Save explanation")
  expect tab.texts(css(".queries .badge")) == ["5"]
}

test "an explanation outlasts a change elsewhere, but not a change to its own figures" {
  tab = open_tab("/")
  explain_short_loss(tab)
  tab.click("f. 2")
  tab.click("Cancelled")
  tab.click("Close this leaf")
  expect tab.texts(css(".is-explained .topic button")) == ["after f. 27"]
  tab.click("after f. 27")
  tab.click("Add")
  tab.click("Close this leaf")
  expect tab.count(css(".is-explained")) == 0
  expect tab.is_visible("Hrafnkels saga lacks text for about 3 leaves, but only 2 leaves are lost")
}

test "an explanation follows its text to a new title" {
  tab = open_tab("/")
  explain_short_loss(tab)
  tab.click("Texts and gaps")
  tab.click("Rename Hrafnkels saga")
  tab.type("Title", "Hrafnkatla")
  tab.click("Rename it")
  expect tab.texts(css(".is-explained h3")) == [short_loss.replace("Hrafnkels saga", "Hrafnkatla")]
}

test "explaining one end of a one-leaf fragment leaves the other to examine" {
  tab = open_tab("/")
  tab.add_file("book.json", "application/json", json.encode(bind(["(A,A]"])).bytes)
  tab.type(css("input[type=file]"), "book.json")
  tab.click(css(".query:first-of-type .advice button"))
  tab.type("What you found", "The exemplar lacked the start.")
  tab.click("Save explanation")
  expect tab.texts(css(".is-explained h3")) == ["A has a gap, but no leaf is lost"]
}
