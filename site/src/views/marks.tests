import json
import test_tabs { css, open_tab }
import ../rules/sketch { sew_as_sheets, sew_with_singles }
import ./browsing { open_book, open_file, part }

with test_tabs

test "marking a break and a resumption accounts for a lost leaf" {
  tab = open_tab("/")
  tab.click("f. 45")
  tab.click("Breaks off")
  expect tab.value("Title") == "Auðunar þáttr"
  tab.type("Missing text, in leaves", "1")
  tab.click("Save mark")
  expect tab.texts(css(".marks .at")) == ["45v"]
  expect tab.texts(css(".marks .what")) == ["Auðunar þáttr breaks off, lacking about 1 leaf"]

  // The title is retyped carelessly, and is still taken for the same text.
  tab.click("f. 46")
  tab.click("Resumes")
  tab.type("Title", " auðunar  ÞÁTTR")
  tab.click("Save mark")
  expect tab.texts(css(".marks .what")) == ["Auðunar þáttr resumes"]
  tab.click("Close this leaf")
  expect tab.texts(css(".query .topic button"))
    == ["at f. 17", "after f. 28", "at f. 40", "at f. 41"]
}

test "a mark needs a name, and Cancel adds nothing" {
  tab = open_tab("/")
  tab.click("f. 2")
  tab.click("Text begins")
  tab.click("Save mark")
  expect tab.is_visible("Give the text a title.")
  tab.type("Title", "Egils saga")
  tab.type("Line", "0")
  tab.click("Save mark")
  expect tab.count(css("dialog")) == 1
  tab.click("Cancel")
  expect tab.count(css("dialog")) == 0 and tab.is_disabled("Undo")
}

test "a title is suggested without its accents" {
  tab = open_tab("/")
  tab.click("f. 2")
  tab.click("Text begins")
  tab.type("Title", "njal")
  tab.click(css("[role=option]", text: "Njáls saga"))
  expect tab.value("Title") == "Njáls saga"
}

test "a mark can be moved to another leaf, and removed" {
  tab = open_tab("/")
  tab.click("f. 34")
  tab.click("Edit: Hand B starts writing")
  tab.type("Leaf", "f. 36")
  tab.type("Side", "Verso")
  tab.type("Line", "7")
  tab.click("Save mark")
  expect tab.texts(css(".inspector h2")) == ["Folio 36"]
    and tab.texts(css(".marks .at")) == ["36v:7"]
  tab.click("Remove: Hand B starts writing")
  expect tab.count(css(".marks li")) == 0
  tab.click("f. 34")
  expect tab.texts(css(".marks .what")) == ["Bandamanna saga begins"]
}

test "saving a mark as it stands loses none of its line, estimate or words" {
  tab = open_tab("/")
  tab.click("Description")
  before = tab.texts(css(".entry p"))
  tab.click("Gatherings")
  for (folio, mark) in [("f. 10", "Gísla saga breaks off"), ("f. 15", "Gísla saga ends")] {
    tab.click(folio)
    tab.click("Edit: {mark}")
    tab.click("Save mark")
  }

  tab.click("Description")
  expect tab.texts(css(".entry p")) == before
}

test "removing one of a leaf's marks leaves the others" {
  tab = open_tab("/")
  tab.click("f. 20")
  tab.click("Remove: Vísa ends")
  expect tab.texts(css(".marks .what")) == ["Vísa begins", "Hand C starts writing"]
}

test "Undo can't move the leaves under a mark that's being changed" {
  tab = open_tab("/")
  tab.click("f. 2")
  tab.click("Remove this leaf from the record")
  tab.click("f. 27")
  tab.click("Edit: Hrafnkels saga breaks off")
  tab.press_in("Save mark", "ctrl+z")
  tab.click("Save mark")
  expect tab.texts(css(".term-surviving")) == ["48 surviving"]
  expect tab.texts(css(".marks .at")) == ["27v"]
}

test "an estimate is dropped when a break is changed to an end" {
  tab = open_tab("/")
  tab.click("f. 28")
  tab.click("Edit: Hrafnkels saga breaks off")
  tab.type("What happens", "Text ends")
  tab.click("Save mark")
  expect tab.texts(css(".marks .what")) == ["Hrafnkels saga ends"]
}

test "a new scribe is offered the next free letter" {
  tab = open_tab("/")
  tab.click("f. 44")
  tab.click("New scribe")
  tab.click("Save mark")
  expect tab.texts(css("[aria-label='Gathering VII'] .scribes .band")) == ["Hand D"]
}

test "the words at a mark are quoted in the description" {
  tab = open_tab("/")
  tab.click("f. 20")
  tab.click("Edit: Vísa ends")
  tab.type("Last words", "at sumri")
  tab.click("Save mark")
  tab.click("Description")
  expect tab.is_visible("3. Vísa (20r–20v): complete. It ends at 20v, “at sumri”.")
}

test "editing a mark doesn't swap two scribes who start on one page" {
  tab = open_tab("/")
  tab.click("f. 34")
  tab.click("New scribe")
  tab.click("Save mark")
  tab.click("Description")
  scribes = css(".entry [aria-label='Scribes'] p")
  expect tab.texts(scribes)[2..] == ["Hand B: 34r.", "Hand D: 34r–49v."]
  tab.click("Edit: Hand B starts writing")
  tab.click("Save mark")
  expect tab.texts(scribes)[2..] == ["Hand B: 34r.", "Hand D: 34r–49v."]
}

test "an estimate that a file has on a resumption outlasts an edit" {
  tab = open_tab("/")
  open_file(tab, json.encode(sew_as_sheets(["<A,A] x [A=3 A>"])))
  tab.click("f. 2")
  tab.click("Edit: A resumes")
  tab.click("Save mark")
  expect tab.texts(css(".open-count")) == ["1 to examine"]
}

test "saving any kind of mark as it stands changes nothing" {
  event = Event.all[each(0..Event.all.size)]
  words = if event == :new_scribe { "" } else { "ok mælti" }
  var book = sew_as_sheets(["o o"])
  book.add_mark(book.places()[1], Mark {
    event,
    name: "A",
    side: :verso,
    line: 4,
    missing: 2,
    words,
  })

  tab = open_tab("/")
  open_file(tab, json.encode(book))
  tab.click("f. 2")
  tab.click("Edit: A {event.verb}")
  tab.click("Save mark")
  expect tab.count(css("dialog")) == 0 and tab.is_disabled("Undo")
}

test "a leaf's form lists a mark that has no line first, though it may be read last" {
  tab = open_book(sew_with_singles(["<E o o x"]))
  tab.click("f. 3")
  for (kind, line) in [("Breaks off", "10"), ("Resumes", "15"), ("Text ends", "")] {
    tab.click(kind)
    tab.type("Side", "Verso")
    tab.type("Line", line)
    tab.click("Save mark")
  }

  expect tab.texts(css(".marks .what"))
    == ["Egils saga ends", "Egils saga breaks off", "Egils saga resumes"]
  expect part(tab, "Contents") == ["1. Egils saga (1r–3v:10, 3v:15–3v): 1 gap."]
}
