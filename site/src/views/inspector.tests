import test_tabs { css, open_tab }

with test_tabs

const number_field = "Number written on the leaf"

test "correcting a number settles its discrepancy, and moves no text" {
  tab = open_tab("/")
  expect tab.texts(css(".query h3"))[0] == "The number 91 is out of sequence"
  tab.click("at f. 17")
  expect tab.value(number_field) == "91" and tab.count(css(".query")) == 1
  tab.type(number_field, " 19 ")
  tab.click("Close this leaf")
  expect tab.texts(css(".queries .badge")) == ["4"]

  // Hrafnkels saga begins on the leaf that's numbered 17, and stays there when it's called 40.
  tab.click("f. 15")
  tab.type(number_field, "40")
  tab.click("Next leaf")
  expect tab.texts(css("[aria-label='f. 15'] span")) == ["40", "H", "15"]
  expect tab.value(number_field) == "18"
}

test "losing a leaf changes the sum and the later folios, and can be undone" {
  tab = open_tab("/")
  expect tab.is_disabled("Undo")
  tab.click("f. 3")
  tab.click("Lost")
  expect tab.texts(css(".tally")) == ["54 original − 8 lost + 2 inserted = 48 surviving"]
  expect tab.texts(css(".gathering .folios"))[1] == "ff. 7–12"
  expect tab.texts(css(".query h3")) == ["1 leaf is lost, but Gísla saga has no break"]

  // Doing it twice is still one step.
  tab.click("Lost")
  tab.click("Undo")
  expect tab.texts(css(".term-surviving")) == ["49 surviving"] and tab.is_disabled("Undo")
  tab.click("Redo")
  tab.reload()
  expect tab.texts(css(".term-surviving")) == ["48 surviving"]
}

test "a leaf that has marks can't be lost" {
  tab = open_tab("/")
  tab.click("f. 15")
  tab.click("Lost")
  expect tab.has_text(css(".inspector [role=alert]"), "Move or remove those marks first")
  expect tab.texts(css(".term-lost")) == ["7 lost"] and tab.is_disabled("Undo")
}

test "a note that's half typed stays with its own leaf" {
  tab = open_tab("/")
  tab.click("f. 2")
  tab.type("Note on this leaf", "Stained")
  tab.click("f. 3")
  expect tab.value("Note on this leaf") == ""
  tab.click("Previous leaf")
  expect tab.value("Note on this leaf") == "Stained"
}

test "two tabs share the manuscript, and neither can undo the other's work" {
  (first, second) = (open_tab("/"), open_tab("/"))
  first.click("f. 3")
  first.click("Lost")
  second.click("f. 4")
  second.click("Inserted")
  expect first.texts(css(".tally")) == ["53 original − 8 lost + 3 inserted = 48 surviving"]
  expect first.is_disabled("Undo") and not second.is_disabled("Undo")
}

test "a note that's still being typed outlasts a reload" {
  tab = open_tab("/")
  tab.click("f. 2")
  tab.type("Note on this leaf", "Stained at the foot")
  tab.reload()
  tab.click("f. 2")
  expect tab.value("Note on this leaf") == "Stained at the foot"
}

test "the click after a corrected number reaches its button" {
  tab = open_tab("/")
  tab.click("f. 17")
  tab.type(number_field, "19")
  tab.click("Text begins")
  expect tab.texts(css("dialog h2")) == ["Add a mark"]
}

test "each field that has no Save button keeps what's typed, however the visit ends" {
  fields = [number_field, "Note on this leaf"]
  field = fields[each(0..fields.size)]
  tab = open_tab("/")
  tab.click("f. 2")
  expect tab.count(css(".workspace input, .workspace textarea")) == fields.size
  tab.type(field, " 2 bis ")
  expect tab.value(field) == " 2 bis "
  other = open_tab("/")
  match each(0..3) {
    0 => tab.reload()
    1 => tab.close()
    else => {
      other.click("f. 5")
      other.click("Lost")
    }
  }

  other.click("f. 2")
  expect other.value(field) == "2 bis"
}

test "each visit to a field is one step of Undo, unless it changes nothing" {
  tab = open_tab("/")
  tab.click("f. 2")
  tab.type(number_field, "2 ")
  expect tab.is_disabled("Undo")
  tab.type("Note on this leaf", "Badly torn")
  expect tab.is_enabled("Undo")
  tab.type(number_field, "202")
  tab.click("Undo")
  expect tab.value(number_field) == "2" and tab.value("Note on this leaf") == "Badly torn"
  tab.click("Undo")
  expect tab.value("Note on this leaf") == "" and tab.is_disabled("Undo")
  tab.type(number_field, "7")
  expect tab.is_disabled("Redo")
}

test "typing that another tab interrupts leaves no Undo that would erase that tab's work" {
  (first, second) = (open_tab("/"), open_tab("/"))
  first.click("f. 2")
  first.type("Note on this leaf", "Torn")
  second.click("f. 4")
  second.click("Lost")
  expect first.texts(css(".term-lost")) == ["8 lost"] and first.is_disabled("Undo")
}
