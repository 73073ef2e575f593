import test_tabs { css, open_tab }

with test_tabs

const number_field = "Number written on the leaf"

test "Enter saves a number and goes on to the next leaf that survives" {
  tab = open_tab("/")
  tab.click("f. 10")
  tab.type(number_field, "10bis")
  tab.press("enter")
  expect tab.texts(css(".inspector h2")) == ["Folio 11"] and tab.is_focused(number_field)
  expect tab.value(number_field) == "13"
  expect tab.texts(css("[aria-label='f. 10'] .written")) == ["10bis"]
  tab.click("Undo")
  expect tab.texts(css("[aria-label='f. 10'] .written")) == ["10"] and tab.is_disabled("Undo")
}

test "a run does what its preview says, and leaves the texts where they are" {
  tab = open_tab("/")
  tab.click("f. 9")
  tab.click("Number a run…")
  expect tab.value("First number") == "9"
  tab.type("First number", "101")
  tab.type("Up to", "The end of this gathering")
  tab.click("Leave out numbers for lost leaves")
  expect tab.is_visible("This writes 101–107 on ff. 9–13. Every text stays on its own leaf.")
  tab.click("Number them")
  expect tab.texts(css(".written"))[7..14] == ["8", "101", "102", "105", "106", "107", "16"]
  tab.click("f. 10")
  expect tab.texts(css(".marks .at")) == ["10v"]
}

test "a book can be paginated" {
  tab = open_tab("/")
  tab.click("f. 1")
  tab.click("Number a run…")
  tab.type("This book numbers its", "Pages")
  expect tab.is_visible("This writes 1–97 on ff. 1–49. Every text stays on its own leaf.")
  tab.click("Number them")
  tab.click("f. 20")
  expect tab.value("Page number on the recto") == "39"
  tab.click("Close this leaf")
  expect tab.texts(css(".query .topic button")) == ["after f. 28", "at f. 40", "after f. 45"]
}

test "a run can pass over an inserted leaf" {
  tab = open_tab("/")
  tab.click("f. 19")
  tab.click("Number a run…")
  tab.type("First number", "1")
  tab.click("Number inserted leaves too")
  tab.click("Number them")
  expect tab.texts(css(".written"))[18..22] == ["1", "", "2", "3"]
}
