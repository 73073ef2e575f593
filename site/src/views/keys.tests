import test_tabs { css, open_tab }

with test_tabs

test "the keys move among the leaves, and stop at the ends of the book" {
  tab = open_tab("/")
  tab.click("f. 7")
  tab.press("right")
  expect tab.texts(css(".inspector h2")) == ["Folio 8"] and tab.is_focused("f. 8")
  for key in ["left", "m", "left"] { tab.press(key) }
  expect tab.texts(css(".inspector hgroup p")) == ["Gathering I, leaf 1"]
  tab.press("escape")
  expect tab.count(css(".inspector")) == 0 and tab.is_focused("leaf 1 of gathering I")
}

test "the arrows are left to a field or the tabs that have the focus" {
  tab = open_tab("/")
  tab.click("f. 7")
  tab.press("n")
  expect tab.is_focused("Number written on the leaf")
  tab.press("right")
  tab.press_in("Gatherings", "right")
  expect tab.is_visible("Gaps against losses") and tab.texts(css(".inspector h2")) == ["Folio 7"]
}

test "Escape doesn't lose a note that's being typed" {
  tab = open_tab("/")
  tab.click("f. 7")
  tab.type("Note on this leaf", "Torn")
  tab.press("escape")
  tab.press("escape")
  expect tab.count(css(".inspector")) == 0
  tab.click("f. 7")
  expect tab.value("Note on this leaf") == "Torn"
}

test "the keys undo and redo, and open the help" {
  tab = open_tab("/")
  tab.click("f. 7")
  tab.click("Lost")
  tab.press("ctrl+z")
  expect tab.texts(css(".term-lost")) == ["7 lost"]
  tab.press("ctrl+shift+z")
  expect tab.texts(css(".term-lost")) == ["8 lost"]
  tab.press("?")
  expect tab.count(css("dialog dt")) == 8
  expect tab.has_text(css("dialog"), "Bound out of place…")
  expect tab.has_text(css("dialog"), "Move this leaf…")
}

test "the help opens at its top on a phone" {
  tab = open_tab("/")
  tab.resize(360, 740)
  tab.click("How it works")
  expect tab.bounding_box(css("dialog h2")).y > 0.0
}
