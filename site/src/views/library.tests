import json
import test_tabs { css, open_tab, role }
import ../rules/sketch { sew_as_sheets }
import ../rules/stored
import ./browsing { open_file, part, saved_file }

with test_tabs

test "a new manuscript is described from nothing, and the example is still there" {
  tab = open_tab("/")
  tab.click("Description")
  tab.click("New")
  tab.type("Shelfmark", "Lbs 1 8vo")
  tab.click("Save details")
  tab.click("Add gatherings")
  tab.type("Leaves in each", "4")
  tab.click("Add them")
  tab.click("f. 4")
  tab.click("Lost")
  tab.click("f. 1")
  tab.click("Text begins")
  tab.type("Title", "Njáls saga")
  tab.click("Save mark")
  tab.click("f. 3")
  tab.click("Breaks off")
  tab.click("Save mark")
  tab.click("Description")
  expect tab.texts(css(".entry section p")) == [
    "1. Njáls saga (1r–3v): ends imperfectly.",
    "3 leaves: 4 original, less 1 lost, plus 0 inserted.",
    "1 gathering: I⁴⁻¹.",
    "I, ff. 1–3. Sheets: 1+lost, 2+3. 1 leaf lost after f. 3.",
    "Leaves are cited here by their true count. Written numbers: ff. 1–3 unnumbered.",
    "1 leaf lost after f. 3. Njáls saga breaks off at 3v.",
  ]

  // Undo mustn't carry one manuscript's steps over to another.
  tab.click("Manuscripts")
  tab.click("Example 1 4to")
  expect tab.texts(css(".term-surviving")) == ["49 surviving"] and tab.is_disabled("Undo")
}

test "a saved file opens as the same manuscript in another browser" {
  tab = open_tab("/")
  tab.click("f. 3")
  tab.click("Lost")
  other = open_tab("/", browser: "laptop")
  open_file(other, saved_file(tab))
  for each_tab in [tab, other] { each_tab.click("Description") }
  expect other.texts(css(".entry p")) == tab.texts(css(".entry p"))
  other.click("Manuscripts")
  expect other.count(role(:menuitemradio)) == 2
}

test "a file whose folds cross is refused" {
  tab = open_tab("/")
  folds = `[{"first": 0, "last": 2}, {"first": 1, "last": 3}]`
  file = `{"gatherings": [{"leaves": [{}, {}, {}, {}], "folds": ` + folds + "}]}"
  open_file(tab, file)
  expect tab.has_text(css(".toast"), "folds can't cross or share a leaf")
  expect tab.texts(css("h1")) == ["Example 1 4to"]
}

test "deleting asks first, and the last manuscript leaves a blank one" {
  tab = open_tab("/")
  for answer in ["Cancel", "Delete it"] {
    expect tab.texts(css("h1")) == ["Example 1 4to"]
    tab.click("Manuscripts")
    tab.click("Delete this manuscript…")
    tab.click(answer)
  }

  tab.reload()
  expect tab.texts(css("h1")) == ["Untitled manuscript"]
}

test "saved work that can't be read is reported" {
  tab = open_tab("/")
  expect tab.count(css("main .alert")) == 0
  tab.store(:unsent, "manuscripts", `{"books": []`)
  tab.reload()
  expect tab.has_text(css("main .alert"), "couldn't be read")
}

test "work that can't be saved stays on the page, with a warning" {
  tab = open_tab("/")
  tab.set_storage_full(true)
  tab.click("f. 3")
  tab.click("Lost")
  tab.click("f. 4")
  tab.click("Lost")
  expect tab.texts(css(".term-lost")) == ["9 lost"]
  expect tab.has_text(css("main .alert"), "Save a file")
}

const newer_shelf = `{"books": [{"details": {"shelfmark": "Newer"}, "gatherings": []}], "open": 0}`

test "a tab that has missed another's work doesn't save over it" {
  tab = open_tab("/")
  tab.click("f. 3")
  tab.store(:unsent, "manuscripts", newer_shelf, is_heard: false)
  tab.click("Lost")
  expect tab.has_text(css(".toast"), "Another tab had changed your work")
  expect tab.texts(css("h1")) == ["Newer"] and tab.is_disabled("Undo")
}

test "a file's titles are one text, whatever their capitals" {
  tab = open_tab("/")
  open_file(tab, json.encode(sew_as_sheets(["<A a] x [A,a>"])))
  expect part(tab, "Contents") == ["1. A (1r–2v, 3r–3v): 1 gap."]
}

test "the warning that work isn't saved is in sight from far down the book" {
  tab = open_tab("/")
  tab.resize(1000, 700)
  tab.set_storage_full(true)
  tab.click("f. 47")
  tab.click("Lost")
  expect 0.0 < tab.bounding_box(css("main .alert")).y < 700.0
}

test "nothing covers that warning, in any section or size of window" {
  set_time_limit(120s)
  tab = open_tab("/")
  tab.resize(each(360, 1280), 600)
  tab.set_storage_full(true)
  tab.click("f. 47")
  tab.click("Lost")
  for section in ["Texts and gaps", "Leaves", "Description", "Gatherings"] {
    tab.click(section)
    tab.scroll_by(css(".wordmark"), 0.0, 400.0)
    (toolbar, warning) =
      (tab.bounding_box(css(".toolbar:has(.wordmark)")), tab.bounding_box(css("main .alert")))
    expect toolbar.y + toolbar.height <= warning.y and warning.y + warning.height < 280.0
  }
}

test "New, when it's refused, doesn't offer another manuscript's details to type over" {
  tab = open_tab("/")
  tab.store(:unsent, "manuscripts", newer_shelf, is_heard: false)
  tab.click("New")
  expect tab.texts(css("h1")) == ["Newer"] and tab.count(css("dialog")) == 0
}

test "whichever change is refused, the page says just that and goes no further" {
  set_time_limit(120s)
  newer = stored.write(stored.read(none)).replace("Example 1 4to", "Newer")
  tab = open_tab("/")
  tab.click("f. 3")
  tab.store(:unsent, "manuscripts", newer, is_heard: false)
  changes: List<List<Text>> = [
    ["New"],
    ["Add"],
    ["Separate"],
    ["Remove this leaf from the record"],
    ["New scribe", "Save mark"],
    ["Number a run…", "Number them"],
    ["Add gatherings", "Add them"],
    ["Change gathering II", "Remove this gathering"],
    ["Manuscripts", "Delete this manuscript…", "Delete it"],
  ]

  if changes.get(each(0..changes.size + 1)) is some(clicks) {
    for target in clicks { tab.click(target) }
  } else {
    open_file(tab, json.encode(sew_as_sheets(["o o"])))
  }

  expect tab.count(css(".toast")) == 1 and tab.has_text(css(".toast"), "that wasn't done")
  expect tab.count(css("dialog, .inspector")) == 0
  expect tab.stored(:unsent, "manuscripts") == newer
}
