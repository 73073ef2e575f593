import test_tabs { BrowserTab, css, open_tab, role }
import ../rules/samples { number_before_swap, swapped_njal }
import ../rules/sketch { sew_with_singles }
import ./browsing { open_book, open_file, part, saved_file }

with test_tabs

const older = "The numbers are older than the misbinding"

fn misbind(tab: BrowserTab, first: Str, last: Str, after: Str) {
  tab.click(first)
  tab.click("Bound out of place…")
  tab.type("Last leaf of the run", last)
  tab.type("Read it after", after)
  tab.click("Read it there")
}

fn open_njal() -> BrowserTab {
  var book = swapped_njal()
  number_before_swap(edit book)
  tab = open_book(book)
  misbind(tab, "f. 9", "f. 12", "f. 4")
  tab
}

test "a reading order is described and drawn, and outlasts a reload and a file" {
  tab = open_njal()
  tab.click(older)
  other = open_tab("/", browser: "laptop")
  open_file(other, saved_file(tab))
  tab.reload()
  for each_tab in [tab, other] {
    expect part(each_tab, "Contents") == ["1. Njáls saga (1r–4v, 9r–12v, 5r–8v): complete."]
    expect part(each_tab, "Scribes") == ["Hand A: 1r–4v, 9r–10v.", "Hand B: 11r–12v, 5r–8v."]
    expect part(each_tab, "Order") == ["Bound out of order. Read ff. 1–4, 9–12, 5–8."]
    expect each_tab.is_checked(older) and each_tab.is_visible("Nothing to examine")
    expect each_tab.count(css(".texts .band[style='left: 0%; width: 100%;']")) == 3
    expect each_tab.texts(css(".scribes .band")) == ["Hand A", "Hand B", "Hand A", "Hand B"]
    expect each_tab.texts(css(".leaf .jump")) == ["→9", "→5"]
    expect each_tab.attribute("f. 4", "aria-description") == "Original, read on at f. 9"
    expect each_tab.attribute("f. 12", "aria-description") == "Original, read on at f. 5"
  }
}

test "Undo or Read as bound takes a misbinding back, and either can be taken back in turn" {
  tab = open_njal()
  (back, again) = each(("Undo", "ctrl+shift+z"), ("Read as bound", "ctrl+z"))
  tab.click(back)
  expect tab.count(css(".jump, .order-notice")) == 0
  expect part(tab, "Contents") == ["1. Njáls saga (1r–8v): complete."]
    and part(tab, "Order").is_empty()
  tab.press(again)
  expect tab.texts(css(".order-notice p")) == ["Bound out of order. Read ff. 1–4, 9–12, 5–8."]
}

test "the numbers are queried as bound until the box is ticked, and lead to their own leaves" {
  tab = open_njal()
  tab.click("Close this leaf")
  expect tab.texts(css(".query .topic button")) == ["at f. 9", "at f. 5"]
  expect tab.texts(css("button.is-queried .folio")) == ["5", "9"]
  for count in [0, 2, 0] {
    tab.click(older)
    expect tab.count(css(".query")) == count
  }

  tab.click("Undo")
  expect not tab.is_checked(older)
  tab.click("at f. 9")
  expect tab.texts(css(".inspector h2")) == ["Folio 9"]
}

test "the dialog starts where the leaf is read, and reading it there is no step of Undo" {
  tab = open_tab("/")
  tab.click("f. 3")
  tab.click("Bound out of place…")
  tab.click("Read it there")
  expect tab.count(css("dialog, .order-notice")) == 0 and tab.is_disabled("Undo")
}

test "a run that's refused says why, and changes nothing" {
  tab = open_book(sew_with_singles(["o E> <G G>", "<E o o o"]))
  misbind(tab, "f. 5", "f. 8", "f. 6")
  expect tab.texts(css("dialog [role=alert]"))
    == ["The run can't be read after one of its own leaves."]
  tab.click("Cancel")
  misbind(tab, "f. 5", "f. 3", "The front of the book")
  expect tab.texts(css("dialog [role=alert]")) == ["The run can't end before it starts."]
  expect tab.count(css(".order-notice")) == 0 and tab.is_disabled("Undo")
  tab.type("Last leaf of the run", "f. 8")
  expect tab.count(css("dialog [role=alert]")) == 0
  tab.click("Read it there")
  expect part(tab, "Order") == ["Bound out of order. Read ff. 5–8, 1–4."]
}

test "a run can start at a lost leaf and follow one, and the tables lead to the right leaves" {
  tab = open_book(sew_with_singles(["<E o E]=2 x", "o o E> <G,G>", "x [E o o"]))
  misbind(tab, "leaf 1 of gathering III", "f. 10", "leaf 4 of gathering I (lost)")
  tab.click("Texts and gaps")
  expect tab.count(css("td", text: "1r–3v, 8r–10v, 4r–6v")) == 1
  tab.click("Gísla saga")
  expect tab.texts(css(".inspector h2")) == ["Folio 7"]
    and tab.texts(css(".marks .at")) == ["7r", "7v"]
}

test "a book whose lost leaves alone are out of place can still be read as bound" {
  tab = open_book(sew_with_singles(["o o", "x x"]))
  misbind(tab, "leaf 1 of gathering II", "leaf 2 of gathering II (lost)", "The front of the book")
  expect tab.texts(css(".order-notice p")) == ["Only leaves that are gone are out of order."]
  tab.click("Read as bound")
  expect tab.count(css(".order-notice")) == 0
}

test "a new mark is offered the text that's running as the book is read" {
  tab = open_book(sew_with_singles(["o o", "<E o"]))
  misbind(tab, "f. 3", "f. 4", "The front of the book")
  tab.click("f. 2")
  tab.click("Text ends")
  tab.click("Save mark")
  expect part(tab, "Contents") == ["1. Egils saga (3r–4v, 1r–2v): complete."]
}

test "leaves and gatherings that are added or removed on the page keep the order" {
  tab = open_njal()
  tab.type("Kind to add", "Inserted")
  tab.type("Where to add", "leaf before this")
  tab.click("Add")
  tab.click("Add gatherings")
  tab.type("Leaves in each", "4")
  tab.click("Add them")
  tab.click("Change gathering I")
  tab.click("Remove this gathering")
  expect part(tab, "Order") == ["Bound out of order. Read ff. 5–9, 1–4, 10–13."]
}

test "a file whose reading order repeats a leaf is refused" {
  tab = open_tab("/")
  file = `{"gatherings": [{"leaves": [{}, {}], "folds": []}], "reading_order": [1, 1]}`
  open_file(tab, file)
  expect tab.has_text(css(".toast"), "the reading order must have each leaf once")
  expect tab.texts(css("h1")) == ["Example 1 4to"]
}

test "the dialog's leaves stay as they are while it's open" {
  tab = open_njal()
  tab.click("Add")
  tab.click("Bound out of place…")
  tab.press("ctrl+z")
  expect tab.texts(css(".term-lost")) == ["1 lost"]
  open_tab("/").click("Read as bound")
  expect tab.count(css("dialog, .order-notice")) == 0
}
