import test_tabs { css, open_tab }

with test_tabs

test "adding the lost middle sheet explains both the gap and the jump in the numbers" {
  tab = open_tab("/")
  tab.click("f. 40")
  tab.type("Where to add", "sheet inside this")
  tab.click("Add")
  expect tab.texts(css(".inspector hgroup p")) == ["Gathering VI, leaf 4"]
  expect tab.texts(css(".mate p")) == ["Joined to leaf 5 of gathering VI"]
  expect tab.texts(css(".tally")) == ["56 original − 9 lost + 2 inserted = 49 surviving"]
  tab.click("Close this leaf")
  expect tab.texts(css(".query .topic button")) == ["at f. 17", "after f. 28", "after f. 45"]
}

test "only joins that cross no fold are offered" {
  tab = open_tab("/")
  tab.click("f. 20")
  expect tab.texts(css(".mate p"))
    == ["A single leaf. No other can be joined to it without crossing a fold."]
  tab.click("f. 15")
  tab.click("Separate")
  expect tab.texts(css(".mate button")) == ["Join to f. 20", "Join to f. 21"]
  tab.click("Join to f. 20")
  expect tab.texts(css(".is-picked .folio")) == ["15", "20"]
  tab.click("f. 21")
  expect tab.count(css(".mate button")) == 0
  expect tab.texts(css(".query h3")) == ["An original leaf has no mate"]
}

test "a leaf that's removed by mistake comes back with its marks" {
  tab = open_tab("/")
  tab.click("f. 15")
  tab.click("Remove this leaf from the record")
  expect tab.is_visible("Removed leaf 2 of gathering III, with its 2 marks. Undo brings it back.")
  expect tab.texts(css(".tally")) == ["53 original − 7 lost + 2 inserted = 48 surviving"]
  tab.click("Undo")
  expect tab.texts(css("[aria-pressed=true].leaf span")) == ["17", "H", "15"]
}

test "gatherings are added where the menu says, and a bad count is refused" {
  tab = open_tab("/")
  tab.click("Change gathering I")
  tab.click("Add gatherings after…")
  tab.type("How many gatherings", "0")
  tab.click("Add them")
  expect tab.count(css(".gathering")) == 7
  tab.type("How many gatherings", "2")
  tab.type("Leaves in each", "6")
  tab.click("They're wholly lost")
  tab.click("Add them")
  expect tab.texts(css(".gathering .folios"))[..4]
    == ["ff. 1–7", "wholly lost", "wholly lost", "ff. 8–13"]
  expect tab.texts(css(".tally")) == ["66 original − 19 lost + 2 inserted = 49 surviving"]
}

test "a gathering's menu adds before that gathering, and removes just that one" {
  tab = open_tab("/")
  tab.click("Change gathering III")
  tab.click("Remove this gathering")
  tab.click("Change gathering II")
  tab.click("Add gatherings before…")
  tab.type("Leaves in each", "2")
  tab.click("Add them")
  expect tab.texts(css(".gathering .sum"))[..4]
    == ["8 − 1 = 7 leaves", "2 leaves", "8 − 2 = 6 leaves", "8 − 1 = 7 leaves"]
}

test "removing every gathering leaves a page that says what to do" {
  tab = open_tab("/")
  for _ in 0..7 {
    tab.click("Change gathering I")
    tab.click("Remove this gathering")
  }

  expect tab.texts(css(".tally")) == ["0 original − 0 lost + 0 inserted = 0 surviving"]
  expect tab.is_visible("Start with the gatherings")
}

test "a gathering takes its texts and numbers with it to a new place" {
  tab = open_tab("/")
  tab.click("Reorder")
  tab.focus(css("dialog li:nth-child(2) button"))
  for key in ["space", "up", "space"] { tab.press(key) }
  tab.click("Use this order")
  expect tab.texts(css("[aria-label='Gathering I'] .written")) == ["8", "9", "10", "13", "14", "15"]
  expect tab.texts(css(".query h3")).has("Gísla saga stops, but its start isn't marked")
}

test "a dialog closes if another tab changes the manuscript under it" {
  (first, second) = (open_tab("/"), open_tab("/"))
  first.click("Reorder")
  expect first.count(css("dialog")) == 1
  second.click("Change gathering VII")
  second.click("Remove this gathering")
  expect first.count(css("dialog")) == 0 and first.count(css(".gathering")) == 6
}

test "a leaf's form closes if another tab moves the leaves under it" {
  (first, second) = (open_tab("/"), open_tab("/"))
  first.click("f. 5")
  second.click("f. 2")
  second.click("Remove this leaf from the record")
  expect first.count(css(".inspector")) == 0 and first.count(css(".leaf .folio")) == 48
}

test "an inserted leaf adds to the surviving count, and moves the later folios" {
  tab = open_tab("/")
  tab.click("f. 2")
  tab.type("Kind to add", "Inserted")
  tab.type("Where to add", "leaf before this")
  tab.click("Add")
  expect tab.texts(css(".tally")) == ["54 original − 7 lost + 3 inserted = 50 surviving"]
  expect tab.texts(css(".written"))[..3] == ["1", "", "2"]
  tab.click("f. 11")
  expect tab.texts(css(".marks .what")) == ["Gísla saga breaks off, lacking about 2 leaves"]
}
