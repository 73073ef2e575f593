import test_tabs { css, open_tab }

with test_tabs

test "the first visit shows the example, and its leaves add up" {
  tab = open_tab("/")
  expect tab.texts(css("h1")) == ["Example 1 4to"]
  expect tab.texts(css(".tally")) == ["54 original − 7 lost + 2 inserted = 49 surviving"]
  expect tab.texts(css(".gathering .sum")) == [
    "8 − 1 = 7 leaves",
    "8 − 2 = 6 leaves",
    "8 + 1 = 9 leaves",
    "8 − 1 = 7 leaves",
    "8 − 1 + 1 = 8 leaves",
    "6 leaves",
    "8 − 2 = 6 leaves",
  ]

  expect tab.texts(css(".gathering .folios"))
    == ["ff. 1–7", "ff. 8–13", "ff. 14–22", "ff. 23–29", "ff. 30–37", "ff. 38–43", "ff. 44–49"]
}

test "a gathering is drawn from its own leaves, numbers, texts and scribes" {
  tab = open_tab("/")
  expect tab.texts(css("[aria-label='Gathering II'] .folio")) == ["8", "9", "10", "11", "12", "13"]
  expect tab.texts(css("[aria-label='Gathering II'] .written"))
    == ["8", "9", "10", "13", "14", "15"]
  expect tab.count(css("[aria-label='Gathering II'] path.is-lost")) == 2
  expect tab.texts(css("[aria-label='Gathering V'] .band"))
    == ["Hrafnkels saga", "Bandamanna saga", "A", "C", "Hand A", "Hand B"]
  expect tab.attribute(css("[aria-label='Gathering II'] .texts .left-torn"), "style")
    == "left: 62.5%; width: 37.5%;"
  expect tab.texts(css(".initial")) == ["H", "V", "B", "A"]
}

test "picking a leaf shows the one that's joined to it" {
  tab = open_tab("/")
  tab.click("f. 15")
  expect tab.texts(css(".is-picked .folio")) == ["15", "21"]
  tab.click("f. 20")
  expect tab.texts(css(".is-picked .folio")) == ["20"]
}

test "the count of discrepancies stays in sight, and leads back to the list" {
  tab = open_tab("/")
  tab.click("f. 3")
  tab.click("Lost")
  tab.click("6 to examine")
  expect tab.count(css(".query")) == 6
}

test "every section fits a phone, and a leaf isn't hidden by its own form" {
  set_time_limit(120s)
  tab = open_tab("/")
  tab.resize(360, 740)
  for section in ["Texts and gaps", "Leaves", "Description", "Gatherings"] {
    tab.click(section)
    expect not tab.overflows_horizontally(css("html"))
  }

  tab.click("f. 15")
  leaf = tab.bounding_box("f. 15")
  expect 0.0 < leaf.y and leaf.y + leaf.height < tab.bounding_box(css(".margin")).y
}

test "random use never breaks the page, or the sum of its leaves" {
  set_time_limit(180s)
  tab = open_tab("/")
  for _ in 0..6 {
    tab.run_random_steps(25)
    tab.reload()
    [original, lost, inserted, surviving] =
      tab.texts(css(".term b")).filter_map(it => it.to_int()) else panic("the sum has four terms")
    expect original - lost + inserted == surviving
    expect tab.count(css(".leaf .folio")) == surviving and tab.count(css(".leaf .absence")) == lost
  }
}

test "dashes, highlights and question marks are drawn on the right leaves" {
  tab = open_tab("/")
  expect tab.texts(css("button.is-queried .folio")) == ["17", "40", "41"]
  expect tab.count(css("[aria-label='leaf 7 of gathering IV'].is-queried")) == 1

  // The seventh leaf stands at 6½ × 48, and its fold is the second of four from the outside.
  expect tab.attribute(css("[aria-label='Gathering IV'] path.is-lost"), "d")
    == "M312 0V0Q312 42 270 42H192"
  tab.click("f. 24")
  expect tab.count(css("path.is-picked")) == 2
  expect tab.attribute(css("path.is-picked.is-original"), "d") == "M72 0V0Q72 42 114 42H192"
}

// Keep this in step with "An example" in README.md.
test "README.md's example gives the description that it shows" {
  tab = open_tab("/")
  tab.click("New")
  tab.type("Shelfmark", "Lbs 1 8vo")
  for target in [
    "Save details", "Add gatherings", "Add them", "f. 4", "Lost", "f. 1", "Text begins",
  ] {
    tab.click(target)
  }

  tab.type("Title", "Egils saga")
  for target in ["Save mark", "f. 3", "Breaks off"] { tab.click(target) }
  tab.type("Missing text, in leaves", "2")
  for target in ["Save mark", "f. 4", "Resumes", "Save mark", "f. 7", "Text ends", "Save mark"] {
    tab.click(target)
  }

  tab.click("1 to examine")
  tab.click(css("button", text: "Explain…"))
  tab.type("What you found", "This copy is abridged.")
  for target in ["Save explanation", "Description", "Copy as text"] { tab.click(target) }
  expect tab.copied() == """
    Lbs 1 8vo

    Contents
    1. Egils saga (1r–3v, 4r–7v): 1 gap.

    Extent
    7 leaves: 8 original, less 1 lost, plus 0 inserted.

    Collation
    1 gathering: I⁸⁻¹.
    I, ff. 1–7. Sheets: 1+7, 2+6, 3+5, lost+4. 1 leaf lost after f. 3.

    Numbering
    Leaves are cited here by their true count. Written numbers: ff. 1–7 unnumbered.

    Lacunae
    1 leaf lost after f. 3. Egils saga breaks off at 3v and resumes at 4r, lacking text for about 2 leaves.

    Explained
    Egils saga lacks text for about 2 leaves, but only 1 leaf is lost (after f. 3). This copy is abridged.

    """
}
