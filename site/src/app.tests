import test_tabs { css, open_tab }

with test_tabs

test "the first visit shows the example, and its leaves add up" {
  tab = open_tab("/")
  expect tab.texts(css("h1")) == ["Example 1 4to"]
  expect tab.texts(css(".tally")) == ["54 original − 7 lost + 2 inserted = 49 surviving"]
  expect tab.texts(css(".gathering .sum")) == [
    "8 − 1 = 7 leaves",
    "8 − 2 = 6 leaves",
    "8 + 1 = 9 leaves",
    "8 − 1 = 7 leaves",
    "8 − 1 + 1 = 8 leaves",
    "6 leaves",
    "8 − 2 = 6 leaves",
  ]

  expect tab.texts(css(".gathering .folios"))
    == ["ff. 1–7", "ff. 8–13", "ff. 14–22", "ff. 23–29", "ff. 30–37", "ff. 38–43", "ff. 44–49"]
}

test "a gathering is drawn from its own leaves, numbers, texts and scribes" {
  tab = open_tab("/")
  expect tab.texts(css("[aria-label='Gathering II'] .folio")) == ["8", "9", "10", "11", "12", "13"]
  expect tab.texts(css("[aria-label='Gathering II'] .written"))
    == ["8", "9", "10", "13", "14", "15"]
  expect tab.count(css("[aria-label='Gathering II'] path.is-lost")) == 2
  expect tab.texts(css("[aria-label='Gathering V'] .band"))
    == ["Hrafnkels saga", "Bandamanna saga", "A", "C", "Hand A", "Hand B"]
  expect tab.attribute(css("[aria-label='Gathering II'] .texts .left-torn"), "style")
    == "left: 62.5%; width: 37.5%;"
  expect tab.texts(css(".initial")) == ["H", "A", "B", "A"]
}

test "picking a leaf shows the one that's joined to it" {
  tab = open_tab("/")
  tab.click("f. 15")
  expect tab.texts(css(".is-picked .folio")) == ["15", "21"]
  tab.click("f. 20")
  expect tab.texts(css(".is-picked .folio")) == ["20"]
}
