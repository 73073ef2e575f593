import test_tabs { BrowserTab, css, open_tab }
import ./browsing { part }

with test_tabs

fn open_description() -> BrowserTab {
  tab = open_tab("/")
  tab.click("Description")
  tab
}

test "the description gives the example's extent and collation" {
  tab = open_description()
  expect part(tab, "Extent")
    == ["49 leaves: 54 original, less 7 lost (1 of them cancelled), plus 2 inserted."]
  expect part(tab, "Collation") == [
    "7 gatherings: I⁸⁻¹, II⁸⁻², III⁸⁺¹, IV⁸⁻¹, V⁸⁻¹⁺¹, VI⁶, VII⁸⁻².",
    "I, ff. 1–7. Sheets: lost+7, 1+6, 2+5, 3+4. 1 leaf lost before f. 1.",
    "II, ff. 8–13. Sheets: 8+13, 9+12, 10+11, lost+lost. 2 leaves lost after f. 10.",
    "III, ff. 14–22. Sheets: 14+22, 15+21, 16+19, 17+18. Single: 20. F. 20 is inserted.",
    "IV, ff. 23–29. Sheets: 23+29, 24+lost, 25+28, 26+27. 1 leaf lost after f. 28.",
    "V, ff. 30–37. Sheets: 30+37, lost+36, 32+35, 33+34. Single: 31. 1 leaf lost after f. 30. F. 31 is a replacement.",
    "VI, ff. 38–43. Sheets: 38+43, 39+42, 40+41.",
    "VII, ff. 44–49. Sheets: 44+cancelled, 45+49, lost+48, 46+47. 1 leaf lost after f. 45. 1 leaf cancelled after f. 49.",
  ]
}

test "the description gives the example's texts, numbers, lacunae and scribes" {
  tab = open_description()
  expect part(tab, "Contents")[3]
    == "4. Bandamanna saga (34r–40v, 41r–43v): 1 gap. It begins at 34r, “Ófeigr hét maðr”."
  expect part(tab, "Numbering") == [
    "Leaves are cited here by their true count. Written numbers: ff. 1–10 as 1–10; ff. 11–16 as 13–18; f. 17 as 91; ff. 18–19 as 20–21; f. 20 unnumbered; ff. 21–30 as 22–31; f. 31 unnumbered; ff. 32–40 as 32–40; ff. 41–49 as 43–51.",
    "The numbers count the loss before f. 11, so they are older than it.",
  ]

  expect part(tab, "Lacunae")[2..5] == [
    "1 leaf lost after f. 28. Hrafnkels saga breaks off at 28v and resumes at 29r, lacking text for about 3 leaves.",
    "1 leaf lost after f. 30, and replaced. Hrafnkels saga has no break.",
    "No leaf is known to be lost. Bandamanna saga breaks off at 40v and resumes at 41r, lacking text for about 2 leaves.",
  ]

  expect part(tab, "Scribes")[1] == "Hand C: 20r–20v, 31r–31v."
  expect part(tab, "Notes")[1] == "On f. 31: Paper, 17th century."
}

test "an explanation moves a discrepancy from one part to the other" {
  tab = open_description()
  expect part(tab, "To examine").size == 5 and part(tab, "Explained").is_empty()
  tab.click("Explain: The number 91 is out of sequence")
  tab.type("What you found", "A slip for 19.")
  tab.click("Save explanation")
  expect part(tab, "Explained") == ["The number 91 is out of sequence (at f. 17). A slip for 19."]
  expect part(tab, "To examine").size == 4
}

test "the details head the description, and the copy has all that's shown" {
  tab = open_description()
  tab.click("Edit details")
  tab.type("Shelfmark", " AM 1 fol. ")
  tab.type("Repository", "")
  tab.click("Save details")
  tab.click("Copy as text")
  copied = tab.copied() else ""
  expect copied.starts_with(
    "AM 1 fol., Hvalnesbók\nIceland · c. 1400 · Parchment, with two paper leaves · 215 × 160 mm\n\nContents\n1. Gísla saga"
  )

  for paragraph in tab.texts(css(".entry p")) { expect copied.lines().has(paragraph) }
}

test "the TEI file has each text's place, and escapes what was typed" {
  tab = open_description()
  tab.click("Edit details")
  tab.type("Known as", "Ink & <quill>")
  tab.type("Origin", "")
  tab.click("Save details")
  tab.click("Download TEI")
  file = tab.downloads()[0]
  expect file.name == "Example-1-4to.xml"
  lines = file.text().lines().map(line => Text(line.trim()))
  expect lines.has("<msName>Ink &amp; &lt;quill&gt;</msName>")
  expect lines.has("<origDate>c. 1400</origDate>")
    and not lines.any(line => line.contains("origPlace"))
  first_item = lines.find("<msItem>") else panic("there's no item")
  expect lines[first_item + 1..first_item + 7] == [
    `<locus from="1r" to="10v">1r–10v</locus>`,
    `<locus from="11r" to="15v:18">11r–15v:18</locus>`,
    "<title>Gísla saga</title>",
    "<explicit>Lúkum vér hér Gísla sǫgu Súrssonar</explicit>",
    "<note>begins imperfectly, 1 gap</note>",
    "</msItem>",
  ]
}
