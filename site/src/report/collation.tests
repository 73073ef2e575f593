import ../rules/sketch { sew_as_sheets }

test "a gathering can be wholly lost, or wholly inserted" {
  survey = Survey(sew_as_sheets(["x x x x", "i i", "x x o x"]))
  expect formula(survey) == "I⁴⁻⁴, II⁰⁺², III⁴⁻³"
  expect [0, 1, 2].map(index => describe(survey, index)) == [
    "I, 4 leaves, wholly lost.",
    "II, ff. 1–2. Sheets: 1+2. F. 1 is inserted. F. 2 is inserted.",
    "III, f. 3. Sheets: lost+lost, lost+3. 2 leaves lost before f. 3. 1 leaf lost after f. 3.",
  ]
}
