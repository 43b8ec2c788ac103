import ./helpers {
  Telling, could_all_be_true, family_of, family_with_marks, findings_in, marks_with_doubts,
}

// For each doubt, the marks in its objection with "; " between them.
fn objections_in(marks: Str) -> List<Text> {
  family = family_of("abc", marks)
  weigh(family, findings_in(family)).map(doubt => {
    objection = doubt.objection else return ""
    Set.of(objection.statements.flat_map(each => each.marks)).map(mark => mark.text).join("; ")
  })
}

test "a doubt is weighed without the other doubted marks" {
  expect objections_in(`{doubted: a born 1890} {doubted: a born 1895} {doubted: a born 1890}`)
    == ["", "", ""]
  expect objections_in(`{doubted: a married b} {doubted: a aged five at the wedding}`) == ["", ""]
}

test "a doubted mark is weighed whole" {
  mark = "doubted: " + each("a married b aged five", "a child of a, b and c")
  expect objections_in("\{{mark}} \{{mark}}") == [mark, mark]
}

test "no disputed mark goes against a doubted one, or is quoted with it" {
  expect objections_in(`{a mother of c} {b mother of c} {doubted: b mother of c}`) == [""]
  expect objections_in(`{a died aged 130} {doubted: a died aged 130}`)
    == ["doubted: a died aged 130"]
}

test "an objection is in the order read, and may rest on a marriage that's marked again" {
  expect objections_in(`{doubted: a married b in 1870} {a born 1865} {a married b}`)
    == ["doubted: a married b in 1870; a born 1865; a married b"]
}

test "a doubt has an objection just when it can't be true with what's undisputed" (
  tellings: List<Telling>,
) {
  marks = marks_with_doubts(tellings)
  family = family_with_marks(marks)
  findings = findings_in(family)
  undisputed = findings.undisputed(family).map(id => family.statements[id])
  weighed = weigh(family, findings)
  expect weighed.map(doubt => doubt.mark.text) == marks.filter(mark => mark.starts_with("doubted"))

  believing = family_with_marks(marks.map(mark => copy mark.trim_prefix("doubted: ")))
  for doubt in weighed {
    said = believing.statements
      .filter(each => each.marks.any(mark => mark.place == doubt.mark.place))
      .map(each => Statement { fact: each.fact, marks: [doubt.mark] })
    fits = could_all_be_true((undisputed + said).map(each => each.fact), family)
    expect (doubt.objection is none) == fits

    objection = doubt.objection else continue
    expect objection.statements.all(each => undisputed.has(each) or said.has(each))
    expect objection.statements.any(each => said.has(each))
    facts = objection.statements.map(each => each.fact)
    expect not could_all_be_true(facts, family)
    if objection.trouble is not :years(_, _) | :order(_) | :two_ages(_) { continue }
    by_years_alone = objection.trouble is :years(_, _)
    for fact in facts {
      expect could_all_be_true(facts.filter(other => other != fact), family, by_years_alone)
    }
  }
}
