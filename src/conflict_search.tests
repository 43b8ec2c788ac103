import ./conflicts { Trouble }
import ./helpers { Remark, family_in, family_of, findings_in, story_of }
import ./years_model { Model }

// Each conflict, as its marks with "; " between them.
fn conflicts_in(marks: Str) -> List<Text> {
  family = family_of("abcd", marks)
  findings_in(family).conflicts.map(conflict => {
    conflict.statements.map(id => family.statements[id].marks[0].text).join("; ")
  })
}

test "accounts that overlap don't conflict" {
  expect conflicts_in(`{a born about 1890} {a born 1893} {a aged 7 in 1901}`) == []
}

test "a conflict names only the statements that play a part" {
  expect conflicts_in(`{a born 1890} {a died 1950} {b child of a} {c born 1800} {b born 1895}`)
    == ["a born 1890; b child of a; b born 1895"]
}

test "a third account doesn't win because the first two disagree" {
  expect conflicts_in(`{a born 1890} {a born 1895} {a died 1900} {a died aged 70}`)
    == ["a born 1890; a born 1895", "a born 1890; a died 1900; a died aged 70"]
}

test "a majority doesn't win" {
  expect conflicts_in(`{a born 1890} {a born about 1891} {a born 1899}`)
    == ["a born 1890; a born 1899", "a born about 1891; a born 1899"]
}

test "a statement that's impossible by itself takes no other with it" {
  expect conflicts_in(`{a born 1800} {a died aged 150}`) == ["a died aged 150"]
}

test "a loop is reported once, and the dates show which tie is wrong" {
  expect conflicts_in(`{a father of b} {b mother of a}`) == ["a father of b; b mother of a"]
  expect conflicts_in(`{a father of b} {b mother of a} {a born 1860} {b born 1890}`)
    == ["a father of b; b mother of a", "b mother of a; a born 1860; b born 1890"]
}

test "a conflict says how far out it is, and what it assumes" {
  family = family_of("ab", `{a died 1900} {a married b in 1904}`)
  expect findings_in(family).conflicts.map(conflict => conflict.trouble)
    == [Trouble.years(4, [:spouse_alive])]
}

test "conflicts are real and minimal, and no disputed statement is overruled" (
  remarks: List<Remark>,
) {
  family = family_in([story_of(remarks)])
  networks = Networks.of(family)
  findings = findings_in(family)
  for conflict in findings.conflicts {
    network = match conflict.trouble {
      :years(_, _) => networks.years
      :order(_) => networks.order
      else => continue  // kinship.tests and within_a_year.tests cover the others.
    }

    expect network.judge(conflict.statements) is :impossible(_)
    for id in conflict.statements {
      expect network.judge(conflict.statements.filter(other => other != id)) is :possible(_)
    }
  }

  undisputed = findings.undisputed(family)
  years = networks.years
  expect years.judge(undisputed) is :possible(_)
  for id in findings.disputed {
    expect years.judge(undisputed + [id]) is :possible(_) or years.judge([id]) is :impossible(_)
    expect Model.of(family, undisputed + [id]).is_possible()
      or not Model.of(family, [id]).is_possible()
  }
}

test "a plain model agrees about which dates conflict" (remarks: List<Remark>) {
  family = family_in([story_of(remarks)])
  findings = findings_in(family)
  expect Model.of(family, findings.undisputed(family)).is_possible()
  for conflict in findings.conflicts.filter(each => each.trouble is :years(_, _)) {
    expect not Model.of(family, conflict.statements).years_fit()
    for id in conflict.statements {
      expect Model.of(family, conflict.statements.filter(other => other != id)).years_fit()
    }
  }

  for conflict in findings.conflicts.filter(each => each.trouble is :order(_)) {
    model = Model.of(family, conflict.statements)
    expect model.years_fit() and not model.order_fits()
    for id in conflict.statements {
      expect Model.of(family, conflict.statements.filter(other => other != id)).order_fits()
    }
  }
}

test "a second account of a disputed year is quoted too, even if it takes two marks" {
  son = ` {a mother of b} {b born 1895}`
  expect conflicts_in(`{a born 1890} {a aged 10 in 1901}` + son).sorted()
    == ["a aged 10 in 1901; a mother of b; b born 1895", "a born 1890; a mother of b; b born 1895"]
  expect conflicts_in(`{a born 1890} {a married c in 1920} {a aged about 30 at the wedding}` + son)
    .has("a married c in 1920; a aged about 30 at the wedding; a mother of b; b born 1895")
}

test "a conflict isn't chased on to a spouse's other spouse" {
  marriages = each(`{a married c} {c married d}`, `{c married d} {a married c}`)
  years = ` {a two years older than d} {a born 1890} {a mother of b} {b born 1895} {d born 1892}`
  expect conflicts_in(marriages + years) == ["a born 1890; a mother of b; b born 1895"]
}

test "each age that clashes with another is quoted, and one that fits them all isn't" {
  expect conflicts_in(`{a died aged 70} {a died aged 71} {a died aged 72} {a died aged about 70}`)
    == [
      "a died aged 70; a died aged 72",
      "a died aged 70; a died aged 71",
      "a died aged 71; a died aged 72",
    ]
  expect conflicts_in(`{a died aged 120} {a died aged 121}`) == ["a died aged 121"]
}

test "a second account of a disputed order is quoted too" {
  ring = "a older than b; b older than c"
  expect conflicts_in(`{a older than b} {b older than c} {c older than a} {a younger than c}`)
      .sorted()
    == ["{ring}; a younger than c", "{ring}; c older than a"]
}
