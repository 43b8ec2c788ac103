import ./helpers { Remark, cast_of, family_in, findings_in, story_of }
import ./kinship

fn report_on(texts: [Str]) -> Text {
  family = family_in(texts)
  report(family, findings_in(family))
}

test "a conflict quotes each of its sentences once, and what it assumes" {
  expect report_on([
    `{Tom = tom} was born in 1890 {tom born 1890}. He farmed.`,
    `It rained. His son {Joe = joe} was born in 1895 {joe son of tom} {joe born 1895}.`,
    `{tom born in 1890}`,
  ]) == """
    Conflict 1: the dates are out by at least 7 years.
      1.txt:1: "Tom was born in 1890."
        \{tom born 1890}
      2.txt:1: "His son Joe was born in 1895."
        \{joe son of tom}
        \{joe born 1895}
      3.txt:1: \{tom born in 1890}
      Assuming that a parent is at least 12 years older than their child.

    """
}

test "impossible kinship is named" {
  text = report_on([cast_of("abc"), `{a son of a, b and c} {a mother of c} {b mother of c}`])
  expect text.lines().filter(line => line.starts_with("Conflict")).first_items(3) == [
    "Conflict 1: this would make someone their own ancestor.",
    "Conflict 2: A (a) is given more than two parents.",
    "Conflict 3: C (c) is given more than one mother.",
  ]
}

fn first_line(marks: Str) -> Text { report_on([cast_of("abcdef"), marks]).lines()[0] }

test first_line {
  `{a mother of b} {a father of c}`                       => "Conflict 1: A (a) is both a mother and a father."
  `{a father of b} {b father of c} {a brother of c}`      => "Conflict 1: this would make someone the ancestor of their own brother or sister."
  `{a sister of b} {a son of c and d} {b son of e and f}` => "Conflict 1: these brothers or sisters would have no parent in common."
}

test "a sentence is quoted just when something in it is disputed" (remarks: List<Remark>) {
  family = family_in([story_of(remarks)])
  findings = findings_in(family)
  lines = findings.disputed.keys()
    .flat_map(id => family.statements[id].marks)
    .map(mark => mark.place.line)
  text = report(family, findings)
  for at in 0..remarks.size {
    expect text.contains("1.txt:{at + 2}: \"Remark number {at}.\"") == lines.has(at + 2)
  }
}

test "impossible kinship is always quoted, whatever the dates are" (remarks: List<Remark>) {
  family = family_in([story_of(remarks)])
  text = report(family, findings_in(family))
  for conflict in kinship.all_conflicts(family) {
    marks = conflict.statements.flat_map(id => family.statements[id].marks)
    expect text.split_text("\n\n").any(block => marks.all(mark => block.contains(mark.written())))
  }
}

test "marks on different lines aren't cited at one line" {
  expect report_on(["\{A = a}\n\n\{a born 1890}\n\{a died 1950}\n\{a born 1895}"]).lines()[1..]
    == [`  1.txt:3: {a born 1890}`, `  1.txt:5: {a born 1895}`]
}

test "twins with different mothers are a conflict" {
  expect first_line(`{a twin of b} {c mother of a} {d mother of b}`)
    == "Conflict 1: these twins would have different parents."
}
