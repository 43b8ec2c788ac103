import ./facts { Couple }
import ./helpers { family_of }

// What these marks about a, b and c allow for an event, as in "1890..1895", or else "impossible".
fn allowed(marks: Str, event: Event) -> Text {
  family = family_of("abc", marks)
  network = Network.of(family, :years)
  if network.judge(family.ids()) is :impossible(_) { return "impossible" }
  years = network.timeline(family.ids())
  ends = [years.earliest(network.number(event)), years.latest(network.number(event))]
  ends.map(end => end.map(bound => "{bound.year}") else "").join("..")
}

test "a birth limits a death, and nothing is made up without a year" {
  expect allowed(`{a born 1900}`, :death("a")) == "1900..2020"
  expect allowed(`{a died before 1900}`, :birth("a")) == "..1899"
  expect allowed(`{a child of b} {a died aged 80}`, :birth("a")) == ".."
}

test "about thirty at a wedding in 1920" {
  marks = `{a married b in 1920} {a aged about thirty at the wedding}`
  expect allowed(marks, :birth("a")) == "1886..1893"
  expect allowed(marks, :death("a")) == "1920..2013"
  expect allowed(marks, :birth("b")) == "1800..1908"
}

test "an age dates the event as well as the birth" {
  wedding = Event.wedding(Couple.of("a", "b"))
  expect allowed(`{a born 1890} {a married b aged 30}`, wedding) == "1920..1921"
  expect allowed(`{a born 1890} {a died aged 0}`, :death("a")) == "1890..1891"
  expect allowed(`{a born 1890} {a aged 30 by 1950}`, :death("a")) == "1920..2010"
  expect allowed(`{a alive in 1901}`, :birth("a")) == "1781..1901"
  expect allowed(`{a died 1900} {a alive in 1901}`, :birth("a")) == "impossible"
}

test "kinship limits a birth" {
  life = `{b born 1860} {b died 1900} `
  expect allowed(life + `{b mother of a}`, :birth("a")) == "1872..1900"
  expect allowed(life + each(`{b father of a}`, `{a child of b}`), :birth("a")) == "1872..1901"
  expect allowed(`{b born 1860} {b mother of a}`, :birth("a")) == "1872..1920"
  expect allowed(`{b born 1860} {b father of a}`, :birth("a")) == "1872..1950"
  expect allowed(life + `{a grandson of b}`, :birth("a")) == "1884..1991"
  expect allowed(life + `{a sister of b}`, :birth("a")) == "1810..1910"
  expect allowed(life + `{a twin of b}`, :birth("a")) == "1860..1860"
}

test "a grandparent's years are limited just as if the parent between were marked" {
  known = each(`{b born 1860}`, `{b died 1900}`, `{a born 1950}`, `{a died 1950}`)
    + each("", `{b died aged 9}`, `{b died aged 10}`, `{a born 1991}`, `{a born 1992}`)
  event = each(Event.birth("a"), Event.death("a"), Event.birth("b"), Event.death("b"))
  expect allowed(known + `{a grandchild of b}`, event)
    == allowed(known + `{a child of c} {c child of b}`, event)
}

type Year = Int where 1890 <= it <= 1900
type Month = Int where 0 <= it < 12
data Day { year: Year, month: Month }

fn Day.months(self) -> Int { @year * 12 + @month }

test "an age that was true on some day never rules out the true years" (days: [Day; 3]) {
  [born, then, died] = days.sorted_by(day => day.months()) else panic("there are three")
  age = (then.months() - born.months()) / 12
  when = each("in {then.year}", "before {then.year + 1}", "about {then.year + 3}", "at b's death")
  marks = "\{a aged {age} {when}} \{b died {then.year}} \{a died {died.year}} \{a born {born.year}}"
  expect allowed(marks, :birth("a")) == "{born.year}..{born.year}"
}
