import random
import ./facts { Kinship }
import ./helpers {
  Remark, could_all_be_true, family_in, family_of, family_with_marks, findings_in, marks_of,
}
import ./true_family { TrueFamily }

fn suspects_by_dispute(family: Family) -> List<List<Mark>> {
  networks = Networks.of(family)
  findings = findings_in(family)
  group(family, findings)
    .map(dispute => dispute.suspects(findings.undisputed(family), family, networks))
}

// For each dispute, its suspects with "; " between them.
fn suspects_in(marks: Str) -> List<Text> {
  suspects_by_dispute(family_of("abcd", marks))
    .map(found => found.map(mark => mark.text).join("; "))
}

test "a mark isn't a suspect if another says the same, even in the same sentence" {
  expect suspects_in(`{a born 1890} {a born 1890} {a born 1895}`) == ["a born 1895"]
  expect suspects_in(`{a died aged 130} {a died aged 130}`) == [""]
}

test "a mark that repeats itself is still one mark" {
  expect suspects_in(`{a mother of c and c} {b mother of c}`)
    == ["a mother of c and c; b mother of c"]
}

test "conflicts over different parts of one mark are one dispute" {
  expect suspects_in(`{a mother of c and d} {b mother of c} {b mother of d}`)
    == ["a mother of c and d"]
}

test "being in each conflict of kinship isn't enough" {
  expect suspects_in(`{a mother of d} {b mother of d} {c mother of d}`) == [""]
  expect suspects_in(`{a child of b} {b father of a} {b child of a}`) == ["b child of a"]
}

test "what a suspect alone says goes with it, even the part that's undisputed" {
  marks = `{a married b in 1900} {c born in the same year as the wedding} {c born 1950}`
  expect suspects_in(marks + `{a died before d's birth} {d born 1940}`)
    == ["a married b in 1900; c born in the same year as the wedding; c born 1950"]
}

// The model: README.md's definitions of a dispute and a suspect, tried on every mark. A mark is
// known by its line.
fn lines_in(conflict: Conflict, family: Family) -> Set<Int> {
  Set.of(
    conflict.statements.flat_map(id => family.statements[id].marks).map(mark => mark.place.line)
  )
}

fn model_disputes(all: [Conflict], family: Family) -> List<List<Conflict>> {
  var found = List<List<Conflict>>()
  for first in all {
    if found.any(dispute => dispute.has(first)) { continue }
    var lines = lines_in(first, family)
    for _ in all {
      for other in all {
        theirs = lines_in(other, family)
        if lines.has_any(theirs) { lines.add_all(theirs) }
      }
    }

    found.push(all.filter(conflict => lines.has_any(lines_in(conflict, family))))
  }

  found
}

fn expect_the_models_suspects(marks: [Text]) {
  family = family_with_marks(marks)
  findings = findings_in(family)
  grouped = group(family, findings)
  expect grouped.map(dispute => dispute.conflicts) == model_disputes(findings.conflicts, family)

  lines = List.filled_by(marks.size, at => at + 1)
  for at, found in suspects_by_dispute(family) {
    own = grouped[at].conflicts
    weighed = family.ids()
      .filter(id => not findings.disputed.has(id) or own.any(each => each.statements.has(id)))
      .map(id => family.statements[id])
    expect found.map(mark => mark.place.line).sorted() == lines.filter(line => {
      rest = weighed.filter(each => each.marks.any(mark => mark.place.line != line))
      could_all_be_true(rest.map(each => each.fact), family)
    })

    counts = lines.map(line => own.count(conflict => lines_in(conflict, family).has(line)))
    expect grouped[at].most_involved(family).map(mark => mark.place.line).sorted()
      == lines.filter(line => counts[line - 1] == counts.max())
  }
}

test "disputes and their suspects are those of a plain model" (remarks: List<Remark>) {
  expect_the_models_suspects(marks_of(remarks))
}

// Something that's probably untrue, of any kind, and sometimes in several parts.
fn wild_mark(truth: TrueFamily, edit rng: random.Rng) -> Text {
  all = truth.happenings()
  mistaken = all[rng.below(all.size)]
  year = mistaken.month / 12 + [-40, -4, 4, 40][rng.below(4)]
  tags = rng.sample(Set.of(all.flat_map(each => each.event.people())).keys(), 3)
  kinship = Kinship.all[rng.below(Kinship.all.size)]
  marks: List<Text> = [
    "{mistaken.said} in {year}",
    "{mistaken.said} in {year} aged {rng.below(90)}",
    "{tags[0]} aged {rng.below(90)} in {year}",
    "{tags[0]} older than {tags[1]}",
    "{tags[0]} {kinship} of {tags[1]}",
    "{tags[0]} {kinship} of {tags[1]} and {tags[2]}",
  ]
  marks[rng.below(marks.size)]
}

test "if every mark but one is true and there's a conflict, that one is a suspect" (seed: u64) {
  var rng = random.new(seed)
  truth = TrueFamily.draw(edit rng)
  story = truth.story(edit rng)
  for _ in 0..5 {
    found = suspects_by_dispute(family_in([story, "\{{wild_mark(truth, edit rng)}}"]))
    expect found.size <= 1
    expect found.all(marks => marks.any(mark => mark.place.file == "2.txt"))
  }
}
