import ./family { Family }
import ./helpers { Remark, family_in, family_of, story_of, ties_in_loops }
import ./kinship

fn lineage_of(family: Family) -> Lineage {
  Lineage.of(kinship.ranks(family), kinship.ties(family).map(stated => stated.tie))
}

fn listed_from_a(marks: Str) -> Text {
  lineage = lineage_of(family_of("abcde", marks))
  var numbers = Map<Tag, Text>()
  lineage.list("a", 1, edit numbers).map(entry => "{entry.number} {entry.person}").join(", ")
}

test "each person is followed by their descendants, and a child told twice is listed once" {
  expect listed_from_a(`{a father of b and c} {b mother of d and e} {c child of a}`)
    == "1 a, 1.1 b, 1.1.1 d, 1.1.2 e, 1.2 c"
}

test "someone who descends by two lines has their children listed once" {
  expect listed_from_a(`{a father of b and c} {d child of b and c} {e child of d}`)
    == "1 a, 1.1 b, 1.1.1 d, 1.1.1.1 e, 1.2 c, 1.2.1 d"
}

test "no tie in a loop is followed" {
  expect listed_from_a(`{a father of a and b} {b father of c} {c father of b and d}`)
    == "1 a, 1.1 b"
}

test "a parent is left out only for a loop that's reported" (remarks: List<Remark>) {
  family = family_in([story_of(remarks)])
  lineage = lineage_of(family)
  looped = ties_in_loops(family)
  for stated in kinship.ties(family).filter(stated => stated.tie.kinship.is_parent) {
    expect lineage.children_of(stated.tie.relative).has(stated.tie.person) != looped.has(stated.id)
  }

  generations = lineage.generations()
  for parent, children in lineage.children {
    expect children.all(child => generations[child] < generations[parent])
  }
}
