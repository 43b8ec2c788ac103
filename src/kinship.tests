import ./helpers { Remark, family_in, story_of }

// Each conflict, as its trouble and the positions of its statements.
fn conflicts_in(marks: Str) -> List<Text> {
  family = family_in([`{A = a} {B = b} {C = c} {D = d} {E = e} {F = f}`, marks])
  all_conflicts(family)
    .map(conflict => "{conflict.trouble} {conflict.statements.map(id => Int(id))}")
}

test "a loop is found at any length, without the ties that only lead to it" {
  expect conflicts_in(`{a child of a}`) == ["own_ancestor [0]"]
  expect conflicts_in(`{d child of a} {a child of b} {b grandson of c} {a mother of c}`)
    == ["own_ancestor [1, 2, 3]"]
}

test "two lines down from one ancestor aren't a loop" {
  expect conflicts_in(`{a father of b and c} {d child of b and c} {d grandson of a}`) == []
}

test "nobody has two mothers, two fathers or three parents" {
  expect conflicts_in(`{a child of b and c} {b mother of a} {c father of a}`) == []
  expect conflicts_in(`{a child of b, c and d}`) == [`too_many_parents("a") [0, 1, 2]`]
  expect conflicts_in(`{b mother of a} {c father of a} {d mother of a}`)
    == [`more_than_one(mother, "a") [0, 2]`]
  expect conflicts_in(`{b father of a} {c father of a}`) == [`more_than_one(father, "a") [0, 1]`]
}

test "rival mothers don't hide a third parent" {
  expect conflicts_in(`{b mother of a} {c mother of a} {a child of b, c and d}`)
    == [`more_than_one(mother, "a") [0, 1]`, `too_many_parents("a") [0, 1, 2, 3, 4]`]

  // If "child of b" stayed undisputed, it would settle the question in b's favor.
  expect conflicts_in(`{b mother of a} {c mother of a} {a child of b and d}`)
    == [`more_than_one(mother, "a") [0, 1]`, `too_many_parents("a") [0, 1, 2, 3]`]
}

test "nobody is both a mother and a father" {
  expect conflicts_in(`{a mother of b} {a parent of c} {a father of d}`)
    == [`mother_and_father("a") [0, 2]`]
}

test "siblings share a parent, and neither descends from the other" {
  expect conflicts_in(`{a brother of b} {a child of c and d} {b child of c and e}`) == []
  expect conflicts_in(`{a brother of b} {a child of c and d} {b child of e}`) == []
  expect conflicts_in(`{a twin of b} {a child of c and d} {b child of e and f}`)
    == ["no_shared_parent [0, 1, 2, 3, 4]"]
  expect conflicts_in(`{a sister of b} ` + each(`{a mother of b}`, `{a grandchild of b}`))
    == ["sibling_and_ancestor [0, 1]"]
}

test "rival mothers count as one of a sibling's parents" {
  marks = `{a brother of b} {c mother of a} {d mother of a} `
  rivals = `more_than_one(mother, "a") [1, 2]`
  expect conflicts_in(marks + `{b child of e and f}`) == [rivals]
  expect conflicts_in(marks + `{e father of a} {b child of e and f}`) == [rivals]

  // The siblings share a parent if c is the mother, but not if d is.
  expect conflicts_in(marks + `{e father of a} {b child of c and f}`)
    == [rivals, "no_shared_parent [0, 2, 3, 4, 5]"]
}

test "a sibling can't be an ancestor by way of other people, whichever of them is the elder" {
  expect conflicts_in(
    `{a brother of c} ` + each(
      `{a father of b} {b father of c}`,
      `{c mother of b} {a son of b}`,
      `{a grandfather of b} {b father of c}`,
    )
  ) == ["sibling_and_ancestor [0, 1, 2]"]
  expect conflicts_in(`{a brother of b} {c father of a} {b father of d} {c father of e}`) == []
}

test "every line from one sibling down to the other is blamed, and no tie beside them" {
  expect conflicts_in(
    `{a twin of d} {a father of b, c and e} {d child of b and c} {f mother of a and b}`
  ) == ["sibling_and_ancestor [0, 1, 2, 4, 5]"]
  expect conflicts_in(`{a sister of b} {a mother of b} {b child of b}`)
    == ["own_ancestor [2]", "sibling_and_ancestor [0, 1]"]
}

test "a tie is in a loop just when it can be followed back to its start" (remarks: List<Remark>) {
  family = family_in([story_of(remarks)])
  stated_ties = ties(family)  // No remark is about a brother or a sister.
  looped = loops(family).flat_map(conflict => conflict.statements)
  for stated in stated_ties {
    var reached = Set.of([stated.tie.person])
    for _ in 0..family.people.by_tag.size {
      for step in stated_ties {
        if reached.has(step.tie.relative) { _ = reached.add(step.tie.person) }
      }
    }

    expect looped.has(stated.id) == reached.has(stated.tie.relative)
  }
}
