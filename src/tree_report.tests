import ./helpers { Remark, Who, family_in, family_of, story_of, ties_in_loops }

// The tree without its conflicts. Each letter of `tags` is a person.
fn tree_of(tags: Str, marks: Str) -> List<Text> {
  text = report(History.of(family_of(tags, marks)), none)
  text.cut_text("\nConflict").0.lines().map(line => copy line)
}

test "children are listed eldest first, and someone who married in has no branch" {
  expect tree_of(
    "abcd",
    `{b married a 1900} {a father of c and d} {c born 1905} {d born 1901} {a died}`,
  )
    == [
      "1 A, born 1815 to 1888, died 1904 to 2008",
      "  married 1900: B, born 1780 to 1888",
      "  1.1 D, born 1901",
      "      child of A",
      "  1.2 C, born 1905",
      "      child of A",
    ]
}

test "two branches that meet point to each other" {
  expect tree_of(
    "abcde",
    `{a mother of b} {c mother of d} {b married d} {e child of b and d} {a sister of c}`,
  )
    == [
      "1 A",
      "  sibling of C",
      "  1.1 B",
      "      child of A",
      "      married: D (see 2.1)",
      "    1.1.1 E",
      "          child of B and D",
      "",
      "2 C",
      "  sibling of A",
      "  2.1 D",
      "      child of C",
      "      married: B (see 1.1)",
      "    2.1.1 E: see 1.1.1",
    ]
}

test "two people who share a name are told apart by their tags" {
  history = History.of(family_in([`{Mary = gran} {MARY = aunt} {Joe = joe} {gran mother of aunt}`]))
  expect report(history, none)
    == "1 Mary (gran)\n  1.1 MARY (aunt)\n      child of Mary (gran)\n\n2 Joe\n"
}

test "someone who married in has a branch if a child or another spouse would be missed" {
  marks = `{a father of c} {a married b} `
  start: List<Text> = ["1 A", "  married: B (see 2)", "  1.1 C", "      child of A", ""]
  expect tree_of("abcd", marks + `{b mother of d}`)
    == start + ["2 B", "  married: A (see 1)", "  2.1 D", "      child of B"]
  expect tree_of("abcd", marks + `{b married d}`)
    == start + ["2 B", "  married: A (see 1)", "  married: D"]
}

test "a death is shown even if it only dates something else" {
  expect tree_of("ad", `{d born 1900} {d aged 5 at a's death}`)
    == ["1 A, born 1785 to 1906, died 1905 to 1906", "", "2 D, born 1900"]
}

test "each side of a dispute about a wedding or a death is shown" {
  expect tree_of("ab", `{a married b in 1920} {b married a in 1925}`)[1]
    == "  married perhaps 1920 or perhaps 1925 [conflict 1]: B"
  expect tree_of("a", `{a born 1890} {a died 1940} {a alive in 1950}`)
    == ["1 A, born 1890, died perhaps 1940 or perhaps 1950 to 2010 [conflict 1]"]
}

test "both of two rival mothers keep the child" {
  expect tree_of("abc", `{a mother of c} {b mother of c}`)
    == ["1 A", "  1.1 C", "      child of A and B [conflict 1]", "", "2 B", "  2.1 C: see 1.1"]
}

test "people in a loop are listed, but not as each other's ancestors" {
  note = "  some kinship is left out, as it forms a loop [conflict 1]"
  expect tree_of("ab", `{a father of b} {b grandmother of a}`) == ["1 A", note, "", "2 B", note]
}

test "everyone is in the tree, and never under themselves or as their own child" (
  remarks: List<Remark>,
) {
  page = report(History.of(family_in([story_of(remarks)])), none)
  (text, _) = page.cut_text("\nConflict")
  expect Who.all.all(who => text.contains("Pat ({who})"))

  // This reads the printed lines, such as "1.2 Pat (b)" and "child of Pat (a)".
  var by_number = Map<Text, Text>(), current = ""
  for line in text.lines().filter(line => not line.is_blank()) {
    words = line.words().list()
    if words[0][0].is_digit() {
      current = words[2].first_bytes(3)
      for number, person in by_number {
        expect person != current or not words[0].starts_with("{number}.")
      }

      by_number[words[0]] = current
    } else if words[0] is "child" | "grandchild" {
      expect not line.contains(current)
    }
  }
}

// Each relative that's printed below a person, as in ("b", "child", "a").
fn printed_kin(text: Str) -> List<(Text, Text, Text)> {
  var found = List<(Text, Text, Text)>(), current = ""
  for line in text.lines().filter(line => not line.is_blank()) {
    words = line.words().list()
    if words[0][0].is_digit() { current = words[2][1..2] }
    if words[1] != "of" { continue }
    for tag in words.filter(word => word.starts_with("(")) {
      found.push((current, words[0], tag[1..2]))
    }
  }

  found
}

test "the tree prints every tie that isn't in a loop, and no line of descent that loops" (
  remarks: List<Remark>,
) {
  family = family_in([story_of(remarks)])
  printed = printed_kin(report(History.of(family), none).cut_text("\nConflict").0)
  looped = ties_in_loops(family)
  var expected = Set<(Text, Text, Text)>()
  for stated in kinship.ties(family).filter(stated => not looped.has(stated.id)) {
    Tie { relative, kinship: kind, person } = stated.tie
    expected.extend(match kind {
      :parent | :mother | :father => [(person, "child", relative)]
      :grandparent => [(person, "grandchild", relative), (relative, "grandparent", person)]
      :sibling | :twin => [(person, kind.name, relative), (relative, kind.name, person)]
    })
  }

  expect Set.of(printed) == expected

  // Take away the ties to people with no ancestors, again and again. Only a loop could be left.
  var descents = printed.filter(((_, role, _)) => role is "child" | "grandchild")
  for _ in Who.all {
    descents = descents.filter(((_, _, elder)) => descents.any(((person, _, _)) => person == elder))
  }

  expect descents == []
}
