import ./helpers { Remark, Who, cast_of, family_in, story_of }

test "each end of a range is traced step by step" {
  history = History.of(family_in([
    `{Mary = mary} wed {Tom = tom} in 1920 {mary married tom 1920}. She was about thirty {mary aged about thirty at the wedding}.`,
    `Her son was {Joe = joe} {mary mother of joe}.`,
  ]))
  expect report(history, "joe").starts_with("""
    The birth of Joe (joe): 1898 to 1953
      Not before 1898, because:
        1.txt:1: "Mary wed Tom in 1920."
          \{mary married tom 1920}
        => the wedding of Mary (mary) and Tom (tom): 1920 or later
        1.txt:1: "She was about thirty."
          \{mary aged about thirty at the wedding}
        => the birth of Mary (mary): 1886 or later
        2.txt:1: "Her son was Joe."
          \{mary mother of joe}
        Assuming that a parent is at least 12 years older than their child.
        => the birth of Joe (joe): 1898 or later
      Not after 1953, because:

    """)
}

test "an assumption that holds for everyone is quoted too" {
  expect report(History.of(family_in([`{A = a} {a born 1890}`])), "a").ends_with("""
      Not after 2010, because:
        1.txt:1: "A"
          \{a born 1890}
        => the birth of A (a): 1890 or earlier
        Assuming that nobody lives more than 120 years.
        => the death of A (a): 2010 or earlier

    """)
}

test "each side of a dispute is traced, and only this person's conflicts follow" {
  history = History.of(family_in([
    cast_of("ab"),
    `{b died 1800} {b died 1801}`,
    `{a born before 1890}`,
    `{a born after 1895}`,
  ]))
  expect report(history, "a") == """
    The birth of A (a): year unknown

    Or 1889 or earlier if 3.txt:1 is right [conflict 2]
      Not after 1889, because:
        3.txt:1: \{a born before 1890}
        => the birth of A (a): 1889 or earlier

    Or 1896 or later if 4.txt:1 is right [conflict 2]
      Not before 1896, because:
        4.txt:1: \{a born after 1895}
        => the birth of A (a): 1896 or later

    The death of A (a): year unknown (no death is marked)

    Conflict 2: the dates are out by at least 7 years.
      3.txt:1: \{a born before 1890}
      4.txt:1: \{a born after 1895}

    """
}

test "every trace starts from a sentence, and ends at the year in its heading" (
  remarks: List<Remark>,
  who: Who,
) {
  history = History.of(family_in([story_of(remarks)]))
  lines = report(history, who.name).lines()
  for at, line in lines {
    if not line.starts_with("  Not ") { continue }
    year = line.words().list()[2].trim_suffix(",")
    steps = lines[at + 1..].split_where(each => not each.starts_with("    "))[0]
    expect steps[0].contains("\"Remark number")
    expect steps[steps.size - 1].contains("): {year} or ")
  }
}
