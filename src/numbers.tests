fn years_in(text: Str) -> Span {
  var rest = Words.of(text)
  years(edit rest, 3)
}

fn amount_in(text: Str) -> Span {
  var rest = Words.of(text)
  amount(edit rest, 3)
}

test "years may be exact or not" {
  expect years_in("1890") == Span { least: 1890, most: 1890 }
  expect years_in(each("about 1890", "around 1890")) == Span { least: 1887, most: 1893 }
  expect years_in(each("between 1890 and 1899", "1890 to 1899", "the 1890s"))
    == Span { least: 1890, most: 1899 }
}

test "a year that could be misread is refused" {
  expect years_in(
    each("90", "18900", "-189", "1900s", "1895s", "1895 to 1890", "between 1890")
  ) fails Unclear { .. }
}

test "an amount may be in words, and is never negative" {
  expect amount_in("about thirty") == Span { least: 27, most: 33 }
  expect amount_in("about two") == Span { least: 0, most: 5 }
  expect amount_in("nineteen to ninety-nine") == Span { least: 19, most: 99 }
  expect amount_in("between twenty-one and a hundred") == Span { least: 21, most: 100 }
  expect amount_in("over 80") == Span { least: 81 }
  expect amount_in("under five") == Span { least: 0, most: 4 }
  expect amount_in(each("1890", "thirty-ten", "thirty-zero", "under 0", "")) fails Unclear { .. }
}
