fn texts(paragraph: Str) -> List<Text> { split(paragraph).map(sentence => sentence.text.value) }

test "a sentence ends at a stop, and takes its closing quotes along" {
  expect texts("She left in\n1890. “Why?” he asked. “Go!” It was Tom’s. So did I. Well\n")
    == ["She left in 1890.", "“Why?” he asked.", "“Go!”", "It was Tom’s.", "So did I.", "Well"]
}

test "titles, initials and other abbreviations don't end a sentence" {
  expect texts("Mrs. J. P. Walsh of Co. Cork, b. c. 1890, wed at St. Anne's. She was 5. Or 6.")
    == ["Mrs. J. P. Walsh of Co. Cork, b. c. 1890, wed at St. Anne's.", "She was 5.", "Or 6."]
}

test "a heading and each item of a list stand alone" {
  expect texts("# The farm\nThey had\n- Tom\n- Ann") == ["# The farm", "They had", "- Tom", "- Ann"]
}

test "a quotation can't send commands to the terminal" {
  expect texts("a\u{1b}[2J") == ["a\u{fffd}[2J"]
}

test "any text splits into sentences that reach its end" (paragraph: Text) {
  ends = split(paragraph).map(sentence => sentence.end)
  expect ends.is_sorted() and ends.last() == paragraph.size
}

test "a shortened month doesn't cut off the year" {
  expect texts("Tom was born on 3 Mar. 1890. He farmed.")
    == ["Tom was born on 3 Mar. 1890.", "He farmed."]
}

type Letter = Int where 0 <= it < 26

test "no abbreviation parts a number from its sentence" (first: Letter, others: List<Letter>) {
  letters = others.map(letter => "{Char('a' + u8(letter))}")
  word = "{Char(each('a', 'A') + u8(first))}{letters.join("")}"
  number = each("1890", "3rd", "25")
  expect texts("It rained. He came {word}.{each(" ", "\n")}{number} or so. He left.")
    == ["It rained.", "He came {word}. {number} or so.", "He left."]
}

test "a number in a list still begins a sentence" {
  expect texts("They had two.\n1. Tom died.\n2) Ann wed.").filter(text => text.size > 2)
    == ["They had two.", "Tom died.", "2) Ann wed."]
}
