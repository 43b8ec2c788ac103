fn clean(text: Str) -> Text { read("a", text).clean }

test "a clean copy keeps a person's name, and drops the other marks" {
  expect clean(`{Mary Walsh = mary} was born in 1890 {mary born 1890}.`)
    == "Mary Walsh was born in 1890."
  expect clean(`She left. {m} {n} He stayed{o}, and {p}wept {q}{r}.`)
    == "She left. He stayed, and wept."
  expect clean(`"Go {m}" and {n}"stay"`) == `"Go" and "stay"`
  expect clean(`Paid {m}£5 {n}& {o}½ an acre`) == "Paid £5 & ½ an acre"
  expect clean(`  {m} Indented`) == "  Indented"
}

test "a clean copy keeps the space before a shortened year" {
  expect clean(`He rose in {m}’98 with a {n}.22 rifle`) == "He rose in ’98 with a .22 rifle"
}

test "a line or a paragraph of nothing but marks leaves no hole" {
  expect clean("One\n \{m} \{n}\nTwo\n") == "One\nTwo\n"
  expect clean("One\r\n\r\n\{m}\r\n\{n}\r\n\r\nTwo\r\n") == "One\r\n\r\nTwo\r\n"
  expect clean("\{m}\n\nOne\n\n\{n}") == "One\n"
}

test "a stop after a mark that begins a line isn't left stranded" {
  expect clean("He was 25\n\{m}. She was\r\n  \{n} \{o}?”\r\nYes\n\{p}\"No\"")
    == "He was 25.\nShe was?”\r\nYes\n\"No\""
  expect read("a", "He was 25\n\{m}. She was").marks[0].sentence.value == "He was 25."
}

test "doubled braces are ordinary ones, and a byte-order mark is dropped" {
  expect clean("\u{feff}" + `a {{b}} [sic]`) == `a {b} [sic]`
}

test "a mark knows its line and its paragraph, and may run over lines" {
  marks = read("a", "\{x}\nOne \{mary\n  born} \{y}\n\n\nTwo \{z}").marks
  expect marks.map(mark => "{mark.place} {mark.paragraph} {mark.text}")
    == ["a:1 0 x", "a:2 0 mary born", "a:3 0 y", "a:6 1 z"]
}

test "a mark is quoted with the sentence that it's in, or that it follows" {
  marks = read("a", "\{a} One \{b} here. \{c}\n\{d} \{Tom = tom} came\nlate\{e}.\n\n\{f}").marks
  expect marks.map(mark => mark.sentence.value)
    == ["One here.", "One here.", "One here.", "One here.", "Tom came late.", "Tom came late.", ""]
}

test "every stray brace is reported, and an open one doesn't swallow what follows" {
  story = read("a", "One \{x\n\nTwo} \{y \{z}")
  expect story.mistakes().map(mistake => "{mistake.place} {mistake.message}") == [
    `a:1 this { has no } after it`,
    `a:3 this } has no { before it`,
    `a:3 this { has no } after it`,
  ]
  expect story.marks.map(mark => mark.text) == ["z"]
}

table Piece       | written: Str      | kept: Str {
  word            | "Zoë"             | "Zoë"
  amount          | "£5"              | "£5"
  stop            | "."               | "."
  quote           | "”"               | "”"
  space           | " "               | " "
  newline         | "\n"              | "\n"
  windows_newline | "\r\n"            | "\r\n"
  brace           | `{{`              | `{`
  person          | `{Tom = tom}`     | "Tom"
  remark          | `{tom born 1890}` | ""
}

test "a clean copy loses nothing but the marks and the space around them" (pieces: List<Piece>) {
  story = read("a", pieces.map(piece => piece.written).join(""))
  expected = pieces.map(piece => piece.kept).join("")
  expect story.clean.words().list().join("") == expected.words().list().join("")
  expect story.marks.size == pieces.count(piece => piece is :person | :remark)
  if not pieces.has(:remark) { expect story.clean == expected }
}

// The words of each paragraph that has any. A "~" stands for a mark, so its line isn't blank.
fn words_by_paragraph(text: Str) -> List<List<Text>> {
  var found: List<List<Text>> = [[]]
  for line in text.lines() {
    if line.is_blank() { found.push([]) }
    prose = line.replace("~", "").replace(".", " ").replace("”", " ")
    found[found.size - 1].extend(prose.words().map(word => copy word))
  }

  found.filter(words => not words.is_empty())
}

test "a clean copy never joins or splits words or paragraphs" (pieces: List<Piece>) {
  outline = pieces.map(piece => if piece == :remark { "~" } else { piece.kept }).join("")
  expect words_by_paragraph(clean(pieces.map(piece => piece.written).join("")))
    == words_by_paragraph(outline)
}

test "a clean copy keeps the space before a word, whatever sign it begins with" {
  opening =
    each("", "\"", "'", "“", "‘", "„", "‚", "«", "‹", "¿", "¡", "(", "[", "「", "*", "@", "§")
  word = each("Zoë", "5", "£5", "’98", "'98", ".22", "-5")
  expect clean("One \{m}{opening}{word}.") == "One {opening}{word}."
}

test "a clean copy leaves no space before a sign that ends a word" {
  closing = each(".", ",", "?", "…", ")", "”", "’", "’s", "\"", "»", "—and", "-", ".[1]", "。")
  expect clean("One \{m}{closing} two") == "One{closing} two"
}
