// Splits a paragraph of English prose into sentences, so that a report can quote them.
import printf
import unicode

// `text` is on one line, and safe to print. `end` is where the sentence ends in its paragraph.
pub data Sentence { text: Frozen<Text>, end: Size }

// There's always at least one sentence, and the last one ends where the paragraph does.
pub fn split(paragraph: Str) -> List<Sentence> {
  var found = List<Sentence>(), start = 0
  for at, byte in paragraph.bytes {
    if not byte.is_space() or at == 0 or paragraph[at - 1].is_space() { continue }
    if ends_between(paragraph[start..at], paragraph[at..]) {
      found.push(Sentence { text: on_one_line(paragraph[start..at]), end: at })
      start = at
    }
  }

  found + [Sentence { text: on_one_line(paragraph[start..]), end: paragraph.size }]
}

fn on_one_line(text: Str) -> Frozen<Text> {
  Frozen.of(printf.replace_control_chars(unicode.words(text).join(" ")))
}

// Whether a sentence ends with `before`, when `after` begins with the space that follows it.
fn ends_between(before: Str, after: Str) -> Bool {
  next = after.trim_start()
  if next.is_empty() { return false }
  is_new_line = after[..after.size - next.size].has('\n')
  if is_new_line {
    is_heading = before.trim_start().starts_with("#")
    if is_heading or ["- ", "* ", "#"].any(bullet => next.starts_with(bullet)) { return true }
  }

  if starts_in_lower_case(next) { return false }
  (body, _) = unicode.split_suffix_where(before, c => c is '"' | '\'' | '”' | '’' | ')' | ']')
  words = body.strip_suffix(".") else return ["!", "?", "…"].any(stop => body.ends_with(stop))

  // Any word may be shortened before a number, as in "Mar. 1890" or "bef. 1885". It's better to
  // quote two sentences than a part of one.
  if next[0].is_digit() and not (is_new_line and starts_numbered_item(next)) { return false }
  not ends_with_abbreviation(words)
}

fn starts_in_lower_case(text: Str) -> Bool {
  var rest = text
  rest.next_char() is some(first) and unicode.is_lower(first)
}

fn starts_numbered_item(text: Str) -> Bool {
  (number, rest) = unicode.split_prefix_where(text, c => c.is_digit())
  number.size <= 2 and (rest.starts_with(". ") or rest.starts_with(") "))
}

const abbreviations: List<Text> = [
  "Mr", "Mrs", "Ms", "Dr", "St", "Rev", "Fr", "Sr", "Jr", "Prof", "Capt", "Col", "Gen", "Lt", "Sgt",
  "Cpl", "Pte", "Pvt", "Co", "Mt", "Wm", "Geo", "Thos", "Jas", "Chas", "ca", "abt", "Jan", "Feb",
  "Aug", "Sept", "Oct", "Nov", "Dec",
]

// A single letter counts too, as in "J. P. Walsh" and "c. 1890", unless it's "I" or ends "Tom's".
fn ends_with_abbreviation(text: Str) -> Bool {
  (_, word) =
    unicode.split_suffix_where(text, c => unicode.is_letter(c) or c.is_digit() or c is '\'' | '’')
  abbreviations.any(known => known == word)
    or (word.char_count() == 1 and word != "I" and word.char_list().all(c => unicode.is_letter(c)))
}
