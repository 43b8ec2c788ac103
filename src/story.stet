// Separates a story's marks, which are in curly braces, from its prose.
import printf
import unicode
import ./sentences

pub data Place { file: Text, line: Int }

pub Place is Ordered

Place is Shown {
  fn text(self) -> Text { "{@file}:{@line}" }
}

// Something that the writer has to mend before the stories can be read. `mark` is the position of
// the mark that it's in, and is none for a lone brace.
pub data Mistake { place: Place, message: Text, mark: Size? = none }

pub data Mark {
  position: Size,  // This counts a story's marks, so that two that read the same are still two.
  place: Place,
  text: Text,  // This is what's between the braces, on one line.
  paragraph: Size,
  sentence: Frozen<Text>,  // This is empty in a paragraph of nothing but marks.
}

pub Mark is Ordered

pub fn Mark.written(self) -> Text { "\{{printf.replace_control_chars(@text)}}" }

pub fn Mark.mistake(self, reason: Str) -> Mistake {
  Mistake { place: @place, message: "{@written()}: {reason}", mark: @position }
}

// A brace with no partner, and the nearest word on each side of it, if its paragraph has one.
pub data LoneBrace { place: Place, is_opening: Bool, word_before: Text, word_after: Text }

fn LoneBrace.between(before: Str, after: Str, is_opening: Bool, place: Place) -> LoneBrace {
  (to_word, _) = unicode.split_suffix_where(before, c => not is_in_word(c))
  (_, from_word) = unicode.split_prefix_where(after, c => not is_in_word(c))
  LoneBrace {
    place,
    is_opening,
    word_before: unicode.split_suffix_where(to_word, is_in_word).1,
    word_after: unicode.split_prefix_where(from_word, is_in_word).0,
  }
}

fn is_in_word(c: Char) -> Bool { unicode.is_letter(c) or c.is_digit() }

pub data Story { clean: Text = "", marks: List<Mark> = [], lone_braces: List<LoneBrace> = [] }

pub fn Story.mistakes(self) -> List<Mistake> {
  @lone_braces.map(brace => Mistake {
    place: brace.place,
    message: if brace.is_opening {
      "this \{ has no } after it"
    } else {
      "this } has no \{ before it"
    },
  })
}

// `gap` is the blank lines that follow `text`.
data Paragraph { index: Size, first_line: Int, text: Text = "", gap: Text = "" }

pub fn read(file: Str, text: Str) -> Story {
  var story = Story {}, gap = ""
  for paragraph in paragraphs(text.trim_prefix("\u{feff}")) {
    prose = story.add_marks(file, paragraph)
    if prose.is_empty() and not paragraph.text.is_empty() {
      // A paragraph of nothing but marks goes, along with the blank lines on one side of it.
      if paragraph.gap.is_empty() { gap = "" }
      continue
    }

    story.clean += gap + prose
    gap = paragraph.gap
  }

  story.clean += gap
  story
}

// Splits a mark such as "Mary Walsh = mary" into the name and the tag. It's none for other marks.
pub fn name_and_tag(mark: Str) -> (Str, Str)? {
  (name, tag) = mark.cut('=')
  (unicode.trim(name), unicode.trim(try tag))
}

fn paragraphs(text: Str) -> List<Paragraph> {
  var found = List<Paragraph>(), current = Paragraph { index: 0, first_line: 1 }
  for index, line in text.split_inclusive('\n') {
    if unicode.trim(line).is_empty() {
      current.gap += line
      continue
    }

    if not current.gap.is_empty() {
      found.push(current)
      current = Paragraph { index: found.size, first_line: index + 1 }
    }

    current.text += line
  }

  found + [current]
}

const braces = ascii_set("\{}")
const spaces = ascii_set(" \t")

// Adds the paragraph's marks and lone braces to the story, and returns its prose.
fn Story.add_marks(edit self, file: Str, paragraph: Paragraph) -> Text {
  var prose = "", rest = paragraph.text[..], line = paragraph.first_line
  var found = List<(Place, Text, Size)>()
  while rest.find_in(braces) is some(at) {
    prose += rest[..at]
    line += rest[..at].count("\n")
    rest = rest[at..]
    place = Place { file, line }
    if rest.starts_with("\{\{") or rest.starts_with("}}") {
      prose += rest[..1]
      rest = rest[2..]
    } else if rest.starts_with("}") {
      rest = rest[1..]
      @lone_braces.push(LoneBrace.between(prose, rest, is_opening: false, place))
    } else if rest[1..].find_in(braces) is some(size) and rest[1 + size] == '}' {
      text = unicode.words(rest[1..1 + size]).join(" ")
      var after = rest[size + 2..]
      match name_and_tag(text) {
        some((name, _)) => prose += name
        none => after = close_up(edit prose, after)
      }

      line += rest[..rest.size - after.size].count("\n")
      rest = after
      found.push((place, text, prose.trim_end().size))
    } else {
      rest = rest[1..]
      @lone_braces.push(LoneBrace.between(prose, rest, is_opening: true, place))
    }
  }

  prose += rest

  // A mark belongs to the sentence of the word before it, even if that sentence has ended.
  all = sentences.split(prose)
  for (place, text, word_end) in found {
    sentence = all[all.partition_point(each => each.end < word_end)].text
    @marks.push(Mark { position: @marks.size, place, text, paragraph: paragraph.index, sentence })
  }

  prose
}

// Closes the hole that a mark leaves between `prose` and `after`. Returns what's left of `after`.
fn close_up(edit prose: Text, after: Str) -> Str {
  trimmed_size = prose.trim_end_chars(spaces).size
  if trimmed_size > 0 and prose[trimmed_size - 1] != '\n' {
    if not starts_a_word(after) { prose.truncate(trimmed_size) }
    return after
  }

  // The mark began its line. If it ended it too, the whole line goes.
  rest = pull_up_punctuation(edit prose, after).trim_start_chars(spaces)
  next_line = rest.strip_prefix("\n") else rest.strip_prefix("\r\n")
  if next_line is none and not rest.is_empty() { return rest }
  prose.truncate(prose.trim_end_chars(spaces).size)
  next_line else rest
}

// Where a line was wrapped before a mark, the stop that follows the mark belongs on the line above.
fn pull_up_punctuation(edit prose: Text, after: Str) -> Str {
  (stops, rest) = unicode.split_prefix_where(
    after,
    c => c is '.' | ',' | ';' | ':' | '!' | '?' | '…' | ')' | '"' | '\'' | '”' | '’',
  )
  if prose.is_blank() or starts_a_word(rest) { return after }
  prose.insert(prose.trim_end().size, stops)
  rest
}

fn starts_a_word(text: Str) -> Bool {
  var rest = text.trim_start_chars(ascii_set("\"'*_"))
  first = rest.next_char() else return false
  if first is '’' | '.' | '-' {
    return rest.next_char() is some(second) and second.is_digit()
  }

  category = unicode.category(first).label
  unicode.is_letter(first)
    or category.first_bytes(1) is "N" | "S"  // A number, or a sign such as £.
    or category is "Ps" | "Pi"               // An opening bracket or quotation mark.
    or first is '¿' | '¡' | '&' | '#' | '@' | '§'
}
