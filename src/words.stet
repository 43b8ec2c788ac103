// Steps through the words of one mark.
import unicode
import ./facts { Tag }

pub data Unclear { reason: Text }

pub type Words { items: List<Text>, at: Size = 0 }

// Case and commas don't matter, and nor do the words that only make a mark read well.
pub fn Words.of(mark: Str) -> Words {
  text = unicode.name_key(mark).replace(",", " ").replace("’", "'")
  Words { items: unicode.words(text).filter(word => not is_filler(word)).map(word => copy word) }
}

fn is_filler(word: Str) -> Bool { word is "the" | "is" | "was" }

pub fn is_tag(word: Str) -> Bool {
  letters = word.char_list()
  letters.first() is some(first)
    and unicode.is_letter(first)
    and letters.all(c => is_tag_char(c))
    and not is_filler(word)
    and word != "and"
}

// Many scripts write their vowels as combining marks, which aren't letters.
fn is_tag_char(c: Char) -> Bool {
  unicode.is_letter(c)
    or c.is_digit()
    or c is '-' | '_'
    or unicode.category(c).label.starts_with("M")
}

pub fn Words.is_done(self) -> Bool { @at >= @items.size }

// This is empty once the words have run out.
pub fn Words.peek(self, ahead: Size = 0) -> Str { @items.get(@at + ahead) else "" }

// Whether this word is still to come.
pub fn Words.has(self, word: Str) -> Bool { @items[@at..].any(item => item == word) }

pub fn Words.advance(edit self) { @at += 1 }

// Passes over the next word if it's this one.
pub fn Words.accept(edit self, word: Str) -> Bool {
  if @peek() != word { return false }
  @advance()
  true
}

pub fn Words.insist(edit self, word: Str) {
  if not @accept(word) { fail @expected("\"{word}\"") }
}

pub fn Words.tag(edit self) -> Tag {
  tag: Tag = @peek()
  if not is_tag(tag) { fail @expected("a person's tag") }
  @advance()
  tag
}

pub fn Words.expected(self, what: Str) -> Unclear {
  found = if @is_done() { "the mark ends" } else { "found \"{@peek()}\"" }
  Unclear { reason: "expected {what}, but {found}" }
}
