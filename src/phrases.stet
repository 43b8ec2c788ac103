// Reads what a mark says. README.md lists the forms.
import unicode
import ./facts { Couple, Fact, Kinship, Tag, Tie }
import ./story
import ./words { Unclear, Words }

pub type Phrase = introduction(tag: Tag, name: Text) | fact(Fact)

// One mark may say several things, and each of them can be disputed by itself.
pub fn read(mark: Str) -> List<Phrase> {
  if story.name_and_tag(mark) is some((name, tag)) { return [introduction(name, tag)] }

  var rest = Words.of(mark)
  subject = rest.tag()
  phrases = said_of(subject, edit rest)
  if not rest.is_done() { fail rest.expected("the end of the mark") }
  phrases
}

fn introduction(name: Str, written_tag: Str) -> Phrase {
  tag = unicode.name_key(written_tag)
  if name.is_empty() { fail Unclear { reason: "expected a name before the =" } }
  if not words.is_tag(tag) {
    fail Unclear {
      reason: "expected a tag after the =: one word such as mary or tom2, but not the, and, is or was",
    }
  }

  :introduction(tag, name)
}

fn said_of(subject: Tag, edit rest: Words) -> List<Phrase> {
  if rest.accept("married") {
    _ = rest.accept("to")
    return [:fact(:married(couple(subject, rest.tag())))]
  }

  _ = rest.accept("a")
  (kinship, side) =
    kinship_word(rest.peek()) else fail rest.expected("married, or kinship such as \"daughter of\"")
  rest.advance()
  rest.insist("of")
  tags(edit rest).map(other => Phrase.fact(:kin(tie(subject, kinship, side, other))))
}

// Where a mark's subject stands to the people who are named after "of".
type Side = elder | younger | equal

table kinship_word(word: Str) -> (Kinship, Side)? {
  "parent"                           => (:parent, :elder)
  "mother"                           => (:mother, :elder)
  "father"                           => (:father, :elder)
  "child" or "daughter" or "son"     => (:parent, :younger)
  "grandparent" or "grandmother" or "grandfather" => (:grandparent, :elder)
  "grandchild" or "granddaughter" or "grandson" => (:grandparent, :younger)
  "sibling" or "sister" or "brother" => (:sibling, :equal)
  "twin"                             => (:twin, :equal)
  else                               => none
}

// Being one's own parent isn't refused here, since it's the shortest of the loops that are reported
// as conflicts.
fn tie(subject: Tag, kinship: Kinship, side: Side, other: Tag) -> Tie {
  match side {
    :elder => Tie { relative: subject, kinship, person: other }
    :younger => Tie { relative: other, kinship, person: subject }
    :equal => {
      pair = couple(subject, other)
      Tie { relative: pair.first, kinship, person: pair.second }
    }
  }
}

fn couple(one: Tag, other: Tag) -> Couple {
  if one == other {
    fail Unclear { reason: "expected two people, but found {one} twice" }
  }

  Couple.of(one, other)
}

// Reads "tom", "tom and ann" or "tom, ann and pat".
fn tags(edit rest: Words) -> List<Tag> {
  var found: List<Tag> = [rest.tag()]
  while not rest.is_done() {
    _ = rest.accept("and")
    found.push(rest.tag())
  }

  found
}
