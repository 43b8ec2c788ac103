// Reads what a mark says. README.md lists the forms.
import printf
import unicode
import ./facts { Couple, Event, Kinship, Occurrence, Order, Span, Tag, Tie, any_age }
import ./numbers { Margin }
import ./story
import ./words { Unclear, Words }

pub type Phrase =
  | introduction(tag: Tag, name: Text)
  | kin(Tie)
  | married(Couple)
  | dated(what: Occurrence, when: When)

pub data When { offset: Span, anchor: Anchor, order: Order = :unstated }

// "Mary's wedding" and "the wedding" can only be identified once every mark has been read.
pub type Anchor = event(Event) | wedding_of(Tag) | the_wedding

pub fn Phrase.people(self) -> List<Tag> {
  match self {
    :introduction(tag, _) => [tag]
    :kin(tie) => [tie.relative, tie.person]
    :married(couple) => [couple.first, couple.second]
    :dated(what, when) => what.event().people() + when.anchor.people()
  }
}

fn Anchor.people(self) -> List<Tag> {
  match self {
    :event(event) => event.people()
    :wedding_of(person) => [person]
    :the_wedding => []
  }
}

pub fn is_doubted(mark: Str) -> Bool { doubted_part(mark) is not none }

// What follows "doubted:". It's none for a mark that doesn't begin that way.
fn doubted_part(mark: Str) -> Str? {
  (first, after) = mark.cut(':')
  rest = try after
  if unicode.name_key(unicode.trim(first)) == "doubted" { rest } else { none }
}

// One mark may say several things, and each of them can be disputed by itself. A doubted mark says
// the same as it would without the doubt.
pub fn read(mark: Str, about: Margin) -> List<Phrase> {
  if story.name_and_tag(mark) is some((name, tag)) {
    if is_doubted(mark) {
      fail Unclear { reason: "an introduction can't be doubted, only what's said of the person" }
    }

    return [introduction(name, tag)]
  }

  var rest = Words.of(doubted_part(mark) else mark)
  subject = rest.tag()
  phrases = said_of(subject, edit rest, about)
  if not rest.is_done() { fail rest.expected("the end of the mark") }
  phrases
}

fn introduction(name: Str, written_tag: Str) -> Phrase {
  tag = unicode.name_key(written_tag)
  if name.is_empty() { fail Unclear { reason: "expected a name before the =" } }
  if not words.is_tag(tag) {
    fail Unclear {
      reason: "expected a tag after the =: one word such as mary or tom2, but not the, and, is or was",
    }
  }

  :introduction(tag, printf.replace_control_chars(name))
}

fn said_of(subject: Tag, edit rest: Words, about: Margin) -> List<Phrase> {
  if rest.accept("born") { return dates(subject, :birth(subject), edit rest, about) }
  if rest.accept("died") {
    if rest.is_done() {
      return [:dated(:happened(:death(subject)), in_years(Span {}))]
    }

    return dates(subject, :death(subject), edit rest, about)
  }

  if rest.accept("married") {
    _ = rest.accept("to")
    pair = couple(subject, rest.tag())
    if rest.is_done() { return [:married(pair)] }
    return [Phrase.married(pair)] + dates(subject, :wedding(pair), edit rest, about)
  }

  if rest.accept("aged") {
    what = aged(subject, edit rest, about)
    return [:dated(what, when(edit rest, about))]
  }

  if rest.accept("alive") {
    return [:dated(:aged(subject, any_age), when(edit rest, about))]
  }

  // After a word for kinship, "than" is someone's tag.
  is_kinship = kinship_word(rest.peek(if rest.peek() == "a" { 1 } else { 0 })) is not none
  if rest.has("than") and not is_kinship { return [comparison(subject, edit rest, about)] }

  _ = rest.accept("a")
  (kinship, side) = kinship_word(rest.peek()) else fail rest.expected(
    `born, died, married, aged, alive, "older than" or kinship such as "son of"`
  )
  rest.advance()
  rest.insist("of")
  tags(edit rest).map(other => Phrase.kin(tie(subject, kinship, side, other)))
}

// Reads one or more ways of dating an event in the subject's life, as in "in 1920, aged about 30".
fn dates(subject: Tag, event: Event, edit rest: Words, about: Margin) -> List<Phrase> {
  var found = List<Phrase>()
  while found.is_empty() or not rest.is_done() {
    if rest.accept("aged") {
      at_event = When { offset: Span.exactly(0), anchor: :event(event), order: :at }
      found.push(:dated(aged(subject, edit rest, about), at_event))
    } else {
      // Someone who "died at joe's birth" may have died a little before it, or a little after.
      var time = when(edit rest, about)
      if time.order == :at { time.order = :unstated }
      found.push(:dated(:happened(event), time))
    }
  }

  found
}

fn aged(subject: Tag, edit rest: Words, about: Margin) -> Occurrence {
  :aged(subject, numbers.age(edit rest, about))
}

// Reads "older than tom" or "two years younger than tom".
fn comparison(subject: Tag, edit rest: Words, about: Margin) -> Phrase {
  gap = if rest.peek() is "older" | "younger" {
    Span { least: 0 }
  } else {
    gap_in_years(edit rest, about)
  }

  is_older = rest.accept("older")
  if not is_older and not rest.accept("younger") { fail rest.expected(`"older" or "younger"`) }
  rest.insist("than")
  (offset, order) = if is_older { (gap.negated(), Order.before) } else { (gap, Order.after) }
  :dated(:happened(:birth(subject)), When { offset, anchor: :event(:birth(rest.tag())), order })
}

// In "married sam after tom's death in 1890", the year could be the wedding's or the death's.
fn when(edit rest: Words, about: Margin) -> When {
  found = one_time(edit rest, about)
  if found.anchor != :event(:year_zero) and starts_with_calendar_time(rest, about) {
    fail Unclear {
      reason: "a year straight after an event could date either that event or what the mark is "
        + "about, so use separate marks",
    }
  }

  found
}

fn starts_with_calendar_time(take rest: Words, about: Margin) -> Bool {
  next = one_time(edit rest, about) catch _ { return false }
  next.anchor == :event(:year_zero)
}

fn one_time(edit rest: Words, about: Margin) -> When {
  if rest.accept("at") {
    return When { offset: Span.exactly(0), anchor: anchor(edit rest), order: :at }
  }

  if rest.accept("by") { return in_years(Span { most: numbers.year(edit rest) }) }
  if rest.accept("in") or rest.peek() == "same" {
    if not rest.accept("same") { return in_years(numbers.years(edit rest, about)) }
    rest.insist("year")
    rest.insist("as")
    return When { offset: Span.exactly(0), anchor: anchor(edit rest) }
  }

  // "Before 1900" rules out 1900, but what came before a wedding may have been in the same year.
  if rest.peek() is "before" | "after" and not numbers.is_year(rest.peek(1)) {
    return before_or_after(Span { least: 0 }, edit rest)
  }

  if rest.accept("before") { return in_years(Span { most: numbers.year(edit rest) - 1 }) }
  if rest.accept("after") { return in_years(Span { least: numbers.year(edit rest) + 1 }) }
  has_year = numbers.is_year(rest.peek()) or numbers.is_year(rest.peek(1))
  if not has_year and (rest.has("year") or rest.has("years")) {
    gap = gap_in_years(edit rest, about)
    return before_or_after(gap, edit rest)
  }

  in_years(numbers.years(edit rest, about))
}

fn in_years(years: Span) -> When { When { offset: years, anchor: :event(:year_zero) } }

// People round, and birthdays fall anywhere in a year, so "two years" may be one calendar year more
// or less. That year is part of the margin for "about".
fn gap_in_years(edit rest: Words, about: Margin) -> Span {
  gap = numbers.amount(edit rest, max(about - 1, 0))
  if not rest.accept("year") { rest.insist("years") }
  gap.widened(1).never_negative()
}

fn before_or_after(gap: Span, edit rest: Words) -> When {
  if rest.accept("before") {
    return When { offset: gap.negated(), anchor: anchor(edit rest), order: :before }
  }

  if rest.accept("after") {
    return When { offset: gap, anchor: anchor(edit rest), order: :after }
  }

  fail rest.expected(`"before" or "after"`)
}

// There's no "his" or "her", since in "aged five at her death" that could be anyone.
fn anchor(edit rest: Words) -> Anchor {
  if rest.peek().strip_suffix("'s") is some(owner) and words.is_tag(owner) {
    person: Tag = owner
    rest.advance()
    if rest.accept("birth") { return :event(:birth(person)) }
    if rest.accept("death") { return :event(:death(person)) }
    if rest.accept("wedding") { return :wedding_of(person) }
    fail rest.expected("birth, death or wedding")
  }

  if rest.accept("birth") { return :event(:birth(of_whom(edit rest))) }
  if rest.accept("death") { return :event(:death(of_whom(edit rest))) }
  if not rest.accept("wedding") {
    fail rest.expected(`an event, such as "tom's death" or "the wedding of tom and ann"`)
  }

  if rest.peek() != "of" { return :the_wedding }
  person = of_whom(edit rest)
  if rest.accept("and") {
    :event(:wedding(couple(person, rest.tag())))
  } else {
    :wedding_of(person)
  }
}

fn of_whom(edit rest: Words) -> Tag {
  rest.insist("of")
  rest.tag()
}

// Where a mark's subject stands to the people who are named after "of".
type Side = elder | younger | equal

table kinship_word(word: Str) -> (Kinship, Side)? {
  "parent"                           => (:parent, :elder)
  "mother"                           => (:mother, :elder)
  "father"                           => (:father, :elder)
  "child" or "daughter" or "son"     => (:parent, :younger)
  "grandparent" or "grandmother" or "grandfather" => (:grandparent, :elder)
  "grandchild" or "granddaughter" or "grandson" => (:grandparent, :younger)
  "sibling" or "sister" or "brother" => (:sibling, :equal)
  "twin"                             => (:twin, :equal)
  else                               => none
}

// Being one's own parent isn't refused here, since it's the shortest of the loops that are reported
// as conflicts.
fn tie(subject: Tag, kinship: Kinship, side: Side, other: Tag) -> Tie {
  match side {
    :elder => Tie { relative: subject, kinship, person: other }
    :younger => Tie { relative: other, kinship, person: subject }
    :equal => {
      pair = couple(subject, other)
      Tie { relative: pair.first, kinship, person: pair.second }
    }
  }
}

fn couple(one: Tag, other: Tag) -> Couple {
  if one == other {
    fail Unclear { reason: "expected two people, but found {one} twice" }
  }

  Couple.of(one, other)
}

// Reads "tom", "tom and ann" or "tom, ann and pat".
fn tags(edit rest: Words) -> List<Tag> {
  var found: List<Tag> = [rest.tag()]
  while not rest.is_done() {
    _ = rest.accept("and")
    found.push(rest.tag())
  }

  found
}
