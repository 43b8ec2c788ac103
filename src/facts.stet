// What a mark can say about a family.

// The word that the writer chose for one person, in lower case. Names play no part in who is who.
pub type Tag = Text

// The tags are in alphabetical order, so that a couple is the same whoever is named first.
pub data Couple { first: Tag, second: Tag }

pub fn Couple.of(one: Str, other: Str) -> Couple {
  Couple { first: min(one, other), second: max(one, other) }
}

pub fn Couple.has(self, person: Str) -> Bool { @first == person or @second == person }

pub table Kinship | is_parent: Bool | is_ancestor: Bool {
  parent          | true            | true
  mother          | true            | true
  father          | true            | true
  grandparent     | false           | true
  sibling         | false           | false
  twin            | false           | false
}

// `relative` is the mother, the twin or the like of `person`.
pub data Tie { relative: Tag, kinship: Kinship, person: Tag }

// A year such as 1890 is a time that's 1890 years after year zero.
pub type Event = year_zero | birth(Tag) | death(Tag) | wedding(Couple)

pub fn Event.people(self) -> List<Tag> {
  match self {
    :year_zero => []
    :birth(person) | :death(person) => [person]
    :wedding(couple) => [couple.first, couple.second]
  }
}

// What was so at some time.
pub type Occurrence = happened(Event) | aged(person: Tag, age: Span)

// The age of someone who is only said to be alive.
pub const any_age = Span { least: 0 }

// What a mark says of a time and an event, beyond their calendar years.
pub type Order = unstated | before | at | after

// `what` was so `offset` calendar years after `anchor`.
pub data Dating { what: Occurrence, offset: Span, anchor: Event, order: Order = :unstated }

pub type Fact = kin(Tie) | married(Couple) | dated(Dating)

pub fn Fact.people(self) -> List<Tag> {
  match self {
    :kin(tie) => [tie.relative, tie.person]
    :married(couple) => [couple.first, couple.second]
    :dated(dating) => dating.what.event().people() + dating.anchor.people()
  }
}

// The events that the mark names. Year zero isn't one.
pub fn Dating.events(self) -> List<Event> {
  Set.of([@what.event(), @anchor]).keys().filter(event => event != :year_zero)
}

// The event that this helps to date.
pub fn Occurrence.event(self) -> Event {
  match self {
    :happened(event) => event
    :aged(person, _) => :birth(person)
  }
}

// A range of years, with both ends included. An end that's none is open.
pub data Span { least: Int? = none, most: Int? = none }

pub fn Span.exactly(years: Int) -> Span { Span { least: years, most: years } }

pub fn Span.widened(self, margin: Int) -> Span {
  Span { least: @least.map(least => least - margin), most: @most.map(most => most + margin) }
}

pub fn Span.never_negative(self) -> Span { Span { ..self, least: max(@least else 0, 0) } }

pub fn Span.negated(self) -> Span {
  Span { least: @most.map(most => -most), most: @least.map(least => -least) }
}

pub fn Span.overlaps(self, other: Span) -> Bool {
  not @ends_before(other) and not other.ends_before(self)
}

fn Span.ends_before(self, other: Span) -> Bool {
  @most is some(last) and other.least is some(first) and last < first
}

// Every total of a number from each span.
pub fn Span.plus(self, other: Span) -> Span {
  Span { least: total(@least, other.least), most: total(@most, other.most) }
}

fn total(first: Int?, second: Int?) -> Int? { (try first) + (try second) }
