// The words that the reports share.
import ./facts { Event, Span }
import ./family { StatementId }
import ./findings { Findings }
import ./history { Account, History }
import ./people { People }
import ./rules { Assumption }
import ./story { Mark }

// The tag tells namesakes apart, and is what the writer needs for a mark or for `why`.
pub fn person(people: People, tag: Str) -> Text { "{people.get(tag).name} ({tag})" }

pub fn event(people: People, which: Event) -> Text {
  match which {
    :year_zero => "the start of the calendar"
    :birth(tag) => "the birth of {person(people, tag)}"
    :death(tag) => "the death of {person(people, tag)}"
    :wedding(couple) =>
      "the wedding of {person(people, couple.first)} and {person(people, couple.second)}"
  }
}

pub fn years(span: Span) -> Text {
  match (span.least, span.most) {
    (some(least), some(most)) => if least == most { "{least}" } else { "{least} to {most}" }
    (some(least), none) => "{least} or later"
    (none, some(most)) => "{most} or earlier"
    (none, none) => "year unknown"
  }
}

// Points to the conflicts that these statements are in, as in " [conflicts 1, 3]". It's empty if
// there are none.
pub fn conflict_numbers(findings: Findings, statements: [StatementId]) -> Text {
  numbers = findings.positions_with(statements).map(at => "{at + 1}")
  if numbers.is_empty() { return "" }
  " [{if numbers.size == 1 { "conflict" } else { "conflicts" }} {numbers.join(", ")}]"
}

pub fn account(history: History, told: Account) -> Text {
  place = history.family.statements[told.statement].marks[0].place
  "{years(told.range.years())} if {place} is right{conflict_numbers(history.findings, [told.statement])}"
}

pub fn no_death_note(history: History, tag: Str) -> Str {
  if history.has_died(tag) { "" } else { " (no death is marked)" }
}

// Quotes each sentence once, with those of these marks that are in it. Marks that have no sentence
// go line by line.
pub fn quotations(marks: [Mark]) -> List<Text> {
  var lines = List<Text>()
  in_order = marks.sorted_by(mark => (mark.place.file[..], mark.place.line))
  passages = in_order.group_by(mark => {
    own_line = if mark.sentence.value.is_empty() { mark.place.line } else { 0 }
    (mark.place.file, mark.paragraph, mark.sentence.value, own_line)
  })

  for _, together in passages {
    first = together[0]
    written = Set.of(together.map(mark => cited(mark, first.place.line))).keys()
    if first.sentence.value.is_empty() {
      lines.push("{first.place}: {written.join(" ")}")
    } else {
      lines.push("{first.place}: \"{first.sentence.value}\"")
      lines.extend(indented(written))
    }
  }

  lines
}

// A sentence may run over many lines, and only one of them is in its heading.
fn cited(mark: Mark, heading_line: Int) -> Text {
  if mark.place.line == heading_line { return mark.written() }
  "{mark.written()} (line {mark.place.line})"
}

pub fn assumption(assumed: Assumption) -> Text { "Assuming that {assumed.text}." }

pub fn indented(lines: [Text]) -> List<Text> { lines.map(line => "  {line}") }

// Puts a blank line between each block of lines and the next.
pub fn page(blocks: [List<Text>]) -> Text {
  blocks.map(lines => lines.map(line => "{line}\n").join("")).join("\n")
}
