// The words that the reports share.
import ./facts { Event }
import ./people { People }
import ./rules { Assumption }
import ./story { Mark }

// The tag tells namesakes apart, and is what the writer needs for a mark or for `why`.
pub fn person(people: People, tag: Str) -> Text { "{people.get(tag).name} ({tag})" }

pub fn event(people: People, which: Event) -> Text {
  match which {
    :year_zero => "the start of the calendar"
    :birth(tag) => "the birth of {person(people, tag)}"
    :death(tag) => "the death of {person(people, tag)}"
    :wedding(couple) =>
      "the wedding of {person(people, couple.first)} and {person(people, couple.second)}"
  }
}

// Quotes each sentence once, with those of these marks that are in it.
pub fn quotations(marks: [Mark]) -> List<Text> {
  var lines = List<Text>()
  in_order = marks.sorted_by(mark => (mark.place.file[..], mark.place.line))
  for _, together in in_order.group_by(
    mark => (mark.place.file, mark.paragraph, mark.sentence.value)
  ) {
    first = together[0]
    written = Set.of(together.map(mark => mark.written())).keys()
    if first.sentence.value.is_empty() {
      lines.push("{first.place}: {written.join(" ")}")
    } else {
      lines.push("{first.place}: \"{first.sentence.value}\"")
      lines.extend(indented(written))
    }
  }

  lines
}

pub fn assumption(assumed: Assumption) -> Text { "Assuming that {assumed.text}." }

pub fn indented(lines: [Text]) -> List<Text> { lines.map(line => "  {line}") }

// Puts a blank line between each block of lines and the next.
pub fn page(blocks: [List<Text>]) -> Text {
  blocks.map(lines => lines.map(line => "{line}\n").join("")).join("\n")
}
