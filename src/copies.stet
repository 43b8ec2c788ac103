// Works out the clean copies of the stories, to print or to save.
import ./numbers { Margin }
import ./phrases
import ./story { Story }

// What `clean` prints for this story alone.
pub fn text_of(told: Story) -> Text {
  if told.clean.ends_with("\n") { told.clean } else { told.clean + "\n" }
}

pub fn printed(stories: [Story]) -> Text { stories.map(told => text_of(told)).join("\n") }

// The positions of the first name that's repeated, and of its repeat.
pub fn find_clash(names: [Text]) -> (Size, Size)? {
  claim if result is some((one, other)) { one < other < names.size and names[one] == names[other] }
  claim if result is none {
    every other in 0..names.size {
      every one in 0..other { names[one] != names[other] }
    }
  }

  var positions = Map<Text, Size>()
  for at, name in names {
    if positions.get(name) is some(earlier) { return (earlier, at) }
    positions[name] = at
  }

  none
}

// Whether replacing a file's text with this copy would lose a mark. An earlier copy has none to
// lose, unless doubled braces read as one, and then the new copy has it too.
pub fn would_lose_a_mark(existing: Str, new_copy: Str, about: Margin) -> Bool {
  kept = Set.of(story.read("", new_copy).marks.map(mark => mark.text))
  story.read("", existing).marks.any(mark => {
    _ = phrases.read(mark.text, about) catch _ { return false }
    not kept.has(mark.text)
  })
}

// A copy's path as the writer is shown it. It begins with the folder as she typed it.
pub fn shown_path(folder: Str, name: Str) -> Text {
  var path = "{folder}/{name}"
  while path.contains("//") { path = path.replace("//", "/") }
  path
}
