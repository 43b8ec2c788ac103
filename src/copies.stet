// Works out the clean copies of the stories, to print or to save.
import ./story { LoneBrace, Story }

// What `clean` prints for this story alone.
pub fn text_of(told: Story) -> Text {
  if told.clean.ends_with("\n") { told.clean } else { told.clean + "\n" }
}

pub fn printed(stories: [read Story]) -> Text { stories.map(told => text_of(told)).join("\n") }

// The positions of the first name that's repeated, and of its repeat.
pub fn find_clash(names: [Text]) -> (Size, Size)? {
  claim if result is some((one, other)) { one < other < names.size and names[one] == names[other] }
  claim if result is none {
    every other in 0..names.size {
      every one in 0..other { names[one] != names[other] }
    }
  }

  var positions = Map<Text, Size>()
  for at, name in names {
    if positions.get(name) is some(earlier) { return (earlier, at) }
    positions[name] = at
  }

  none
}

// Whether replacing a file's text with this copy would lose a mark, even one that needs mending. An
// earlier copy only has braces where they were doubled, and then the new copy has them too.
pub fn would_lose_a_mark(existing: Str, new_copy: Str) -> Bool {
  there = story.read("", existing)
  kept = story.read("", new_copy)
  kept_marks = Set.of(kept.marks.map(mark => mark.text))
  there.marks.any(mark => not kept_marks.has(mark.text))
    or there.lone_braces.size > kept.lone_braces.size
    or there.lone_braces.any(brace => not kept.lone_braces.any(other => are_alike(brace, other)))
}

// A real brace mustn't excuse half a mark somewhere else, but its sentence may have been edited. So
// it's known by the word on either side.
fn are_alike(one: LoneBrace, other: LoneBrace) -> Bool {
  sides = [(one.word_before, other.word_before), (one.word_after, other.word_after)]
  one.is_opening == other.is_opening
    and (sides.all(((word, other_word)) => word == other_word)
      or sides.any(((word, other_word)) => word == other_word and not word.is_empty()))
}

// A copy's path as the writer is shown it. It begins with the folder as she typed it.
pub fn shown_path(folder: Str, name: Str) -> Text {
  var path = "{folder}/{name}"
  while path.contains("//") { path = path.replace("//", "/") }
  path
}
