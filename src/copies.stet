// Works out the clean copies of the stories, to print or to save.
import ./story { Story }

// What `clean` prints for this story alone.
pub fn text_of(told: Story) -> Text {
  if told.clean.ends_with("\n") { told.clean } else { told.clean + "\n" }
}

pub fn printed(stories: [Story]) -> Text { stories.map(told => text_of(told)).join("\n") }

// The positions of the first name that's repeated, and of its repeat.
pub fn find_clash(names: [Text]) -> (Size, Size)? {
  var positions = Map<Text, Size>()
  for at, name in names {
    if positions.get(name) is some(earlier) { return (earlier, at) }
    positions[name] = at
  }

  none
}

// A copy's path as the writer is shown it. It begins with the folder as she typed it.
pub fn shown_path(folder: Str, name: Str) -> Text {
  var path = "{folder}/{name}"
  while path.contains("//") { path = path.replace("//", "/") }
  path
}
