// Finds and reads the stories that the command line names.
import cli
import io
import printf
import ./refusal { Refusal }
import ./story { Story }

// `name` is a story's path below the folder that it was found in, or else its file name.
pub data Source { path: Path, name: Text }

// A source, once it has been read.
pub data StoryFile { path: Path, name: Text, story: Story }

// A folder stands for the .txt and .md files in it and below it, apart from hidden ones.
pub fn sources_in(file: cli.File) -> List<Source> {
  path = file.path()
  if io.stat(path)?.kind != :folder {
    return [
      Source { path, name: path.display().split('/').last() else panic("a split has a part") },
    ]
  }

  var found = List<Source>()
  for entry in io.walk(path, enter: below => not is_hidden(below)) {
    if entry.stat.kind == :folder or is_hidden(entry.name) { continue }
    if has_story_ending(entry.name) {
      found.push(Source { path: entry.path, name: entry.name })
    } else if entry.stat.kind == :link {
      // It may lead to a folder of stories, but package.stet doesn't let the program look.
      link = entry.path.display()
      io.print_error("family-tree: {link} is a link, so it's only read if you name it too")
    }
  }

  if found.is_empty() { fail Refusal { message: "{path} has no .txt or .md files" } }
  found
}

// Whether a folder would find a story at this path below it.
pub fn is_story_path(below: Str) -> Bool { not is_hidden(below) and has_story_ending(below) }

fn is_hidden(path: Str) -> Bool { path.starts_with(".") or path.contains("/.") }

fn has_story_ending(path: Str) -> Bool {
  lower = path.lower_ascii()
  lower.ends_with(".txt") or lower.ends_with(".md")
}

// A file that's named twice is read once, or everyone in it would be introduced twice.
pub fn read_stories(sources: [Source]) -> List<StoryFile> {
  var files = List<StoryFile>(), paths_by_text = Map<Text, List<Path>>()
  for source in sources {
    path = source.path
    text = io.read_text(path) catch io.Error { reason: :not_utf8, .. } {
      fail Refusal { message: "{path} isn't plain text in UTF-8. Save it again in that form" }
    }

    edit alike = paths_by_text.get_or_insert(text, [])
    if alike.any(other => io.is_same_file(path, other)) { continue }
    alike.push(path)
    told = story.read(printf.replace_control_chars(path.display()), text)
    files.push(StoryFile { path, name: source.name, story: told })
  }

  files
}

pub fn stories_in(files: [StoryFile]) -> List<read Story> {
  var stories = List<read Story>()
  for file in files { stories.push(file.story) }
  stories
}
