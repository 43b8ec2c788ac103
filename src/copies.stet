// Makes the clean copies of the stories: the text that `clean` prints, and all of `clean --to`.
// Nothing else in the program writes a file.
import cli
import io
import printf
import system
import ./refusal { Refusal }
import ./story { LoneBrace, Story }
import ./story_files { StoryFile }

// What `clean` prints for this story alone.
pub fn text_of(told: Story) -> Text {
  if told.clean.ends_with("\n") { told.clean } else { told.clean + "\n" }
}

pub fn printed(stories: [read Story]) -> Text { stories.map(told => text_of(told)).join("\n") }

// `given` is the files and folders that the command line names, and `files` the stories in them.
pub fn save_all(folder: cli.File, given: [cli.File], files: [StoryFile]) {
  // If it succeeds, each story's own text was saved, under a name that no other story's has.
  claim if succeeds {
    every at in 0..files.size {
      save_copy(name: files[at].name, text: text_of(files[at].story)) returned _
    }
  }

  claim if succeeds {
    every other in 0..files.size {
      every one in 0..other { files[one].name != files[other].name }
    }
  }

  check_names_differ(folder, files)
  check_no_story_is_replaced(folder, files)
  check_outside_the_stories(folder, given, files)

  var saved = Map<(Int, Int), read StoryFile>()
  for file in files {
    path = copy_path(folder, file)
    {
      // Some disks take two names for one, such as Farm.txt and farm.txt. The earlier copy is
      // looked at again, since another run may have replaced it and reused its identity.
      if io.stat(path) is some(there)
          and saved.get(identity(there)) is some(earlier)
          and io.is_same_file(path, copy_path(folder, earlier)) {
        reason = "the copies of {earlier.path} and {file.path} would be one file. Rename one"
        fail unwritable(folder, file, reason)
      }

      save_copy(folder.path(), file.name, text_of(file.story))
      if io.stat(path) is some(stat) { saved[identity(stat)] = file }
    } catch io.Error(error) {
      fail unwritable(folder, file, error.unquoted())
    }

    io.with_stdout(add => add("Wrote {shown_path(folder, file)}\n"))
  }
}

// An `io.Folder` follows no link, so a copy can't land anywhere but under its own name.
fn save_copy(folder: Path, name: Str, text: Str) {
  top = io.Folder.open_or_create(folder)
  if name.cut_last('/') is (below, some(_)) { top.make_folders(below) }
  top.save(name, text)
}

fn check_names_differ(folder: cli.File, files: [StoryFile]) {
  claim succeeds == every other in 0..files.size {
    every one in 0..other { files[one].name != files[other].name }
  }

  (one, other) = find_clash(files.map(file => file.name)) else return
  fail Refusal {
    message: "{files[one].path} and {files[other].path} would both be copied to "
      + "{shown_path(folder, files[other])}. Rename one, or save them in different folders",
  }
}

// The positions of the first name that's repeated, and of its repeat.
fn find_clash(names: [Text]) -> (Size, Size)? {
  claim if result is some((one, other)) { one < other < names.size and names[one] == names[other] }
  claim if result is none {
    every other in 0..names.size {
      every one in 0..other { names[one] != names[other] }
    }
  }

  var positions = Map<Text, Size>()
  for at, name in names {
    if positions.get(name) is some(earlier) { return (earlier, at) }
    positions[name] = at
  }

  none
}

// This tells files apart, however their paths are spelled.
fn identity(stat: io.Stat) -> (Int, Int) { (stat.device, stat.inode) }

// A file may be a story even if it wasn't given, as in `clean copies --to stories`.
fn check_no_story_is_replaced(folder: cli.File, files: [StoryFile]) {
  given = Set.of(files.filter_map(file => io.stat(file.path)).map(stat => identity(stat)))
  for file in files {
    path = copy_path(folder, file)
    {
      there = io.stat(path) else continue
      if given.has(identity(there)) {
        fail unwritable(
          folder,
          file,
          "it's one of your stories. Choose another folder, outside the stories",
        )
      }

      if there.kind != :file { continue }
      contents = io.read(path)
      sign = match contents.utf8() {
        none => "it isn't in UTF-8"
        some(text) if would_lose_a_mark(text, text_of(file.story)) => "it has marks"
        some(_) => continue
      }

      reason = "{sign}, so it may be one of your stories. Move it, or choose another folder"
      fail unwritable(folder, file, reason)
    } catch io.Error(error) {
      fail unwritable(folder, file, error.unquoted())
    }
  }
}

// Whether replacing a file's text with this copy would lose a mark, even one that needs mending. An
// earlier copy only has braces where they were doubled, and then the new copy has them too.
fn would_lose_a_mark(existing: Str, new_copy: Str) -> Bool {
  there = story.read("", existing)
  kept = story.read("", new_copy)
  kept_marks = Set.of(kept.marks.map(mark => mark.text))
  there.marks.any(mark => not kept_marks.has(mark.text))
    or there.lone_braces.size > kept.lone_braces.size
    or there.lone_braces.any(brace => not kept.lone_braces.any(other => are_alike(brace, other)))
}

// A real brace mustn't excuse half a mark somewhere else, but its sentence may have been edited. So
// it's known by the word on either side.
fn are_alike(one: LoneBrace, other: LoneBrace) -> Bool {
  sides = [(one.word_before, other.word_before), (one.word_after, other.word_after)]
  one.is_opening == other.is_opening
    and (sides.all(((word, other_word)) => word == other_word)
      or sides.any(((word, other_word)) => word == other_word and not word.is_empty()))
}

// Otherwise the next command would read the copies as stories.
fn check_outside_the_stories(folder: cli.File, given: [cli.File], files: [StoryFile]) {
  for top in given {
    if io.stat(top.path())?.kind != :folder { continue }
    real_top = real_folder(top.path())
    when_made = real_folder_when_made(folder, top.path()) catch error {
      fail unwritable(folder, files[0], error.unquoted())
    }

    target = when_made else continue
    for file in files {
      path = target + file.name
      below = path.strip_prefix(real_top) else continue
      if not story_files.is_story_path(below) { continue }
      reason = "it would be read as a story in the folder \"{top.text()}\". "
        + "Choose a folder outside the stories"
      fail unwritable(folder, file, reason)
    }
  }
}

// A folder's absolute path, with its links resolved and a slash at the end.
fn real_folder(path: Path) -> Text { io.real_path(path).trim_suffix("/") + "/" }

// The same for a folder that may be still to make. That's none unless it will be within `given`,
// since package.stet allows no look at any other folder above it.
fn real_folder_when_made(folder: cli.File, given: Path) -> Text? {
  // `io.is_within` refuses a "." below a folder that's missing.
  parts = folder.setting().split_settings("/").filter(part => part != "" and part != ".")
  for count in reverse 0..=parts.size {
    var start: system.Setting = if folder.text().starts_with("/") { "/" } else { "." }
    for part in parts[..count] { start = start.join_path(part) }

    // If `start` is a link, only the folder that it leads to may be looked at.
    if io.exists("{start}/.") {
      return real_folder("{start}/.") + parts[count..].map(part => "{part}/").join("")
    }

    if not io.is_within("{start}", given) { return none }
  }

  none
}

fn copy_path(folder: cli.File, file: StoryFile) -> Path {
  folder.path().inside(file.name) else panic("a story's name is a relative path")
}

// A copy's path as the writer is shown it. It begins with the folder as she typed it.
fn shown_path(folder: cli.File, file: StoryFile) -> Text {
  printf.replace_control_chars(joined_path(folder.text(), file.name))
}

pub fn joined_path(folder: Str, name: Str) -> Text {
  var path = "{folder}/{name}"
  while path.contains("//") { path = path.replace("//", "/") }
  path
}

fn unwritable(folder: cli.File, file: StoryFile, reason: Str) -> Refusal {
  Refusal { message: "{shown_path(folder, file)} can't be written: {reason}" }
}
