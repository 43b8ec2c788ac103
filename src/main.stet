// Reads the command line and the story files, and prints a report or saves clean copies.
import cli
import io
import printf
import system
import unicode
import ./conflict_report
import ./conflict_search
import ./copies
import ./facts { Tag }
import ./family { Family, Mistakes }
import ./history { History }
import ./network { Networks }
import ./numbers { Margin }
import ./refusal { Refusal }
import ./story { Story }
import ./story_files { StoryFile, read_stories, sources_in, stories_in }
import ./suspects_report
import ./tree_report
import ./why_report
import ./years_report

// Turns marked family stories into a family tree. STORIES are text files, or folders of them.
data Options {
  about: Margin = 3,  // how many years either way "about" allows
  command: Command,
}

type Command =
  | tree(stories: Files, TreeOptions)  // print a numbered list of descendants
  | years(stories: Files)  // list the possible years of each birth, marriage and death
  | why(tag: Text, stories: Files)  // trace one person's years to the sentences behind them
  | conflicts(stories: Files)  // quote the sentences that can't all be true
  | suspects(stories: Files)  // find the marks that would settle a dispute if doubted
  | clean(stories: Files, CleanOptions)  // print the stories without their marks

data TreeOptions {
  from: Text?,  // list only the descendants of the person with this tag
}

data CleanOptions {
  to: cli.File?,  // save each story's copy as a file in this folder, and don't print it
}

type Files = List<cli.File> where it.size > 0

Options is cli.Cli { about as "--about YEARS", command as "COMMAND" }
TreeOptions is cli.Cli { from as "--from TAG" }
CleanOptions is cli.Cli { to as "--to FOLDER" }

// The order of the command line makes no difference to a family.
fn read_family(files: Files, about: Margin) -> Family {
  sources = files.flat_map(file => sources_in(file)).sorted_by(source => source.path.display())
  told = read_stories(sources)
  found = family.gather(stories_in(told), about)
  if found.people.by_tag.is_empty() {
    fail Refusal { message: "nobody is marked yet. Introduce someone with \{Mary Walsh = mary}" }
  }

  found
}

fn find_person(found: Family, typed: Str) -> Tag {
  tag = unicode.name_key(typed)
  if not found.people.by_tag.has(tag) {
    fail Refusal { message: "nobody has the tag {typed}. The years command shows everyone's tag" }
  }

  tag
}

// A mark that isn't understood may be prose, and so may one about someone who isn't introduced. But
// that one is only warned of, since its people may be in a story that wasn't given.
fn check_for_prose(stories: [read Story], about: Margin) {
  for mark in family.marks_about_strangers(stories, about) {
    io.print_error(
      "{mark.place}: {mark.written()}: this was left out, as a mark about someone whom these stories "
        + "don't introduce. So is any later mark about them"
    )
  }
}

fn copy_path(folder: cli.File, file: StoryFile) -> Path {
  folder.path().inside(file.name) else panic("a story's name is a relative path")
}

fn shown_path(folder: cli.File, file: StoryFile) -> Text {
  printf.replace_control_chars(copies.shown_path(folder.text(), file.name))
}

fn unwritable(folder: cli.File, file: StoryFile, reason: Str) -> Refusal {
  Refusal { message: "{shown_path(folder, file)} can't be written: {reason}" }
}

fn check_names_differ(folder: cli.File, files: [StoryFile]) {
  claim succeeds == every other in 0..files.size {
    every one in 0..other { files[one].name != files[other].name }
  }

  (one, other) = copies.find_clash(files.map(file => file.name)) else return
  fail Refusal {
    message: "{files[one].path} and {files[other].path} would both be copied to "
      + "{shown_path(folder, files[other])}. Rename one, or save them in different folders",
  }
}

// This tells files apart, however their paths are spelled.
fn identity(stat: io.Stat) -> (Int, Int) { (stat.device, stat.inode) }

// A file may be a story even if it wasn't given, as in `clean copies --to stories`.
fn check_no_story_is_replaced(folder: cli.File, files: [StoryFile]) {
  given = Set.of(files.filter_map(file => io.stat(file.path)).map(stat => identity(stat)))
  for file in files {
    path = copy_path(folder, file)
    {
      there = io.stat(path) else continue
      if given.has(identity(there)) {
        fail unwritable(
          folder,
          file,
          "it's one of your stories. Choose another folder, outside the stories",
        )
      }

      if there.kind != :file { continue }
      contents = io.read(path)
      sign = match contents.utf8() {
        none => "it isn't in UTF-8"
        some(text) if copies.would_lose_a_mark(text, copies.text_of(file.story)) => "it has marks"
        some(_) => continue
      }

      reason = "{sign}, so it may be one of your stories. Move it, or choose another folder"
      fail unwritable(folder, file, reason)
    } catch io.Error(error) {
      fail unwritable(folder, file, error.unquoted())
    }
  }
}

// A folder's absolute path, with its links resolved and a slash at the end.
fn real_folder(path: Path) -> Text { io.real_path(path).trim_suffix("/") + "/" }

// The same for a folder that may be still to make. That's none unless it will be within `given`,
// since package.stet allows no look at any other folder above it.
fn real_folder_when_made(folder: cli.File, given: Path) -> Text? {
  // `io.is_within` refuses a "." below a folder that's missing.
  parts = folder.setting().split_settings("/").filter(part => part != "" and part != ".")
  for count in reverse 0..=parts.size {
    var start: system.Setting = if folder.text().starts_with("/") { "/" } else { "." }
    for part in parts[..count] { start = start.join_path(part) }

    // If `start` is a link, only the folder that it leads to may be looked at.
    if io.exists("{start}/.") {
      return real_folder("{start}/.") + parts[count..].map(part => "{part}/").join("")
    }

    if not io.is_within("{start}", given) { return none }
  }

  none
}

// Otherwise the next command would read the copies as stories.
fn check_outside_the_stories(folder: cli.File, given: [cli.File], files: [StoryFile]) {
  for top in given {
    if io.stat(top.path())?.kind != :folder { continue }
    real_top = real_folder(top.path())
    when_made = real_folder_when_made(folder, top.path()) catch error {
      fail unwritable(folder, files[0], error.unquoted())
    }

    target = when_made else continue
    for file in files {
      path = target + file.name
      below = path.strip_prefix(real_top) else continue
      if not story_files.is_story_path(below) { continue }
      reason = "it would be read as a story in the folder \"{top.text()}\". "
        + "Choose a folder outside the stories"
      fail unwritable(folder, file, reason)
    }
  }
}

// An `io.Folder` follows no link, so a copy can't land anywhere but under its own name.
fn save_copy(folder: Path, name: Str, text: Str) {
  top = io.Folder.open_or_create(folder)
  if name.cut_last('/') is (below, some(_)) { top.make_folders(below) }
  top.save(name, text)
}

fn save_copies(folder: cli.File, given: [cli.File], files: [StoryFile]) {
  // If it succeeds, each story's own text was saved, under a name that no other story's has.
  claim if succeeds {
    every at in 0..files.size {
      save_copy(name: files[at].name, text: copies.text_of(files[at].story)) returned _
    }
  }

  claim if succeeds {
    every other in 0..files.size {
      every one in 0..other { files[one].name != files[other].name }
    }
  }

  check_names_differ(folder, files)
  check_no_story_is_replaced(folder, files)
  check_outside_the_stories(folder, given, files)

  var saved = Map<(Int, Int), StoryFile>()
  for file in files {
    path = copy_path(folder, file)
    {
      // Some disks take two names for one, such as Farm.txt and farm.txt. The earlier copy is
      // looked at again, since another run may have replaced it and reused its identity.
      if io.stat(path) is some(there)
          and saved.get(identity(there)) is some(earlier)
          and io.is_same_file(path, copy_path(folder, earlier)) {
        reason = "the copies of {earlier.path} and {file.path} would be one file. Rename one"
        fail unwritable(folder, file, reason)
      }

      save_copy(folder.path(), file.name, copies.text_of(file.story))
      if io.stat(path) is some(stat) { saved[identity(stat)] = file }
    } catch io.Error(error) {
      fail unwritable(folder, file, error.unquoted())
    }

    print("Wrote {shown_path(folder, file)}\n")
  }
}

fn run(options: Options) -> u8 {
  // Only `clean --to` writes, and only once every check has passed.
  claim never uses files except [files.read, save_copy]
  claim before save_copy(_, _, _) {
    options.command is :clean(_, CleanOptions { to: some(_) })
      and read_stories returned _
      and check_for_prose returned _
      and check_names_differ returned _
      and check_no_story_is_replaced returned _
      and check_outside_the_stories returned _
  }

  match options.command {
    :tree(files, tree) => {
      found = read_family(files, options.about)
      top = tree.from.map(typed => find_person(found, typed))
      print(tree_report.report(History.of(found), top))
    }
    :years(files) => print(years_report.report(History.of(read_family(files, options.about))))
    :why(typed, files) => {
      found = read_family(files, options.about)
      person = find_person(found, typed)
      print(why_report.report(History.of(found), person))
    }
    :conflicts(files) => {
      found = read_family(files, options.about)
      findings = conflict_search.find(found, Networks.of(found))
      print(conflict_report.report(found, findings))
      if not findings.conflicts.is_empty() { return 1 }
    }
    :suspects(files) => {
      found = read_family(files, options.about)
      networks = Networks.of(found)
      findings = conflict_search.find(found, networks)
      print(suspects_report.report(found, networks, findings))
      if not findings.conflicts.is_empty() { return 1 }
    }
    :clean(files, clean) => {
      told = read_stories(files.flat_map(file => sources_in(file)))
      check_for_prose(stories_in(told), options.about)
      match clean.to {
        some(folder) => save_copies(folder, files, told)
        none => print(copies.printed(stories_in(told)))
      }
    }
  }

  0
}

fn print(text: Str) { io.with_stdout(add => add(text)) }

fn complain(message: Str) -> u8 { io.report(2, "family-tree: {system.unquoted_line(message)}") }

fn main() -> u8 {
  options = cli.read<Options>("family-tree") catch e { return cli.report(e) }
  run(options) catch failure {
    match failure {
      io.Error(error) => complain(error.unquoted())
      Refusal(refusal) => complain(refusal.message)
      Mistakes(mistakes) => {
        for mistake in mistakes.all { io.print_error("{mistake.place}: {mistake.message}") }
        complain("{mistakes.mark_count().with_noun("mark needs", "marks need")} mending")
      }
    }
  }
}
