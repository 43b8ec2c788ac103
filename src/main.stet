// Reads the command line and the story files, and prints a report or saves clean copies.
// Only this module uses ports.
import cli
import io
import printf
import system
import unicode
import ./conflict_report
import ./conflict_search
import ./copies
import ./facts { Tag }
import ./family { Family, Mistakes }
import ./history { History }
import ./network { Networks }
import ./numbers { Margin }
import ./story { Story }
import ./suspects_report
import ./tree_report
import ./why_report
import ./years_report

// Turns marked family stories into a family tree. STORIES are text files, or folders of them.
data Options {
  about: Margin = 3,  // how many years either way "about" allows
  command: Command,
}

type Command =
  | tree(stories: Files, TreeOptions)  // print a numbered list of descendants
  | years(stories: Files)  // list the possible years of each birth, marriage and death
  | why(tag: Text, stories: Files)  // trace one person's years to the sentences behind them
  | conflicts(stories: Files)  // quote the sentences that can't all be true
  | suspects(stories: Files)  // find the marks that would settle a dispute if doubted
  | clean(stories: Files, CleanOptions)  // print the stories without their marks

data TreeOptions {
  from: Text?,  // list only the descendants of the person with this tag
}

data CleanOptions {
  to: cli.File?,  // save each story's copy as a file in this folder, and don't print it
}

type Files = List<cli.File> where it.size > 0

Options is cli.Cli { about as "--about YEARS", command as "COMMAND" }
TreeOptions is cli.Cli { from as "--from TAG" }
CleanOptions is cli.Cli { to as "--to FOLDER" }

data Refusal { message: Text }

// `name` is a story's path below the folder that it was found in, or else its file name.
data Source { path: Path, name: Text }

// A folder stands for the .txt and .md files in it and below it, apart from hidden ones.
fn sources_in(file: cli.File) -> List<Source> {
  path = file.path()
  if io.stat(path)?.kind != :folder {
    return [
      Source { path, name: path.display().split('/').last() else panic("a split has a part") },
    ]
  }

  var found = List<Source>()
  for entry in io.walk(path, enter: below => not is_hidden(below)) {
    if entry.stat.kind == :folder or is_hidden(entry.name) { continue }
    if has_story_ending(entry.name) {
      found.push(Source { path: entry.path, name: entry.name })
    } else if entry.stat.kind == :link {
      // It may lead to a folder of stories, but package.stet doesn't let the program look.
      link = entry.path.display()
      io.print_error("family-tree: {link} is a link, so it's only read if you name it too")
    }
  }

  if found.is_empty() { fail Refusal { message: "{path} has no .txt or .md files" } }
  found
}

fn is_hidden(path: Str) -> Bool { path.starts_with(".") or path.contains("/.") }

fn has_story_ending(path: Str) -> Bool {
  lower = path.lower_ascii()
  lower.ends_with(".txt") or lower.ends_with(".md")
}

// A file that's named twice is read once, or everyone in it would be introduced twice. Returns
// the sources that were read, and the story in each.
fn read_stories(sources: [Source]) -> (List<Source>, List<Story>) {
  var kept = List<Source>(), stories = List<Story>(), paths_by_text = Map<Text, List<Path>>()
  for source in sources {
    path = source.path
    text = io.read_text(path) catch io.Error { reason: :not_utf8, .. } {
      fail Refusal { message: "{path} isn't plain text in UTF-8. Save it again in that form" }
    }

    edit alike = paths_by_text.get_or_insert(text, [])
    if alike.any(other => io.is_same_file(path, other)) { continue }
    alike.push(path)
    kept.push(source)
    stories.push(story.read(printf.replace_control_chars(path.display()), text))
  }

  (kept, stories)
}

// The order of the command line makes no difference to a family.
fn read_family(files: Files, about: Margin) -> Family {
  sources = files.flat_map(file => sources_in(file)).sorted_by(source => source.path.display())
  (_, stories) = read_stories(sources)
  found = family.gather(stories, about)
  if found.people.by_tag.is_empty() {
    fail Refusal { message: "nobody is marked yet. Introduce someone with \{Mary Walsh = mary}" }
  }

  found
}

fn find_person(found: Family, typed: Str) -> Tag {
  tag = unicode.name_key(typed)
  if not found.people.by_tag.has(tag) {
    fail Refusal { message: "nobody has the tag {typed}. The years command shows everyone's tag" }
  }

  tag
}

// A mark that isn't understood may be prose, and so may one about someone who isn't introduced. But
// that one is only warned of, since its people may be in a story that wasn't given.
fn check_for_prose(stories: [Story], about: Margin) {
  for mark in family.marks_about_strangers(stories, about) {
    io.print_error(
      "{mark.place}: {mark.written()}: this was left out, as a mark about someone whom these stories "
        + "don't introduce. So is any later mark about them"
    )
  }
}

fn copy_path(folder: cli.File, source: Source) -> Path {
  folder.path().inside(source.name) else panic("a story's name is a relative path")
}

fn shown_path(folder: cli.File, source: Source) -> Text {
  printf.replace_control_chars(copies.shown_path(folder.text(), source.name))
}

fn unwritable(folder: cli.File, source: Source, reason: Str) -> Refusal {
  Refusal { message: "{shown_path(folder, source)} can't be written: {reason}" }
}

fn check_names_differ(folder: cli.File, sources: [Source]) {
  claim succeeds == every other in 0..sources.size {
    every one in 0..other { sources[one].name != sources[other].name }
  }

  (one, other) = copies.find_clash(sources.map(source => source.name)) else return
  fail Refusal {
    message: "{sources[one].path} and {sources[other].path} would both be copied to "
      + "{shown_path(folder, sources[other])}. Rename one, or save them in different folders",
  }
}

// This tells files apart, however their paths are spelled.
fn identity(stat: io.Stat) -> (Int, Int) { (stat.device, stat.inode) }

// A file may be a story even if it wasn't given, as in `clean copies --to stories`.
fn check_no_story_is_replaced(folder: cli.File, sources: [Source], texts: [Text]) {
  given = Set.of(sources.filter_map(source => io.stat(source.path)).map(stat => identity(stat)))
  for at, source in sources {
    path = copy_path(folder, source)
    {
      there = io.stat(path) else continue
      if given.has(identity(there)) {
        fail unwritable(
          folder,
          source,
          "it's one of your stories. Choose another folder, outside the stories",
        )
      }

      if there.kind != :file { continue }
      contents = io.read(path)
      sign = match contents.utf8() {
        none => "it isn't in UTF-8"
        some(text) if copies.would_lose_a_mark(text, texts[at]) => "it has marks"
        some(_) => continue
      }

      reason = "{sign}, so it may be one of your stories. Move it, or choose another folder"
      fail unwritable(folder, source, reason)
    } catch io.Error(error) {
      fail unwritable(folder, source, error.unquoted())
    }
  }
}

// A folder's absolute path, with its links resolved and a slash at the end.
fn real_folder(path: Path) -> Text { io.real_path(path).trim_suffix("/") + "/" }

// The same for a folder that may be still to make. That's none unless it will be within `given`,
// since package.stet allows no look at any other folder above it.
fn real_folder_when_made(folder: cli.File, given: Path) -> Text? {
  // `io.is_within` refuses a "." below a folder that's missing.
  parts = folder.setting().split_settings("/").filter(part => part != "" and part != ".")
  for count in reverse 0..=parts.size {
    var start: system.Setting = if folder.text().starts_with("/") { "/" } else { "." }
    for part in parts[..count] { start = start.join_path(part) }

    // If `start` is a link, only the folder that it leads to may be looked at.
    if io.exists("{start}/.") {
      return real_folder("{start}/.") + parts[count..].map(part => "{part}/").join("")
    }

    if not io.is_within("{start}", given) { return none }
  }

  none
}

// Otherwise the next command would read the copies as stories.
fn check_outside_the_stories(folder: cli.File, sources: [Source], files: [cli.File]) {
  for given in files {
    if io.stat(given.path())?.kind != :folder { continue }
    top = real_folder(given.path())
    when_made = real_folder_when_made(folder, given.path()) catch error {
      fail unwritable(folder, sources[0], error.unquoted())
    }

    target = when_made else continue
    for source in sources {
      path = target + source.name
      below = path.strip_prefix(top) else continue
      if is_hidden(below) or not has_story_ending(below) { continue }
      reason = "it would be read as a story in the folder \"{given.text()}\". "
        + "Choose a folder outside the stories"
      fail unwritable(folder, source, reason)
    }
  }
}

// An `io.Folder` follows no link, so a copy can't land anywhere but under its own name.
fn save_copy(folder: Path, name: Str, text: Str) {
  top = io.Folder.open_or_create(folder)
  if name.cut_last('/') is (below, some(_)) { top.make_folders(below) }
  top.save(name, text)
}

fn save_copies(folder: cli.File, files: [cli.File], sources: [Source], stories: [Story]) {
  // If it succeeds, each story's own text was saved, under a name that no other story's has.
  claim if succeeds {
    every at in 0..sources.size {
      save_copy(name: sources[at].name, text: copies.text_of(stories[at])) returned _
    }
  }

  claim if succeeds {
    every other in 0..sources.size {
      every one in 0..other { sources[one].name != sources[other].name }
    }
  }

  texts = stories.map(told => copies.text_of(told))
  check_names_differ(folder, sources)
  check_no_story_is_replaced(folder, sources, texts)
  check_outside_the_stories(folder, sources, files)

  var saved = Map<(Int, Int), Source>()
  for at, source in sources {
    path = copy_path(folder, source)
    {
      // Some disks take two names for one, such as Farm.txt and farm.txt. The earlier copy is
      // looked at again, since another run may have replaced it and reused its identity.
      if io.stat(path) is some(there)
          and saved.get(identity(there)) is some(earlier)
          and io.is_same_file(path, copy_path(folder, earlier)) {
        reason = "the copies of {earlier.path} and {source.path} would be one file. Rename one"
        fail unwritable(folder, source, reason)
      }

      save_copy(folder.path(), source.name, texts[at])
      if io.stat(path) is some(stat) { saved[identity(stat)] = source }
    } catch io.Error(error) {
      fail unwritable(folder, source, error.unquoted())
    }

    print("Wrote {shown_path(folder, source)}\n")
  }
}

fn run(options: Options) -> u8 {
  // Only `clean --to` writes, and only once every check has passed.
  claim never uses files except [files.read, save_copy]
  claim before save_copy(_, _, _) {
    options.command is :clean(_, CleanOptions { to: some(_) })
      and read_stories returned _
      and check_for_prose returned _
      and check_names_differ returned _
      and check_no_story_is_replaced returned _
      and check_outside_the_stories returned _
  }

  match options.command {
    :tree(files, tree) => {
      found = read_family(files, options.about)
      top = tree.from.map(typed => find_person(found, typed))
      print(tree_report.report(History.of(found), top))
    }
    :years(files) => print(years_report.report(History.of(read_family(files, options.about))))
    :why(typed, files) => {
      found = read_family(files, options.about)
      person = find_person(found, typed)
      print(why_report.report(History.of(found), person))
    }
    :conflicts(files) => {
      found = read_family(files, options.about)
      findings = conflict_search.find(found, Networks.of(found))
      print(conflict_report.report(found, findings))
      if not findings.conflicts.is_empty() { return 1 }
    }
    :suspects(files) => {
      found = read_family(files, options.about)
      networks = Networks.of(found)
      findings = conflict_search.find(found, networks)
      print(suspects_report.report(found, networks, findings))
      if not findings.conflicts.is_empty() { return 1 }
    }
    :clean(files, clean) => {
      (sources, stories) = read_stories(files.flat_map(file => sources_in(file)))
      check_for_prose(stories, options.about)
      match clean.to {
        some(folder) => save_copies(folder, files, sources, stories)
        none => print(copies.printed(stories))
      }
    }
  }

  0
}

fn print(text: Str) { io.with_stdout(add => add(text)) }

fn complain(message: Str) -> u8 { io.report(2, "family-tree: {system.unquoted_line(message)}") }

fn main() -> u8 {
  options = cli.read<Options>("family-tree") catch e { return cli.report(e) }
  run(options) catch failure {
    match failure {
      io.Error(error) => complain(error.unquoted())
      Refusal(refusal) => complain(refusal.message)
      Mistakes(mistakes) => {
        for mistake in mistakes.all { io.print_error("{mistake.place}: {mistake.message}") }
        complain("{mistakes.mark_count().with_noun("mark needs", "marks need")} mending")
      }
    }
  }
}
