// Reads the command line and the story files, and prints a report. Only this module uses ports.
import cli
import io
import printf
import system
import unicode
import ./conflict_report
import ./conflicts
import ./facts { Tag }
import ./family { Family, Mistakes }
import ./history { History }
import ./network { Network }
import ./numbers { Margin }
import ./story { Story }
import ./suspects_report
import ./tree_report
import ./why_report
import ./years_report

// Turns marked family stories into a family tree. STORIES are text files, or folders of them.
data Options {
  about: Margin = 3,  // how many years either way "about" allows
  command: Command,
}

type Command =
  | tree(stories: Files, TreeOptions)  // print a numbered list of descendants
  | years(stories: Files)              // list the possible years of each birth, marriage and death
  | why(tag: Text, stories: Files)     // trace one person's years to the sentences behind them
  | conflicts(stories: Files)          // quote the sentences that can't all be true
  | suspects(stories: Files)           // find the marks that would settle a dispute if doubted
  | clean(stories: Files)              // print the stories without their marks

data TreeOptions {
  from: Text?,  // list only the descendants of the person with this tag
}

type Files = List<cli.File> where it.size > 0

Options is cli.Cli { about as "--about YEARS", command as "COMMAND" }
TreeOptions is cli.Cli { from as "--from TAG" }

data Refusal { message: Text }

// A folder stands for the .txt and .md files in it and below it, apart from hidden ones.
fn story_paths(file: cli.File) -> List<Path> {
  path = file.path()
  if io.stat(path)?.kind != :folder { return [path] }
  var found = List<Path>()
  for entry in io.walk(path, enter: below => not is_hidden(below)) {
    name = entry.name.lower_ascii()
    if entry.stat.kind == :folder or is_hidden(name) { continue }
    if name.ends_with(".txt") or name.ends_with(".md") {
      found.push(entry.path)
    } else if entry.stat.kind == :link {
      // It may lead to a folder of stories, but package.stet doesn't let the program look.
      link = entry.path.display()
      io.print_error("family-tree: {link} is a link, so it's only read if you name it too")
    }
  }

  if found.is_empty() { fail Refusal { message: "{path} has no .txt or .md files" } }
  found
}

fn is_hidden(path: Str) -> Bool { path.starts_with(".") or path.contains("/.") }

// A file that's named twice is read once, or everyone in it would be introduced twice.
fn read_stories(paths: [Path]) -> List<Story> {
  var stories = List<Story>(), paths_by_text = Map<Text, List<Path>>()
  for path in paths {
    text = io.read_text(path) catch io.Error { reason: :not_utf8, .. } {
      fail Refusal { message: "{path} isn't plain text in UTF-8. Save it again in that form" }
    }

    edit alike = paths_by_text.get_or_insert(text, [])
    if alike.any(other => io.is_same_file(path, other)) { continue }
    alike.push(path)
    stories.push(story.read(printf.replace_control_chars(path.display()), text))
  }

  stories
}

// The order of the command line makes no difference to a family.
fn read_family(files: Files, about: Margin) -> Family {
  paths = files.flat_map(file => story_paths(file)).sorted_by(path => path.display())
  found = family.gather(read_stories(paths), about)
  if found.people.by_tag.is_empty() {
    fail Refusal { message: "nobody is marked yet. Introduce someone with \{Mary Walsh = mary}" }
  }

  found
}

fn find_person(found: Family, typed: Str) -> Tag {
  tag = unicode.name_key(typed)
  if not found.people.by_tag.has(tag) {
    fail Refusal { message: "nobody has the tag {typed}. The years command shows everyone's tag" }
  }

  tag
}

// A mark that isn't understood may be prose, and so may one about someone who isn't introduced. But
// that one is only warned of, since its people may be in a story that wasn't given.
fn check_for_prose(stories: [Story], about: Margin) {
  for mark in family.marks_about_strangers(stories, about) {
    io.print_error(
      "{mark.place}: {mark.written()}: this was left out, as a mark about someone whom these stories "
        + "don't introduce. So is any later mark about them"
    )
  }
}

fn clean_copies(stories: [Story]) -> Text {
  stories
    .map(each => if each.clean.ends_with("\n") { each.clean } else { each.clean + "\n" })
    .join("\n")
}

fn run(options: Options) -> u8 {
  match options.command {
    :tree(files, tree) => {
      found = read_family(files, options.about)
      top = tree.from.map(typed => find_person(found, typed))
      print(tree_report.report(History.of(found), top))
    }
    :years(files) => print(years_report.report(History.of(read_family(files, options.about))))
    :why(typed, files) => {
      found = read_family(files, options.about)
      person = find_person(found, typed)
      print(why_report.report(History.of(found), person))
    }
    :conflicts(files) => {
      found = read_family(files, options.about)
      disputes = conflicts.find(found, Network.of(found))
      print(conflict_report.report(found, disputes))
      if not disputes.conflicts.is_empty() { return 1 }
    }
    :suspects(files) => {
      found = read_family(files, options.about)
      network = Network.of(found)
      disputes = conflicts.find(found, network)
      print(suspects_report.report(found, network, disputes))
      if not disputes.conflicts.is_empty() { return 1 }
    }
    :clean(files) => {
      stories = read_stories(files.flat_map(file => story_paths(file)))
      check_for_prose(stories, options.about)
      print(clean_copies(stories))
    }
  }

  0
}

fn print(text: Str) { io.with_stdout(add => add(text)) }

fn complain(message: Str) -> u8 { io.report(2, "family-tree: {system.unquoted_line(message)}") }

fn main() -> u8 {
  options = cli.read<Options>("family-tree") catch e { return cli.report(e) }
  run(options) catch failure {
    match failure {
      io.Error(error) => complain(error.unquoted())
      Refusal(refusal) => complain(refusal.message)
      Mistakes(mistakes) => {
        for mistake in mistakes.all { io.print_error("{mistake.place}: {mistake.message}") }
        complain("{mistakes.all.size.with_noun("mark needs", "marks need")} mending")
      }
    }
  }
}
