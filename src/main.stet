// Reads the command line, runs the command, and turns a failure into a message and an exit code.
import cli
import io
import system
import unicode
import ./conflict_report
import ./conflict_search
import ./copies
import ./facts { Tag }
import ./family { Family, Mistakes, Remark }
import ./history { History }
import ./network { Networks }
import ./numbers { Margin }
import ./refusal { Refusal }
import ./story_files { read_stories, sources_in, stories_in }
import ./suspects_report
import ./tree_report
import ./why_report
import ./years_report

// Turns marked family stories into a family tree. STORIES are text files, or folders of them.
data Options {
  about: Margin = 3,  // how many years either way "about" allows
  command: Command,
}

type Command =
  | tree(stories: Files, TreeOptions)  // print a numbered list of descendants
  | years(stories: Files)  // list the possible years of each birth, marriage and death
  | why(tag: Text, stories: Files)  // trace one person's years to the sentences behind them
  | conflicts(stories: Files)  // quote the sentences that can't all be true
  | suspects(stories: Files)  // find the marks that would settle a dispute if doubted
  | clean(stories: Files, CleanOptions)  // print the stories without their marks

data TreeOptions {
  from: Text?,  // list only the descendants of the person with this tag
}

data CleanOptions {
  to: cli.File?,  // save each story's copy as a file in this folder, and don't print it
}

type Files = List<cli.File> where it.size > 0

Options is cli.Cli { about as "--about YEARS", command as "COMMAND" }
TreeOptions is cli.Cli { from as "--from TAG" }
CleanOptions is cli.Cli { to as "--to FOLDER" }

// The order of the command line makes no difference to a family.
fn read_family(files: Files, about: Margin) -> Family {
  sources = files.flat_map(file => sources_in(file)).sorted_by(source => source.path.display())
  told = read_stories(sources)
  found = family.gather(stories_in(told), about)
  if found.people.by_tag.is_empty() {
    fail Refusal { message: "nobody is marked yet. Introduce someone with \{Mary Walsh = mary}" }
  }

  found
}

fn find_person(found: Family, typed: Str) -> Tag {
  tag = unicode.name_key(typed)
  if not found.people.by_tag.has(tag) {
    fail Refusal { message: "nobody has the tag {typed}. The years command shows everyone's tag" }
  }

  tag
}

// A mark about someone who isn't introduced may be prose. But it's only warned of, since its people
// may be in a story that wasn't given.
fn warn_of_strangers(remarks: [Remark]) {
  for mark in family.marks_about_strangers(remarks) {
    io.print_error(
      "{mark.place}: {mark.written()}: this was left out, as a mark about someone whom these stories "
        + "don't introduce. So is any later mark about them"
    )
  }
}

fn run(options: Options) -> u8 {
  // Only `clean --to` writes, and only once every check has passed.
  claim never uses files except [files.read, copies.save_copy]
  claim before copies.save_copy(_, _, _) {
    options.command is :clean(_, CleanOptions { to: some(_) })
      and read_stories returned _
      and family.understand_marks returned _
      and warn_of_strangers returned _
      and copies.check_names_differ returned _
      and copies.check_no_story_is_replaced returned _
      and copies.check_outside_the_stories returned _
  }

  match options.command {
    :tree(files, tree) => {
      found = read_family(files, options.about)
      top = tree.from.map(typed => find_person(found, typed))
      print(tree_report.report(History.of(found), top))
    }
    :years(files) => print(years_report.report(History.of(read_family(files, options.about))))
    :why(typed, files) => {
      found = read_family(files, options.about)
      person = find_person(found, typed)
      print(why_report.report(History.of(found), person))
    }
    :conflicts(files) => {
      found = read_family(files, options.about)
      findings = conflict_search.find(found, Networks.of(found))
      print(conflict_report.report(found, findings))
      if not findings.conflicts.is_empty() { return 1 }
    }
    :suspects(files) => {
      found = read_family(files, options.about)
      networks = Networks.of(found)
      findings = conflict_search.find(found, networks)
      print(suspects_report.report(found, networks, findings))
      if not findings.conflicts.is_empty() { return 1 }
    }
    :clean(files, clean) => {
      told = read_stories(files.flat_map(file => sources_in(file)))

      // This stops at a mark that isn't understood, since it may be prose that a copy would lose.
      remarks = family.understand_marks(stories_in(told), options.about)
      warn_of_strangers(remarks)
      match clean.to {
        some(folder) => copies.save_all(folder, files, told)
        none => print(copies.printed(stories_in(told)))
      }
    }
  }

  0
}

fn print(text: Str) { io.with_stdout(add => add(text)) }

fn complain(message: Str) -> u8 { io.report(2, "family-tree: {system.unquoted_line(message)}") }

fn main() -> u8 {
  options = cli.read<Options>("family-tree") catch e { return cli.report(e) }
  run(options) catch failure {
    match failure {
      io.Error(error) => complain(error.unquoted())
      Refusal(refusal) => complain(refusal.message)
      Mistakes(mistakes) => {
        for mistake in mistakes.all { io.print_error("{mistake.place}: {mistake.message}") }
        complain("{mistakes.mark_count().with_noun("mark needs", "marks need")} mending")
      }
    }
  }
}
