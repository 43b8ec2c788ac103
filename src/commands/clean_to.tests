// Runs `clean --to`: what's saved and where, what's refused, and what happens when saving goes
// wrong.
import server/scenarios { CommandResult, main_host, read_file, run_command, write_file }
import ../copies
import ../main { refusal, with_tool, write_lines }
import ./clean { left_out }

fn wrote(paths: [Text]) -> Text { paths.map(path => "Wrote {path}\n").join("") }

// Every file with its contents, and every folder.
fn all_on_disk() -> (Map<Text, List<u8>>, Map<Text, Bool>) {
  main_host().edit_disk(disk => (disk.files, disk.folders))
}

fn run_changing_nothing(arguments: Str) -> CommandResult {
  before = all_on_disk()
  result = run_command(arguments)
  expect all_on_disk() == before
  result
}

test "--to saves a folder's stories under their paths below it" with scenarios {
  with_tool(() => {
    write_lines("stories/byrne.md", [
      `Gran married {Tom Byrne = tom} in 1920 {gran married tom in 1920}.`,
    ])
    write_file("stories/photo.jpg", "not a story\n")
    write_file(
      "stories/walsh/farm.txt",
      "The farm\n\n\{Mary Walsh = gran} was born there \{gran born 1890}.\n"
        + `One letter says 1893 {doubted: gran born 1893}.`,
    )
    expect run_command("clean stories --to family/copies")
      == CommandResult { stdout: wrote(["family/copies/byrne.md", "family/copies/walsh/farm.txt"]) }

    expect read_file("family/copies/byrne.md") == "Gran married Tom Byrne in 1920.\n"
    expect read_file("family/copies/walsh/farm.txt")
      == "The farm\n\nMary Walsh was born there.\nOne letter says 1893.\n"
    expect read_file("family/copies/photo.jpg") is none
  })
}

test "--to saves a named story once under its file name, and replaces only that" with scenarios {
  with_tool(() => {
    write_lines("drafts/wedding.txt", [
      `{Ann Lee = ann} married John in 1880 {ann married john in 1880}.`,
    ])
    write_lines("drafts/old/farm.txt", [
      `{John Kay = john} took the farm in 1879 {john alive in 1879}.`,
    ])
    write_lines("out/farm.txt", [
      "John Kay took the farm in 1897, and this line is a good deal longer than the new one.",
    ])
    write_lines("out/letter.txt", ["Dear all, here are the stories."])
    expect run_command("clean drafts/wedding.txt drafts/old/farm.txt drafts/wedding.txt --to out/")
      == CommandResult { stdout: wrote(["out/wedding.txt", "out/farm.txt"]) }
    expect run_command("clean out").stdout
      == "John Kay took the farm in 1879.\n\n"
        + "Dear all, here are the stories.\n\nAnn Lee married John in 1880.\n"
  })
}

test "--to is shown as it was typed, with no doubled slash" with scenarios {
  with_tool(() => {
    write_file("a.txt", "Once.")
    (typed, shown) = each(("./out", "./out"), ("out///", "out"), ("a//b/", "a/b"), ("/", ""))
    expect run_command("clean a.txt --to {typed}")
      == CommandResult { stdout: wrote(["{shown}/a.txt"]) }
    expect read_file("{shown}/a.txt") == "Once.\n"
  })
}

test "--to warns of unknown tags" with scenarios {
  with_tool(() => {
    write_lines("war.txt", [`George fell on the Somme {george died 1916}.`])
    expect run_command("clean war.txt --to out") == CommandResult {
      stdout: wrote(["out/war.txt"]),
      stderr: left_out("war.txt:1", `{george died 1916}`),
    }
  })
}

// Places for stories, whose copies' names may meet each other's and the stories' own.
table Spot | path: Str {
  top      | "a.txt"
  first    | "s/a.txt"
  second   | "s/b.md"
  deep     | "s/t/a.txt"
  beside   | "t/c.txt"
}

table Given | path: Str {
  top       | "a.txt"
  first     | "s/a.txt"
  deep      | "s/t/a.txt"
  outer     | "s"
  inner     | "s/t"
  beside    | "t"
}

table Wording | written: Str {
  plain       | "Once."
  empty       | ""
  marked      | "\u{feff}\{Ann = ann} was born \{ann born 1890}.\r\n\r\n"
  only_marks  | "\{tom died}\n"
  braces      | `Zoë wrote {{1 of 3}}.`
}

// Each story that's given, and the name of its copy, as README.md describes it.
fn copy_names(given: [Given]) -> Map<Text, Text> {
  var names = Map<Text, Text>()
  for argument in given {
    for spot in Spot.all {
      if names.has(spot.path) { continue }
      if spot.path == argument.path { names[spot.path] = spot.path.split('/').last() else "" }
      if spot.path.strip_prefix("{argument.path}/") is some(below) { names[spot.path] = below }
    }
  }

  names
}

test "each story's file holds what clean prints for it alone, and nothing else changes" (
  first: Given,
  more: List<Given>,
  wordings: [Wording; 5],
) with scenarios {
  with_tool(() => {
    for at, spot in Spot.all { write_file(spot.path, wordings[at].written) }
    given = [first] + more
    stories = given.map(argument => argument.path).join(" ")
    names = copy_names(given)
    folder = each("out/new", "s", "t")
    command = "clean {stories} --to {folder}"
    paths = names.map((_, name) => "{folder}/{name}")
    is_over_a_story = Spot.all.any(spot => {
      paths.has(spot.path)
        and (names.has(spot.path) or wordings[Int(spot)] is :marked | :only_marks)
    })

    is_among_stories = paths.any(path => given.any(each => path.starts_with("{each.path}/")))
    if is_over_a_story or is_among_stories or Set.of(paths).size < paths.size {
      result = run_changing_nothing(command)
      expect result.exit_code == 2 and result.stdout == ""
      return
    }

    var expected = all_on_disk().0
    for path, name in names {
      expected["{folder}/{name}"] = run_command("clean {path}").stdout.into_bytes()
    }

    warnings = run_command("clean {stories}").stderr
    expect run_command(command) == CommandResult { stdout: wrote(paths), stderr: warnings }
    expect all_on_disk().0 == expected
  })
}

test "nothing is saved if two copies would have the same path" with scenarios {
  with_tool(() => {
    write_lines("kay/early.txt", [`{John Kay = john} was born in 1855 {john born 1855}.`])
    write_lines("kay/notes.txt", ["John was a smith."])
    write_lines("lee/notes.txt", [`{Ann Lee = ann} was a weaver.`])
    expect run_changing_nothing("clean kay lee --to out") == refusal(
      "kay/notes.txt and lee/notes.txt would both be copied to out/notes.txt. "
        + "Rename one, or save them in different folders"
    )
  })
}

test "nothing is saved if a story can't be read, or a mark needs mending" with scenarios {
  with_tool(() => {
    write_lines("a.txt", [`{Ann Lee = ann} was born in 1858 {ann born 1858}.`])
    write_lines("b.txt", [`She died young {ann dyed 1880}.`])
    write_lines("out/a.txt", ["Ann Lee was born in 1859."])
    folder = each("out", "new")
    result = run_changing_nothing("clean a.txt b.txt --to {folder}")
    expect result.exit_code == 2 and result.stdout == ""
    expect result.stderr.ends_with("family-tree: 1 mark needs mending\n")
    expect run_changing_nothing("clean a.txt x.txt --to {folder}")
      == refusal("x.txt: no such file or folder")
  })
}

fn would_replace_story(path: Str) -> CommandResult {
  refusal(
    "{path} can't be written: it's one of your stories. Choose another folder, outside the stories"
  )
}

test "a copy never replaces a story that was given, its own or another" with scenarios {
  with_tool(() => {
    for name in ["a.txt", "b.txt", "s/a.txt", "s/old/a.txt"] { write_file(name, "Once.") }
    (arguments, path) = each(
      ("s --to s", "s/a.txt"),
      ("s/a.txt --to ./s/old/..", "./s/old/../a.txt"),
      ("b.txt --to .", "./b.txt"),
      ("b.txt s --to s/old", "s/old/a.txt"),
    )
    expect run_changing_nothing("clean {arguments}") == would_replace_story(path)
  })
}

fn may_be_a_story(path: Str, sign: Str) -> CommandResult {
  refusal(
    "{path} can't be written: {sign}, so it may be one of your stories. "
      + "Move it, or choose another folder"
  )
}

test "a copy never replaces a file with marks, though it wasn't given" with scenarios {
  with_tool(() => {
    for name in ["copies/a.txt", "copies/b.txt"] { write_file(name, "Ann died.") }
    write_file("stories/b.txt", each(`{Ann = ann} died.`, `Ann died {1 of 3} {doubted: ann died}.`))
    expect run_changing_nothing("clean copies --to stories")
      == may_be_a_story("stories/b.txt", "it has marks")
  })
}

test "a copy never replaces a story whose only mark needs mending" with scenarios {
  with_tool(() => {
    write_lines("copies/byrne.txt", ["Tom Byrne came from Cork."])
    write_lines("copies/farm.txt", ["Mary grew up on the farm."])
    write_lines("stories/farm.txt", [
      "Mary grew up on the farm.",
      `She was born in March 1890 {mary born in March 1890}.`,
    ])
    expect run_changing_nothing("clean copies --to stories")
      == may_be_a_story("stories/farm.txt", "it has marks")
  })
}

test "a copy never replaces a story whose only mark is unclosed" with scenarios {
  with_tool(() => {
    write_lines("copies/farm.txt", ["Mary grew up on the farm."])
    write_lines("stories/farm.txt", [
      "Mary grew up on the farm.",
      `She was born in 1890 {mary born 1890.`,
    ])
    expect run_changing_nothing("clean copies --to stories")
      == may_be_a_story("stories/farm.txt", "it has marks")
  })
}

// The text has to be ASCII.
fn in_utf16(text: Str) -> List<u8> {
  var encoded: List<u8> = [0xff, 0xfe]
  for byte in text.bytes { encoded.extend([byte, 0]) }
  encoded
}

test "a copy never replaces a story in UTF-16" with scenarios {
  with_tool(() => {
    write_file("copies/farm.txt", "Ann was born.")
    write_file("stories/farm.txt", in_utf16(`{Ann = ann} was born {ann born 1890}.`))
    expect run_changing_nothing("clean copies --to stories")
      == may_be_a_story("stories/farm.txt", "it isn't in UTF-8")
  })
}

// Each kind of thing that a writer may leave in or beside braces.
table Braced    | written: Str {
  introduction  | `{Ann = ann} came.`
  understood    | `She was born {ann born 1890}.`
  doubted       | `{doubted: ann died}`
  unclear       | `It was spring {ann born in March}.`
  empty         | `Nobody knows {}.`
  unclosed      | `Tom left {tom died 1900.`
  also_unclosed | `So did Joe {joe died`
  unopened      | `Bet stayed bet alive in 1901}.`
  also_unopened | `How we laughed :-}`
  alone         | `{`
}

type Encoding = utf8 | utf16 | latin1

fn paragraphs_of(pieces: [Braced]) -> Text { pieces.map(piece => "{piece.written}\n\n").join("") }

test "a file is replaced just when it's in UTF-8, and the new copy has all of its braces" (
  drawn: List<Braced>,
  extra: Braced?,
) with scenarios {
  with_tool(() => {
    in_both = Set.of(drawn).keys()
    new_copy = "Zoe's new words.\n\nMore.\n\n" + paragraphs_of(in_both.reversed())
    write_file("a.txt", new_copy.replace("\{", "\{\{").replace("}", "}}"))

    var pieces = copy in_both
    if extra is some(piece) { pieces.push_unique(piece) }
    text = "Zoe's old words.\n\n" + paragraphs_of(pieces)
    encoding = each(Encoding.all)
    write_file("out/a.txt", match encoding {
      :utf8 => copy text.bytes
      :utf16 => in_utf16(text)
      :latin1 => text.bytes.replace("Zoe", ['Z', 'o', 0xeb])
    })

    if encoding == :utf8 and pieces == in_both {
      expect run_command("clean a.txt --to out") == CommandResult { stdout: wrote(["out/a.txt"]) }
      expect read_file("out/a.txt") == new_copy
    } else {
      sign = if encoding == :utf8 { "it has marks" } else { "it isn't in UTF-8" }
      expect run_changing_nothing("clean a.txt --to out") == may_be_a_story("out/a.txt", sign)
    }
  })
}

test "real braces in a copy don't stop the next run" with scenarios {
  with_tool(() => {
    for name in ["Tom", "Joe"] {
      write_file("a.txt", "Part \{\{1 of 3}}. {name} came \{\{he was the son of a farmer}}.")
      expect run_command("clean a.txt --to out") == CommandResult { stdout: wrote(["out/a.txt"]) }
      expect read_file("out/a.txt")
        == "Part \{1 of 3}. {name} came \{he was the son of a farmer}.\n"
    }
  })
}

fn among_the_stories(path: Str, given: Str) -> CommandResult {
  refusal(
    "{path} can't be written: it would be read as a story in the folder \"{given}\". "
      + "Choose a folder outside the stories"
  )
}

test "a copy isn't saved among the stories, even the first time" with scenarios {
  with_tool(() => {
    write_lines("lee.txt", [`{Ann = ann} was born in 1890 {ann born 1890}.`])
    expect run_changing_nothing("clean . --to copies") == among_the_stories("copies/lee.txt", ".")
  })
}

// Folders for the copies of those in top/s, as they're typed, and where that is.
table Target   | typed: Str            | path: Str {
  beside       | "top/s2/./new/."      | "top/s2/new"
  above        | "top"                 | "top"
  old          | "top/s/old"           | "top/s/old"
  new          | "./top//s/new/./er/." | "top/s/new/er"
  out_again    | "top/s/old/../../out" | "top/out"
  in_again     | "top/s/.kept/../new"  | "top/s/new"
  hidden       | "top/s/.kept/new"     | "top/s/.kept/new"
  newly_hidden | "top/s/old/.new/er"   | "top/s/old/.new/er"
}

// Stories in top/s or named one by one, and their copies' names.
table Placed  | path: Str      | copy_name: Str {
  found       | "top/s/a.txt"  | "a.txt"
  found_below | "top/s/s/b.MD" | "s/b.MD"
  named       | "c.txt"        | "c.txt"
}

test "copies are refused just when a given folder would then have more stories" (
  target: Target,
  placed: Placed,
) with scenarios {
  with_tool(() => {
    for path in [placed.path, "t/t.txt", "top/s/old/o.txt", "top/s/.kept/k.txt"] {
      write_file(path, "Once.")
    }

    found = run_command("clean t top/s")
    before = all_on_disk()
    result = run_command("clean t top/s {placed.path} --to {target.typed}")
    if result.exit_code == 0 {
      expect run_command("clean t top/s") == found
      return
    }

    expect result.exit_code == 2 and result.stdout == "" and all_on_disk() == before
    for name in ["t.txt", "old/o.txt", placed.copy_name] {
      write_file("{target.path}/{name}", "Once.")
      if run_command("clean t top/s") == found { continue }
      expect result == among_the_stories(copies.joined_path(target.typed, name), "top/s")
      return
    }

    panic("no copy would have been found, but it said: {result.stderr}")
  })
}

test "a copy that can't be written is named, after those that were" with scenarios {
  with_tool(() => {
    for name in ["s/a.txt", "s/b/c.txt", "s/d.txt", "out/b"] { write_file(name, "Once.") }
    expect run_command("clean s --to out") == CommandResult {
      ..refusal("out/b/c.txt can't be written: out/b: it isn't a folder"),
      stdout: wrote(["out/a.txt"]),
    }

    expect run_changing_nothing("clean s --to out/b")
      == refusal("out/b/a.txt can't be written: out/b: it isn't a folder")
  })
}

test "names that differ only in case get a copy each, or else it's said" with scenarios {
  with_tool(() => {
    ignores_case = each(false, true)
    main_host().edit_disk(disk => disk.ignores_case = ignores_case)
    write_file("kay/Farm.txt", "Kay's.")
    write_file("lee/farm.txt", "Lee's.")
    result = run_command("clean kay lee --to out")
    expect read_file("out/Farm.txt") == "Kay's.\n"
    if ignores_case {
      reason = "the copies of kay/Farm.txt and lee/farm.txt would be one file. Rename one"
      expect result == CommandResult {
        ..refusal("out/farm.txt can't be written: {reason}"),
        stdout: wrote(["out/Farm.txt"]),
      }
    } else {
      expect result == CommandResult { stdout: wrote(["out/Farm.txt", "out/farm.txt"]) }
      expect read_file("out/farm.txt") == "Lee's.\n"
    }
  })
}

test "two runs can save the same copies at once" with scenarios {
  with_tool(() => {
    for name in ["s/a.txt", "s/b/c.txt"] { write_file(name, "This is {name}.") }
    scenarios.check_concurrent("clean s --to out", "clean s --to out")
  })
}

test "a copy is the old one or the new one, whatever fails as it's saved" with scenarios {
  with_tool(() => {
    write_file("s/b/a.txt", `{Ann = ann} was born in 1858 {ann born 1858}.`)
    write_file("out/b/a.txt", "Ann was born in 1859.\n")
    scenarios.check_all_or_nothing("clean s --to out", reads: ["clean out", "years s"])
  })
}
