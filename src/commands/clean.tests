// Runs `clean`, when it prints. clean_to.tests has `clean --to`.
import server/scenarios { CommandResult, run_command, write_file }
import ../helpers { Who }
import ../main { with_tool, write_lines }

test "clean prints each story, with a blank line between them" with scenarios {
  with_tool(() => {
    write_file("a.txt", `{Mary = mary} was born {mary child of tom}.`)
    write_file("b.txt", "She grew up.\n")
    expect run_command("clean b.txt a.txt") == CommandResult {
      stdout: "She grew up.\n\nMary was born.\n",
      stderr: left_out("a.txt:1", `{mary child of tom}`),
    }
  })
}

test "clean keeps doubled braces, and closes up the lines that marks leave" with scenarios {
  with_tool(() => {
    write_lines("farm.txt", [
      `The farm {{part 1 of 3}}`,
      "",
      `{tom born 1800}`,
      "",
      `{Tom Byrne = tom} took the farm at twenty-five`,
      `{tom aged 25 in 1825}. He never left it.`,
    ])
    expect run_command("clean farm.txt") == CommandResult {
      stdout: """
        The farm \{part 1 of 3}

        Tom Byrne took the farm at twenty-five.
        He never left it.

        """,
    }
  })
}

test "clean doesn't drop words in braces that it can't understand" with scenarios {
  with_tool(() => {
    write_file("a.txt", `It was {1 of 3}.`)
    result = run_command("clean a.txt")
    expect result.exit_code == 2 and result.stdout == ""
    expect result.stderr.starts_with(`a.txt:1: {1 of 3}: expected a person's tag, but found "1"`)
  })
}

// `place` is a file and a line.
pub fn left_out(place: Str, mark: Str) -> Text {
  "{place}: {mark}: this was left out, as a mark about someone whom these stories don't introduce. "
    + "So is any later mark about them\n"
}

test "clean warns when it drops an aside that reads as a mark" with scenarios {
  with_tool(() => {
    write_file(
      "byrne.txt",
      `{Tom Byrne = tom} came from Cork {he was the son of a farmer}. He was born in 1800 {tom born 1800}.`,
    )
    expect run_command("clean byrne.txt") == CommandResult {
      stdout: "Tom Byrne came from Cork. He was born in 1800.\n",
      stderr: left_out("byrne.txt:1", `{he was the son of a farmer}`),
    }
  })
}

// Each place in a mark where a tag can go. X, Y and Z stand for three different tags.
table Form             | written: Str {
  introduction         | "Pat = X"
  death                | "X died"
  age                  | "X aged 5 in 1890"
  parents              | "X son of Y and Z"
  twin                 | "X twin of Y"
  marriage             | "X married Y"
  dated_marriage       | "X married Y in 1920 aged 30"
  older                | "X older than Y"
  at_a_death           | "X alive at Y's death"
  at_a_wedding         | "X born after Y's wedding"
  at_a_couples_wedding | "X aged 5 at the wedding of Y and Z"
  at_the_wedding       | "X aged 30 at the wedding"
  doubted              | "doubted: X married Y"
}

data DrawnMark { form: Form, first: Who, starts_a_line: Bool }

// The mark as it's written, and the tags in it.
fn DrawnMark.filled_in(self) -> (Text, List<Text>) {
  var text = "\{{@form.written}}", tags = List<Text>()
  for at, blank in ["X", "Y", "Z"] {
    tag = Who.all[(Int(@first) + at) % Who.all.size].name
    if text.contains(blank) { tags.push(tag) }
    text = text.replace(blank, tag)
  }

  (text, tags)
}

test "clean warns of just the marks that are first to use a tag that nobody has" (
  one: List<DrawnMark>,
  other: List<DrawnMark>,
) with scenarios {
  with_tool(() => {
    introductions = (one + other).filter(mark => mark.form == :introduction)
    var seen = Set.of(introductions.flat_map(mark => mark.filled_in().1))
    var copies = List<Text>(), warnings = ""
    for (file, marks) in [("b.txt", one), ("a.txt", other)] {
      var text = "Once", prose = "Once", line = 1
      for mark in marks {
        (written, tags) = mark.filled_in()
        lead = if mark.starts_a_line { "\nthen" } else { " and" }
        line += lead.count("\n")
        text += "{lead} {written}"
        prose += if mark.form == :introduction { "{lead} Pat" } else { "{lead}" }
        if tags.any(tag => not seen.has(tag)) { warnings += left_out("{file}:{line}", written) }
        seen.extend(tags)
      }

      write_file(file, text)
      copies.push(prose + "\n")
    }

    expect run_command("clean b.txt a.txt")
      == CommandResult { stdout: copies.join("\n"), stderr: warnings }
  })
}
