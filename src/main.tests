// These tests run the real main on a simulated machine.
import server/scenarios { CommandResult, run_command, write_file }

fn with_tool(scene: fn()) { scenarios.run(main, autostart: false, scene) }

fn refusal(message: Str) -> CommandResult {
  CommandResult { exit_code: 2, stderr: "family-tree: {message}\n" }
}

test "clean prints each story, with a blank line between them" with scenarios {
  with_tool(() => {
    write_file("a.txt", `{Mary = mary} was born {mary child of tom}.`)
    write_file("b.txt", "She grew up.\n")
    expect run_command("clean b.txt a.txt")
      == CommandResult { stdout: "She grew up.\n\nMary was born.\n" }
  })
}

test "a story that can't be read, or has a broken mark, stops the command" with scenarios {
  with_tool(() => {
    write_file("a.txt", `Mary {mary born 1890.`)
    write_file("b.doc", [0xd0, 0xcf, 0x11])
    expect run_command("clean a.txt") == CommandResult {
      exit_code: 2,
      stderr: "a.txt:1: this \{ has no } after it\nfamily-tree: 1 mark needs mending\n",
    }

    expect run_command("clean x.txt") == refusal("x.txt: no such file or folder")
    expect run_command("clean b.doc")
      == refusal("b.doc isn't plain text in UTF-8. Save it again in that form")
  })
}

test "clean doesn't drop words in braces that it can't understand" with scenarios {
  with_tool(() => {
    write_file("a.txt", `It was {1 of 3}.`)
    result = run_command("clean a.txt")
    expect result.exit_code == 2 and result.stdout == ""
    expect result.stderr.starts_with(`a.txt:1: {1 of 3}: expected a person's tag, but found "1"`)
  })
}

test "conflicts exits with 1 if there are any, whatever the order of the files" with scenarios {
  with_tool(() => {
    write_file("a.txt", `{Mary = mary} was born in 1890 {mary born 1890}.`)
    write_file("b.txt", `No, about 1895 {mary born about 1895}.`)
    expect run_command("conflicts a.txt") == CommandResult { stdout: "No conflicts were found.\n" }
    expect run_command("conflicts --about 5 a.txt b.txt").exit_code == 0
    for files in ["a.txt b.txt", "b.txt a.txt"] {
      expect run_command("conflicts {files}") == CommandResult {
        exit_code: 1,
        stdout: """
          Conflict 1: the dates are out by at least 2 years.
            a.txt:1: "Mary was born in 1890."
              \{mary born 1890}
            b.txt:1: "No, about 1895."
              \{mary born about 1895}

          """,
      }
    }
  })
}
