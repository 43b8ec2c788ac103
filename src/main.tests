// These tests run the real main on a simulated machine, and try what the commands share: finding
// and reading the stories, --about, and marks that need mending. Each command's own tests are in
// commands/, and use the helpers below.
import server/scenarios { CommandResult, run_command, write_file }

pub fn with_tool(scene: fn()) { scenarios.run(main, autostart: false, scene) }

pub fn write_lines(file: Str, lines: [Str]) { write_file(file, lines.join("\n") + "\n") }

pub fn refusal(message: Str) -> CommandResult {
  CommandResult { exit_code: 2, stderr: "family-tree: {message}\n" }
}

test "a story that can't be read, or has a broken mark, stops the command" with scenarios {
  with_tool(() => {
    write_file("a.txt", `Mary {mary born 1890.`)
    write_file("b.doc", [0xd0, 0xcf, 0x11])
    expect run_command("clean a.txt") == CommandResult {
      exit_code: 2,
      stderr: "a.txt:1: this \{ has no } after it\nfamily-tree: 1 mark needs mending\n",
    }

    expect run_command("clean x.txt") == refusal("x.txt: no such file or folder")
    expect run_command("clean b.doc")
      == refusal("b.doc isn't plain text in UTF-8. Save it again in that form")
  })
}

test "a folder stands for its stories, and each is read once" with scenarios {
  with_tool(() => {
    write_file("s/b.TXT", `{Ann = ann}`)
    write_file("s/early/a.md", `{Joe = joe} {joe son of ann}`)
    for other in ["s/photo.jpg", "s/.draft.txt", "s/.old/c.txt", "t/x.doc"] {
      write_file(other, "}")
    }

    expect run_command("clean s s/b.TXT ./s/early") == CommandResult { stdout: "Ann\n\nJoe\n" }
    expect run_command("tree s s").stdout == "1 Ann\n  1.1 Joe\n      child of Ann\n"
    expect run_command("tree t") == refusal("t has no .txt or .md files")
  })
}

test "a second file isn't passed over just because its text is the same" with scenarios {
  with_tool(() => {
    for name in ["a", "b"] { write_file(name, `{Mary = mary}`) }
    expect run_command("clean a b") == CommandResult { stdout: "Mary\n\nMary\n" }
    result = run_command("tree a b")
    expect result.exit_code == 2 and result.stderr.contains("the tag mary already belongs to Mary")
  })
}

test "stories with nobody marked aren't passed as free of conflicts" with scenarios {
  with_tool(() => {
    write_file("a", "Mary was born in 1890, or else in 1895.\n")
    expect run_command("{each("tree", "years", "conflicts", "suspects")} a")
      == refusal(`nobody is marked yet. Introduce someone with {Mary Walsh = mary}`)
  })
}

test "--about reaches every report of years" with scenarios {
  with_tool(() => {
    write_file("a", `{Mary = mary} {mary born about 1890}`)
    expect run_command("{each("tree", "years", "why mary")} a --about 5").stdout
      .contains("1885 to 1895")
  })
}

test "a mark that relies on a doubted marriage needs mending" with scenarios {
  with_tool(() => {
    write_lines("kay.txt", [
      `{John Kay = john} married {Ann Lee = ann} in 1870 {doubted: john married ann in 1870}.`,
      `He was 25 {john aged 25 at the wedding}.`,
    ])
    expect run_command("tree kay.txt") == CommandResult {
      exit_code: 2,
      stderr: `kay.txt:2: {john aged 25 at the wedding}: the marriage in this paragraph is doubted. `
        + `Doubt this mark too, or if they did marry, add {ann married john} in this paragraph`
        + "\nfamily-tree: 1 mark needs mending\n",
    }
  })
}

test "a year straight after an event needs mending" with scenarios {
  with_tool(() => {
    mark = `{ann married sam after tom's death in 1890}`
    write_file("lee.txt", `{Ann = ann} married {Sam = sam} after {Tom = tom} died in 1890 ` + mark)
    expect run_command("years lee.txt") == CommandResult {
      exit_code: 2,
      stderr: "lee.txt:1: {mark}: a year straight after an event could date either that event or "
        + "what the mark is about, so use separate marks\nfamily-tree: 1 mark needs mending\n",
    }
  })
}

test "a mark with two unknown tags gets two complaints, and is counted once" with scenarios {
  with_tool(() => {
    write_lines("lee.txt", [`{Ann = ann} had two children {ann mother of x and y}.`])
    complaints = ["x", "y"].map(tag => {
      "lee.txt:1: \{ann mother of x and y}: nobody has the tag {tag}. "
        + "Introduce them with \{Their Name = {tag}}\n"
    })

    expect run_command("tree lee.txt") == CommandResult {
      exit_code: 2,
      stderr: complaints.join("") + "family-tree: 1 mark needs mending\n",
    }
  })
}

// Marks that need mending. Those that aren't understood are reported first, and alone.
table Faulty | written: Str                        | is_understood: Bool {
  stranger   | `{x died}`                          | true
  strangers  | `{ann mother of x, y and x}`        | true
  two_faults | `{ann married x after y's wedding}` | true
  taken_tag  | `{Ann = ann}`                       | true
  unclear    | `{ann dyed}`                        | false
  lone_brace | `}`                                 | false
}

test "the count is of the marks that need mending, whatever is said of each" (
  first: Faulty,
  more: List<Faulty>,
) with scenarios {
  with_tool(() => {
    marks = [first] + more
    write_file("a", `{Ann = ann}`)
    for file in ["b", "c"] { write_file(file, marks.map(mark => mark.written).join(" ")) }
    unclear = marks.count(mark => not mark.is_understood)
    count = 2 * (if unclear > 0 { unclear } else { marks.size })
    expect run_command("tree a b c").stderr
      .ends_with("family-tree: {count.with_commas()} marks need mending\n")
  })
}

test "a doubted introduction stops every command" with scenarios {
  with_tool(() => {
    write_file("a", `{doubted: Ann = ann}`)
    result = run_command("{each("tree", "years", "why ann", "conflicts", "suspects", "clean")} a")
    expect result.exit_code == 2 and result.stdout == ""
    expect result.stderr.starts_with(`a:1: {doubted: Ann = ann}: an introduction can't be doubted`)
  })
}
