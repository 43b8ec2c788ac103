// Runs `why`.
import server/scenarios { CommandResult, run_command, write_file }
import ../main { refusal, with_tool, write_lines }

test "why takes a tag in any case, and not a name" with scenarios {
  with_tool(() => {
    write_file("a", `{Mary = gran} {gran born 1890}`)
    expect run_command("why Gran a").stdout.starts_with("The birth of Mary (gran): 1890\n")
    expect run_command("why Mary a")
      == refusal("nobody has the tag Mary. The years command shows everyone's tag")
  })
}

test "why ends with the person's own doubts, under the same numbers" with scenarios {
  with_tool(() => {
    write_lines("a.txt", [
      `{Tom Byrne = tom} was born in 1880 {tom born 1880}.`,
      `{Sam Byrne = sam} may have been born in 1850 {doubted: sam born 1850}.`,
    ])
    write_lines("b.txt", [
      `They say that Tom had a first wife, {Una Ward = una} {doubted: tom married una}.`,
      `She would have been twenty {doubted: una aged twenty at the wedding}.`,
      `The army has him as 30 in 1916 {doubted: tom aged 30 in 1916}.`,
    ])
    expect run_command("why tom a.txt b.txt") == CommandResult {
      stdout: """
        The birth of Tom Byrne (tom): 1880
          Not before 1880, because:
            a.txt:1: "Tom Byrne was born in 1880."
              \{tom born 1880}
            => the birth of Tom Byrne (tom): 1880 or later
          Not after 1880, because:
            a.txt:1: "Tom Byrne was born in 1880."
              \{tom born 1880}
            => the birth of Tom Byrne (tom): 1880 or earlier

        The death of Tom Byrne (tom): 1880 to 2000 (no death is marked)
          Not before 1880, because:
            a.txt:1: "Tom Byrne was born in 1880."
              \{tom born 1880}
            => the birth of Tom Byrne (tom): 1880 or later
            Assuming that nobody dies before they are born.
            => the death of Tom Byrne (tom): 1880 or later
          Not after 2000, because:
            a.txt:1: "Tom Byrne was born in 1880."
              \{tom born 1880}
            => the birth of Tom Byrne (tom): 1880 or earlier
            Assuming that nobody lives more than 120 years.
            => the death of Tom Byrne (tom): 2000 or earlier

        Doubt 2: nothing undisputed goes against this.
          b.txt:1: "They say that Tom had a first wife, Una Ward."
            \{doubted: tom married una}

        Doubt 3: nothing undisputed goes against this.
          b.txt:2: "She would have been twenty."
            \{doubted: una aged twenty at the wedding}

        Doubt 4: the dates are out by at least 5 years.
          a.txt:1: "Tom Byrne was born in 1880."
            \{tom born 1880}
          b.txt:3: "The army has him as 30 in 1916."
            \{doubted: tom aged 30 in 1916}

        """,
    }
  })
}
