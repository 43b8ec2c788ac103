// Runs `conflicts`.
import server/scenarios { CommandResult, run_command, write_file }
import ../main { with_tool, write_lines }

test "conflicts exits with 1 if there are any, whatever the order of the files" with scenarios {
  with_tool(() => {
    write_file("a.txt", `{Mary = mary} was born in 1890 {mary born 1890}.`)
    write_file("b.txt", `No, about 1895 {mary born about 1895}.`)
    expect run_command("conflicts a.txt") == CommandResult { stdout: "No conflicts were found.\n" }
    expect run_command("conflicts --about 5 a.txt b.txt").exit_code == 0
    for files in ["a.txt b.txt", "b.txt a.txt"] {
      expect run_command("conflicts {files}") == CommandResult {
        exit_code: 1,
        stdout: """
          Conflict 1: the dates are out by at least 2 years.
            a.txt:1: "Mary was born in 1890."
              \{mary born 1890}
            b.txt:1: "No, about 1895."
              \{mary born about 1895}

          """,
      }
    }
  })
}

test "someone who is over seventy can't be sixty-nine" with scenarios {
  with_tool(() => {
    write_lines("byrne.txt", [
      `{Tom Byrne = tom} was born in 1800 {tom born 1800}.`,
      `He died in 1869, over seventy {tom died in 1869 aged over 70}.`,
    ])
    expect run_command("conflicts byrne.txt") == CommandResult {
      exit_code: 1,
      stdout: """
        Conflict 1: the dates are out by at least 1 year.
          byrne.txt:1: "Tom Byrne was born in 1800."
            \{tom born 1800}
          byrne.txt:2: "He died in 1869, over seventy."
            \{tom died in 1869 aged over 70}

        """,
    }
  })
}

test "a grandfather can't have died aged five" with scenarios {
  with_tool(() => {
    write_lines("lee.txt", [
      `{Tom = tom} was the grandfather of {Joe = joe} {tom grandfather of joe}.`,
      `Tom died at five {tom died aged five}.`,
    ])
    expect run_command("conflicts lee.txt") == CommandResult {
      exit_code: 1,
      stdout: """
        Conflict 1: the dates are out by at least 5 years.
          lee.txt:1: "Tom was the grandfather of Joe."
            \{tom grandfather of joe}
          lee.txt:2: "Tom died at five."
            \{tom died aged five}
          Assuming that a grandparent lived long enough to have the grandchild's parent.

        """,
    }
  })
}

test "a groom can't have died before the wedding" with scenarios {
  with_tool(() => {
    write_lines("lee.txt", [
      `{Ann = ann} married {Tom = tom} in 1920 {ann married tom in 1920}.`,
      `May says that he died before the wedding {tom died before the wedding}.`,
    ])
    expect run_command("conflicts lee.txt") == CommandResult {
      exit_code: 1,
      stdout: """
        Conflict 1: these can't all have happened in this order.
          lee.txt:1: "Ann married Tom in 1920."
            \{ann married tom in 1920}
          lee.txt:2: "May says that he died before the wedding."
            \{tom died before the wedding}
          Assuming that nobody marries after their death.

        """,
    }
  })
}

const anns_birth = `The Bible says Ann was born in 1890 {ann born 1890}.`
const her_son = `Her son {Joe Lee = joe} was born in 1895 {ann mother of joe} {joe born 1895}.`

// Their conflict, where they're on lines 2 and 3.
const too_young_a_mother = """
  Conflict 1: the dates are out by at least 7 years.
    lee.txt:2: "The Bible says Ann was born in 1890."
      \{ann born 1890}
    lee.txt:3: "Her son Joe Lee was born in 1895."
      \{ann mother of joe}
      \{joe born 1895}
    Assuming that a parent is at least 12 years older than their child.

  """

test "a conflict is chased to a spouse, whichever tag comes first" with scenarios {
  with_tool(() => {
    tag = each("abe", "kay")
    wedding = "\{Ann Lee = ann} married \{Abe Kay = {tag}} in 1920 \{ann married {tag} in 1920}, "
      + `aged about thirty {ann aged about thirty at the wedding}.`
    write_lines("lee.txt", [wedding, anns_birth, her_son])
    expect run_command("conflicts lee.txt") == CommandResult {
      exit_code: 1,
      stdout: """
        {too_young_a_mother}
        Conflict 2: the dates are out by at least 3 years.
          lee.txt:1: "Ann Lee married Abe Kay in 1920, aged about thirty."
            \{ann married {tag} in 1920}
            \{ann aged about thirty at the wedding}
          lee.txt:3: "Her son Joe Lee was born in 1895."
            \{ann mother of joe}
            \{joe born 1895}
          Assuming that a parent is at least 12 years older than their child.

        """,
    }
  })
}

test "a conflict is chased no further than its people's spouses" with scenarios {
  with_tool(() => {
    write_lines("lee.txt", [
      `{Ann Lee = ann} was two years older than {Bet Lee = bet} {ann two years older than bet}.`,
      anns_birth,
      her_son,
      `Bet's stone says 1892 {bet born 1892}.`,
    ])
    expect run_command("conflicts lee.txt")
      == CommandResult { exit_code: 1, stdout: too_young_a_mother }
  })
}

test "doubts follow the news of no conflicts, and change no exit code" with scenarios {
  with_tool(() => {
    write_lines("lee.txt", [
      `{Joe Lee = joe} was the son of {Ann Lee = ann} {ann mother of joe}.`,
      `The village said that his mother was {Bet Lee = bet} {Doubted: bet mother of joe}.`,
      `One cousin says that Joe was born in 1900 {doubted: joe born 1900}.`,
      `Another says 1910 {DOUBTED: joe born 1910}.`,
      `Bet is said to have lived to 130 {doubted: bet died aged 130}.`,
    ])
    expect run_command("conflicts lee.txt") == CommandResult {
      stdout: """
        No conflicts were found.

        Doubt 1: Joe Lee (joe) is given more than one mother.
          lee.txt:1: "Joe Lee was the son of Ann Lee."
            \{ann mother of joe}
          lee.txt:2: "The village said that his mother was Bet Lee."
            \{Doubted: bet mother of joe}

        Doubt 2: nothing undisputed goes against this.
          lee.txt:3: "One cousin says that Joe was born in 1900."
            \{doubted: joe born 1900}

        Doubt 3: nothing undisputed goes against this.
          lee.txt:4: "Another says 1910."
            \{DOUBTED: joe born 1910}

        Doubt 4: the dates are out by at least 10 years.
          lee.txt:5: "Bet is said to have lived to 130."
            \{doubted: bet died aged 130}
          Assuming that nobody lives more than 120 years.

        """,
    }
  })
}

test "a doubt may be over two ages, or over order" with scenarios {
  with_tool(() => {
    write_lines("lee.txt", [
      `{Ann Lee = ann} was thirty when she married {Tom Kay = tom} {ann married tom aged thirty}.`,
      `May says 31 {doubted: ann aged 31 at the wedding}.`,
      `Ann had {Joe Kay = joe} {ann mother of joe}.`,
      `One letter has her dead before he came {doubted: ann died before joe's birth}.`,
    ])
    expect run_command("conflicts lee.txt") == CommandResult {
      stdout: """
        No conflicts were found.

        Doubt 1: Ann Lee (ann) is given two ages at one event.
          lee.txt:1: "Ann Lee was thirty when she married Tom Kay."
            \{ann married tom aged thirty}
          lee.txt:2: "May says 31."
            \{doubted: ann aged 31 at the wedding}

        Doubt 2: these can't all have happened in this order.
          lee.txt:3: "Ann had Joe Kay."
            \{ann mother of joe}
          lee.txt:4: "One letter has her dead before he came."
            \{doubted: ann died before joe's birth}
          Assuming that a mother is alive at her child's birth.

        """,
    }
  })
}
