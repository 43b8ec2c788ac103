// These tests run the real main on a simulated machine.
import server/scenarios { CommandResult, run_command, write_file }

pub fn with_tool(scene: fn()) { scenarios.run(main, autostart: false, scene) }

pub fn write_lines(file: Str, lines: [Str]) { write_file(file, lines.join("\n") + "\n") }

pub fn refusal(message: Str) -> CommandResult {
  CommandResult { exit_code: 2, stderr: "family-tree: {message}\n" }
}

test "a story that can't be read, or has a broken mark, stops the command" with scenarios {
  with_tool(() => {
    write_file("a.txt", `Mary {mary born 1890.`)
    write_file("b.doc", [0xd0, 0xcf, 0x11])
    expect run_command("clean a.txt") == CommandResult {
      exit_code: 2,
      stderr: "a.txt:1: this \{ has no } after it\nfamily-tree: 1 mark needs mending\n",
    }

    expect run_command("clean x.txt") == refusal("x.txt: no such file or folder")
    expect run_command("clean b.doc")
      == refusal("b.doc isn't plain text in UTF-8. Save it again in that form")
  })
}

test "conflicts exits with 1 if there are any, whatever the order of the files" with scenarios {
  with_tool(() => {
    write_file("a.txt", `{Mary = mary} was born in 1890 {mary born 1890}.`)
    write_file("b.txt", `No, about 1895 {mary born about 1895}.`)
    expect run_command("conflicts a.txt") == CommandResult { stdout: "No conflicts were found.\n" }
    expect run_command("conflicts --about 5 a.txt b.txt").exit_code == 0
    for files in ["a.txt b.txt", "b.txt a.txt"] {
      expect run_command("conflicts {files}") == CommandResult {
        exit_code: 1,
        stdout: """
          Conflict 1: the dates are out by at least 2 years.
            a.txt:1: "Mary was born in 1890."
              \{mary born 1890}
            b.txt:1: "No, about 1895."
              \{mary born about 1895}

          """,
      }
    }
  })
}

test "years gives each range, and each side of a dispute" with scenarios {
  with_tool(() => {
    write_file(
      "a",
      `{Mary = mary} wed {Tom = tom} {mary married tom 1920} {mary aged about thirty at the wedding}.`,
    )
    write_lines("b", [`He died young {tom died 1925}.`, `Or not {tom died 1960}. {Mary = other}`])
    expect run_command("years a b").stdout == """
      Mary (mary)
        born     1886 to 1893
        married  1920, to Tom (tom)
        died     1920 to 2013 (no death is marked)

      Tom (tom)
        born     1800 to 1908
        married  1920, to Mary (mary)
        died     1920 to 2028
                 1925 if b:1 is right [conflict 1]
                 1960 if b:2 is right [conflict 1]

      Mary (other)
        born     year unknown
        died     year unknown (no death is marked)

      Conflict 1: the dates are out by at least 35 years.
        b:1: "He died young."
          \{tom died 1925}
        b:2: "Or not."
          \{tom died 1960}

      """
  })
}

test "why takes a tag in any case, and not a name" with scenarios {
  with_tool(() => {
    write_file("a", `{Mary = gran} {gran born 1890}`)
    expect run_command("why Gran a").stdout.starts_with("The birth of Mary (gran): 1890\n")
    expect run_command("why Mary a")
      == refusal("nobody has the tag Mary. The years command shows everyone's tag")
  })
}

test "tree can start from one person" with scenarios {
  with_tool(() => {
    write_file("a", `{Ann = ann} {Joe = joe} {Sue = sue} {ann mother of joe} {joe father of sue}`)
    expect run_command("tree a --from joe")
      == CommandResult { stdout: "1 Joe\n  child of Ann\n  1.1 Sue\n      child of Joe\n" }
    expect run_command("tree a --from pat").exit_code == 2
  })
}

test "a folder stands for its stories, and each is read once" with scenarios {
  with_tool(() => {
    write_file("s/b.TXT", `{Ann = ann}`)
    write_file("s/early/a.md", `{Joe = joe} {joe son of ann}`)
    for other in ["s/photo.jpg", "s/.draft.txt", "s/.old/c.txt", "t/x.doc"] {
      write_file(other, "}")
    }

    expect run_command("clean s s/b.TXT ./s/early") == CommandResult { stdout: "Ann\n\nJoe\n" }
    expect run_command("tree s s").stdout == "1 Ann\n  1.1 Joe\n      child of Ann\n"
    expect run_command("tree t") == refusal("t has no .txt or .md files")
  })
}

test "stories with nobody marked aren't passed as free of conflicts" with scenarios {
  with_tool(() => {
    write_file("a", "Mary was born in 1890, or else in 1895.\n")
    expect run_command("{each("tree", "years", "conflicts", "suspects")} a")
      == refusal(`nobody is marked yet. Introduce someone with {Mary Walsh = mary}`)
  })
}

test "a second file isn't passed over just because its text is the same" with scenarios {
  with_tool(() => {
    for name in ["a", "b"] { write_file(name, `{Mary = mary}`) }
    expect run_command("clean a b") == CommandResult { stdout: "Mary\n\nMary\n" }
    result = run_command("tree a b")
    expect result.exit_code == 2 and result.stderr.contains("the tag mary already belongs to Mary")
  })
}

test "--about reaches every report of years" with scenarios {
  with_tool(() => {
    write_file("a", `{Mary = mary} {mary born about 1890}`)
    expect run_command("{each("tree", "years", "why mary")} a --about 5").stdout
      .contains("1885 to 1895")
  })
}

// `second_line` gives a year of birth that's too late for Ann's son, and that her twin has too.
fn write_twins(second_line: Str) {
  write_lines("lee.txt", [
    `{Ann Lee = ann} and {Bet Lee = bet} were twins {ann twin of bet}.`,
    second_line,
    `Her son {Joe Lee = joe} was born in 1895 {ann mother of joe} {joe born 1895}.`,
    `Bet's stone says 1890 {bet born 1890}.`,
  ])
}

test "a disputed year isn't shown as certain because a twin has it too" with scenarios {
  with_tool(() => {
    write_twins(`The Bible says Ann was born in 1890 {ann born 1890}.`)
    expect run_command("tree lee.txt") == CommandResult {
      stdout: """
        1 Ann Lee, born perhaps 1890 [conflict 1]
          twin of Bet Lee
          1.1 Joe Lee, born perhaps 1895 [conflict 1]
              child of Ann Lee [conflict 1]

        2 Bet Lee, born 1890
          twin of Ann Lee

        Conflict 1: the dates are out by at least 7 years.
          lee.txt:2: "The Bible says Ann was born in 1890."
            \{ann born 1890}
          lee.txt:3: "Her son Joe Lee was born in 1895."
            \{ann mother of joe}
            \{joe born 1895}
          Assuming that a parent is at least 12 years older than their child.

        """,
    }
  })
}

test "a disputed age is a side for the birth, though a twin gives the same year" with scenarios {
  with_tool(() => {
    write_twins(`The census has Ann as ten in 1901 {ann aged 10 in 1901}.`)
    expect run_command("years lee.txt") == CommandResult {
      stdout: """
        Ann Lee (ann)
          born     1890
                   1890 if lee.txt:2 is right [conflict 1]
          died     1890 to 2010 (no death is marked)

        Bet Lee (bet)
          born     1890
          died     1890 to 2010 (no death is marked)

        Joe Lee (joe)
          born     year unknown
                   1895 if lee.txt:3 is right [conflict 1]
          died     year unknown (no death is marked)

        Conflict 1: the dates are out by at least 7 years.
          lee.txt:2: "The census has Ann as ten in 1901."
            \{ann aged 10 in 1901}
          lee.txt:3: "Her son Joe Lee was born in 1895."
            \{ann mother of joe}
            \{joe born 1895}
          Assuming that a parent is at least 12 years older than their child.

        """,
    }
  })
}

test "a dispute over whether someone was still alive leaves their birth certain" with scenarios {
  with_tool(() => {
    write_lines("lee.txt", [
      `{Ann Lee = ann} was born in 1890 {ann born 1890}.`,
      `The census has her as ten in 1901 {ann aged 10 in 1901}.`,
      `Gran said that she died in 1895 {ann died 1895}.`,
    ])
    expect run_command("tree lee.txt") == CommandResult {
      stdout: """
        1 Ann Lee, born 1890, died perhaps 1901 to 2010 or perhaps 1895 [conflict 1]

        Conflict 1: the dates are out by at least 6 years.
          lee.txt:2: "The census has her as ten in 1901."
            \{ann aged 10 in 1901}
          lee.txt:3: "Gran said that she died in 1895."
            \{ann died 1895}

        """,
    }
  })
}

test "someone who is over seventy may be seventy and a half" with scenarios {
  with_tool(() => {
    write_lines("byrne.txt", [
      `{Tom Byrne = tom} was born in 1800 {tom born 1800}.`,
      `He died in 1870, over seventy {tom died in 1870 aged over 70}.`,
      `{Ann Byrne = ann} was over eighty in 1901 {ann aged over 80 in 1901}.`,
      `{Joe Byrne = joe} was over two years younger than Tom {joe over two years younger than tom}.`,
    ])
    expect run_command("years byrne.txt") == CommandResult {
      stdout: """
        Tom Byrne (tom)
          born     1800
          died     1870

        Ann Byrne (ann)
          born     1781 to 1821
          died     1901 to 1941 (no death is marked)

        Joe Byrne (joe)
          born     1802 or later
          died     1802 or later (no death is marked)

        """,
    }
  })
}

test "someone who is over seventy can't be sixty-nine" with scenarios {
  with_tool(() => {
    write_lines("byrne.txt", [
      `{Tom Byrne = tom} was born in 1800 {tom born 1800}.`,
      `He died in 1869, over seventy {tom died in 1869 aged over 70}.`,
    ])
    expect run_command("conflicts byrne.txt") == CommandResult {
      exit_code: 1,
      stdout: """
        Conflict 1: the dates are out by at least 1 year.
          byrne.txt:1: "Tom Byrne was born in 1800."
            \{tom born 1800}
          byrne.txt:2: "He died in 1869, over seventy."
            \{tom died in 1869 aged over 70}

        """,
    }
  })
}

const anns_birth = `The Bible says Ann was born in 1890 {ann born 1890}.`
const her_son = `Her son {Joe Lee = joe} was born in 1895 {ann mother of joe} {joe born 1895}.`

// Their conflict, where they're on lines 2 and 3.
const too_young_a_mother = """
  Conflict 1: the dates are out by at least 7 years.
    lee.txt:2: "The Bible says Ann was born in 1890."
      \{ann born 1890}
    lee.txt:3: "Her son Joe Lee was born in 1895."
      \{ann mother of joe}
      \{joe born 1895}
    Assuming that a parent is at least 12 years older than their child.

  """

test "a conflict is chased to a spouse, whichever tag comes first" with scenarios {
  with_tool(() => {
    tag = each("abe", "kay")
    wedding = "\{Ann Lee = ann} married \{Abe Kay = {tag}} in 1920 \{ann married {tag} in 1920}, "
      + `aged about thirty {ann aged about thirty at the wedding}.`
    write_lines("lee.txt", [wedding, anns_birth, her_son])
    expect run_command("conflicts lee.txt") == CommandResult {
      exit_code: 1,
      stdout: """
        {too_young_a_mother}
        Conflict 2: the dates are out by at least 3 years.
          lee.txt:1: "Ann Lee married Abe Kay in 1920, aged about thirty."
            \{ann married {tag} in 1920}
            \{ann aged about thirty at the wedding}
          lee.txt:3: "Her son Joe Lee was born in 1895."
            \{ann mother of joe}
            \{joe born 1895}
          Assuming that a parent is at least 12 years older than their child.

        """,
    }
  })
}

test "a conflict is chased no further than its people's spouses" with scenarios {
  with_tool(() => {
    write_lines("lee.txt", [
      `{Ann Lee = ann} was two years older than {Bet Lee = bet} {ann two years older than bet}.`,
      anns_birth,
      her_son,
      `Bet's stone says 1892 {bet born 1892}.`,
    ])
    expect run_command("conflicts lee.txt")
      == CommandResult { exit_code: 1, stdout: too_young_a_mother }
  })
}

test "a mark that relies on a doubted marriage needs mending" with scenarios {
  with_tool(() => {
    write_lines("kay.txt", [
      `{John Kay = john} married {Ann Lee = ann} in 1870 {doubted: john married ann in 1870}.`,
      `He was 25 {john aged 25 at the wedding}.`,
    ])
    expect run_command("tree kay.txt") == CommandResult {
      exit_code: 2,
      stderr: `kay.txt:2: {john aged 25 at the wedding}: the marriage in this paragraph is doubted. `
        + `Doubt this mark too, or if they did marry, add {ann married john} in this paragraph`
        + "\nfamily-tree: 1 mark needs mending\n",
    }
  })
}

test "a year straight after an event needs mending" with scenarios {
  with_tool(() => {
    mark = `{ann married sam after tom's death in 1890}`
    write_file("lee.txt", `{Ann = ann} married {Sam = sam} after {Tom = tom} died in 1890 ` + mark)
    expect run_command("years lee.txt") == CommandResult {
      exit_code: 2,
      stderr: "lee.txt:1: {mark}: a year straight after an event could date either that event or "
        + "what the mark is about, so use separate marks\nfamily-tree: 1 mark needs mending\n",
    }
  })
}

test "a mark with two unknown tags gets two complaints, and is counted once" with scenarios {
  with_tool(() => {
    write_lines("lee.txt", [`{Ann = ann} had two children {ann mother of x and y}.`])
    complaints = ["x", "y"].map(tag => {
      "lee.txt:1: \{ann mother of x and y}: nobody has the tag {tag}. "
        + "Introduce them with \{Their Name = {tag}}\n"
    })

    expect run_command("tree lee.txt") == CommandResult {
      exit_code: 2,
      stderr: complaints.join("") + "family-tree: 1 mark needs mending\n",
    }
  })
}

// Marks that need mending. Those that aren't understood are reported first, and alone.
table Faulty | written: Str                        | is_understood: Bool {
  stranger   | `{x died}`                          | true
  strangers  | `{ann mother of x, y and x}`        | true
  two_faults | `{ann married x after y's wedding}` | true
  taken_tag  | `{Ann = ann}`                       | true
  unclear    | `{ann dyed}`                        | false
  lone_brace | `}`                                 | false
}

test "the count is of the marks that need mending, whatever is said of each" (
  first: Faulty,
  more: List<Faulty>,
) with scenarios {
  with_tool(() => {
    marks = [first] + more
    write_file("a", `{Ann = ann}`)
    for file in ["b", "c"] { write_file(file, marks.map(mark => mark.written).join(" ")) }
    unclear = marks.count(mark => not mark.is_understood)
    count = 2 * (if unclear > 0 { unclear } else { marks.size })
    expect run_command("tree a b c").stderr
      .ends_with("family-tree: {count.with_commas()} marks need mending\n")
  })
}

test "a doubted introduction stops every command" with scenarios {
  with_tool(() => {
    write_file("a", `{doubted: Ann = ann}`)
    result = run_command("{each("tree", "years", "why ann", "conflicts", "suspects", "clean")} a")
    expect result.exit_code == 2 and result.stdout == ""
    expect result.stderr.starts_with(`a:1: {doubted: Ann = ann}: an introduction can't be doubted`)
  })
}

test "tree leaves out doubted years, kinship and deaths, and ends with the doubts" with scenarios {
  with_tool(() => {
    write_lines("walsh.txt", [
      `{Patrick Walsh = pat} was born in 1860 {pat born 1860}.`,
      `The Bible has his son {John Walsh = john} born in 1894 {john son of pat} {john born 1894}.`,
      `John's daughter always said 1897 {doubted: john born 1897}.`,
      `His sister {Kate Walsh = kate} was two years younger {kate daughter of pat} {kate two years younger than john}.`,
      `Some say that {Ned Walsh = ned} was Patrick's too {doubted: ned son of pat}.`,
      `One letter has Kate dead by 1950 {doubted: kate died by 1950}.`,
    ])
    expect run_command("tree walsh.txt") == CommandResult {
      stdout: """
        1 Patrick Walsh, born 1860
          1.1 John Walsh, born 1894
              child of Patrick Walsh
          1.2 Kate Walsh, born 1895 to 1897
              child of Patrick Walsh

        2 Ned Walsh

        Doubt 1: the dates are out by at least 3 years.
          walsh.txt:2: "The Bible has his son John Walsh born in 1894."
            \{john born 1894}
          walsh.txt:3: "John's daughter always said 1897."
            \{doubted: john born 1897}

        Doubt 2: nothing undisputed goes against this.
          walsh.txt:5: "Some say that Ned Walsh was Patrick's too."
            \{doubted: ned son of pat}

        Doubt 3: nothing undisputed goes against this.
          walsh.txt:6: "One letter has Kate dead by 1950."
            \{doubted: kate died by 1950}

        """,
    }
  })
}

test "doubts follow the news of no conflicts, and change no exit code" with scenarios {
  with_tool(() => {
    write_lines("lee.txt", [
      `{Joe Lee = joe} was the son of {Ann Lee = ann} {ann mother of joe}.`,
      `The village said that his mother was {Bet Lee = bet} {Doubted: bet mother of joe}.`,
      `One cousin says that Joe was born in 1900 {doubted: joe born 1900}.`,
      `Another says 1910 {DOUBTED: joe born 1910}.`,
      `Bet is said to have lived to 130 {doubted: bet died aged 130}.`,
    ])
    expect run_command("conflicts lee.txt") == CommandResult {
      stdout: """
        No conflicts were found.

        Doubt 1: Joe Lee (joe) is given more than one mother.
          lee.txt:1: "Joe Lee was the son of Ann Lee."
            \{ann mother of joe}
          lee.txt:2: "The village said that his mother was Bet Lee."
            \{Doubted: bet mother of joe}

        Doubt 2: nothing undisputed goes against this.
          lee.txt:3: "One cousin says that Joe was born in 1900."
            \{doubted: joe born 1900}

        Doubt 3: nothing undisputed goes against this.
          lee.txt:4: "Another says 1910."
            \{DOUBTED: joe born 1910}

        Doubt 4: the dates are out by at least 10 years.
          lee.txt:5: "Bet is said to have lived to 130."
            \{doubted: bet died aged 130}
          Assuming that nobody lives more than 120 years.

        """,
    }
  })
}

test "a wedding's year can be doubted alone, and a doubted year takes no side" with scenarios {
  with_tool(() => {
    write_lines("kay.txt", [
      `{John Kay = john} married {Ann Lee = ann} {john married ann}.`,
      `Aunt May put the wedding in 1870 {doubted: john married ann in 1870}.`,
      `John was born in 1855 {john born 1855}.`,
      `He was 25 at the wedding {john aged 25 at the wedding}.`,
      `The Bible has Ann born in 1858 {ann born 1858}.`,
      `Aunt May said 1858 too, but I don't trust her {doubted: ann born 1858}.`,
      `Ann's gravestone says 1861 {ann born 1861}.`,
    ])
    expect run_command("years kay.txt") == CommandResult {
      stdout: """
        John Kay (john)
          born     1855
          married  1880 to 1881, to Ann Lee (ann)
          died     1880 to 1975 (no death is marked)

        Ann Lee (ann)
          born     1760 to 1869
                   1858 if kay.txt:5 is right [conflict 1]
                   1861 if kay.txt:7 is right [conflict 1]
          married  1880 to 1881, to John Kay (john)
          died     1880 to 1989 (no death is marked)

        Conflict 1: the dates are out by at least 3 years.
          kay.txt:5: "The Bible has Ann born in 1858."
            \{ann born 1858}
          kay.txt:7: "Ann's gravestone says 1861."
            \{ann born 1861}

        Doubt 1: the dates are out by at least 10 years.
          kay.txt:2: "Aunt May put the wedding in 1870."
            \{doubted: john married ann in 1870}
          kay.txt:3: "John was born in 1855."
            \{john born 1855}
          kay.txt:4: "He was 25 at the wedding."
            \{john aged 25 at the wedding}

        Doubt 2: nothing undisputed goes against this.
          kay.txt:6: "Aunt May said 1858 too, but I don't trust her."
            \{doubted: ann born 1858}

        """,
    }
  })
}

test "why ends with the person's own doubts, under the same numbers" with scenarios {
  with_tool(() => {
    write_lines("a.txt", [
      `{Tom Byrne = tom} was born in 1880 {tom born 1880}.`,
      `{Sam Byrne = sam} may have been born in 1850 {doubted: sam born 1850}.`,
    ])
    write_lines("b.txt", [
      `They say that Tom had a first wife, {Una Ward = una} {doubted: tom married una}.`,
      `She would have been twenty {doubted: una aged twenty at the wedding}.`,
      `The army has him as 30 in 1916 {doubted: tom aged 30 in 1916}.`,
    ])
    expect run_command("why tom a.txt b.txt") == CommandResult {
      stdout: """
        The birth of Tom Byrne (tom): 1880
          Not before 1880, because:
            a.txt:1: "Tom Byrne was born in 1880."
              \{tom born 1880}
            => the birth of Tom Byrne (tom): 1880 or later
          Not after 1880, because:
            a.txt:1: "Tom Byrne was born in 1880."
              \{tom born 1880}
            => the birth of Tom Byrne (tom): 1880 or earlier

        The death of Tom Byrne (tom): 1880 to 2000 (no death is marked)
          Not before 1880, because:
            a.txt:1: "Tom Byrne was born in 1880."
              \{tom born 1880}
            => the birth of Tom Byrne (tom): 1880 or later
            Assuming that nobody dies before they are born.
            => the death of Tom Byrne (tom): 1880 or later
          Not after 2000, because:
            a.txt:1: "Tom Byrne was born in 1880."
              \{tom born 1880}
            => the birth of Tom Byrne (tom): 1880 or earlier
            Assuming that nobody lives more than 120 years.
            => the death of Tom Byrne (tom): 2000 or earlier

        Doubt 2: nothing undisputed goes against this.
          b.txt:1: "They say that Tom had a first wife, Una Ward."
            \{doubted: tom married una}

        Doubt 3: nothing undisputed goes against this.
          b.txt:2: "She would have been twenty."
            \{doubted: una aged twenty at the wedding}

        Doubt 4: the dates are out by at least 5 years.
          a.txt:1: "Tom Byrne was born in 1880."
            \{tom born 1880}
          b.txt:3: "The army has him as 30 in 1916."
            \{doubted: tom aged 30 in 1916}

        """,
    }
  })
}

test "suspects names the mark that a dispute's conflicts share, and lists no doubts"
    with scenarios {
  with_tool(() => {
    write_lines("kay.txt", [
      `{Ann Lee = ann} was born in 1858 {ann born 1858}.`,
      `The 1881 census has her as 23 {ann aged 23 in 1881}.`,
      `The 1901 census has her as 39 {ann aged 39 in 1901}.`,
      `She died in 1930, aged 72 {ann died 1930 aged 72}.`,
    ])
    write_lines("walsh.txt", [
      `The Bible has {John Walsh = john} born in 1894 {john born 1894}.`,
      `His daughter always said 1897 {john born 1897}.`,
      `His school says 1890 {doubted: john born 1890}.`,
    ])
    expect run_command("suspects walsh.txt kay.txt") == CommandResult {
      exit_code: 1,
      stdout: """
        Dispute 1 [conflicts 1, 2, 4] would be settled by doubting any one mark below.
          kay.txt:3: "The 1901 census has her as 39."
            \{ann aged 39 in 1901}

        Dispute 2 [conflict 3] would be settled by doubting any one mark below.
          walsh.txt:1: "The Bible has John Walsh born in 1894."
            \{john born 1894}
          walsh.txt:2: "His daughter always said 1897."
            \{john born 1897}

        """,
    }
  })
}

test "a mark in every conflict isn't a suspect if the undisputed ones say as much" with scenarios {
  with_tool(() => {
    write_lines("lee.txt", [
      `{Ann Lee = ann} married {Abe Cole = abe} in 1920, aged thirty {ann married abe in 1920 aged 30}.`,
      `{Sam Cole = sam} was born in 1895 {sam born 1895}.`,
      `Ann's twin {Bet Lee = bet} was born in 1890 {bet born 1890} {bet twin of ann}.`,
      `Sam was Ann's son {ann mother of sam}.`,
    ])
    expect run_command("suspects lee.txt") == CommandResult {
      exit_code: 1,
      stdout: """
        Dispute 1 [conflict 1] would be settled by doubting any one mark below.
          lee.txt:2: "Sam Cole was born in 1895."
            \{sam born 1895}
          lee.txt:4: "Sam was Ann's son."
            \{ann mother of sam}

        """,
    }
  })
}

test "with no suspect, the marks in the most conflicts are quoted" with scenarios {
  with_tool(() => {
    write_lines("price.txt", [
      `{Lily Price = lily} was born in 1907 {lily born 1907}.`,
      `The 1911 census has her as 4 {lily aged 4 in 1911}.`,
      `The 1921 census has her as 13 {lily aged 13 in 1921}.`,
      `The 1939 register says 35 {lily aged 35 in 1939}.`,
      `Aunt May had it that she was 35 then, too {lily aged 35 in 1939}.`,
    ])
    expect run_command("suspects price.txt") == CommandResult {
      exit_code: 1,
      stdout: """
        Dispute 1 [conflicts 1, 2, 3] needs more than one doubt. The marks below are in the most conflicts.
          price.txt:4: "The 1939 register says 35."
            \{lily aged 35 in 1939}
          price.txt:5: "Aunt May had it that she was 35 then, too."
            \{lily aged 35 in 1939}

        """,
    }
  })
}

test "suspects takes --about, and finds nothing once a suspect is doubted" with scenarios {
  with_tool(() => {
    settled = CommandResult { stdout: "No conflicts were found.\n" }
    write_file("a", `{Mary = mary} {mary born 1890} {mary born about 1895}`)
    expect run_command("suspects a").exit_code == 1
    expect run_command("suspects --about 5 a") == settled

    write_file("a", `{Mary = mary} {mary born 1890} {doubted: mary born about 1895}`)
    expect run_command("suspects a") == settled
    expect run_command("conflicts a").stdout.contains("Doubt 1: the dates are out by at least 2")
    expect run_command("conflicts --about 5 a").stdout.contains("Doubt 1: nothing undisputed")
  })
}

test "a grandfather can't have died aged five" with scenarios {
  with_tool(() => {
    write_lines("lee.txt", [
      `{Tom = tom} was the grandfather of {Joe = joe} {tom grandfather of joe}.`,
      `Tom died at five {tom died aged five}.`,
    ])
    expect run_command("conflicts lee.txt") == CommandResult {
      exit_code: 1,
      stdout: """
        Conflict 1: the dates are out by at least 5 years.
          lee.txt:1: "Tom was the grandfather of Joe."
            \{tom grandfather of joe}
          lee.txt:2: "Tom died at five."
            \{tom died aged five}
          Assuming that a grandparent lived long enough to have the grandchild's parent.

        """,
    }
  })
}

test "two ages at one death conflict, but two in one year needn't" with scenarios {
  with_tool(() => {
    write_lines("lee.txt", [
      `{Ann = ann} died in 1930 {ann died 1930}.`,
      `Her stone says that she was 70 {ann died aged 70}.`,
      `The certificate says 71 {ann died aged 71}.`,
      `{Bet = bet} turned 31 in 1920 {bet aged 30 in 1920} {bet aged 31 in 1920}.`,
    ])
    expect run_command("tree lee.txt") == CommandResult {
      stdout: """
        1 Ann, born perhaps 1859 to 1860 or perhaps 1858 to 1859 [conflict 1], died 1930

        2 Bet, born 1889

        Conflict 1: Ann (ann) is given two ages at one event.
          lee.txt:2: "Her stone says that she was 70."
            \{ann died aged 70}
          lee.txt:3: "The certificate says 71."
            \{ann died aged 71}

        """,
    }
  })
}

test "opposite accounts of who was older make no year certain" with scenarios {
  with_tool(() => {
    write_lines("lee.txt", [
      `{Ann = ann} was born in 1890 {ann born 1890}.`,
      `She was older than {Bet = bet} {ann older than bet}.`,
      `May says that Bet was the elder {bet older than ann}.`,
    ])
    expect run_command("tree lee.txt").stdout == """
      1 Ann, born 1890

      2 Bet, born perhaps 1890 or later or perhaps 1890 or earlier [conflict 1]

      Conflict 1: these can't all have happened in this order.
        lee.txt:2: "She was older than Bet."
          \{ann older than bet}
        lee.txt:3: "May says that Bet was the elder."
          \{bet older than ann}

      """
  })
}

test "each mark in an impossible order is a suspect, and a twin may be the elder" with scenarios {
  with_tool(() => {
    write_lines("lee.txt", [
      `{Ann = ann} was born in 1890 {ann born 1890}.`,
      `She was older than {Bet = bet} {ann older than bet}.`,
      `{Cat = cat} was a year younger than Bet {cat a year younger than bet}.`,
      `May says that Cat came before Ann {cat born before ann's birth}.`,
      `Ann was the elder twin of {Dot = dot} {ann twin of dot} {ann older than dot}.`,
    ])
    expect run_command("suspects lee.txt") == CommandResult {
      exit_code: 1,
      stdout: """
        Dispute 1 [conflict 1] would be settled by doubting any one mark below.
          lee.txt:2: "She was older than Bet."
            \{ann older than bet}
          lee.txt:3: "Cat was a year younger than Bet."
            \{cat a year younger than bet}
          lee.txt:4: "May says that Cat came before Ann."
            \{cat born before ann's birth}

        """,
    }
  })
}

test "a groom can't have died before the wedding" with scenarios {
  with_tool(() => {
    write_lines("lee.txt", [
      `{Ann = ann} married {Tom = tom} in 1920 {ann married tom in 1920}.`,
      `May says that he died before the wedding {tom died before the wedding}.`,
    ])
    expect run_command("conflicts lee.txt") == CommandResult {
      exit_code: 1,
      stdout: """
        Conflict 1: these can't all have happened in this order.
          lee.txt:1: "Ann married Tom in 1920."
            \{ann married tom in 1920}
          lee.txt:2: "May says that he died before the wedding."
            \{tom died before the wedding}
          Assuming that nobody marries after their death.

        """,
    }
  })
}

test "cousins who marry have a number each, and their son has one in each line" with scenarios {
  with_tool(() => {
    write_lines("walsh.txt", [
      `{Pat Walsh = pat} had {Joe Walsh = joe} and {Mary Walsh = mary} {pat father of joe and mary}.`,
      `Mary came in 1880 and Joe in 1883 {mary born 1880} {joe born 1883}.`,
      `Joe's girl, born in 1905, was another {Mary Walsh = may} {joe father of may} {may born 1905}.`,
      `Her cousin {Tom Lee = tom} was born in 1902 {mary mother of tom} {tom born 1902}.`,
      `They married in 1925 {may married tom in 1925}.`,
      `Their son {Ned Lee = ned} came in 1927 {ned son of may and tom} {ned born 1927}.`,
      `{Sam Kay = sam} was a neighbor.`,
    ])
    expect run_command("tree walsh.txt --from pat") == CommandResult {
      stdout: """
        1 Pat Walsh, born 1793 to 1868
          1.1 Mary Walsh (mary), born 1880
              child of Pat Walsh
            1.1.1 Tom Lee, born 1902
                  child of Mary Walsh (mary)
                  married 1925: Mary Walsh (may), born 1905 (see 1.2.1)
              1.1.1.1 Ned Lee, born 1927
                      child of Mary Walsh (may) and Tom Lee
          1.2 Joe Walsh, born 1883
              child of Pat Walsh
            1.2.1 Mary Walsh (may), born 1905
                  child of Joe Walsh
                  married 1925: Tom Lee, born 1902 (see 1.1.1)
              1.2.1.1 Ned Lee: see 1.1.1.1

        """,
    }
  })
}

test "tree leaves out a loop and says so, but keeps the kinship beside it" with scenarios {
  with_tool(() => {
    write_lines("byrne.txt", [
      `{Tom Byrne = tom} was the father of {Joe Byrne = joe} {tom father of joe}.`,
      `Joe named his son Tom {joe father of tom}.`,
      `His daughter was {Ann Byrne = ann} {ann daughter of joe}.`,
    ])
    expect run_command("tree byrne.txt") == CommandResult {
      stdout: """
        1 Joe Byrne
          some kinship is left out, as it forms a loop [conflict 1]
          1.1 Ann Byrne
              child of Joe Byrne

        2 Tom Byrne
          some kinship is left out, as it forms a loop [conflict 1]

        Conflict 1: this would make someone their own ancestor.
          byrne.txt:1: "Tom Byrne was the father of Joe Byrne."
            \{tom father of joe}
          byrne.txt:2: "Joe named his son Tom."
            \{joe father of tom}

        """,
    }
  })
}

test "--about widens a gap between two births, as well as a year" with scenarios {
  with_tool(() => {
    write_lines("lee.txt", [
      `{Ann Lee = ann} was born about 1890 {ann born about 1890}.`,
      `{Bet Lee = bet} was about ten years younger {bet about ten years younger than ann}.`,
      `She died in the 1950s {bet died in the 1950s}.`,
    ])
    expect run_command("years lee.txt --about 5") == CommandResult {
      stdout: """
        Ann Lee (ann)
          born     1885 to 1895
          died     1885 to 2015 (no death is marked)

        Bet Lee (bet)
          born     1890 to 1910
          died     1950 to 1959

        """,
    }
  })
}

test "marks that clash in both year and age are one conflict, with a side for each part"
    with scenarios {
  with_tool(() => {
    write_lines("lee.txt", [
      `{Ann Lee = ann} was born in 1860 {ann born 1860}.`,
      `Her stone says 1930, aged 70 {ann died 1930 aged 70}.`,
      `The certificate says 1931, aged 71 {ann died 1931 aged 71}.`,
    ])
    expect run_command("years lee.txt") == CommandResult {
      stdout: """
        Ann Lee (ann)
          born     1860
          died     1860 to 1980
                   1930 if lee.txt:2 is right [conflict 1]
                   1930 to 1931 if lee.txt:2 is right [conflict 1]
                   1931 if lee.txt:3 is right [conflict 1]
                   1931 to 1932 if lee.txt:3 is right [conflict 1]

        Conflict 1: the dates are out by at least 1 year.
          lee.txt:2: "Her stone says 1930, aged 70."
            \{ann died 1930 aged 70}
          lee.txt:3: "The certificate says 1931, aged 71."
            \{ann died 1931 aged 71}

        """,
    }
  })
}

test "a mother may have died at the birth of the elder twin" with scenarios {
  with_tool(() => {
    write_lines("lee.txt", [
      `{Ann Lee = ann} had {Joe Lee = joe} and {Pat Lee = pat} in 1900 {ann mother of joe and pat} {joe born 1900}.`,
      `Joe was the elder twin {joe twin of pat} {joe older than pat}.`,
      `She died in childbirth {ann died at joe's birth}.`,
    ])
    expect run_command("tree lee.txt") == CommandResult {
      stdout: """
        1 Ann Lee, born 1840 to 1888, died 1900
          1.1 Joe Lee, born 1900
              child of Ann Lee
              twin of Pat Lee
          1.2 Pat Lee, born 1900
              child of Ann Lee
              twin of Joe Lee

        """,
    }
  })
}

test "a doubt may be over two ages, or over order" with scenarios {
  with_tool(() => {
    write_lines("lee.txt", [
      `{Ann Lee = ann} was thirty when she married {Tom Kay = tom} {ann married tom aged thirty}.`,
      `May says 31 {doubted: ann aged 31 at the wedding}.`,
      `Ann had {Joe Kay = joe} {ann mother of joe}.`,
      `One letter has her dead before he came {doubted: ann died before joe's birth}.`,
    ])
    expect run_command("conflicts lee.txt") == CommandResult {
      stdout: """
        No conflicts were found.

        Doubt 1: Ann Lee (ann) is given two ages at one event.
          lee.txt:1: "Ann Lee was thirty when she married Tom Kay."
            \{ann married tom aged thirty}
          lee.txt:2: "May says 31."
            \{doubted: ann aged 31 at the wedding}

        Doubt 2: these can't all have happened in this order.
          lee.txt:3: "Ann had Joe Kay."
            \{ann mother of joe}
          lee.txt:4: "One letter has her dead before he came."
            \{doubted: ann died before joe's birth}
          Assuming that a mother is alive at her child's birth.

        """,
    }
  })
}
