// Runs `tree`.
import server/scenarios { CommandResult, run_command, write_file }
import ../main { with_tool, write_lines }

test "README.md's first story gives the tree that it shows" with scenarios {
  with_tool(() => {
    write_lines("walsh.txt", [
      `My grandmother {Mary Walsh = gran} married {Tom Byrne = tom} in 1920 {gran married tom in 1920}.`,
      `She was about thirty {gran aged about thirty at the wedding}, and he was 35 {tom aged 35 at the wedding}.`,
      `Their daughter {Nora Byrne = nora} came in 1922 {nora daughter of gran and tom} {nora born 1922}.`,
    ])
    expect run_command("tree walsh.txt") == CommandResult {
      stdout: """
        1 Mary Walsh, born 1886 to 1893
          married 1920: Tom Byrne, born 1884 to 1885
          1.1 Nora Byrne, born 1922
              child of Mary Walsh and Tom Byrne

        """,
    }
  })
}

test "tree can start from one person" with scenarios {
  with_tool(() => {
    write_file("a", `{Ann = ann} {Joe = joe} {Sue = sue} {ann mother of joe} {joe father of sue}`)
    expect run_command("tree a --from joe")
      == CommandResult { stdout: "1 Joe\n  child of Ann\n  1.1 Sue\n      child of Joe\n" }
    expect run_command("tree a --from pat").exit_code == 2
  })
}

test "cousins who marry have a number each, and their son has one in each line" with scenarios {
  with_tool(() => {
    write_lines("walsh.txt", [
      `{Pat Walsh = pat} had {Joe Walsh = joe} and {Mary Walsh = mary} {pat father of joe and mary}.`,
      `Mary came in 1880 and Joe in 1883 {mary born 1880} {joe born 1883}.`,
      `Joe's girl, born in 1905, was another {Mary Walsh = may} {joe father of may} {may born 1905}.`,
      `Her cousin {Tom Lee = tom} was born in 1902 {mary mother of tom} {tom born 1902}.`,
      `They married in 1925 {may married tom in 1925}.`,
      `Their son {Ned Lee = ned} came in 1927 {ned son of may and tom} {ned born 1927}.`,
      `{Sam Kay = sam} was a neighbor.`,
    ])
    expect run_command("tree walsh.txt --from pat") == CommandResult {
      stdout: """
        1 Pat Walsh, born 1793 to 1868
          1.1 Mary Walsh (mary), born 1880
              child of Pat Walsh
            1.1.1 Tom Lee, born 1902
                  child of Mary Walsh (mary)
                  married 1925: Mary Walsh (may), born 1905 (see 1.2.1)
              1.1.1.1 Ned Lee, born 1927
                      child of Mary Walsh (may) and Tom Lee
          1.2 Joe Walsh, born 1883
              child of Pat Walsh
            1.2.1 Mary Walsh (may), born 1905
                  child of Joe Walsh
                  married 1925: Tom Lee, born 1902 (see 1.1.1)
              1.2.1.1 Ned Lee: see 1.1.1.1

        """,
    }
  })
}

test "a mother may have died at the birth of the elder twin" with scenarios {
  with_tool(() => {
    write_lines("lee.txt", [
      `{Ann Lee = ann} had {Joe Lee = joe} and {Pat Lee = pat} in 1900 {ann mother of joe and pat} {joe born 1900}.`,
      `Joe was the elder twin {joe twin of pat} {joe older than pat}.`,
      `She died in childbirth {ann died at joe's birth}.`,
    ])
    expect run_command("tree lee.txt") == CommandResult {
      stdout: """
        1 Ann Lee, born 1840 to 1888, died 1900
          1.1 Joe Lee, born 1900
              child of Ann Lee
              twin of Pat Lee
          1.2 Pat Lee, born 1900
              child of Ann Lee
              twin of Joe Lee

        """,
    }
  })
}

test "tree leaves out a loop and says so, but keeps the kinship beside it" with scenarios {
  with_tool(() => {
    write_lines("byrne.txt", [
      `{Tom Byrne = tom} was the father of {Joe Byrne = joe} {tom father of joe}.`,
      `Joe named his son Tom {joe father of tom}.`,
      `His daughter was {Ann Byrne = ann} {ann daughter of joe}.`,
    ])
    expect run_command("tree byrne.txt") == CommandResult {
      stdout: """
        1 Joe Byrne
          some kinship is left out, as it forms a loop [conflict 1]
          1.1 Ann Byrne
              child of Joe Byrne

        2 Tom Byrne
          some kinship is left out, as it forms a loop [conflict 1]

        Conflict 1: this would make someone their own ancestor.
          byrne.txt:1: "Tom Byrne was the father of Joe Byrne."
            \{tom father of joe}
          byrne.txt:2: "Joe named his son Tom."
            \{joe father of tom}

        """,
    }
  })
}

// `second_line` gives a year of birth that's too late for Ann's son, and that her twin has too.
pub fn write_twins(second_line: Str) {
  write_lines("lee.txt", [
    `{Ann Lee = ann} and {Bet Lee = bet} were twins {ann twin of bet}.`,
    second_line,
    `Her son {Joe Lee = joe} was born in 1895 {ann mother of joe} {joe born 1895}.`,
    `Bet's stone says 1890 {bet born 1890}.`,
  ])
}

test "a disputed year isn't shown as certain because a twin has it too" with scenarios {
  with_tool(() => {
    write_twins(`The Bible says Ann was born in 1890 {ann born 1890}.`)
    expect run_command("tree lee.txt") == CommandResult {
      stdout: """
        1 Ann Lee, born perhaps 1890 [conflict 1]
          twin of Bet Lee
          1.1 Joe Lee, born perhaps 1895 [conflict 1]
              child of Ann Lee [conflict 1]

        2 Bet Lee, born 1890
          twin of Ann Lee

        Conflict 1: the dates are out by at least 7 years.
          lee.txt:2: "The Bible says Ann was born in 1890."
            \{ann born 1890}
          lee.txt:3: "Her son Joe Lee was born in 1895."
            \{ann mother of joe}
            \{joe born 1895}
          Assuming that a parent is at least 12 years older than their child.

        """,
    }
  })
}

test "a dispute over whether someone was still alive leaves their birth certain" with scenarios {
  with_tool(() => {
    write_lines("lee.txt", [
      `{Ann Lee = ann} was born in 1890 {ann born 1890}.`,
      `The census has her as ten in 1901 {ann aged 10 in 1901}.`,
      `Gran said that she died in 1895 {ann died 1895}.`,
    ])
    expect run_command("tree lee.txt") == CommandResult {
      stdout: """
        1 Ann Lee, born 1890, died perhaps 1901 to 2010 or perhaps 1895 [conflict 1]

        Conflict 1: the dates are out by at least 6 years.
          lee.txt:2: "The census has her as ten in 1901."
            \{ann aged 10 in 1901}
          lee.txt:3: "Gran said that she died in 1895."
            \{ann died 1895}

        """,
    }
  })
}

test "two ages at one death conflict, but two in one year needn't" with scenarios {
  with_tool(() => {
    write_lines("lee.txt", [
      `{Ann = ann} died in 1930 {ann died 1930}.`,
      `Her stone says that she was 70 {ann died aged 70}.`,
      `The certificate says 71 {ann died aged 71}.`,
      `{Bet = bet} turned 31 in 1920 {bet aged 30 in 1920} {bet aged 31 in 1920}.`,
    ])
    expect run_command("tree lee.txt") == CommandResult {
      stdout: """
        1 Ann, born perhaps 1859 to 1860 or perhaps 1858 to 1859 [conflict 1], died 1930

        2 Bet, born 1889

        Conflict 1: Ann (ann) is given two ages at one event.
          lee.txt:2: "Her stone says that she was 70."
            \{ann died aged 70}
          lee.txt:3: "The certificate says 71."
            \{ann died aged 71}

        """,
    }
  })
}

test "opposite accounts of who was older make no year certain" with scenarios {
  with_tool(() => {
    write_lines("lee.txt", [
      `{Ann = ann} was born in 1890 {ann born 1890}.`,
      `She was older than {Bet = bet} {ann older than bet}.`,
      `May says that Bet was the elder {bet older than ann}.`,
    ])
    expect run_command("tree lee.txt").stdout == """
      1 Ann, born 1890

      2 Bet, born perhaps 1890 or later or perhaps 1890 or earlier [conflict 1]

      Conflict 1: these can't all have happened in this order.
        lee.txt:2: "She was older than Bet."
          \{ann older than bet}
        lee.txt:3: "May says that Bet was the elder."
          \{bet older than ann}

      """
  })
}

test "tree leaves out doubted years, kinship and deaths, and ends with the doubts" with scenarios {
  with_tool(() => {
    write_lines("walsh.txt", [
      `{Patrick Walsh = pat} was born in 1860 {pat born 1860}.`,
      `The Bible has his son {John Walsh = john} born in 1894 {john son of pat} {john born 1894}.`,
      `John's daughter always said 1897 {doubted: john born 1897}.`,
      `His sister {Kate Walsh = kate} was two years younger {kate daughter of pat} {kate two years younger than john}.`,
      `Some say that {Ned Walsh = ned} was Patrick's too {doubted: ned son of pat}.`,
      `One letter has Kate dead by 1950 {doubted: kate died by 1950}.`,
    ])
    expect run_command("tree walsh.txt") == CommandResult {
      stdout: """
        1 Patrick Walsh, born 1860
          1.1 John Walsh, born 1894
              child of Patrick Walsh
          1.2 Kate Walsh, born 1895 to 1897
              child of Patrick Walsh

        2 Ned Walsh

        Doubt 1: the dates are out by at least 3 years.
          walsh.txt:2: "The Bible has his son John Walsh born in 1894."
            \{john born 1894}
          walsh.txt:3: "John's daughter always said 1897."
            \{doubted: john born 1897}

        Doubt 2: nothing undisputed goes against this.
          walsh.txt:5: "Some say that Ned Walsh was Patrick's too."
            \{doubted: ned son of pat}

        Doubt 3: nothing undisputed goes against this.
          walsh.txt:6: "One letter has Kate dead by 1950."
            \{doubted: kate died by 1950}

        """,
    }
  })
}
