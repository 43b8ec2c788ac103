// Runs `years`.
import server/scenarios { CommandResult, run_command, write_file }
import ../main { with_tool, write_lines }
import ./tree { write_twins }

test "years gives each range, and each side of a dispute" with scenarios {
  with_tool(() => {
    write_file(
      "a",
      `{Mary = mary} wed {Tom = tom} {mary married tom 1920} {mary aged about thirty at the wedding}.`,
    )
    write_lines("b", [`He died young {tom died 1925}.`, `Or not {tom died 1960}. {Mary = other}`])
    expect run_command("years a b").stdout == """
      Mary (mary)
        born     1886 to 1893
        married  1920, to Tom (tom)
        died     1920 to 2013 (no death is marked)

      Tom (tom)
        born     1800 to 1908
        married  1920, to Mary (mary)
        died     1920 to 2028
                 1925 if b:1 is right [conflict 1]
                 1960 if b:2 is right [conflict 1]

      Mary (other)
        born     year unknown
        died     year unknown (no death is marked)

      Conflict 1: the dates are out by at least 35 years.
        b:1: "He died young."
          \{tom died 1925}
        b:2: "Or not."
          \{tom died 1960}

      """
  })
}

test "--about widens a gap between two births, as well as a year" with scenarios {
  with_tool(() => {
    write_lines("lee.txt", [
      `{Ann Lee = ann} was born about 1890 {ann born about 1890}.`,
      `{Bet Lee = bet} was about ten years younger {bet about ten years younger than ann}.`,
      `She died in the 1950s {bet died in the 1950s}.`,
    ])
    expect run_command("years lee.txt --about 5") == CommandResult {
      stdout: """
        Ann Lee (ann)
          born     1885 to 1895
          died     1885 to 2015 (no death is marked)

        Bet Lee (bet)
          born     1890 to 1910
          died     1950 to 1959

        """,
    }
  })
}

test "someone who is over seventy may be seventy and a half" with scenarios {
  with_tool(() => {
    write_lines("byrne.txt", [
      `{Tom Byrne = tom} was born in 1800 {tom born 1800}.`,
      `He died in 1870, over seventy {tom died in 1870 aged over 70}.`,
      `{Ann Byrne = ann} was over eighty in 1901 {ann aged over 80 in 1901}.`,
      `{Joe Byrne = joe} was over two years younger than Tom {joe over two years younger than tom}.`,
    ])
    expect run_command("years byrne.txt") == CommandResult {
      stdout: """
        Tom Byrne (tom)
          born     1800
          died     1870

        Ann Byrne (ann)
          born     1781 to 1821
          died     1901 to 1941 (no death is marked)

        Joe Byrne (joe)
          born     1802 or later
          died     1802 or later (no death is marked)

        """,
    }
  })
}

test "a disputed age is a side for the birth, though a twin gives the same year" with scenarios {
  with_tool(() => {
    write_twins(`The census has Ann as ten in 1901 {ann aged 10 in 1901}.`)
    expect run_command("years lee.txt") == CommandResult {
      stdout: """
        Ann Lee (ann)
          born     1890
                   1890 if lee.txt:2 is right [conflict 1]
          died     1890 to 2010 (no death is marked)

        Bet Lee (bet)
          born     1890
          died     1890 to 2010 (no death is marked)

        Joe Lee (joe)
          born     year unknown
                   1895 if lee.txt:3 is right [conflict 1]
          died     year unknown (no death is marked)

        Conflict 1: the dates are out by at least 7 years.
          lee.txt:2: "The census has Ann as ten in 1901."
            \{ann aged 10 in 1901}
          lee.txt:3: "Her son Joe Lee was born in 1895."
            \{ann mother of joe}
            \{joe born 1895}
          Assuming that a parent is at least 12 years older than their child.

        """,
    }
  })
}

test "marks that clash in both year and age are one conflict, with a side for each part"
    with scenarios {
  with_tool(() => {
    write_lines("lee.txt", [
      `{Ann Lee = ann} was born in 1860 {ann born 1860}.`,
      `Her stone says 1930, aged 70 {ann died 1930 aged 70}.`,
      `The certificate says 1931, aged 71 {ann died 1931 aged 71}.`,
    ])
    expect run_command("years lee.txt") == CommandResult {
      stdout: """
        Ann Lee (ann)
          born     1860
          died     1860 to 1980
                   1930 if lee.txt:2 is right [conflict 1]
                   1930 to 1931 if lee.txt:2 is right [conflict 1]
                   1931 if lee.txt:3 is right [conflict 1]
                   1931 to 1932 if lee.txt:3 is right [conflict 1]

        Conflict 1: the dates are out by at least 1 year.
          lee.txt:2: "Her stone says 1930, aged 70."
            \{ann died 1930 aged 70}
          lee.txt:3: "The certificate says 1931, aged 71."
            \{ann died 1931 aged 71}

        """,
    }
  })
}

test "a wedding's year can be doubted alone, and a doubted year takes no side" with scenarios {
  with_tool(() => {
    write_lines("kay.txt", [
      `{John Kay = john} married {Ann Lee = ann} {john married ann}.`,
      `Aunt May put the wedding in 1870 {doubted: john married ann in 1870}.`,
      `John was born in 1855 {john born 1855}.`,
      `He was 25 at the wedding {john aged 25 at the wedding}.`,
      `The Bible has Ann born in 1858 {ann born 1858}.`,
      `Aunt May said 1858 too, but I don't trust her {doubted: ann born 1858}.`,
      `Ann's gravestone says 1861 {ann born 1861}.`,
    ])
    expect run_command("years kay.txt") == CommandResult {
      stdout: """
        John Kay (john)
          born     1855
          married  1880 to 1881, to Ann Lee (ann)
          died     1880 to 1975 (no death is marked)

        Ann Lee (ann)
          born     1760 to 1869
                   1858 if kay.txt:5 is right [conflict 1]
                   1861 if kay.txt:7 is right [conflict 1]
          married  1880 to 1881, to John Kay (john)
          died     1880 to 1989 (no death is marked)

        Conflict 1: the dates are out by at least 3 years.
          kay.txt:5: "The Bible has Ann born in 1858."
            \{ann born 1858}
          kay.txt:7: "Ann's gravestone says 1861."
            \{ann born 1861}

        Doubt 1: the dates are out by at least 10 years.
          kay.txt:2: "Aunt May put the wedding in 1870."
            \{doubted: john married ann in 1870}
          kay.txt:3: "John was born in 1855."
            \{john born 1855}
          kay.txt:4: "He was 25 at the wedding."
            \{john aged 25 at the wedding}

        Doubt 2: nothing undisputed goes against this.
          kay.txt:6: "Aunt May said 1858 too, but I don't trust her."
            \{doubted: ann born 1858}

        """,
    }
  })
}
