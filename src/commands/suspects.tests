// Runs `suspects`.
import server/scenarios { CommandResult, run_command, write_file }
import ../main { with_tool, write_lines }

test "suspects names the mark that a dispute's conflicts share, and lists no doubts"
    with scenarios {
  with_tool(() => {
    write_lines("kay.txt", [
      `{Ann Lee = ann} was born in 1858 {ann born 1858}.`,
      `The 1881 census has her as 23 {ann aged 23 in 1881}.`,
      `The 1901 census has her as 39 {ann aged 39 in 1901}.`,
      `She died in 1930, aged 72 {ann died 1930 aged 72}.`,
    ])
    write_lines("walsh.txt", [
      `The Bible has {John Walsh = john} born in 1894 {john born 1894}.`,
      `His daughter always said 1897 {john born 1897}.`,
      `His school says 1890 {doubted: john born 1890}.`,
    ])
    expect run_command("suspects walsh.txt kay.txt") == CommandResult {
      exit_code: 1,
      stdout: """
        Dispute 1 [conflicts 1, 2, 4] would be settled by doubting any one mark below.
          kay.txt:3: "The 1901 census has her as 39."
            \{ann aged 39 in 1901}

        Dispute 2 [conflict 3] would be settled by doubting any one mark below.
          walsh.txt:1: "The Bible has John Walsh born in 1894."
            \{john born 1894}
          walsh.txt:2: "His daughter always said 1897."
            \{john born 1897}

        """,
    }
  })
}

test "a mark in every conflict isn't a suspect if the undisputed ones say as much" with scenarios {
  with_tool(() => {
    write_lines("lee.txt", [
      `{Ann Lee = ann} married {Abe Cole = abe} in 1920, aged thirty {ann married abe in 1920 aged 30}.`,
      `{Sam Cole = sam} was born in 1895 {sam born 1895}.`,
      `Ann's twin {Bet Lee = bet} was born in 1890 {bet born 1890} {bet twin of ann}.`,
      `Sam was Ann's son {ann mother of sam}.`,
    ])
    expect run_command("suspects lee.txt") == CommandResult {
      exit_code: 1,
      stdout: """
        Dispute 1 [conflict 1] would be settled by doubting any one mark below.
          lee.txt:2: "Sam Cole was born in 1895."
            \{sam born 1895}
          lee.txt:4: "Sam was Ann's son."
            \{ann mother of sam}

        """,
    }
  })
}

test "with no suspect, the marks in the most conflicts are quoted" with scenarios {
  with_tool(() => {
    write_lines("price.txt", [
      `{Lily Price = lily} was born in 1907 {lily born 1907}.`,
      `The 1911 census has her as 4 {lily aged 4 in 1911}.`,
      `The 1921 census has her as 13 {lily aged 13 in 1921}.`,
      `The 1939 register says 35 {lily aged 35 in 1939}.`,
      `Aunt May had it that she was 35 then, too {lily aged 35 in 1939}.`,
    ])
    expect run_command("suspects price.txt") == CommandResult {
      exit_code: 1,
      stdout: """
        Dispute 1 [conflicts 1, 2, 3] needs more than one doubt. The marks below are in the most conflicts.
          price.txt:4: "The 1939 register says 35."
            \{lily aged 35 in 1939}
          price.txt:5: "Aunt May had it that she was 35 then, too."
            \{lily aged 35 in 1939}

        """,
    }
  })
}

test "suspects takes --about, and finds nothing once a suspect is doubted" with scenarios {
  with_tool(() => {
    settled = CommandResult { stdout: "No conflicts were found.\n" }
    write_file("a", `{Mary = mary} {mary born 1890} {mary born about 1895}`)
    expect run_command("suspects a").exit_code == 1
    expect run_command("suspects --about 5 a") == settled

    write_file("a", `{Mary = mary} {mary born 1890} {doubted: mary born about 1895}`)
    expect run_command("suspects a") == settled
    expect run_command("conflicts a").stdout.contains("Doubt 1: the dates are out by at least 2")
    expect run_command("conflicts --about 5 a").stdout.contains("Doubt 1: nothing undisputed")
  })
}

test "each mark in an impossible order is a suspect, and a twin may be the elder" with scenarios {
  with_tool(() => {
    write_lines("lee.txt", [
      `{Ann = ann} was born in 1890 {ann born 1890}.`,
      `She was older than {Bet = bet} {ann older than bet}.`,
      `{Cat = cat} was a year younger than Bet {cat a year younger than bet}.`,
      `May says that Cat came before Ann {cat born before ann's birth}.`,
      `Ann was the elder twin of {Dot = dot} {ann twin of dot} {ann older than dot}.`,
    ])
    expect run_command("suspects lee.txt") == CommandResult {
      exit_code: 1,
      stdout: """
        Dispute 1 [conflict 1] would be settled by doubting any one mark below.
          lee.txt:2: "She was older than Bet."
            \{ann older than bet}
          lee.txt:3: "Cat was a year younger than Bet."
            \{cat a year younger than bet}
          lee.txt:4: "May says that Cat came before Ann."
            \{cat born before ann's birth}

        """,
    }
  })
}
