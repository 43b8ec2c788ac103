import ./helpers { family_in }

const cast = `{Mary = mary} {Tom = tom} {Ann = ann} {Joe = joe}`

fn complaints(texts: [Str]) -> List<Text> {
  _ = family_in(texts) catch mistakes {
    return mistakes.all.map(mistake => "{mistake.place}: {mistake.message}")
  }

  []
}

fn last_anchor(text: Str) -> Event? {
  :dated(dating) = (try family_in([cast, text]).statements.last()).fact else return none
  dating.anchor
}

test "two people who share a name stay two people" {
  found =
    family_in([`{Mary Walsh = gran} {gran born 1890}`, `{Mary Walsh = aunt} {aunt born 1920}`])
  expect found.people.by_tag.keys() == ["gran", "aunt"]
  expect found.statements.map(statement => statement.fact.people().join(" ")) == ["gran", "aunt"]
}

test "a tag that's given out twice is refused, even for the same name" {
  [complaint] =
    complaints([`{Mary Walsh = mary}`, `{Mary Walsh = Mary}`]) else panic("expected one")
  expect complaint.starts_with(
    `2.txt:1: {Mary Walsh = Mary}: the tag mary already belongs to Mary Walsh (1.txt:1).`
  )
}

test "a name doesn't stand in for a tag" {
  expect complaints([`{Mary = gran} {mary born 1890}`]) == [
    `1.txt:1: {mary born 1890}: nobody has the tag mary. Introduce them with {Their Name = mary}`,
  ]
}

test "a fact that's told twice keeps both marks, and may come before its people" {
  found = family_in([`{tom married ann}`, `{ann married tom}`, cast])
  expect found.statements.map(statement => statement.marks.map(mark => "{mark.place}").join(" "))
    == ["1.txt:1 2.txt:1"]
}

test "the wedding is the one in the same paragraph, whoever's it is" {
  expect last_anchor("\{mary married joe}\n\n\{tom married ann} \{mary aged 30 at the wedding}")
    == Event.wedding(Couple.of("tom", "ann"))
  expect last_anchor("\{mary married joe}\n\n\{tom married ann} \{ann aged 9 at mary's wedding}")
    == Event.wedding(Couple.of("mary", "joe"))
}

test "a wedding is never guessed" {
  expect complaints([cast, `{tom married ann}`, `{ann aged 30 at the wedding}`])[0]
    .contains("no marriage is marked in this paragraph")
  expect complaints([cast, `{tom married ann} {tom married mary} {joe aged 3 at tom's wedding}`])[0]
    .contains("2 marriages are marked for tom")
  expect complaints([cast, `{joe aged 3 at the wedding of tom and ann}`])[0]
    .contains(`no mark says {ann married tom}`)
}

test "all the marks that aren't understood are reported at once, in order" {
  expect complaints(["\{tom}\n}", `{ann born}`]).map(complaint => copy complaint.first_bytes(7))
    == ["1.txt:1", "1.txt:2", "2.txt:1"]
}

test "all that a doubted mark says is set aside, but another mark that says the same counts" {
  found = family_in([cast, `{doubted: tom married ann in 1920} {ann married tom}`])
  expect found.statements.map(statement => statement.marks.map(mark => mark.text).join("; "))
    == ["ann married tom"]
  expect found.doubted.map((mark, facts) => "{mark.text}, {facts.size} facts")
    == ["doubted: tom married ann in 1920, 2 facts"]
}

test "a doubted mark has to use real tags" {
  expect complaints([cast, `{doubted: pat born 1890}`])[0].contains("nobody has the tag pat")
}

const toms_wedding: List<Text> = ["the wedding", "tom's wedding", "the wedding of tom and ann"]

test "an undoubted mark can't mention a wedding that only doubted marks record" {
  mark = "\{joe aged 3 at {each(toms_wedding)}}"
  [complaint] = complaints([cast, `{doubted: tom married ann} ` + mark]) else panic("expected one")
  expect complaint.starts_with("2.txt:1: {mark}: the marriage")
  expect complaint.contains(" is doubted. ") and complaint.contains(`add {ann married tom}`)
}

test "a doubted marriage doesn't say whose the wedding is, or make that unclear" {
  wedding = each(toms_wedding)
  expect last_anchor("\{doubted: tom married mary} \{tom married ann} \{joe aged 3 at {wedding}}")
    == Event.wedding(Couple.of("tom", "ann"))
  expect complaints([
    cast + `{tom married ann}`,
    `{doubted: tom married ann in 1920} {joe aged 3 at the wedding}`,
  ])[0].contains("the marriage in this paragraph is doubted")
}

test "a doubted mark means a doubted marriage only where no other could be meant" {
  marriages = each(`{doubted: tom married ann}`, `{doubted: tom married mary} {tom married ann}`)
  found = family_in([cast, "\{doubted: joe aged 3 at {each(toms_wedding)}} {marriages}"])
  expect found.doubted.values()[0][0].people() == ["joe", "ann", "tom"]
}

test "a doubted mark's wedding is never guessed" {
  marriages = each(
    `{doubted: tom married ann} {doubted: tom married mary}`,
    `{tom married ann} {tom married mary} {doubted: tom married ann in 1920}`,
  )
  mark = "\{doubted: joe aged 3 at {each("the wedding", "tom's wedding")}}"
  expect complaints([cast, marriages + mark])[0].contains("2 marriages are marked")
  expect complaints([cast, `{doubted: joe aged 3 at the wedding of tom and ann}`])[0]
    .contains(`no mark says {ann married tom}`)
}
