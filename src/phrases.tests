fn kin(relative: Str, kinship: Kinship, person: Str) -> Phrase {
  :fact(:kin(Tie { relative, kinship, person }))
}

fn complaint(mark: Str) -> Text {
  _ = read(mark) catch unclear { return unclear.reason }
  ""
}

test "an introduction keeps the name as written, and ignores the tag's case" {
  expect read("Zoë O’Neil = ZOË-2") == [Phrase.introduction("zoë-2", "Zoë O’Neil")]
  expect read("सीता = सीता") == [Phrase.introduction("सीता", "सीता")]
  expect complaint("= mary") == "expected a name before the ="
  expect complaint(each("Mary =", "Mary = mary walsh", "Mary = 2", "Mary = and", "Mary = a = b"))
    .starts_with("expected a tag after the =")
}

test "kinship can be told from either side" {
  expect read("Mary was the daughter of Tom and Ann")
    == [kin("tom", :parent, "mary"), kin("ann", :parent, "mary")]
  expect read("ann mother of pat, joe and mary")
    == [kin("ann", :mother, "pat"), kin("ann", :mother, "joe"), kin("ann", :mother, "mary")]
  expect read("pat a grandson of ann") == read("ann grandmother of pat")
  expect read("pat brother of mary") == read("mary sister of pat")
  expect read("tom married mary") == read("mary was married to tom")
}

test "a mark that isn't understood says what was expected" {
  expect complaint("") == "expected a person's tag, but the mark ends"
  expect complaint("mary daughter tom") == `expected "of", but found "tom"`
  expect complaint("mary child of tom and") == "expected a person's tag, but the mark ends"
  expect complaint(each("tom married tom", "tom twin of tom"))
    == "expected two people, but found tom twice"
}
