fn said(mark: Str) -> List<Phrase> { read(mark, 3) }

fn kin(relative: Str, kinship: Kinship, person: Str) -> Phrase {
  :kin(Tie { relative, kinship, person })
}

fn complaint(mark: Str) -> Text {
  _ = said(mark) catch unclear { return unclear.reason }
  ""
}

test "an introduction keeps the name as written, and ignores the tag's case" {
  expect said("Zoë O’Neil = ZOË-2") == [Phrase.introduction("zoë-2", "Zoë O’Neil")]
  expect said("सीता = सीता") == [Phrase.introduction("सीता", "सीता")]
  expect complaint("= mary") == "expected a name before the ="
  expect complaint(each("Mary =", "Mary = mary walsh", "Mary = 2", "Mary = and", "Mary = a = b"))
    .starts_with("expected a tag after the =")
}

test "kinship can be told from either side" {
  expect said("Mary was the daughter of Tom and Ann")
    == [kin("tom", :parent, "mary"), kin("ann", :parent, "mary")]
  expect said("ann mother of pat, joe and mary")
    == [kin("ann", :mother, "pat"), kin("ann", :mother, "joe"), kin("ann", :mother, "mary")]
  expect said("pat a grandson of ann") == said("ann grandmother of pat")
  expect said("pat brother of mary") == said("mary sister of pat")
  expect said("tom married mary") == said("mary was married to tom")
}

test "a mark that isn't understood says what was expected" {
  expect complaint("") == "expected a person's tag, but the mark ends"
  expect complaint("mary daughter tom") == `expected "of", but found "tom"`
  expect complaint("mary child of tom and") == "expected a person's tag, but the mark ends"
  expect complaint(each("tom married tom", "tom twin of tom"))
    == "expected two people, but found tom twice"
}

fn born(offset: Span, anchor: Anchor, order: Order = :unstated) -> List<Phrase> {
  [:dated(:happened(:birth("mary")), When { offset, anchor, order })]
}

test "an event can be dated by the calendar" {
  calendar = Anchor.event(:year_zero)
  expect said(each("mary born 1890", "mary was born in 1890")) == born(Span.exactly(1890), calendar)
  expect said("mary born about 1890") == born(Span { least: 1887, most: 1893 }, calendar)
  expect read("mary born about 1890", 5) == born(Span { least: 1885, most: 1895 }, calendar)
  expect said(each("mary born before 1890", "mary born by 1889"))
    == born(Span { most: 1889 }, calendar)
  expect said("mary born after 1890") == born(Span { least: 1891 }, calendar)
}

test "an event can be dated by another" {
  tom = Anchor.event(:birth("tom"))
  expect said(each("mary born before tom’s birth", "mary older than tom"))
    == born(Span { most: 0 }, tom, :before)
  expect said(each("mary born two years after the birth of tom", "mary 2 years younger than tom"))
    == born(Span { least: 1, most: 3 }, tom, :after)
  expect said("mary a year older than tom") == born(Span { least: -2, most: 0 }, tom, :before)
  expect said("mary about ten years older than tom")
    == born(Span { least: -13, most: -7 }, tom, :before)
  expect said("mary born in the same year as tom's death")
    == born(Span.exactly(0), :event(:death("tom")))
  expect said("mary born after the wedding of tom and ann")
    == born(Span { least: 0 }, :event(:wedding(Couple.of("ann", "tom"))), :after)
  expect said(each("mary born after ann's wedding", "mary born after the wedding of ann"))
    == born(Span { least: 0 }, :wedding_of("ann"), :after)
}

test "aged about thirty at the wedding" {
  at_the_wedding = When { offset: Span.exactly(0), anchor: :the_wedding, order: :at }
  expect said("mary aged about thirty at the wedding")
    == [Phrase.dated(:aged("mary", Span { least: 27, most: 33 }), at_the_wedding)]
}

test "an age that's over a number includes it, and one that's under it doesn't" {
  at_death = When { offset: Span.exactly(0), anchor: :event(:death("mary")), order: :at }
  expect said("mary died aged over 70")
    == [Phrase.dated(:aged("mary", Span { least: 70 }), at_death)]
  expect said("mary died aged under five")
    == [Phrase.dated(:aged("mary", Span { least: 0, most: 4 }), at_death)]
}

test "over or under two years may be two calendar years" {
  tom = Anchor.event(:birth("tom"))
  expect said("mary over two years younger than tom") == born(Span { least: 2 }, tom, :after)
  expect said("mary born under two years after tom's birth")
    == born(Span { least: 0, most: 2 }, tom, :after)
}

test "one mark can give a marriage, its year and an age" {
  expect said("mary married tom in 1920, aged 30")
    == said("tom married mary 1920") + said("mary aged 30 at the wedding of mary and tom")
  expect said("mary died aged over 80") == said("mary aged over eighty at mary's death")
}

test "a date that isn't understood says what was expected" {
  expect complaint("mary born") == "expected a year of four digits, but the mark ends"
  expect complaint("mary born 3 May 1890") == `expected a year of four digits, but found "3"`
  expect complaint("mary aged 5 in 1890 or so") == `expected the end of the mark, but found "or"`
  expect complaint("mary aged 5 at her death").starts_with("expected an event")
  expect complaint("mary bron 1890").starts_with("expected born, died, married")
}

const calendar_times: List<Text> = [
  "1890",
  "in 1890",
  "about 1890",
  "in about 1890",
  "before 1890",
  "after 1890",
  "by 1890",
  "between 1890 and 1895",
  "1890 to 1895",
  "in the 1890s",
]

const events: List<Text> = [
  "tom's birth",
  "the death of tom",
  "tom's wedding",
  "the wedding",
  "the wedding of tom and ann",
]

const ways_to_an_event: List<Text> = ["at", "before", "two years after", "in the same year as"]

test "no calendar time is understood straight after an event" {
  start = each("mary born", "doubted: mary died", "mary married sam", "mary aged 5", "mary alive")
  expect complaint("{start} {each(ways_to_an_event)} {each(events)}, {each(calendar_times)}")
    .ends_with("use separate marks")
}

test "any other two times in a mark both date its subject" {
  start = each("mary born", "mary died")
  first = "{each(ways_to_an_event)} {each(events)}"
  time = each(calendar_times)
  parts: List<Text> = each([time, first], [first, "aged 0", time], [first, "before joe's birth"])
  expect said("{start} {parts.join(" ")}") == parts.flat_map(part => said("{start} {part}"))
}

const vocabulary: List<Text> = [
  "mary", "tom's", "born", "died", "married", "aged", "alive", "son", "of", "and", "about",
  "between", "to", "in", "at", "before", "after", "under", "years", "older", "than", "wedding",
  "death", "0", "999", "9999", "1890s", "a", "same", "=",
]

test "no run of words makes the reader panic or hang" (picks: List<u8>, about: Margin) {
  text = picks.map(pick => vocabulary[Int(pick) % vocabulary.size]).join(" ")
  _ = read("mary {each("", "born", "aged 5", "married tom")} {text}", about) catch _ {}
}

test "someone called Than can be a relative" {
  expect said("ann mother of than") == [kin("ann", :mother, "than")]
}

// The "to" is spelled out, since `married to` alone can't be told from a marriage to someone's tag.
const forms: List<Text> = [
  "TAG born 1890",
  "TAG mother of zoe",
  "zoe a son of TAG",
  "zoe child of ann and TAG",
  "zoe twin of TAG",
  "zoe married to TAG in 1920",
  "zoe older than TAG",
  "zoe a year older than TAG",
  "zoe aged 5 at TAG's death",
  "zoe died two years after the wedding of TAG",
]

test "a word of the marks' own is as good a tag as any other" {
  tag = each(vocabulary.filter(word => words.is_tag(word)))
  form = each(forms)
  expect "{said(form.replace("TAG", tag))}"
    == "{said(form.replace("TAG", "pat"))}".replace("\"pat\"", "\"{tag}\"")
}

test "a doubted mark is read like any other, in any capitals" {
  mark = each("doubted: ", "DOUBTED:", "Doubted : ") + "mary married tom in 1920, aged 30"
  expect is_doubted(mark) and said(mark) == said("mary married tom in 1920, aged 30")
}

test "a doubted mark still has to be understood, and can't introduce anyone" {
  rest = each("", "mary bron 1890", "mary born")
  expect complaint("doubted: {rest}") == complaint(rest)
  expect complaint("doubted: doubted: mary died") == `expected a person's tag, but found "doubted:"`
  expect complaint("Doubted: Mary = mary").starts_with("an introduction can't be doubted")
}

test "only the word and its colon, at the start, doubt a mark" {
  expect not is_doubted(each("doubted born 1890", "undoubted: mary died", "mary doubted: died"))
  expect said("doubted mother of ann") == [kin("doubted", :mother, "ann")]
  expect said("Gran: Mary = doubted") == [Phrase.introduction("doubted", "Gran: Mary")]
}
