import random
import ./helpers { Remark, family_in, family_of, story_of }
import ./true_family { TrueFamily }
import ./years_model { Model }

fn history_of(marks: Str) -> History { History.of(family_of("abc", marks)) }

test "both sides of a conflict are kept, and the range rests on neither" {
  history = history_of(`{a born 1890} {a born 1895} {a died 1950}`)
  expect history.range(:birth("a")).years() == Span { least: 1830, most: 1950 }
  expect history.accounts(:birth("a")).map(account => account.range.years())
    == [Span.exactly(1890), Span.exactly(1895)]
}

test "being alive is a side in a dispute about the death, but not in one about the birth" {
  history = history_of(`{a born 1890} {a died 1940} {a alive in 1950}`)
  expect history.accounts(:death("a")).map(account => account.range.years())
    == [Span.exactly(1940), Span { least: 1950, most: 2010 }]
  expect history_of(`{a born 1890} {a aged 5 in 1950} {a died}`).accounts(:death("a")).is_empty()
}

// Whether A's birth has a side, where a twin puts it in 1890 too. The order of the marks decides
// which account is quoted, so this tries many, and answers for those that leave the twin
// undisputed.
fn has_side_despite_twin(written: Str) -> Set<Bool> {
  var marks = "{written}; c born 1890; a twin of c".split(';').map(mark => "\{{mark}}")
  var rng = random.new(0), answers = Set<Bool>()
  for _ in 0..30 {
    rng.shuffle(edit marks)
    history = history_of(`{D = d}` + marks.join(" "))
    expect not history.findings.conflicts.is_empty()
    if history.range(:birth("a")).years() == Span.exactly(1890) {
      answers.add(not history.accounts(:birth("a")).is_empty())
    }
  }

  answers
}

test "an age that changes no years is a side for the birth if any conflict is over the birth" {
  marks = each(
    "a aged 10 in 1901; a mother of b; b born 1901",
    "a aged 11 in 1901; a child of b; b born 1879",
    "a aged 10 in 1901; a mother of b; b born 1895; a died before d's birth; d born 1899",
  )
  expect has_side_despite_twin(marks) == Set.of([true])
}

test "it isn't if the conflict is only over being alive, or it's impossible by itself" {
  marks = each(
    "a aged 10 in 1901; a died 1890",
    "a aged 10 in 1901; a died aged five",
    "a aged 10 in 1901; a died before b's birth; b born 1895",
    "a alive in 1901; a died 1895",
    "a alive in 1890; a child of b; b born 1900",
    "a aged 130 in 2020",
  )
  expect has_side_despite_twin(marks) == Set.of([false])
}

test "a disputed age that would change the birth is a side for it, whatever its conflict" {
  history = history_of(`{a born about 1890} {a aged 10 in 1901} {a died 1895}`)
  expect history.accounts(:birth("a")).map(account => account.range.years())
    == [Span { least: 1890, most: 1891 }]
}

test "a conflict leaves the years of other people alone" {
  history = history_of(`{a born 1890} {a born 1895} {b born 1920} {b child of a} {c twin of b}`)
  expect history.range(:birth("c")).years() == Span.exactly(1920)
}

test "a mark that puts an event before itself gives no years" {
  history = history_of(`{a born 1890} {a died before a's birth}`)
  expect history.findings.conflicts.size == 1 and history.accounts(:death("a")).is_empty()
}

test "marriages are in order of time" {
  history = history_of(`{a married b in 1930} {c married a in 1920}`)
  expect history.marriages("a").map(marriage => marriage.spouse) == ["c", "b"]
}

// The statements that the ends of a range cite.
fn cited(range: Range) -> List<StatementId> {
  [range.earliest, range.latest]
    .filter_map(end => end)
    .flat_map(bound => bound.because.filter_map(link => link.reason.statement))
}

test "the statements that a range cites are undisputed, and give that range alone" (
  remarks: List<Remark>,
) {
  history = History.of(family_in([story_of(remarks)]))
  for event in history.networks.years.events[1..] {
    number = history.networks.years.number(event)
    range = history.range(event)
    expect cited(range).all(id => not history.findings.disputed.has(id))
    expect range_in(history.networks.years.timeline(cited(range)), number).years() == range.years()
    for account in history.accounts(event) {
      behind = cited(account.range)
      expect behind.all(id => id == account.statement or not history.findings.disputed.has(id))
      expect range_in(history.networks.years.timeline(behind), number).years()
        == account.range.years()
    }
  }
}

test "no stated year of birth is lost" (remarks: List<Remark>) {
  history = History.of(family_in([story_of(remarks)]))
  for remark in remarks {
    :born(who, decade) = remark else continue
    birth = Event.birth(who.name)
    shown = [history.range(birth)] + history.accounts(birth).map(account => account.range)
    expect shown.any(range => range.years() == Span.exactly(decade * 10))
  }
}

fn Span.has(self, year: Int) -> Bool { (@least else year) <= year <= (@most else year) }

test "true stories never conflict, and every range holds the true year" (seed: u64) {
  var rng = random.new(seed)
  truth = TrueFamily.draw(edit rng)
  history = History.of(family_in([truth.story(edit rng)]))
  expect history.findings.conflicts.is_empty()
  for each in truth.happenings() {
    expect history.range(each.event).years().has(each.month / 12)
  }
}

test "one wrong year is in every conflict, and pushes no true year out of its range" (seed: u64) {
  var rng = random.new(seed)
  truth = TrueFamily.draw(edit rng)
  all = truth.happenings()
  disputed = all[rng.below(all.size)]
  right = disputed.month / 12
  wrong = right + [-40, -1, 1, 40][rng.below(4)]
  history = History.of(family_in([
    truth.story(edit rng),
    "\{{disputed.said} in {right}}",
    "\{{disputed.said} in {wrong}}",
  ]))

  for conflict in history.findings.conflicts {
    marks = conflict.statements.flat_map(id => history.family.statements[id].marks)
    expect marks.any(mark => mark.place.file == "3.txt")
  }

  for each in all {
    expect history.range(each.event).years().has(each.month / 12)
  }

  sides = history.accounts(disputed.event).map(account => account.range.years())
  expect sides.has(Span.exactly(right)) and sides.has(Span.exactly(wrong))
}

test "a wrong year that's found out isn't believed for being told twice" (seed: u64) {
  var rng = random.new(seed)
  truth = TrueFamily.draw(edit rng)
  all = truth.happenings()
  story = truth.story(edit rng)
  mistaken = all[rng.below(all.size)]
  said = mistaken.said
  wrong = mistaken.month / 12 + each(-100, -40, 40, 100)
  history = History.of(family_in([
    story,
    "\{{said} in {wrong}}",
    "\{{said} before {wrong + 1}} \{{said} after {wrong - 1}}",
  ]))

  if history.findings.conflicts.is_empty() { return }
  for happening in all {
    expect history.range(happening.event).years().has(happening.month / 12)
  }
}

fn expect_the_models_years(history: History) {
  family = history.family
  undisputed = family.ids().filter(id => not history.findings.disputed.has(id))
  model = Model.of(family, undisputed)
  expect model.is_possible()
  for event in history.networks.years.events[1..] {
    expect history.range(event).years() == model.years(event)
    for account in history.accounts(event) {
      expect account.range.years()
        == Model.of(family, undisputed + [account.statement]).years(event)
    }
  }
}

test "each range is just the years that a plain model allows" (remarks: List<Remark>) {
  expect_the_models_years(History.of(family_in([story_of(remarks)])))
}

test "each range in a true story is just the years that a plain model allows" (seed: u64) {
  var rng = random.new(seed)
  expect_the_models_years(History.of(family_in([TrueFamily.draw(edit rng).story(edit rng)])))
}
