import random
import ./helpers { Remark, Who, family_in, story_of }

fn history_of(marks: Str) -> History { History.of(family_in([`{A = a} {B = b} {C = c}`, marks])) }

test "both sides of a conflict are kept, and the range rests on neither" {
  history = history_of(`{a born 1890} {a born 1895} {a died 1950}`)
  expect history.range(:birth("a")).years() == Span { least: 1830, most: 1950 }
  expect history.accounts(:birth("a")).map(account => account.range.years())
    == [Span.exactly(1890), Span.exactly(1895)]
}

test "a conflict leaves the years of other people alone" {
  history = history_of(`{a born 1890} {a born 1895} {b born 1920} {b child of a} {c twin of b}`)
  expect history.range(:birth("c")).years() == Span.exactly(1920)
}

test "marriages are in order of time" {
  history = history_of(`{a married b in 1930} {c married a in 1920}`)
  expect history.marriages("a").map(marriage => marriage.spouse) == ["c", "b"]
}

// The statements that the ends of a range cite.
fn cited(range: Range) -> List<StatementId> {
  [range.earliest, range.latest]
    .filter_map(end => end)
    .flat_map(bound => bound.because.filter_map(link => link.reason.statement))
}

test "the statements that a range cites are trusted, and give that range alone" (
  remarks: List<Remark>,
) {
  history = History.of(family_in([story_of(remarks)]))
  for event in history.network.events[1..] {
    number = history.network.number(event)
    range = history.range(event)
    expect cited(range).all(id => not history.disputes.disputed.has(id))
    expect range_in(history.network.timeline(cited(range)), number).years() == range.years()
    for account in history.accounts(event) {
      behind = cited(account.range)
      expect behind.all(id => id == account.statement or not history.disputes.disputed.has(id))
      expect range_in(history.network.timeline(behind), number).years() == account.range.years()
    }
  }
}

test "no stated year of birth is lost" (remarks: List<Remark>) {
  history = History.of(family_in([story_of(remarks)]))
  for remark in remarks {
    :born(who, decade) = remark else continue
    birth = Event.birth(who.name)
    shown = [history.range(birth)] + history.accounts(birth).map(account => account.range)
    expect shown.any(range => range.years() == Span.exactly(decade * 10))
  }
}

// A life that really happened. Times are in months.
data Life { born: Int, died: Int }

// Tells the truth about a line of mothers and daughters, in each of the ways that a story might.
fn true_story(lives: [Life], edit rng: random.Rng) -> Text {
  var marks = List<Text>()
  for at, life in lives {
    then = life.born + rng.below(life.died - life.born + 1)
    age = (then - life.born) / 12
    var truths: List<Text> = [
      "born about {life.born / 12 + rng.below(7) - 3}",
      "born in the {life.born / 120}0s".replace("in the 1900s", "1900 to 1909"),
      "died before {life.died / 12 + 1}",
      "died aged {(life.died - life.born) / 12}",
      "aged {age} in {then / 12}",
      "aged about {age + rng.below(4)} by {then / 12}",
      "alive after {then / 12 - 1}",
    ]
    if lives.get(at - 1) is some(mother) {
      gap = life.born - mother.born
      truths.push("{(gap + rng.below(12)) / 12} years younger than p{at - 1}")
      truths.push("aged {(mother.died - life.born) / 12} at p{at - 1}'s death")
      marks.push("p{at - 1} mother of p{at}")
    }

    marks.push("Mary = p{at}")
    for truth in truths {
      if rng.below(3) == 0 { marks.push("p{at} {truth}") }
    }
  }

  rng.shuffle(edit marks)
  marks.map(mark => "\{{mark}}").join(" ")
}

fn Span.has(self, year: Int) -> Bool { (@least else year) <= year <= (@most else year) }

test "true stories never conflict, and every range holds the true year" (seed: u64) {
  var rng = random.new(seed), lives = List<Life>(), born = 1810 * 12
  for _ in 0..5 {
    next_born = born + 15 * 12 + rng.below(20 * 12)
    lives.push(Life { born, died: next_born + rng.below(14 * 12) })
    born = next_born
  }

  history = History.of(family_in([true_story(lives, edit rng)]))
  expect history.disputes.conflicts.is_empty()
  for at, life in lives {
    expect history.range(:birth("p{at}")).years().has(life.born / 12)
    expect history.range(:death("p{at}")).years().has(life.died / 12)
  }
}
