// Makes up a family that could have lived, and tells the truth about it in each way that a story
// might. Times are in months, since a birthday may fall on either side of a wedding.
import random { Rng }
import ./facts { Couple, Event }

data Life { born: Int, died: Int, is_woman: Bool, parents: List<Size> = [] }
data Wedding { wife: Size, husband: Size, month: Int }

// A person's tag is "p" and their position.
pub type TrueFamily { lives: List<Life> = [], weddings: List<Wedding> = [] }

// Half of these are at an end of the range, where a rule that's out by one would show.
fn months(least: Int, most: Int, edit rng: Rng) -> Int {
  [least, most].get(rng.below(4)) else least + rng.below(most - least + 1)
}

// Three marriages, each of someone who is already in the family, so some people marry twice.
pub fn TrueFamily.draw(edit rng: Rng) -> TrueFamily {
  var family = TrueFamily {}
  _ = family.add_person(1750 * 12 + rng.below(12), rng.chance(0.5), [])
  for _ in 0..3 { family.add_marriage(rng.below(family.lives.size), edit rng) }
  for edit life in family.lives {
    life.died = months(life.died, life.born + 120 * 12, edit rng)
  }

  family
}

// Until the family is complete, `died` is the month that a person has to live to.
fn TrueFamily.add_person(edit self, born: Int, is_woman: Bool, parents: [Size]) -> Size {
  @lives.push(Life { born, died: born, is_woman, parents })
  @lives.size - 1
}

fn TrueFamily.keep_alive(edit self, person: Size, month: Int) {
  @lives[person].died = max(@lives[person].died, month)
}

fn TrueFamily.add_marriage(edit self, person: Size, edit rng: Rng) {
  month = @lives[person].born + months(12 * 12, 50 * 12, edit rng)
  is_woman = @lives[person].is_woman
  spouse = @add_person(month - months(12 * 12, 50 * 12, edit rng), not is_woman, [])
  (wife, husband) = if is_woman { (person, spouse) } else { (spouse, person) }
  @weddings.push(Wedding { wife, husband, month })
  @keep_alive(wife, month)
  @keep_alive(husband, month)

  last_chance = min(@lives[wife].born + 60 * 12, @lives[husband].born + 90 * 12)
  for _ in 0..rng.below(3) {
    born = months(month, last_chance, edit rng)
    _ = @add_person(born, rng.chance(0.5), [wife, husband])
    if rng.chance(0.2) { _ = @add_person(born, rng.chance(0.5), [wife, husband]) }
    @keep_alive(wife, born)
    @keep_alive(husband, born - 9)
  }
}

// `said` begins a mark that dates the event, and each of `names` can end one.
pub data Happening { event: Event, month: Int, said: Text, names: List<Text> }

pub fn TrueFamily.happenings(self) -> List<Happening> {
  var all = @weddings.map(wedding => @happening_of(wedding))
  for at, life in @lives {
    all.push(Happening {
      event: :birth("p{at}"),
      month: life.born,
      said: "p{at} born",
      names: ["p{at}'s birth", "the birth of p{at}"],
    })

    all.push(Happening {
      event: :death("p{at}"),
      month: life.died,
      said: "p{at} died",
      names: ["p{at}'s death", "the death of p{at}"],
    })
  }

  all
}

fn TrueFamily.happening_of(self, wedding: Wedding) -> Happening {
  Wedding { wife, husband, month } = wedding
  var names: List<Text> = ["the wedding of p{husband} and p{wife}"]
  for spouse in [wife, husband] {
    if @weddings.count(each => each.wife == spouse or each.husband == spouse) == 1 {
      names.extend(["p{spouse}'s wedding", "the wedding of p{spouse}"])
    }
  }

  event = Event.wedding(Couple.of("p{wife}", "p{husband}"))
  Happening { event, month, said: "p{wife} married p{husband}", names }
}

// Everyone has the same name. Each wedding and each life has a paragraph of its own.
pub fn TrueFamily.story(self, edit rng: Rng) -> Text {
  all = @happenings()
  var paragraphs = List<List<Text>>()
  for wedding in @weddings { paragraphs.push(@wedding_marks(wedding, all, edit rng)) }
  for at in 0..@lives.size {
    truths = @life_marks(at, all, edit rng) + @kin_marks(at)
    paragraphs.push(["Mary = p{at}"] + some_of(truths, edit rng))
  }

  rng.shuffle(edit paragraphs)
  for edit marks in paragraphs { rng.shuffle(edit marks) }
  paragraphs.map(marks => marks.map(mark => "\{{mark}}").join(" ")).join("\n\n")
}

fn some_of(truths: [Text], edit rng: Rng) -> List<Text> { rng.sample(truths, truths.size / 3) }

fn one_of(truths: [Text], edit rng: Rng) -> Text { truths[rng.below(truths.size)] }

fn TrueFamily.wedding_marks(self, wedding: Wedding, all: [Happening], edit rng: Rng) -> List<Text> {
  Wedding { wife, husband, month } = wedding
  bride_age = age(@lives[wife], month, edit rng)
  groom_age = age(@lives[husband], month, edit rng)
  var truths: List<Text> = [
    "p{wife} married p{husband} {time(month, all, edit rng)}",
    "p{husband} married p{wife} in {month / 12}, aged {groom_age}",
    "p{wife} married p{husband} aged {bride_age}",
  ]
  for guest, life in @lives {
    if life.born <= month <= life.died {
      truths.push("p{guest} aged {age(life, month, edit rng)} at the wedding")
    }
  }

  ["p{wife} married p{husband}"] + some_of(truths, edit rng)
}

fn TrueFamily.life_marks(self, at: Size, all: [Happening], edit rng: Rng) -> List<Text> {
  life = @lives[at]
  then = months(life.born, life.died, edit rng)
  var truths: List<Text> = [
    "born {time(life.born, all, edit rng)}",
    "died {time(life.died, all, edit rng)}",
    "died aged {age(life, life.died, edit rng)}",
    "aged {age(life, then, edit rng)} {time(then, all, edit rng)}",
    "alive {time(then, all, edit rng)}",
  ]
  if rng.choice(all.filter(each => life.born <= each.month <= life.died)) is some(seen) {
    truths.push("aged {age(life, seen.month, edit rng)} at {one_of(seen.names, edit rng)}")
  }

  other = rng.below(@lives.size)
  side = if life.born < @lives[other].born { "older" } else { "younger" }
  if life.born != @lives[other].born {
    truths.push("{years_between(life.born, @lives[other].born, edit rng)} {side} than p{other}")
  }

  truths.map(truth => "p{at} {truth}")
}

fn TrueFamily.kin_marks(self, at: Size) -> List<Text> {
  life = @lives[at]
  var truths = List<Text>()
  for parent in life.parents {
    truths.push("p{parent} {if @lives[parent].is_woman { "mother" } else { "father" }} of p{at}")
    truths.push("p{at} child of p{parent}")
    for elder in @lives[parent].parents { truths.push("p{at} grandchild of p{elder}") }
  }

  for earlier, other in @lives[..at] {
    if not other.parents.any(parent => life.parents.has(parent)) { continue }
    if (other.born - life.born).abs() <= 50 * 12 { truths.push("p{at} sibling of p{earlier}") }
    if other.born == life.born and other.parents == life.parents {
      truths.push("p{at} twin of p{earlier}")
    }
  }

  truths
}

fn age(life: Life, month: Int, edit rng: Rng) -> Text {
  years = (month - life.born) / 12
  var truths: List<Text> = [
    "{years}",
    "about {max(years + months(-3, 3, edit rng), 0)}",
    "{max(years - rng.below(3), 0)} to {years + rng.below(3)}",
  ]
  one_of(truths + over_and_under(month - life.born), edit rng)
}

// The nearest whole years on either side of a length of time. A month more than 70 years is
// over 70.
fn over_and_under(length: Int) -> List<Text> {
  var truths: List<Text> = ["under {length / 12 + 1}"]
  if length > 0 { truths.push("over {(length - 1) / 12}") }
  truths
}

// The gap may be rounded either way, or left out, as in "before the wedding".
fn years_between(one: Int, other: Int, edit rng: Rng) -> Text {
  rounded = ((one - other).abs() + rng.below(12)) / 12
  roughly = max((one / 12 - other / 12).abs() + months(-3, 3, edit rng), 0)
  bound = one_of(over_and_under((one - other).abs()), edit rng)
  one_of(["", "{rounded} years", "about {roughly} years", "{bound} years"], edit rng)
}

// Dates a month by the calendar, or by another event.
fn time(month: Int, all: [Happening], edit rng: Rng) -> Text {
  year = month / 12
  if rng.chance(0.3) {
    other = all[rng.below(all.size)]
    name = one_of(other.names, edit rng)
    if other.month == month or (other.month / 12 == year and rng.chance(0.5)) {
      return "in the same year as {name}"
    }

    side = if month < other.month { "before" } else { "after" }
    return "{years_between(month, other.month, edit rng)} {side} {name}"
  }

  var truths: List<Text> = [
    "in {year}",
    "about {year + months(-3, 3, edit rng)}",
    "before {year + 1}",
    "after {year - 1}",
    "by {year}",
    "between {year - rng.below(3)} and {year + rng.below(3)}",
  ]
  if year % 100 >= 10 { truths.push("in the {year / 10}0s") }
  one_of(truths, edit rng)
}
