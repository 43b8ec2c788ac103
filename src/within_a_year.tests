// Draws marks that can contradict each other within one calendar year, and reads the reports.
// What's expected comes from the marks' words, and not from the facts that the program makes of
// them.
import random
import ./conflict_report
import ./facts { Event }
import ./helpers { family_with_marks, findings_in }
import ./history { History }
import ./network { Networks }
import ./suspects_report

fn report_on(marks: [Text]) -> List<Text> {
  history = History.of(family_with_marks(marks))
  conflict_report.report(history.family, history.findings).lines().map(line => copy line)
}

fn headlines(marks: [Text]) -> List<Text> {
  report_on(marks).filter(line => line.starts_with("Conflict") or line.starts_with("Doubt"))
}

fn suspects_among(marks: [Text]) -> Set<Text> {
  family = family_with_marks(marks)
  page = suspects_report.report(family, Networks.of(family), findings_in(family))
  Set.of(marks.filter(mark => page.contains("\{{mark}}")))
}

type Number = Int where 28 <= it <= 33
type Age = exactly(Number) | about(Number) | over(Number) | under(Number) | or_one_more(Number)

// The age as it's written, and each number that it could be.
fn Age.spelled_out(self) -> (Text, Set<Int>) {
  (written, least, most) = match self {
    :exactly(number) => ("{number}", number, number)
    :about(number) => ("about {number}", number - 3, number + 3)
    :over(number) => ("over {number}", number, 120)
    :under(number) => ("under {number}", 0, number - 1)
    :or_one_more(number) => ("{number} to {number + 1}", number, number + 1)
  }

  (written, Set.of(List.filled_by(most - least + 1, at => least + at)))
}

// Two marks that give an age, and whether they're about one person at one event.
table Occasions | one: Str                  | other: Str                                 | is_same: Bool {
  death         | "a died aged AGE"         | "a aged AGE at a's death"                  | true
  wedding       | "a married b aged AGE"    | "a aged AGE at b's wedding"                | true
  birth         | "a aged AGE at c's birth" | "a aged AGE at the birth of c"             | true
  year          | "a aged AGE in 1920"      | "a aged AGE in 1920"                       | false
  same_year     | "a aged AGE at c's birth" | "a aged AGE in the same year as c's birth" | false
  two_events    | "a aged AGE at c's birth" | "a aged AGE at d's birth"                  | false
  two_people    | "a married b aged AGE"    | "b married a aged AGE"                     | false
}

test "one person's ages at one event conflict just when they have no number in common" (
  one: Age,
  other: Age,
) {
  told = each(Occasions.all)
  (written, numbers) = one.spelled_out()
  (other_written, other_numbers) = other.spelled_out()
  first = told.one.replace("AGE", written)
  second = told.other.replace("AGE", other_written)
  apart = numbers.keys().flat_map(number => other_numbers.map(each => (number - each).abs())).min()
    else panic("an age has a number")
  trouble: Text? = if told.is_same and apart == 1 {
    "Pat (a) is given two ages at one event"
  } else if told is not :two_events | :two_people and apart > 1 {
    "the dates are out by at least {(apart - 1).with_noun("year")}"
  } else {
    none
  }

  marks: List<Text> = ["a married b", first, second]
  expect headlines(["a married b", first, "doubted: {second}"])
    == ["Doubt 1: {trouble else "nothing undisputed goes against this"}."]
  if trouble is some(headline) {
    expect headlines(marks) == ["Conflict 1: {headline}."]
    expect suspects_among(marks) == Set.of([first, second])
  } else {
    expect headlines(marks) == []
  }
}

// Events in the lives of P and Q. `said` begins a mark that dates one, and `named` ends a mark.
table Point   | said: Str     | named: Str {
  birth       | "P born"      | "P's birth"
  death       | "P died"      | "P's death"
  wedding     | "P married Q" | "P's wedding"
  other_birth | "Q born"      | "the birth of Q"
  other_death | "Q died"      | "the death of Q"
}

// Two events that may be in one year, and whether the mark keeps `first` from coming after `last`.
table Stretch  | first: Point | last: Point  | mark: Str                               | is_ordered: Bool {
  birth        | :birth       | :birth       | ""                                      | true
  death        | :death       | :death       | ""                                      | true
  wedding      | :wedding     | :wedding     | "P married Q"                           | true
  life         | :birth       | :death       | ""                                      | true
  marriage     | :wedding     | :other_death | "P married Q"                           | true
  mother       | :other_birth | :death       | "P mother of Q"                         | true
  still_alive  | :other_birth | :death       | "P alive at Q's birth"                  | true
  already_born | :birth       | :other_death | "P aged 0 at Q's death"                 | true
  father       | :other_birth | :death       | "P father of Q"                         | false
  twins        | :birth       | :other_birth | "P twin of Q"                           | false
  same_year    | :other_birth | :death       | "P alive in the same year as Q's birth" | false
  childbirth   | :other_birth | :death       | "P died at Q's birth"                   | false
}

table assumed_in(stretch: Stretch) -> Str? {
  :life     => "nobody dies before they are born"
  :marriage => "nobody marries after their death"
  :mother   => "a mother is alive at her child's birth"
  else      => none
}

// Each stretch is about two people of its own.
fn tagged(text: Str, at: Int) -> Text { text.replace("P", "p{at}").replace("Q", "q{at}") }

// Some way to say that an event in the stretch at `from` came before one in the stretch at `to`.
fn came_first(earlier: Point, from: Int, later: Point, to: Int, edit rng: random.Rng) -> Text {
  gap = ["", "a year ", "about two years ", "under five years "][rng.below(4)]
  var forward: List<Text> = [earlier.said], backward: List<Text> = [later.said]
  if earlier == :birth { forward.push("P aged 0") }
  if later == :death { backward.push("P alive") }
  var ways = forward.map(start => "{tagged(start, from)} {gap}before {tagged(later.named, to)}")
    + backward.map(start => "{tagged(start, to)} {gap}after {tagged(earlier.named, from)}")
  if earlier == :birth and later == :birth {
    ways.extend(["p{from} {gap}older than p{to}", "p{to} {gap}younger than p{from}"])
  }

  ways[rng.below(ways.size)]
}

type Ring = List<Stretch> where 1 <= it.size <= 12

test "marks that lead round in a ring conflict just when each step says which came first" (
  drawn: Ring,
  seed: u64,
) {
  ring =
    each(copy drawn[..], drawn.map(stretch => if stretch.is_ordered { stretch } else { :birth }))
  var rng = random.new(seed), marks = List<Text>(), links = List<Text>()
  for at, stretch in ring {
    next = (at + 1) % ring.size
    links.push(came_first(stretch.last, at, ring[next].first, next, edit rng))
    marks.extend(["Jo = p{at}", "Jo = q{at}", tagged(stretch.mark, at), links[at]])
  }

  rng.shuffle(edit marks)
  doubting = marks.map(mark => if mark == links[0] { "doubted: {mark}" } else { mark })
  if not ring.all(stretch => stretch.is_ordered) {
    expect headlines(marks) == []
    expect headlines(doubting) == ["Doubt 1: nothing undisputed goes against this."]
    return
  }

  expect headlines(marks) == ["Conflict 1: these can't all have happened in this order."]
  expect headlines(doubting) == ["Doubt 1: these can't all have happened in this order."]
  expect suspects_among(marks).has_all(Set.of(links))
  expect Set.of(report_on(marks).filter(line => line.contains("Assuming")))
    == Set.of(ring.filter_map(stretch => "  Assuming that {try assumed_in(stretch)}."))
}

test "marks whose years conflict are listed once, and their ages or order still settle nothing" {
  (one, other, event) = each(
    ("a died 1930 aged 70", "a died 1931 aged 71", Event.death("a")),
    ("b born 1855 before a's birth", "b born 1856 after a's birth", Event.birth("b")),
  )
  expect headlines([one, other]) == ["Conflict 1: the dates are out by at least 1 year."]

  years = History.of(family_with_marks([one, other, "a born 1860"])).range(event).years()
  expect years == History.of(family_with_marks(["a born 1860"])).range(event).years()
}
