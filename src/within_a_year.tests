// Draws marks that can contradict each other within one calendar year, and reads the reports.
// What's expected comes from the marks' words, and not from the facts that the program makes of
// them.
import ./conflict_report
import ./conflicts
import ./helpers { family_with_marks }
import ./history { History }
import ./network { Network }
import ./suspects_report

// The first line of each conflict and doubt.
fn headlines(marks: [Text]) -> List<Text> {
  history = History.of(family_with_marks(marks))
  conflict_report.report(history.family, history.disputes)
    .lines()
    .filter(line => line.starts_with("Conflict") or line.starts_with("Doubt"))
    .map(line => copy line)
}

fn suspects_among(marks: [Text]) -> Set<Text> {
  family = family_with_marks(marks)
  network = Network.of(family)
  page = suspects_report.report(family, network, conflicts.find(family, network))
  Set.of(marks.filter(mark => page.contains("\{{mark}}")))
}

type Number = Int where 28 <= it <= 33
type Age = exactly(Number) | about(Number) | over(Number) | under(Number) | or_one_more(Number)

// The age as it's written, and each number that it could be.
fn Age.spelled_out(self) -> (Text, Set<Int>) {
  (written, least, most) = match self {
    :exactly(number) => ("{number}", number, number)
    :about(number) => ("about {number}", number - 3, number + 3)
    :over(number) => ("over {number}", number, 120)
    :under(number) => ("under {number}", 0, number - 1)
    :or_one_more(number) => ("{number} to {number + 1}", number, number + 1)
  }

  (written, Set.of(List.filled_by(most - least + 1, at => least + at)))
}

// Two marks that give an age, and whether they're about one person at one event.
table Occasions | one: Str                  | other: Str                                 | is_same: Bool {
  death         | "a died aged AGE"         | "a aged AGE at a's death"                  | true
  wedding       | "a married b aged AGE"    | "a aged AGE at b's wedding"                | true
  birth         | "a aged AGE at c's birth" | "a aged AGE at the birth of c"             | true
  year          | "a aged AGE in 1920"      | "a aged AGE in 1920"                       | false
  same_year     | "a aged AGE at c's birth" | "a aged AGE in the same year as c's birth" | false
  two_events    | "a aged AGE at c's birth" | "a aged AGE at d's birth"                  | false
  two_people    | "a married b aged AGE"    | "b married a aged AGE"                     | false
}

test "one person's ages at one event conflict just when they have no number in common" (
  one: Age,
  other: Age,
) {
  told = each(Occasions.all)
  (written, numbers) = one.spelled_out()
  (other_written, other_numbers) = other.spelled_out()
  first = told.one.replace("AGE", written)
  second = told.other.replace("AGE", other_written)
  apart = numbers.keys().flat_map(number => other_numbers.map(each => (number - each).abs())).min()
    else panic("an age has a number")
  trouble: Text? = if told.is_same and apart == 1 {
    "Pat (a) is given two ages at one event"
  } else if told is not :two_events | :two_people and apart > 1 {
    "the dates are out by at least {(apart - 1).with_noun("year")}"
  } else {
    none
  }

  marks: List<Text> = ["a married b", first, second]
  expect headlines(["a married b", first, "doubted: {second}"])
    == ["Doubt 1: {trouble else "nothing undisputed goes against this"}."]
  if trouble is some(headline) {
    expect headlines(marks) == ["Conflict 1: {headline}."]
    expect suspects_among(marks) == Set.of([first, second])
  } else {
    expect headlines(marks) == []
  }
}
