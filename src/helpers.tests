import ./conflict_search
import ./facts { Fact }
import ./family { Family, Statement, StatementId }
import ./findings { Findings }
import ./kinship
import ./network { Networks }
import ./story
import ./years_model { Model }

// The stories are called 1.txt, 2.txt and so on.
pub fn family_in(texts: [Str]) -> Family {
  stories = List.filled_by(texts.size, at => story.read("{at + 1}.txt", texts[at]))
  family.gather(List.filled_by(stories.size, at => stories[at]), 3)
}

// Introduces a person for each letter: "ab" gives `{A = a} {B = b}`.
pub fn cast_of(tags: Str) -> Text {
  tags.char_list().map(tag => "\{{"{tag}".upper_ascii()} = {tag}}").join(" ")
}

// The cast is in 1.txt, and the marks are in 2.txt.
pub fn family_of(tags: Str, marks: Str) -> Family { family_in([cast_of(tags), marks]) }

pub fn findings_in(family: Family) -> Findings { conflict_search.find(family, Networks.of(family)) }

pub fn ties_in_loops(family: Family) -> List<StatementId> {
  kinship.all_conflicts(family)
    .filter(conflict => conflict.trouble is :own_ancestor)
    .flat_map(conflict => conflict.statements)
}

// Generated marks are about only four people and a few years, so that they often meet.
pub type Who = a | b | c | d
pub type Decade = Int where 185 <= it <= 195
pub type Age = Int where 0 <= it <= 130

pub type Remark =
  | born(Who, Decade)
  | born_about(Who, Decade)
  | died(Who, Decade)
  | married(Who, Who, Decade)
  | aged_at_death(Who, Age, Who)
  | aged_at_wedding(Who, Age, Who, Who)
  | aged(Who, Age, Decade)
  | alive(Who, Decade)
  | older(Who, Who)
  | died_before_birth(Who, Who)
  | died_after_death(Who, Who)
  | child(Who, Who)
  | mother(Who, Who)
  | father(Who, Who)
  | grandchild(Who, Who)
  | sibling(Who, Who)
  | twin(Who, Who)

fn Remark.mark(self) -> Text {
  match self {
    :born(who, decade) => "{who} born {decade}0"
    :born_about(who, decade) => "{who} born about {decade}2"
    :died(who, decade) => "{who} died {decade}0"
    :married(who, spouse, _) if who == spouse => "{who} died"
    :married(who, spouse, decade) => "{who} married {spouse} in {decade}5"
    :aged_at_death(who, age, other) => "{who} aged {age} at {other}'s death"
    :aged_at_wedding(who, age, one, other) if one == other => "{who} died aged about {age}"
    :aged_at_wedding(who, age, one, other) =>
      "{one} married {other}} \{{who} aged about {age} at the wedding of {one} and {other}"
    :aged(who, age, decade) => "{who} aged {age} between {decade}0 and {decade}9"
    :alive(who, decade) => "{who} alive in {decade}1"
    :older(who, other) => "{who} older than {other}"
    :died_before_birth(who, other) => "{who} died before {other}'s birth"
    :died_after_death(who, other) => "{who} died one year after {other}'s death"
    :child(who, parent) => "{who} child of {parent}"
    :mother(who, child) => "{who} mother of {child}"
    :father(who, child) => "{who} father of {child}"
    :grandchild(who, elder) => "{who} grandchild of {elder}"
    :sibling(who, other) | :twin(who, other) if who == other => "{who} died"
    :sibling(who, other) => "{who} sibling of {other}"
    :twin(who, other) => "{who} twin of {other}"
  }
}

// Everyone has the same name, and each remark has a sentence and a line of its own.
pub fn story_of(remarks: [Remark]) -> Text {
  var text = Who.all.map(who => "\{Pat = {who}}").join(", ") + ".\n"
  for at, remark in remarks { text += "Remark number {at} \{{remark.mark()}}.\n" }
  text
}

// What's between the braces of each mark. A remark may have two.
pub fn marks_of(remarks: [Remark]) -> List<Text> {
  remarks.flat_map(remark => remark.mark().split_text("} \{").map(mark => copy mark))
}

// Each mark has a sentence and a line of its own in 2.txt. An empty one leaves just its sentence.
pub fn family_with_marks(marks: [Text]) -> Family {
  lines = List.filled_by(marks.size, at => "Remark number {at} \{{marks[at]}}.".replace(" \{}", ""))
  family_in([story_of([]), lines.join("\n")])
}

// Whether these facts have no conflict. The dates go by the plain model, and the kinship by the
// search of a whole family, which kinship.tests compares with a model of its own.
pub fn could_all_be_true(facts: [Fact], family: Family, by_years_alone: Bool = false) -> Bool {
  alone = Family {
    people: family.people,
    statements: Set.of(facts).map(fact => Statement { fact, marks: [] }),
    doubted: Map(),
  }

  model = Model.of(alone, alone.ids())
  dates_fit = if by_years_alone { model.years_fit() } else { model.is_possible() }
  kinship.all_conflicts(alone).is_empty() and dates_fit
}

pub data Telling { remark: Remark, is_doubted: Bool }

pub fn marks_with_doubts(tellings: [Telling]) -> List<Text> {
  tellings.flat_map(told => {
    marks_of([told.remark]).map(mark => if told.is_doubted { "doubted: {mark}" } else { mark })
  })
}
