import ./family { Family, StatementId }
import ./kinship
import ./story

// The stories are called 1.txt, 2.txt and so on.
pub fn family_in(texts: [Str]) -> Family {
  family.gather(List.filled_by(texts.size, at => story.read("{at + 1}.txt", texts[at])), 3)
}

pub fn ties_in_loops(family: Family) -> List<StatementId> {
  kinship.all_conflicts(family)
    .filter(conflict => conflict.trouble is :own_ancestor)
    .flat_map(conflict => conflict.statements)
}

// Generated marks are about only four people and a few years, so that they often meet.
pub type Who = a | b | c | d
pub type Decade = Int where 185 <= it <= 195
pub type Age = Int where 0 <= it <= 130

pub type Remark =
  | born(Who, Decade)
  | born_about(Who, Decade)
  | died(Who, Decade)
  | married(Who, Who, Decade)
  | aged_at_death(Who, Age, Who)
  | aged_at_wedding(Who, Age, Who, Who)
  | aged(Who, Age, Decade)
  | alive(Who, Decade)
  | older(Who, Who)
  | child(Who, Who)
  | mother(Who, Who)
  | father(Who, Who)
  | grandchild(Who, Who)
  | sibling(Who, Who)
  | twin(Who, Who)

fn Remark.mark(self) -> Text {
  match self {
    :born(who, decade) => "{who} born {decade}0"
    :born_about(who, decade) => "{who} born about {decade}2"
    :died(who, decade) => "{who} died {decade}0"
    :married(who, spouse, _) if who == spouse => "{who} died"
    :married(who, spouse, decade) => "{who} married {spouse} in {decade}5"
    :aged_at_death(who, age, other) => "{who} aged {age} at {other}'s death"
    :aged_at_wedding(who, age, one, other) if one == other => "{who} died aged about {age}"
    :aged_at_wedding(who, age, one, other) =>
      "{one} married {other}} \{{who} aged about {age} at the wedding of {one} and {other}"
    :aged(who, age, decade) => "{who} aged {age} between {decade}0 and {decade}9"
    :alive(who, decade) => "{who} alive in {decade}1"
    :older(who, other) => "{who} older than {other}"
    :child(who, parent) => "{who} child of {parent}"
    :mother(who, child) => "{who} mother of {child}"
    :father(who, child) => "{who} father of {child}"
    :grandchild(who, elder) => "{who} grandchild of {elder}"
    :sibling(who, other) | :twin(who, other) if who == other => "{who} died"
    :sibling(who, other) => "{who} sibling of {other}"
    :twin(who, other) => "{who} twin of {other}"
  }
}

// Everyone has the same name, and each remark has a sentence and a line of its own.
pub fn story_of(remarks: [Remark]) -> Text {
  var text = Who.all.map(who => "\{Pat = {who}}").join(", ") + ".\n"
  for at, remark in remarks { text += "Remark number {at} \{{remark.mark()}}.\n" }
  text
}
