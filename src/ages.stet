// Finds two ages for one person at one event. Ages that are a year apart can share a year of birth,
// so the years alone don't show that they clash.
import ./conflicts { Conflict }
import ./facts { Dating, Event, Span, Tag }
import ./family { Family, StatementId }
import ./network { Network }

data StatedAge { id: StatementId, person: Tag, event: Event, age: Span }

fn at_events(statements: [StatementId], family: Family) -> List<StatedAge> {
  statements.filter_map(id => {
    :dated(Dating { what: :aged(person, age), order: :at, anchor, .. }) =
      family.statements[id].fact else return none
    StatedAge { id, person, event: anchor, age }
  })
}

// Every pair among `believed` that has no number in common, for the people to whom `supposed` gives
// an age. A pair whose years conflict is left out, since that's how it's reported.
pub fn conflicts_from(
  supposed: [StatementId],
  believed: [StatementId],
  family: Family,
  years: Network,
) -> List<Conflict> {
  claim every conflict in result { conflict.trouble is :two_ages(_) }

  people = Set.of(at_events(supposed, family).map(stated => stated.person))
  if people.is_empty() { return [] }
  theirs = believed.filter(id => {
    family.statements[id].fact is :dated(Dating { what: :aged(person, _), .. })
      and people.has(person)
  })

  var found = List<Conflict>()
  for _, told in at_events(theirs, family).group_by(stated => (stated.person, stated.event)) {
    for at, one in told {
      for other in told[at + 1..] {
        if one.age.overlaps(other.age) { continue }
        pair: List<StatementId> = [one.id, other.id]
        if years.surely_allows(pair) or years.judge(pair) is :possible(_) {
          found.push(Conflict { trouble: :two_ages(one.person), statements: pair })
        }
      }
    }
  }

  found
}
