// Finds the statements that can't all be true. None of them is dropped, and none is preferred: they
// are all disputed, and the years are worked out from the rest.
import ./ages
import ./conflicts { Conflict }
import ./dates
import ./facts { Tag }
import ./family { Family, StatementId }
import ./findings { Findings }
import ./kinship
import ./network { Networks }

// Afterward the dates in the trusted statements can all be true, even together with any one that's
// disputed, unless that one is impossible by itself. And whichever statement in a conflict over
// dates is the wrong one, the rest of it fits what's trusted about the same people.
pub fn find(family: Family, networks: Networks) -> Findings {
  // Some years, and some order of events, fit all that's left undisputed.
  claim networks.is_possible(result.trusted(family))

  // There are no false alarms: no years fit a conflict over years, and no order one over order.
  claim every conflict in result.conflicts { conflict.is_real(networks) }

  var findings = Findings.new()
  for conflict in kinship.all_conflicts(family) { findings.add(conflict) }
  for pair in dates.head_on(family, networks.years) {
    findings.add(
      dates.conflict_among(pair, networks) else panic("opposite limits contradict each other")
    )
  }

  add_pairs_within_a_year(edit findings, family, networks)
  while dates.conflict_among(findings.trusted(family), networks) is some(conflict) {
    findings.add(conflict)
  }

  // What follows only disputes more, so what fits these will still fit.
  consistent = findings.trusted(family)
  if findings.conflicts.is_empty() { return findings }
  years_leeway = networks.years.leeway(consistent)
  order_leeway = networks.order.leeway(consistent)
  by_person = statements_by_person(family)

  var checked = 0, heard = Set<StatementId>()
  while checked < findings.conflicts.size {
    invariant every each in family.ids() { findings.disputed.has(each) or consistent.has(each) }
    invariant every known in findings.conflicts { known.is_real(networks) }

    conflict = copy findings.conflicts[checked]
    checked += 1

    // If three accounts differ, the third mustn't win just because the first two are in dispute.
    for id in conflict.statements {
      if not heard.add(id) { continue }
      surely_fits = years_leeway.surely_allows(networks.years.limits_of(id))
        and order_leeway.surely_allows(networks.order.limits_of(id))
      if not surely_fits { add_rivals(edit findings, [id], family.ids(), networks) }
    }

    // Nor must an account win just because another that says much the same was quoted first. Going
    // beyond these people would let one wrong year put whole generations in dispute.
    if conflict.trouble is not :years(_, _) | :order(_) or conflict.statements.size <= 2 {
      continue
    }

    nearby = about_the_same_people(conflict.statements, family, by_person)
    for id in conflict.statements {
      add_rivals(edit findings, conflict.statements.filter(other => other != id), nearby, networks)
    }
  }

  spec unmerged = findings.conflicts
  findings.merge_repeats(family)
  proof stay_real(unmerged, findings.conflicts, networks)
  findings
}

// Adds the pairs that give two ages at one event or opposite orders, unless their years conflict.
// Ages only clash in pairs, and these are all of them, so no later search has to look at ages.
fn add_pairs_within_a_year(edit findings: Findings, family: Family, networks: Networks) {
  claim every known in findings.conflicts {
    (old findings.conflicts).has(known) or known.is_real(networks)
  }

  for conflict in ages.conflicts_among(family.ids(), family) {
    if networks.years.judge(conflict.statements) is :possible(_) { findings.add(conflict) }
  }

  for pair in dates.head_on(family, networks.order) {
    conflict =
      dates.conflict_among(pair, networks) else panic("opposite limits contradict each other")
    if conflict.trouble is :order(_) { findings.add(conflict) }
  }
}

proof fn stay_real(earlier: [Conflict], later: [Conflict], networks: Networks) {
  require every conflict in earlier { conflict.is_real(networks) }
  require every conflict in later { conflict.grew_from(earlier) }
  claim every conflict in later { conflict.is_real(networks) }
}

// Adds conflicts until those of `others` that are undisputed could be true along with `side`,
// unless `side` is impossible by itself.
fn add_rivals(
  edit findings: Findings,
  side: [StatementId],
  others: [StatementId],
  networks: Networks,
) {
  claim every id in old findings.disputed { findings.disputed.has(id) }
  claim every known in findings.conflicts {
    (old findings.conflicts).has(known) or known.is_real(networks)
  }

  loop {
    believed = others.filter(id => not findings.disputed.has(id)) + side
    conflict = dates.conflict_among(believed, networks) else return
    is_impossible_alone = conflict.statements.all(id => side.has(id))
    findings.add(conflict)
    if is_impossible_alone { return }
  }
}

type StatementsByPerson = Map<Tag, List<StatementId>>

fn statements_by_person(family: Family) -> StatementsByPerson {
  var found: StatementsByPerson = Map()
  for id: StatementId, statement in family.statements {
    for person in statement.fact.people() { found.get_or_insert(person, []).push(id) }
  }

  found
}

// The statements that name nobody but the people in these ones, and their spouses.
fn about_the_same_people(
  statements: [StatementId],
  family: Family,
  by_person: StatementsByPerson,
) -> List<StatementId> {
  named = Set.of(statements.flat_map(id => family.statements[id].fact.people()))
  var people = copy named
  for id in named.keys().flat_map(person => by_person[person]) {
    if family.statements[id].fact is :married(couple) {
      people.extend([couple.first, couple.second])
    }
  }

  Set.of(people.keys().flat_map(person => by_person[person]))
    .keys()
    .filter(id => family.statements[id].fact.people().all(person => people.has(person)))
    .sorted()
}

// One conflict of kinship or dates that would come of believing `supposed` as well as `trusted`,
// which has to have none by itself.
pub fn on_supposing(
  supposed: [StatementId],
  trusted: [StatementId],
  family: Family,
  networks: Networks,
) -> Conflict? {
  claim if result is none { networks.is_possible(trusted + supposed) }
  claim if result is some(conflict) { conflict.is_real(networks) }

  believed = trusted + supposed
  has_kinship = supposed.any(id => family.statements[id].fact is :kin(_))
  if has_kinship and kinship.conflicts_among(believed, family).first() is some(conflict) {
    return conflict
  }

  dates.conflict_among(believed, networks) else ages.conflict_from(supposed, believed, family)
}
