// Follows up each conflict, so that no account wins just because others were quoted first.
import ./conflicts { Conflict }
import ./dates
import ./facts { Tag }
import ./family { Family, StatementId }
import ./findings { Findings }
import ./network { Networks }
import ./timeline { Leeway }

// The undisputed statements have to be ones that can all be true. Each conflict that this adds is
// followed up in its turn.
pub fn chase(edit findings: Findings, family: Family, networks: Networks) {
  claim only_adds_to(findings, old findings, networks)

  if findings.conflicts.is_empty() { return }

  // What follows only disputes more, so what fits these will still fit.
  leeways = Leeways.of(findings.undisputed(family), networks)
  by_person = statements_by_person(family)

  var checked = 0, heard = Set<StatementId>()
  while checked < findings.conflicts.size {
    conflict = copy findings.conflicts[checked]
    checked += 1
    for id in conflict.statements {
      if heard.add(id) {
        add_rivals_of_one(edit findings, id, leeways, family, networks)
      }
    }

    add_rivals_nearby(edit findings, conflict, by_person, family, networks)
  }
}

// Whether nothing has come out of dispute, and no new conflict is a false alarm.
pub spec fn only_adds_to(later: Findings, earlier: Findings, networks: Networks) -> Bool {
  (every id in earlier.disputed { later.disputed.has(id) })
    and every known in later.conflicts { earlier.conflicts.has(known) or known.is_real(networks) }
}

// If three accounts differ, the third mustn't win just because the first two are in dispute.
fn add_rivals_of_one(
  edit findings: Findings,
  id: StatementId,
  leeways: Leeways,
  family: Family,
  networks: Networks,
) {
  claim only_adds_to(findings, old findings, networks)

  surely_fits = leeways.years.surely_allows(networks.years.limits_of(id))
    and leeways.order.surely_allows(networks.order.limits_of(id))
  if not surely_fits { add_rivals(edit findings, [id], family.ids(), networks) }
}

// Nor must an account win just because another that says much the same was quoted first. Going
// beyond the conflict's own people would let one wrong year put whole generations in dispute.
fn add_rivals_nearby(
  edit findings: Findings,
  conflict: Conflict,
  by_person: StatementsByPerson,
  family: Family,
  networks: Networks,
) {
  claim only_adds_to(findings, old findings, networks)

  if conflict.trouble.scale() is none or conflict.statements.size <= 2 { return }
  nearby = about_the_same_people(conflict.statements, family, by_person)
  for id in conflict.statements {
    add_rivals(edit findings, conflict.statements.filter(other => other != id), nearby, networks)
  }
}

// Adds conflicts until those of `others` that are undisputed could be true along with `side`,
// unless `side` is impossible by itself.
fn add_rivals(
  edit findings: Findings,
  side: [StatementId],
  others: [StatementId],
  networks: Networks,
) {
  claim only_adds_to(findings, old findings, networks)

  loop {
    believed = others.filter(id => not findings.disputed.has(id)) + side
    conflict = dates.conflict_among(believed, networks) else return
    is_impossible_alone = conflict.statements.all(id => side.has(id))
    findings.add(conflict)
    if is_impossible_alone { return }
  }
}

data Leeways { years: Leeway, order: Leeway }

fn Leeways.of(undisputed: [StatementId], networks: Networks) -> Leeways {
  Leeways { years: networks.years.leeway(undisputed), order: networks.order.leeway(undisputed) }
}

type StatementsByPerson = Map<Tag, List<StatementId>>

fn statements_by_person(family: Family) -> StatementsByPerson {
  var found: StatementsByPerson = Map()
  for id: StatementId, statement in family.statements {
    for person in statement.fact.people() { found.get_or_insert(person, []).push(id) }
  }

  found
}

// The statements that name nobody but the people in these ones, and their spouses.
fn about_the_same_people(
  statements: [StatementId],
  family: Family,
  by_person: StatementsByPerson,
) -> List<StatementId> {
  named = Set.of(statements.flat_map(id => family.statements[id].fact.people()))
  var people = copy named
  for id in named.keys().flat_map(person => by_person[person]) {
    if family.statements[id].fact is :married(couple) {
      people.extend([couple.first, couple.second])
    }
  }

  Set.of(people.keys().flat_map(person => by_person[person]))
    .keys()
    .filter(id => family.statements[id].fact.people().all(person => people.has(person)))
    .sorted()
}
