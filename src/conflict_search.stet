// Finds the statements that can't all be true. None of them is dropped, and none is preferred: they
// are all disputed, and the years are worked out from the rest.
import ./ages
import ./conflicts { Conflict }
import ./dates
import ./facts { Tag }
import ./family { Family, StatementId }
import ./kinship
import ./network { Networks }

// `disputed` is in the order in which the statements came into dispute.
pub type Disputes {
  pub readonly conflicts: List<Conflict>,
  pub readonly disputed: Set<StatementId>,
}
  // Every side of a conflict is disputed, and nothing is disputed without a conflict to show for
  // it.
  claim every conflict in @conflicts {
    every id in conflict.statements { @disputed.has(id) }
  }
  claim every id in @disputed {
    any conflict in @conflicts { conflict.statements.has(id) }
  }

fn Disputes.add(edit self, take conflict: Conflict) {
  claim every id in old @disputed { @disputed.has(id) }
  claim every known in @conflicts { (old @conflicts).has(known) or known == old conflict }

  if @conflicts.any(known => known.statements == conflict.statements) { return }
  @disputed.extend(conflict.statements)
  @conflicts.push(conflict)
}

pub fn Disputes.trusted(self, family: Family) -> List<StatementId> {
  claim every id in result { family.ids().has(id) and not @disputed.has(id) }
  claim every id in family.ids() { @disputed.has(id) or result.has(id) }

  family.ids().filter(id => not @disputed.has(id))
}

// The positions of the conflicts that any of these statements is in.
pub fn Disputes.positions_with(self, statements: [StatementId]) -> List<Size> {
  wanted = statements.filter(id => @disputed.has(id))
  if wanted.is_empty() { return [] }
  var positions = List<Size>()
  for at, conflict in @conflicts {
    if wanted.any(id => conflict.statements.has(id)) { positions.push(at) }
  }

  positions
}

// Afterward the dates in the trusted statements can all be true, even together with any one that's
// disputed, unless that one is impossible by itself. And whichever statement in a conflict over
// dates is the wrong one, the rest of it fits what's trusted about the same people.
pub fn find(family: Family, networks: Networks) -> Disputes {
  // Some years, and some order of events, fit all that's left undisputed.
  claim networks.is_possible(result.trusted(family))

  // There are no false alarms: no years fit a conflict over years, and no order one over order.
  claim every conflict in result.conflicts { conflict.is_real(networks) }

  var disputes = Disputes { conflicts: [], disputed: Set() }
  for conflict in kinship.all_conflicts(family) { disputes.add(conflict) }
  for pair in dates.head_on(family, networks.years) {
    disputes.add(
      dates.conflict_among(pair, networks) else panic("opposite limits contradict each other")
    )
  }

  disputes.add_pairs_within_a_year(family, networks)
  while dates.conflict_among(disputes.trusted(family), networks) is some(conflict) {
    disputes.add(conflict)
  }

  // What follows only disputes more, so what fits these will still fit.
  consistent = disputes.trusted(family)
  if disputes.conflicts.is_empty() { return disputes }
  years_leeway = networks.years.leeway(consistent)
  order_leeway = networks.order.leeway(consistent)
  by_person = statements_by_person(family)

  var checked = 0, heard = Set<StatementId>()
  while checked < disputes.conflicts.size {
    invariant every each in family.ids() { disputes.disputed.has(each) or consistent.has(each) }
    invariant every known in disputes.conflicts { known.is_real(networks) }

    conflict = copy disputes.conflicts[checked]
    checked += 1

    // If three accounts differ, the third mustn't win just because the first two are in dispute.
    for id in conflict.statements {
      if not heard.add(id) { continue }
      surely_fits = years_leeway.surely_allows(networks.years.limits_of(id))
        and order_leeway.surely_allows(networks.order.limits_of(id))
      if not surely_fits { disputes.add_rivals([id], family.ids(), networks) }
    }

    // Nor must an account win just because another that says much the same was quoted first. Going
    // beyond these people would let one wrong year put whole generations in dispute.
    if conflict.trouble is not :years(_, _) | :order(_) or conflict.statements.size <= 2 {
      continue
    }

    nearby = about_the_same_people(conflict.statements, family, by_person)
    for id in conflict.statements {
      disputes.add_rivals(conflict.statements.filter(other => other != id), nearby, networks)
    }
  }

  spec unmerged = disputes.conflicts
  disputes.merge_repeats(family)
  proof stay_real(unmerged, disputes.conflicts, networks)
  disputes
}

// Adds the pairs that give two ages at one event or opposite orders, unless their years conflict.
// Ages only clash in pairs, and these are all of them, so no later search has to look at ages.
fn Disputes.add_pairs_within_a_year(edit self, family: Family, networks: Networks) {
  claim every known in @conflicts { (old @conflicts).has(known) or known.is_real(networks) }

  for conflict in ages.conflicts_among(family.ids(), family) {
    if networks.years.judge(conflict.statements) is :possible(_) { @add(conflict) }
  }

  for pair in dates.head_on(family, networks.order) {
    conflict =
      dates.conflict_among(pair, networks) else panic("opposite limits contradict each other")
    if conflict.trouble is :order(_) { @add(conflict) }
  }
}

proof fn stay_real(earlier: [Conflict], later: [Conflict], networks: Networks) {
  require every conflict in earlier { conflict.is_real(networks) }
  require every conflict in later { conflict.grew_from(earlier) }
  claim every conflict in later { conflict.is_real(networks) }
}

// A mark may say several things, so the same marks can conflict by their years and in another way
// too. They're listed once, by their years, and all that clashes in them stays disputed.
fn Disputes.merge_repeats(edit self, family: Family) {
  claim @disputed == old @disputed
  claim every known in @conflicts { known.grew_from(old @conflicts) }

  if not @conflicts.any(conflict => conflict.trouble is :order(_) | :two_ages(_)) { return }
  var marks = @conflicts.map(
    conflict => Set.of(conflict.statements.flat_map(id => family.statements[id].marks))
  )
  for at in reverse 0..@conflicts.size {
    if @conflicts[at].trouble is not :order(_) | :two_ages(_) { continue }
    for other in 0..@conflicts.size {
      if @conflicts[other].trouble is not :years(_, _) or marks[other] != marks[at] { continue }
      @merge(at, other)
      _ = marks.remove(at)
      break
    }
  }
}

fn Disputes.merge(edit self, from: Size, into: Size) {
  require from != into
  claim @disputed == old @disputed
  claim every known in @conflicts { known.grew_from(old @conflicts) }

  more = @conflicts[from].statements.filter(id => not @conflicts[into].statements.has(id))
  @conflicts[into].statements.append(more)
  _ = @conflicts.remove(from)
}

// Adds conflicts until those of `others` that are undisputed could be true along with `side`,
// unless `side` is impossible by itself.
fn Disputes.add_rivals(edit self, side: [StatementId], others: [StatementId], networks: Networks) {
  claim every id in old @disputed { @disputed.has(id) }
  claim every known in @conflicts { (old @conflicts).has(known) or known.is_real(networks) }

  loop {
    believed = others.filter(id => not @disputed.has(id)) + side
    conflict = dates.conflict_among(believed, networks) else return
    is_impossible_alone = conflict.statements.all(id => side.has(id))
    @add(conflict)
    if is_impossible_alone { return }
  }
}

type StatementsByPerson = Map<Tag, List<StatementId>>

fn statements_by_person(family: Family) -> StatementsByPerson {
  var found: StatementsByPerson = Map()
  for id: StatementId, statement in family.statements {
    for person in statement.fact.people() { found.get_or_insert(person, []).push(id) }
  }

  found
}

// The statements that name nobody but the people in these ones, and their spouses.
fn about_the_same_people(
  statements: [StatementId],
  family: Family,
  by_person: StatementsByPerson,
) -> List<StatementId> {
  named = Set.of(statements.flat_map(id => family.statements[id].fact.people()))
  var people = copy named
  for id in named.keys().flat_map(person => by_person[person]) {
    if family.statements[id].fact is :married(couple) {
      people.extend([couple.first, couple.second])
    }
  }

  Set.of(people.keys().flat_map(person => by_person[person]))
    .keys()
    .filter(id => family.statements[id].fact.people().all(person => people.has(person)))
    .sorted()
}

// One conflict of kinship or dates that would come of believing `supposed` as well as `trusted`,
// which has to have none by itself.
pub fn on_supposing(
  supposed: [StatementId],
  trusted: [StatementId],
  family: Family,
  networks: Networks,
) -> Conflict? {
  claim if result is none { networks.is_possible(trusted + supposed) }
  claim if result is some(conflict) { conflict.is_real(networks) }

  believed = trusted + supposed
  has_kinship = supposed.any(id => family.statements[id].fact is :kin(_))
  if has_kinship and kinship.conflicts_among(believed, family).first() is some(conflict) {
    return conflict
  }

  dates.conflict_among(believed, networks) else ages.conflict_from(supposed, believed, family)
}
