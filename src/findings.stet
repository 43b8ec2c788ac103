// The conflicts that have been found in a family, and the statements that they put in dispute.
import ./conflicts { Conflict }
import ./family { Family, StatementId }
import ./story { Mark }

// `disputed` is in the order in which the statements came into dispute.
pub type Findings {
  pub readonly conflicts: List<Conflict>,
  pub readonly disputed: Set<StatementId>,
}
  // Every side of a conflict is disputed, and nothing is disputed without a conflict to show for
  // it.
  claim every conflict in @conflicts {
    every id in conflict.statements { @disputed.has(id) }
  }
  claim every id in @disputed {
    any conflict in @conflicts { conflict.statements.has(id) }
  }

pub fn Findings.new() -> Findings { Findings { conflicts: [], disputed: Set() } }

pub fn Findings.add(edit self, take conflict: Conflict) {
  claim every id in old @disputed { @disputed.has(id) }
  claim every known in @conflicts { (old @conflicts).has(known) or known == old conflict }

  if @conflicts.any(known => known.statements == conflict.statements) { return }
  @disputed.extend(conflict.statements)
  @conflicts.push(conflict)
}

pub fn Findings.undisputed(self, family: Family) -> List<StatementId> {
  claim every id in result { family.ids().has(id) and not @disputed.has(id) }
  claim every id in family.ids() { @disputed.has(id) or result.has(id) }

  family.ids().filter(id => not @disputed.has(id))
}

// The positions of the conflicts that any of these statements is in.
pub fn Findings.positions_with(self, statements: [StatementId]) -> List<Size> {
  wanted = statements.filter(id => @disputed.has(id))
  if wanted.is_empty() { return [] }
  var positions = List<Size>()
  for at, conflict in @conflicts {
    if wanted.any(id => conflict.statements.has(id)) { positions.push(at) }
  }

  positions
}

// A mark may say several things, so the same marks can conflict by their years and in another way
// too. They're listed once, by their years, and all that clashes in them stays disputed.
pub fn Findings.merge_repeats(edit self, family: Family) {
  claim @disputed == old @disputed
  claim every known in @conflicts { known.grew_from(old @conflicts) }

  if not @conflicts.any(conflict => conflict.trouble.is_within_a_year()) { return }
  var over_years = Map<List<Mark>, Size>()
  for at, conflict in @conflicts {
    if conflict.trouble is :years(_, _) {
      _ = over_years.get_or_insert(marks_of(conflict, family), at)
    }
  }

  for at in reverse 0..@conflicts.size {
    invariant every known in @conflicts { known.grew_from(old @conflicts) or is_emptied(known) }

    if not @conflicts[at].trouble.is_within_a_year() { continue }
    if over_years.get(marks_of(@conflicts[at], family)) is some(into) { @move_statements(at, into) }
  }

  @conflicts.retain(conflict => not conflict.statements.is_empty())
}

// They're sorted, so that the same marks make the same list.
fn marks_of(conflict: Conflict, family: Family) -> List<Mark> {
  family.marks_in(conflict.statements).sorted()
}

spec fn is_emptied(conflict: Conflict) -> Bool {
  conflict.trouble.is_within_a_year() and conflict.statements.is_empty()
}

// This leaves an empty conflict behind, so that the others keep their positions.
fn Findings.move_statements(edit self, from: Size, into: Size) {
  require @conflicts[from].trouble.is_within_a_year() and @conflicts[into].trouble is :years(_, _)
  claim @disputed == old @disputed
  claim every known in @conflicts {
    (old @conflicts).has(known)
      or is_emptied(known)
      or (known.trouble is :years(_, _) and known.grew_from(old @conflicts))
  }

  more = @conflicts[from].statements.filter(id => not @conflicts[into].statements.has(id))
  @conflicts[into].statements.append(more)
  @conflicts[from].statements.clear()
}
