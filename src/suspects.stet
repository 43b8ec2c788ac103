// Groups conflicts into disputes, and finds the marks that would settle one by being doubted. It
// sets none of them aside.
import graph
import ./conflict_search
import ./conflicts { Conflict }
import ./family { Family, StatementId }
import ./findings { Findings }
import ./network { Networks }
import ./story { Mark }

// Conflicts that share a mark, directly or through other conflicts.
pub data Dispute { conflicts: List<Conflict> }

pub fn Dispute.statements(self) -> List<StatementId> {
  Set.of(@conflicts.flat_map(conflict => conflict.statements)).keys().sorted()
}

// They're in order of their first conflict.
pub fn group(family: Family, findings: Findings) -> List<Dispute> {
  var linked = graph.UnionFind.new(), first_with = Map<Mark, Size>()
  for at, conflict in findings.conflicts {
    for mark in family.marks_in(conflict.statements) {
      _ = linked.union(at, first_with.get_or_insert(mark, at))
    }
  }

  var groups = Map<Size, List<Conflict>>()
  for at, conflict in findings.conflicts {
    groups.get_or_insert(linked.find(at), []).push(conflict)
  }

  groups.map((_, together) => Dispute { conflicts: together })
}

// The marks without which the rest of the dispute would have no conflict, even along with all
// that's undisputed.
pub fn Dispute.suspects(
  self,
  undisputed: [StatementId],
  family: Family,
  networks: Networks,
) -> List<Mark> {
  // Without any one of them, some years and some order of events fit all that's left.
  claim every mark in result {
    networks.is_possible(
      left_without(mark, undisputed, family) + left_without(mark, @statements(), family)
    )
  }

  statements = @statements()
  family.marks_in(statements).filter(mark => {
    if not @conflicts.all(conflict => depends_on(conflict, mark, family)) { return false }
    rest = left_without(mark, statements, family)
    conflict_search.on_supposing(rest, left_without(mark, undisputed, family), family, networks)
      is none
  })
}

// The marks that are in the most of its conflicts, with all ties.
pub fn Dispute.most_involved(self, family: Family) -> List<Mark> {
  var counts = Map<Mark, Int>()
  for conflict in @conflicts {
    for mark in family.marks_in(conflict.statements) { counts.increment(mark) }
  }

  most = counts.values().max()
  family.marks_in(@statements()).filter(mark => counts[mark] == most)
}

// A conflict that keeps all its statements without the mark would remain, so it needs no search.
fn depends_on(conflict: Conflict, mark: Mark, family: Family) -> Bool {
  conflict.statements.any(id => family.statements[id].is_only_in(mark))
}

fn left_without(mark: Mark, statements: [StatementId], family: Family) -> List<StatementId> {
  // Whatever another mark says still counts.
  claim every id in statements {
    result.has(id) == any other in family.statements[id].marks { other != mark }
  }

  statements.filter(id => not family.statements[id].is_only_in(mark))
}
