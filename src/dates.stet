// Finds statements that no years fit, or no order of events.
import ./conflicts { Conflict }
import ./family { Family, StatementId }
import ./network { Limit, Network, Networks }
import ./rules { Assumption, Scale }

// Statements that conflict by their years are never said to be out of order.
pub fn conflict_among(believed: [StatementId], networks: Networks) -> Conflict? {
  claim if result is none { networks.is_possible(believed) }
  claim if result is some(conflict) { conflict.is_real(networks) }

  conflict_on(networks.years, believed) else conflict_on(networks.order, believed)
}

// Returns a conflict in which every statement plays a part: without any one, the others could be
// true.
fn conflict_on(network: Network, believed: [StatementId]) -> Conflict? {
  claim if result is none { network.is_possible(believed) }
  claim if result is some(conflict) {
    conflict.is_on(network.scale) and not network.is_possible(conflict.statements)
  }

  :impossible(blamed) = network.judge(believed) else return none
  var conflict = conflict_in(blamed, network.scale)
  for left_out in copy conflict.statements {
    if not conflict.statements.has(left_out) { continue }
    others = conflict.statements.filter(id => id != left_out)
    if network.surely_allows(others) { continue }
    if network.judge(others) is :impossible(fewer) { conflict = conflict_in(fewer, network.scale) }
  }

  conflict
}

fn conflict_in(blamed: [Limit], scale: Scale) -> Conflict {
  claim result.is_on(scale)
  claim every limit in blamed {
    if limit.reason.statement is some(id) { result.statements.has(id) }
  }

  assumed = Assumption.all.filter(known => blamed.any(limit => limit.reason.assumption == known))
  Conflict {
    trouble: match scale {
      :years => :years(-blamed.sum(limit => limit.most), assumed)
      :order => :order(assumed)
    },
    statements: Set.of(blamed.filter_map(limit => limit.reason.statement)).keys().sorted(),
  }
}

// The conflicts on this scale between pairs that disagree about the same two events, such as two
// years for one birth, or opposite accounts of who was older.
pub fn head_on(family: Family, networks: Networks, scale: Scale) -> List<Conflict> {
  claim every conflict in result { conflict.is_real(networks) }

  opposite_pairs(family, networks.on(scale))
    .map(pair => conflict_among(pair, networks) else panic("opposite limits contradict each other"))
    .filter(conflict => conflict.trouble.scale() == scale)
}

fn opposite_pairs(family: Family, network: Network) -> List<List<StatementId>> {
  var tightest = Map<(Size, Size), (Int, StatementId)>()
  for id in family.ids() {
    for limit in network.limits_of(id) {
      edit known = tightest.get_or_insert((limit.from, limit.to), (limit.most, id))
      if limit.most < known.0 { known = (limit.most, id) }
    }
  }

  var pairs = List<List<StatementId>>()
  for id in family.ids() {
    for limit in network.limits_of(id) {
      (most, rival) = tightest.get((limit.to, limit.from)) else continue
      if limit.most + most < 0 { pairs.push([id, rival]) }
    }
  }

  pairs
}
