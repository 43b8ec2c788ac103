// Finds the statements that can't all be true. None of them is dropped, and none is preferred: they
// are all disputed, and the years are worked out from the rest.
import ./ages
import ./conflicts { Conflict }
import ./dates
import ./family { Family, StatementId }
import ./findings { Findings }
import ./kinship
import ./network { Networks }
import ./rivals

// Afterward the dates in the undisputed statements can all be true, even together with any one
// that's disputed, unless that one is impossible by itself. And whichever statement in a conflict
// over dates is the wrong one, the rest of it fits what's undisputed about the same people.
pub fn find(family: Family, networks: Networks) -> Findings {
  // Some years, and some order of events, fit all that's left undisputed.
  claim networks.is_possible(result.undisputed(family))

  // There are no false alarms: no years fit a conflict over years, and no order one over order.
  claim every conflict in result.conflicts { conflict.is_real(networks) }

  var findings = Findings.new()
  for conflict in plain_conflicts(family, networks) { findings.add(conflict) }
  while dates.conflict_among(findings.undisputed(family), networks) is some(conflict) {
    findings.add(conflict)
  }

  rivals.chase(edit findings, family, networks)

  spec unmerged = findings.conflicts
  findings.merge_repeats(family)
  proof stay_real(unmerged, findings.conflicts, networks)
  findings
}

// The conflicts that take no search, in the order in which they're numbered. They're the easiest to
// understand, so they're found before either side can be drawn into a longer conflict. Ages only
// clash in pairs, and these are all of them, so no later search has to look at ages.
fn plain_conflicts(family: Family, networks: Networks) -> List<Conflict> {
  claim every conflict in result { conflict.is_real(networks) }

  all = family.ids()
  kinship.all_conflicts(family)
    + dates.head_on(family, networks, :years)
    + ages.conflicts_from(all, all, family, networks.years)
    + dates.head_on(family, networks, :order)
}

proof fn stay_real(earlier: [Conflict], later: [Conflict], networks: Networks) {
  require every conflict in earlier { conflict.is_real(networks) }
  require every conflict in later { conflict.grew_from(earlier) }
  claim every conflict in later { conflict.is_real(networks) }
}

// One conflict of kinship or dates that would come of believing `supposed` as well as `undisputed`,
// which has to have none by itself.
pub fn on_supposing(
  supposed: [StatementId],
  undisputed: [StatementId],
  family: Family,
  networks: Networks,
) -> Conflict? {
  claim if result is none { networks.is_possible(undisputed + supposed) }
  claim if result is some(conflict) { conflict.is_real(networks) }

  believed = undisputed + supposed
  has_kinship = supposed.any(id => family.statements[id].fact is :kin(_))
  if has_kinship and kinship.conflicts_among(believed, family).first() is some(conflict) {
    return conflict
  }

  dates.conflict_among(believed, networks)
    else ages.conflicts_from(supposed, believed, family, networks.years).first()
}
