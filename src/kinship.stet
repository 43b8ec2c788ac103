// Finds kinship that's impossible whatever the dates are.
import graph
import ./conflicts { Conflict }
import ./facts { Kinship, Tag, Tie }
import ./family { Family, StatementId }

pub data StatedTie { id: StatementId, tie: Tie }

pub fn ties(family: Family) -> List<StatedTie> {
  family.ids().filter_map(id => {
    :kin(tie) = family.statements[id].fact else return none
    StatedTie { id, tie }
  })
}

// Every tie that helps to make someone their own ancestor. Loops that touch are one conflict.
pub fn loops(family: Family) -> List<Conflict> {
  descents = ties(family).filter(stated => stated.tie.kinship.is_ancestor)
  edges = descents.map(stated => (stated.tie.relative, stated.tie.person))
  var group_of = Map<Tag, Size>()
  for group, members in graph.strongly_connected_components(family.people.by_tag.keys(), edges) {
    for person in members { group_of[person] = group }
  }

  descents
    .filter(stated => group_of[stated.tie.relative] == group_of[stated.tie.person])
    .group_by(stated => group_of[stated.tie.person])
    .map((_, looped) => Conflict { trouble: :own_ancestor, statements: ids(looped) })
}

// Two mothers, two fathers or three parents.
pub fn rival_parents(family: Family) -> List<Conflict> {
  var found = List<Conflict>()
  by_child = ties(family)
    .filter(stated => stated.tie.kinship.is_parent)
    .group_by(stated => stated.tie.person)
  for child, parents in by_child {
    var extra = 0
    for role in [Kinship.mother, Kinship.father] {
      rivals = parents.filter(stated => stated.tie.kinship == role)
      if count_relatives(rivals) <= 1 { continue }
      found.push(Conflict { trouble: :more_than_one(role, child), statements: ids(rivals) })
      extra += count_relatives(rivals) - 1
    }

    // Two mothers don't cast doubt on the father.
    if count_relatives(parents) - extra > 2 {
      found.push(Conflict { trouble: :too_many_parents(child), statements: ids(parents) })
    }
  }

  found
}

fn count_relatives(stated: [StatedTie]) -> Int {
  Set.of(stated.map(each => each.tie.relative)).size
}

fn ids(stated: [StatedTie]) -> List<StatementId> { stated.map(each => each.id) }
