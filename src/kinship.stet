// Finds kinship that's impossible whatever the dates are.
import graph
import ./conflicts { Conflict }
import ./facts { Kinship, Tag, Tie }
import ./family { Family, StatementId }

pub data StatedTie { id: StatementId, tie: Tie }

pub fn ties(family: Family) -> List<StatedTie> {
  family.ids().filter_map(id => {
    :kin(tie) = family.statements[id].fact else return none
    StatedTie { id, tie }
  })
}

fn descents(family: Family) -> List<StatedTie> {
  ties(family).filter(stated => stated.tie.kinship.is_ancestor)
}

// An ancestor has a higher rank than a descendant, except in a loop, where everyone's is the same.
pub fn ranks(family: Family) -> Map<Tag, Size> {
  edges = descents(family).map(stated => (stated.tie.relative, stated.tie.person))
  var found = Map<Tag, Size>()
  for rank, members in graph.strongly_connected_components(family.people.by_tag.keys(), edges) {
    for person in members { found[person] = rank }
  }

  found
}

// Every tie that helps to make someone their own ancestor. Loops that touch are one conflict.
pub fn loops(family: Family) -> List<Conflict> {
  rank_of = ranks(family)
  descents(family)
    .filter(stated => rank_of[stated.tie.relative] == rank_of[stated.tie.person])
    .group_by(stated => rank_of[stated.tie.person])
    .map((_, looped) => Conflict { trouble: :own_ancestor, statements: ids(looped) })
}

// Two mothers, two fathers or three parents.
pub fn rival_parents(family: Family) -> List<Conflict> {
  var found = List<Conflict>()
  by_child = ties(family)
    .filter(stated => stated.tie.kinship.is_parent)
    .group_by(stated => stated.tie.person)
  for child, parents in by_child {
    var extra = 0
    for role in [Kinship.mother, Kinship.father] {
      rivals = parents.filter(stated => stated.tie.kinship == role)
      if count_relatives(rivals) <= 1 { continue }
      found.push(Conflict { trouble: :more_than_one(role, child), statements: ids(rivals) })
      extra += count_relatives(rivals) - 1
    }

    // Two mothers don't cast doubt on the father.
    if count_relatives(parents) - extra > 2 {
      found.push(Conflict { trouble: :too_many_parents(child), statements: ids(parents) })
    }
  }

  found
}

fn count_relatives(stated: [StatedTie]) -> Int {
  Set.of(stated.map(each => each.tie.relative)).size
}

fn ids(stated: [StatedTie]) -> List<StatementId> { stated.map(each => each.id) }
