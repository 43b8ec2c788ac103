// Finds kinship that's impossible whatever the dates are.
import graph
import ./conflicts { Conflict }
import ./facts { Kinship, Tag, Tie }
import ./family { Family, StatementId }

pub data StatedTie { id: StatementId, tie: Tie }

pub fn ties(family: Family) -> List<StatedTie> {
  family.ids().filter_map(id => {
    :kin(tie) = family.statements[id].fact else return none
    StatedTie { id, tie }
  })
}

fn descents(family: Family) -> List<StatedTie> {
  ties(family).filter(stated => stated.tie.kinship.is_ancestor)
}

// An ancestor has a higher rank than a descendant, except in a loop, where everyone's is the same.
pub fn ranks(family: Family) -> Map<Tag, Size> {
  edges = descents(family).map(stated => (stated.tie.relative, stated.tie.person))
  var found = Map<Tag, Size>()
  for rank, members in graph.strongly_connected_components(family.people.by_tag.keys(), edges) {
    for person in members { found[person] = rank }
  }

  found
}

// Every tie that helps to make someone their own ancestor. Loops that touch are one conflict.
pub fn loops(family: Family) -> List<Conflict> {
  rank_of = ranks(family)
  descents(family)
    .filter(stated => rank_of[stated.tie.relative] == rank_of[stated.tie.person])
    .group_by(stated => rank_of[stated.tie.person])
    .map((_, looped) => Conflict { trouble: :own_ancestor, statements: ids(looped) })
}

// Two mothers, two fathers or three parents.
fn rival_parents(family: Family) -> List<Conflict> {
  var found = List<Conflict>()
  by_child = ties(family)
    .filter(stated => stated.tie.kinship.is_parent)
    .group_by(stated => stated.tie.person)
  for child, parents in by_child {
    var extra = 0
    for role in [Kinship.mother, Kinship.father] {
      rivals = parents.filter(stated => stated.tie.kinship == role)
      if count_relatives(rivals) <= 1 { continue }
      found.push(Conflict { trouble: :more_than_one(role, child), statements: ids(rivals) })
      extra += count_relatives(rivals) - 1
    }

    // Two mothers don't cast doubt on the father.
    if count_relatives(parents) - extra > 2 {
      found.push(Conflict { trouble: :too_many_parents(child), statements: ids(parents) })
    }
  }

  found
}

// This usually means that two people have been given one tag.
fn mothers_who_are_fathers(family: Family) -> List<Conflict> {
  by_parent = ties(family)
    .filter(stated => stated.tie.kinship is :mother | :father)
    .group_by(stated => stated.tie.relative)
  by_parent.filter_map((parent, roles) => {
    if roles.all(stated => stated.tie.kinship == roles[0].tie.kinship) { return none }
    Conflict { trouble: :mother_and_father(parent), statements: ids(roles) }
  })
}

// Siblings of whom one is the other's parent or grandparent, or who have no parent in common.
fn false_siblings(family: Family) -> List<Conflict> {
  var found = List<Conflict>()
  by_descendant = descents(family).group_by(stated => stated.tie.person)
  for stated in ties(family).filter(stated => stated.tie.kinship is :sibling | :twin) {
    pair = [stated.tie.relative, stated.tie.person]
    elders = pair.flat_map(person => by_descendant.get(person) else [])
    for elder in elders {
      if not pair.has(elder.tie.relative) or elder.tie.relative == elder.tie.person { continue }
      found.push(Conflict {
        trouble: :sibling_and_ancestor,
        statements: ids([stated, elder]).sorted(),
      })
    }

    parents = elders.filter(elder => elder.tie.kinship.is_parent)
    have_two_each =
      pair.all(person => count_relatives(parents.filter(each => each.tie.person == person)) == 2)
    if have_two_each and count_relatives(parents) == 4 {
      found.push(Conflict {
        trouble: :no_shared_parent,
        statements: ids(parents + [stated]).sorted(),
      })
    }
  }

  found
}

pub fn all_conflicts(family: Family) -> List<Conflict> {
  loops(family) + rival_parents(family) + mothers_who_are_fathers(family) + false_siblings(family)
}

fn count_relatives(stated: [StatedTie]) -> Int {
  Set.of(stated.map(each => each.tie.relative)).size
}

fn ids(stated: [StatedTie]) -> List<StatementId> { stated.map(each => each.id) }
