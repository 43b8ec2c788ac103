// Finds kinship that's impossible whatever the dates are.
import graph
import ./conflicts { Conflict }
import ./facts { Kinship, Tag, Tie }
import ./family { Family, StatementId }

pub data StatedTie { id: StatementId, tie: Tie }

type TiesByPerson = Map<Tag, List<StatedTie>>

spec fn ignores_dates(found: [Conflict]) -> Bool {
  every conflict in found { conflict.trouble is not :years(_, _) | :order(_) }
}

pub fn ties(family: Family) -> List<StatedTie> { ties_among(family.ids(), family) }

fn ties_among(statements: [StatementId], family: Family) -> List<StatedTie> {
  statements.filter_map(id => {
    :kin(tie) = family.statements[id].fact else return none
    StatedTie { id, tie }
  })
}

// An ancestor has a higher rank than a descendant, except in a loop, where everyone's is the same.
pub fn ranks(family: Family) -> Map<Tag, Size> { ranks_from(ties(family), family) }

fn ranks_from(all: [StatedTie], family: Family) -> Map<Tag, Size> {
  edges = all
    .filter(stated => stated.tie.kinship.is_ancestor)
    .map(stated => (stated.tie.relative, stated.tie.person))
  var found = Map<Tag, Size>()
  for rank, members in graph.strongly_connected_components(family.people.by_tag.keys(), edges) {
    for person in members { found[person] = rank }
  }

  found
}

// Every tie that helps to make someone their own ancestor. Loops that touch are one conflict.
fn loops(descending: [StatedTie], rank_of: Map<Tag, Size>) -> List<Conflict> {
  claim ignores_dates(result)

  descending
    .filter(stated => rank_of[stated.tie.relative] == rank_of[stated.tie.person])
    .group_by(stated => rank_of[stated.tie.person])
    .map((_, looped) => Conflict { trouble: :own_ancestor, statements: ids(looped) })
}

// Whether two ties to one child can give both of its parents. Two mothers are rivals for one place.
fn are_both_parents(one: StatedTie, other: StatedTie) -> Bool {
  one.tie.relative != other.tie.relative
    and (one.tie.kinship != other.tie.kinship or one.tie.kinship == :parent)
}

// Every way of choosing both of a child's parents from these ties.
fn pairs_among(parents: [StatedTie]) -> List<List<StatedTie>> {
  var pairs = List<List<StatedTie>>()
  for at, one in parents {
    for other in parents[at + 1..] {
      if are_both_parents(one, other) { pairs.push([one, other]) }
    }
  }

  pairs
}

// Two mothers, two fathers or three parents.
fn rival_parents(by_child: TiesByPerson) -> List<Conflict> {
  claim ignores_dates(result)

  var found = List<Conflict>()
  for child, parents in by_child {
    for role in [Kinship.mother, Kinship.father] {
      rivals = parents.filter(stated => stated.tie.kinship == role)
      if count_relatives(rivals) <= 1 { continue }
      found.push(Conflict { trouble: :more_than_one(role, child), statements: ids(rivals) })
    }

    // Two mothers don't cast doubt on the father.
    has_three = pairs_among(parents)
      .any(pair => parents.any(third => pair.all(stated => are_both_parents(stated, third))))
    if has_three {
      found.push(Conflict { trouble: :too_many_parents(child), statements: ids(parents) })
    }
  }

  found
}

// This usually means that two people have been given one tag.
fn mothers_who_are_fathers(all: [StatedTie]) -> List<Conflict> {
  claim ignores_dates(result)

  by_parent = all
    .filter(stated => stated.tie.kinship is :mother | :father)
    .group_by(stated => stated.tie.relative)
  by_parent.filter_map((parent, roles) => {
    if roles.all(stated => stated.tie.kinship == roles[0].tie.kinship) { return none }
    Conflict { trouble: :mother_and_father(parent), statements: ids(roles) }
  })
}

// Siblings of whom one descends from the other, in one tie or in several.
fn siblings_who_are_ancestors(
  siblings: [StatedTie],
  by_descendant: TiesByPerson,
  rank_of: Map<Tag, Size>,
) -> List<Conflict> {
  claim ignores_dates(result)

  siblings.filter_map(stated => {
    Tie { relative, person, .. } = stated.tie
    lines = lines_of_descent(relative, person, by_descendant, rank_of)
      + lines_of_descent(person, relative, by_descendant, rank_of)
    if lines.is_empty() { return none }
    Conflict { trouble: :sibling_and_ancestor, statements: ids(lines + [stated]).sorted() }
  })
}

// Every tie on the way down from `elder` to `younger`. It's empty if there's no such way.
fn lines_of_descent(
  elder: Tag,
  younger: Tag,
  by_descendant: TiesByPerson,
  rank_of: Map<Tag, Size>,
) -> List<StatedTie> {
  var upward = List<StatedTie>()
  _ = graph.reachable([younger], person => {
    // Nobody who outranks the elder can descend from them, so the search stays short.
    if person == elder or rank_of[person] > rank_of[elder] { return [] }
    elders = (by_descendant.get(person) else []).filter(
      stated => stated.tie.relative != person and stated.tie.relative != younger
    )
    upward.extend(elders)
    elders.map(stated => stated.tie.relative)
  })

  by_ancestor = upward.group_by(stated => stated.tie.relative)
  on_the_way = graph.reachable([elder], person => {
    (by_ancestor.get(person) else []).map(stated => stated.tie.person)
  })

  upward.filter(stated => on_the_way.has(stated.tie.relative))
}

fn siblings_with_no_shared_parent(siblings: [StatedTie], by_child: TiesByPerson) -> List<Conflict> {
  claim ignores_dates(result)

  siblings.filter_map(stated => {
    ones = pairs_among(by_child.get(stated.tie.relative) else [])
    others = pairs_among(by_child.get(stated.tie.person) else [])
    parents = parents_apart(ones, others) + parents_apart(others, ones)
    if parents.is_empty() { return none }
    statements = Set.of(ids(parents + [stated])).keys().sorted()
    Conflict { trouble: :no_shared_parent, statements }
  })
}

// The ties in each of `pairs` that has nobody in common with one of `others`.
fn parents_apart(pairs: [List<StatedTie>], others: [List<StatedTie>]) -> List<StatedTie> {
  pairs.filter(pair => others.any(other => not overlap(pair, other))).flat_map(pair => pair)
}

fn overlap(ones: [StatedTie], others: [StatedTie]) -> Bool {
  ones.any(one => others.any(other => one.tie.relative == other.tie.relative))
}

// Twins have the same parents, so between them they can't have more than one child could.
fn twins_with_different_parents(twins: [StatedTie], by_child: TiesByPerson) -> List<Conflict> {
  claim ignores_dates(result)

  twins.filter_map(stated => {
    ones = by_child.get(stated.tie.relative) else []
    others = by_child.get(stated.tie.person) else []
    parents = crowding_out(ones, others) + crowding_out(others, ones)
    if parents.is_empty() { return none }
    statements = Set.of(ids(parents + [stated])).keys().sorted()
    Conflict { trouble: :twins_apart, statements }
  })
}

// Each of `others` that a child of `ones` would have no place for, and the ties that take its
// place.
fn crowding_out(ones: [StatedTie], others: [StatedTie]) -> List<StatedTie> {
  pairs = pairs_among(ones)
  others.flat_map(other => {
    rivals = ones.filter(
      one => one.tie.relative != other.tie.relative and not are_both_parents(one, other)
    )
    both = pairs.filter(pair => pair.all(one => are_both_parents(one, other)))
    in_the_way = rivals + both.flat_map(pair => pair)
    if in_the_way.is_empty() { [] } else { in_the_way + [other] }
  })
}

pub fn all_conflicts(family: Family) -> List<Conflict> {
  claim ignores_dates(result)

  conflicts_among(family.ids(), family)
}

pub fn conflicts_among(believed: [StatementId], family: Family) -> List<Conflict> {
  claim ignores_dates(result)

  all = ties_among(believed, family)
  rank_of = ranks_from(all, family)
  descending = all.filter(stated => stated.tie.kinship.is_ancestor)
  by_descendant = descending.group_by(stated => stated.tie.person)
  by_child =
    all.filter(stated => stated.tie.kinship.is_parent).group_by(stated => stated.tie.person)
  siblings = all.filter(stated => stated.tie.kinship == :sibling)
  twins = all.filter(stated => stated.tie.kinship == :twin)
  loops(descending, rank_of)
    + rival_parents(by_child)
    + mothers_who_are_fathers(all)
    + siblings_who_are_ancestors(siblings + twins, by_descendant, rank_of)
    + siblings_with_no_shared_parent(siblings, by_child)
    + twins_with_different_parents(twins, by_child)
}

fn count_relatives(stated: [StatedTie]) -> Int {
  Set.of(stated.map(each => each.tie.relative)).size
}

fn ids(stated: [StatedTie]) -> List<StatementId> { stated.map(each => each.id) }
