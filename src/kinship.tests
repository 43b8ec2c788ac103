import random
import ./conflicts { Trouble }
import ./helpers { Remark, family_in, family_of, story_of, ties_in_loops }

// Each conflict, as its trouble and the positions of its statements.
fn conflicts_in(marks: Str) -> List<Text> {
  family = family_of("abcdef", marks)
  all_conflicts(family)
    .map(conflict => "{conflict.trouble} {conflict.statements.map(id => Int(id))}")
}

test "a loop is found at any length, without the ties that only lead to it" {
  expect conflicts_in(`{a child of a}`) == ["own_ancestor [0]"]
  expect conflicts_in(`{d child of a} {a child of b} {b grandson of c} {a mother of c}`)
    == ["own_ancestor [1, 2, 3]"]
}

test "two lines down from one ancestor aren't a loop" {
  expect conflicts_in(`{a father of b and c} {d child of b and c} {d grandson of a}`) == []
}

test "nobody has two mothers, two fathers or three parents" {
  expect conflicts_in(`{a child of b and c} {b mother of a} {c father of a}`) == []
  expect conflicts_in(`{a child of b, c and d}`) == [`too_many_parents("a") [0, 1, 2]`]
  expect conflicts_in(`{b mother of a} {c father of a} {d mother of a}`)
    == [`more_than_one(mother, "a") [0, 2]`]
  expect conflicts_in(`{b father of a} {c father of a}`) == [`more_than_one(father, "a") [0, 1]`]
}

test "rival mothers don't hide a third parent" {
  expect conflicts_in(`{b mother of a} {c mother of a} {a child of b, c and d}`)
    == [`more_than_one(mother, "a") [0, 1]`, `too_many_parents("a") [0, 1, 2, 3, 4]`]

  // If "child of b" stayed undisputed, it would settle the question in b's favor.
  expect conflicts_in(`{b mother of a} {c mother of a} {a child of b and d}`)
    == [`more_than_one(mother, "a") [0, 1]`, `too_many_parents("a") [0, 1, 2, 3]`]
}

test "nobody is both a mother and a father" {
  expect conflicts_in(`{a mother of b} {a parent of c} {a father of d}`)
    == [`mother_and_father("a") [0, 2]`]
}

test "siblings share a parent, and neither descends from the other" {
  expect conflicts_in(`{a brother of b} {a child of c and d} {b child of c and e}`) == []
  expect conflicts_in(`{a brother of b} {a child of c and d} {b child of e}`) == []
  expect conflicts_in(`{a brother of b} {a child of c and d} {b child of e and f}`)
    == ["no_shared_parent [0, 1, 2, 3, 4]"]
  expect conflicts_in(`{a sister of b} ` + each(`{a mother of b}`, `{a grandchild of b}`))
    == ["sibling_and_ancestor [0, 1]"]
}

test "twins share both parents" {
  marks = `{a twin of b} {a child of c and d} `
  expect conflicts_in(marks + `{c mother of b} {d father of b}`) == []
  expect conflicts_in(marks + `{b child of c and e}`) == ["twins_apart [0, 1, 2, 3, 4]"]
  expect conflicts_in(marks + `{b child of e and f}`) == ["twins_apart [0, 1, 2, 3, 4]"]
}

test "rival mothers count as one of a sibling's parents" {
  marks = `{a brother of b} {c mother of a} {d mother of a} `
  rivals = `more_than_one(mother, "a") [1, 2]`
  expect conflicts_in(marks + `{b child of e and f}`) == [rivals]
  expect conflicts_in(marks + `{e father of a} {b child of e and f}`) == [rivals]

  // The siblings share a parent if c is the mother, but not if d is.
  expect conflicts_in(marks + `{e father of a} {b child of c and f}`)
    == [rivals, "no_shared_parent [0, 2, 3, 4, 5]"]
}

test "a sibling can't be an ancestor by way of other people, whichever of them is the elder" {
  expect conflicts_in(
    `{a brother of c} ` + each(
      `{a father of b} {b father of c}`,
      `{c mother of b} {a son of b}`,
      `{a grandfather of b} {b father of c}`,
    )
  ) == ["sibling_and_ancestor [0, 1, 2]"]
  expect conflicts_in(`{a brother of b} {c father of a} {b father of d} {c father of e}`) == []
}

test "every line from one sibling down to the other is blamed, and no tie beside them" {
  expect conflicts_in(
    `{a twin of d} {a father of b, c and e} {d child of b and c} {f mother of a and b}`
  ) == ["sibling_and_ancestor [0, 1, 2, 4, 5]", "twins_apart [0, 4, 5, 6]"]
  expect conflicts_in(`{a sister of b} {a mother of b} {b child of b}`)
    == ["own_ancestor [2]", "sibling_and_ancestor [0, 1]"]
}

test "a tie is in a loop just when it can be followed back to its start" (remarks: List<Remark>) {
  family = family_in([story_of(remarks)])
  stated_ties = ties(family).filter(stated => stated.tie.kinship is not :sibling | :twin)
  looped = ties_in_loops(family)
  for stated in stated_ties {
    var reached = Set.of([stated.tie.person])
    for _ in 0..family.people.by_tag.size {
      for step in stated_ties {
        if reached.has(step.tie.relative) { _ = reached.add(step.tie.person) }
      }
    }

    expect looped.has(stated.id) == reached.has(stated.tie.relative)
  }
}

// People are numbers here. This is written as "{p1 mother of p2}".
data Told { relative: Int, kinship: Kinship, person: Int }

const cast_size = 7

// Up to eight different ties. They're mostly about a few children, so that they often clash.
fn draw_ties(edit rng: random.Rng) -> List<Told> {
  children = 2 + rng.below(3)
  var drawn = List<Told>()
  if rng.chance(0.7) {
    drawn.push(Told {
      relative: 0,
      kinship: if rng.chance(0.5) { :sibling } else { :twin },
      person: 1,
    })
  }

  // Chance alone would seldom give each of two siblings both parents.
  if rng.chance(0.5) {
    for person in 0..2 {
      for at, relative in rng.sample([2, 3, 4, 5, 6], 2) {
        kinship = if rng.chance(0.5) { Kinship.parent } else { [Kinship.mother, :father][at] }
        drawn.push(Told { relative, kinship, person })
      }
    }
  }

  for _ in drawn.size..5 + rng.below(4) {
    kinship = Kinship.all[rng.below(if rng.below(3) == 0 { Kinship.all.size } else { 3 })]
    told = Told { relative: rng.below(cast_size), kinship, person: rng.below(children) }

    // Siblings are told one way round, since the other way is the same statement.
    if kinship is :sibling | :twin and told.relative >= told.person { continue }
    drawn.push_unique(told)
  }

  rng.shuffle(edit drawn)
  drawn
}

// The ties' positions are their statements' ids.
fn family_with(drawn: [Told]) -> Family {
  cast = List.filled_by(cast_size, person => "\{Pat = p{person}}")
  marks = drawn.map(told => "\{p{told.relative} {told.kinship} of p{told.person}}")
  family_in([cast.join(" "), marks.join(" ")])
}

// The model: NOTES.md's list of impossible kinship, word for word.
type Harm =
  | own_ancestor
  | two_mothers
  | two_fathers
  | three_parents
  | mother_and_father
  | sibling_and_ancestor
  | four_parents
  | twins_apart

fn Harm.is_in(self, ties: [Told]) -> Bool {
  ties.any(told => {
    Told { relative, kinship, person } = told
    are_siblings = kinship is :sibling | :twin
    match self {
      :own_ancestor => descends(person, person, ties)
      :two_mothers => count_of([:mother], [person], ties) >= 2
      :two_fathers => count_of([:father], [person], ties) >= 2
      :three_parents => count_of([:parent, :mother, :father], [person], ties) >= 3
      :mother_and_father => kinship == :mother
        and ties.any(other => other.kinship == :father and other.relative == relative)
      :sibling_and_ancestor =>
        are_siblings and (descends(person, relative, ties) or descends(relative, person, ties))
      :four_parents =>
        are_siblings and count_of([:parent, :mother, :father], [relative, person], ties) >= 4
      :twins_apart => kinship == :twin and not could_be_one_childs([relative, person], ties)
    }
  })
}

// Whether one child could have all the parents that these people have.
fn could_be_one_childs(people: [Int], ties: [Told]) -> Bool {
  count_of([:mother], people, ties) <= 1
    and count_of([:father], people, ties) <= 1
    and count_of([:parent, :mother, :father], people, ties) <= 2
}

fn descends(younger: Int, elder: Int, ties: [Told]) -> Bool {
  var is_below = [false; cast_size]
  for _ in ties {
    for told in ties {
      if told.kinship is :sibling | :twin { continue }
      if told.relative == elder or is_below[told.relative] { is_below[told.person] = true }
    }
  }

  is_below[younger]
}

// How many people are kin of these kinds to any of these people.
fn count_of(kinds: [Kinship], people: [Int], ties: [Told]) -> Int {
  var is_kin = [false; cast_size]
  for told in ties {
    if kinds.has(told.kinship) and people.has(told.person) { is_kin[told.relative] = true }
  }

  is_kin.count(each => each)
}

// The ties that are in some set that's impossible, but that would be possible without any one of
// them.
fn culprits(ties: [Told], harms: [Harm]) -> Set<Told> {
  var found = Set<Told>(), is_impossible = List<Bool>()
  for set in 0..1 << ties.size {  // A set has a bit for each tie.
    members = List.filled_by(ties.size, at => at).filter(at => ((set >> at) & 1) == 1)
    has_spare = members.any(at => is_impossible[set - (1 << at)])
    chosen = members.map(at => ties[at])
    is_impossible.push(has_spare or harms.any(harm => harm.is_in(chosen)))
    if is_impossible[set] and not has_spare { found.extend(chosen) }
  }

  found
}

fn harm_named(trouble: Trouble) -> Harm {
  match trouble {
    :own_ancestor => :own_ancestor
    :more_than_one(role, _) => if role == :mother { :two_mothers } else { :two_fathers }
    :too_many_parents(_) => :three_parents
    :mother_and_father(_) => :mother_and_father
    :sibling_and_ancestor => :sibling_and_ancestor
    :no_shared_parent => :four_parents
    :twins_apart => :twins_apart
    :years(_, _) | :order(_) | :two_ages(_) => panic("no kinship conflict is about dates")
  }
}

test "every tie that makes kinship impossible is in a conflict" (seed: u64) {
  var rng = random.new(seed)
  drawn = draw_ties(edit rng)
  blamed = all_conflicts(family_with(drawn))
    .flat_map(conflict => conflict.statements.map(id => drawn[Int(id)]))
  expect culprits(drawn, Harm.all).keys().filter(told => not blamed.has(told)) == []
}

test "a kinship conflict is what it says, and each of its ties plays a part" (seed: u64) {
  var rng = random.new(seed)
  drawn = draw_ties(edit rng)
  for conflict in all_conflicts(family_with(drawn)) {
    blamed = conflict.statements.map(id => drawn[Int(id)])
    harm = harm_named(conflict.trouble)
    expect harm.is_in(blamed)

    // A line of descent that runs into a loop takes the loop's ties along.
    needed = culprits(blamed, [harm]).union(culprits(blamed, [:own_ancestor]))
    expect blamed.filter(told => not needed.has(told)) == []
  }
}
