// Who descends from whom, with no loops, and the numbered list of a person's descendants.
import ./facts { Tag, Tie }

pub type Lineage { pub readonly ranks: Map<Tag, Size>, pub readonly children: Map<Tag, List<Tag>> }
  claim every parent, theirs in @children {
    every child in theirs { rank_in(@ranks, parent) > rank_in(@ranks, child) }
  }

spec fn rank_in(ranks: Map<Tag, Size>, person: Tag) -> Int { ranks.get(person) else -1 }

pub spec fn Lineage.is_parent(self, parent: Tag, child: Tag) -> Bool {
  @children.get(parent) is some(theirs) and theirs.has(child)
}

pub spec fn Lineage.is_line_from(self, top: Tag, line: [Tag]) -> Bool {
  line.first() == top and every at in 1..line.size { @is_parent(line[at - 1], line[at]) }
}

// However far you follow parents to their children, you never come back to where you began.
pub proof fn nobody_is_their_own_ancestor(lineage: Lineage, line: [Tag]) {
  require line.size >= 2
  require every at in 1..line.size { lineage.is_parent(line[at - 1], line[at]) }
  claim line[0] != line[line.size - 1]

  prove every at in 1..line.size {
    rank_in(lineage.ranks, line[0]) > rank_in(lineage.ranks, line[at])
  }
}

// `ranks` comes from `kinship.ranks`, so the ties that are left out are the ones in loops. Children
// stay in the order of `ties`.
pub fn Lineage.of(take ranks: Map<Tag, Size>, ties: [Tie]) -> Lineage {
  // No parent is made up, and none is left out unless the ranks put them in a loop.
  claim every parent, theirs in result.children {
    every child in theirs {
      any tie in ties {
        tie.kinship.is_parent and tie.relative == parent and tie.person == child
      }
    }
  }

  claim every tie in ties {
    if tie.kinship.is_parent and rank_in(old ranks, tie.relative) > rank_in(old ranks, tie.person) {
      result.is_parent(tie.relative, tie.person)
    }
  }

  var lineage = Lineage { ranks, children: Map() }
  for tie in ties {
    if tie.kinship.is_parent and not lineage.is_in_loop(tie) {
      lineage.children.get_or_insert(tie.relative, []).push_unique(tie.person)
    }
  }

  lineage
}

pub fn Lineage.is_in_loop(self, tie: Tie) -> Bool {
  tie.kinship.is_ancestor and @ranks[tie.relative] <= @ranks[tie.person]
}

pub fn Lineage.children_of(self, parent: Tag) -> [Tag] { @children.get(parent) else [] }

// For each person, the number of generations that descend from them.
pub fn Lineage.generations(self) -> Map<Tag, Int> {
  var below = Map<Tag, Int>()
  for person in @ranks.keys().sorted_by(person => @ranks[person]) {
    count = @children_of(person).map(child => below[child] + 1).max() else 0
    below[person] = count
  }

  below
}

// A number such as 1.3.2 is for the second child of the third child of number 1. `under` is the
// people whose numbers those are.
pub data Entry { person: Tag, number: Text, under: List<Tag> }

// Lists a person and their descendants, each followed by their own. `numbers` has the first number
// that each person was given, and someone who already has one isn't followed by their children
// again.
pub fn Lineage.list(self, top: Tag, number: Int, edit numbers: Map<Tag, Text>) -> List<Entry> {
  // Nobody is listed under themselves.
  claim every entry in result { not entry.under.has(entry.person) }

  // `under` is the whole line of parents from the top down to that person.
  claim every entry in result { @is_line_from(top, entry.under + [entry.person]) }

  var entries = List<Entry>()
  var waiting: List<Entry> = [Entry { person: top, number: "{number}", under: [] }]
  while waiting.pop() is some(entry) {
    invariant every each in waiting { @is_below_all(each) }
    invariant every each in entries { @is_below_all(each) }
    invariant every each in waiting { @is_line_from(top, each.under + [each.person]) }
    invariant every each in entries { @is_line_from(top, each.under + [each.person]) }

    if not numbers.has(entry.person) {
      numbers[entry.person] = entry.number
      under = entry.under + [entry.person]
      for at, child in reverse @children_of(entry.person) {
        waiting.push(Entry { person: child, number: "{entry.number}.{at + 1}", under })
      }
    }

    entries.push(entry)
  }

  entries
}

spec fn Lineage.is_below_all(self, entry: Entry) -> Bool {
  every elder in entry.under { rank_in(@ranks, elder) > rank_in(@ranks, entry.person) }
}
