// Prints the numbered list of descendants.
import unicode
import ./conflict_report
import ./facts { Event, Kinship, Span, Tag, Tie }
import ./history { History }
import ./kinship { StatedTie }
import ./lineage { Entry, Lineage }
import ./wording

type Tree {
  history: read History,
  lineage: Lineage,
  ties_by_person: Map<Tag, List<StatedTie>> = Map(),
  name_counts: Map<Text, Int> = Map(),
  numbers: Map<Tag, Text> = Map(),
}

// Lists the descendants of `top`, or with none, the whole family.
pub fn report(history: History, top: Tag?) -> Text {
  var tree = Tree.of(history)
  branches = if top is some(person) {
    [tree.lineage.list(person, 1, edit tree.numbers)]
  } else {
    tree.list_everyone()
  }

  blocks = branches.map(entries => entries.flat_map(entry => tree.lines(entry)))
  conflicts = conflict_report.blocks(history.family, history.findings)
  wording.page(blocks + conflicts + conflict_report.doubt_blocks(history.family, history.doubts))
}

fn Tree.of(history: History) -> Tree {
  ties = kinship.ties(history.family)
  eldest_first =
    ties.map(stated => stated.tie).sorted_by(tie => history.sort_key(:birth(tie.person)))
  var tree = Tree { history, lineage: Lineage.of(kinship.ranks(history.family), eldest_first) }
  for stated in ties {
    for person in Set.of([stated.tie.relative, stated.tie.person]) {
      tree.ties_by_person.get_or_insert(person, []).push(stated)
    }
  }

  for _, person in history.family.people.by_tag {
    tree.name_counts.increment(unicode.name_key(person.name))
  }

  tree
}

// A branch begins at someone with no known parent. The deepest come first, so that people who
// married in are found to be in the list already.
fn Tree.list_everyone(edit self) -> List<List<Entry>> {
  with_parents = Set.of(@lineage.children.values().flat_map(children => children))
  generations = @lineage.generations()
  founders = @history.family.people.by_tag.keys()
    .filter(person => not with_parents.has(person))
    .sorted_by(person => -generations[person])

  var branches = List<List<Entry>>()
  for founder in founders {
    if @is_shown_as_spouse(founder) { continue }
    branches.push(@lineage.list(founder, branches.size + 1, edit @numbers))
  }

  branches
}

// Whether all that's known of this person is already shown beside their spouses.
fn Tree.is_shown_as_spouse(self, person: Tag) -> Bool {
  marriages = @history.marriages(person)
  not marriages.is_empty()
    and marriages.all(marriage => @numbers.has(marriage.spouse))
    and @lineage.children_of(person).all(child => @numbers.has(child))
    and @kin_lines(person).is_empty()
}

fn Tree.lines(self, entry: Entry) -> List<Text> {
  start = "{"  ".repeat(entry.under.size)}{entry.number} "
  first_number = @numbers[entry.person]
  if first_number != entry.number { return ["{start}{@name(entry.person)}: see {first_number}"] }

  var details = @kin_lines(entry.person)
  for marriage in @history.marriages(entry.person) {
    when = @years(:wedding(marriage.couple)).map(years => " {years}") else ""
    see = @numbers.get(marriage.spouse).map(number => " (see {number})") else ""
    conflicts = wording.conflict_numbers(@history.findings, [marriage.statement])
    details.push("married{when}: {@life(marriage.spouse)}{see}{conflicts}")
  }

  ["{start}{@life(entry.person)}"] + details.map(line => " ".repeat(start.size) + line)
}

// A name that several people have is followed by the tag.
fn Tree.name(self, person: Tag) -> Text {
  name = @history.family.people.get(person).name
  if @name_counts[unicode.name_key(name)] == 1 { return name }
  wording.person(@history.family.people, person)
}

fn Tree.life(self, person: Tag) -> Text {
  var text = @name(person)
  if @years(:birth(person)) is some(years) { text += ", born {years}" }
  if @history.has_died(person) {
    text += ", died {@years(:death(person)) else "in an unknown year"}"
  }

  text
}

// This is none if nothing is known.
fn Tree.years(self, event: Event) -> Text? {
  accounts = @history.accounts(event)
  if accounts.is_empty() {
    span = @history.range(event).years()
    return if span == Span {} { none } else { wording.years(span) }
  }

  sides = Set.of(accounts.map(account => "perhaps {wording.years(account.range.years())}")).keys()
  sides.join(" or ")
    + wording.conflict_numbers(@history.findings, accounts.map(account => account.statement))
}

// How a person stands to the other one in a tie.
table Role    | label: Str {
  child       | "child of"
  grandchild  | "grandchild of"
  grandparent | "grandparent of"
  sibling     | "sibling of"
  twin        | "twin of"
}

// A parent has no role, since their children are listed below them.
table role_in(kinship: Kinship, is_relative: Bool) -> Role? {
  :parent or :mother or :father | true  => none
  :parent or :mother or :father | false => :child
  :grandparent                  | true  => :grandparent
  :grandparent                  | false => :grandchild
  :sibling                      | _     => :sibling
  :twin                         | _     => :twin
}

fn Tree.kin_lines(self, person: Tag) -> List<Text> {
  ties = @ties_by_person.get(person) else []
  var lines = List<Text>()
  for role in Role.all {
    in_role = ties.filter(stated => {
      role_in(stated.tie.kinship, stated.tie.relative == person) == role
        and not @lineage.is_in_loop(stated.tie)
    })

    if in_role.is_empty() { continue }
    others = Set.of(in_role.map(stated => other_in(stated.tie, person))).map(other => @name(other))
    lines.push("{role.label} {others.join(" and ")}{@conflict_numbers(in_role)}")
  }

  looped = ties.filter(stated => @lineage.is_in_loop(stated.tie))
  if not looped.is_empty() {
    lines.push("some kinship is left out, as it forms a loop{@conflict_numbers(looped)}")
  }

  lines
}

fn other_in(tie: Tie, person: Tag) -> Tag {
  if tie.person == person { tie.relative } else { tie.person }
}

fn Tree.conflict_numbers(self, ties: [StatedTie]) -> Text {
  wording.conflict_numbers(@history.findings, ties.map(stated => stated.id))
}
