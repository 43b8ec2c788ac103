// Quotes the sentences of each conflict.
import ./conflicts { Conflict, Disputes, Trouble }
import ./family { Family }
import ./wording { indented }

pub fn report(family: Family, disputes: Disputes) -> Text {
  if disputes.conflicts.is_empty() { return "No conflicts were found.\n" }
  wording.page(blocks(family, disputes))
}

// Conflicts are numbered from 1, and every report gives them the same numbers.
pub fn blocks(family: Family, disputes: Disputes) -> List<List<Text>> {
  List.filled_by(disputes.conflicts.size, at => block(family, at + 1, disputes.conflicts[at]))
}

fn block(family: Family, number: Int, conflict: Conflict) -> List<Text> {
  var lines: List<Text> = ["Conflict {number}: {headline(family, conflict.trouble)}."]
  marks = conflict.statements.flat_map(id => family.statements[id].marks)
  lines.extend(indented(wording.quotations(marks)))
  if conflict.trouble is :years(_, assumed) {
    lines.extend(indented(assumed.map(each => wording.assumption(each))))
  }

  lines
}

fn headline(family: Family, trouble: Trouble) -> Text {
  match trouble {
    :years(out_by, _) => "the dates are out by at least {out_by.with_noun("year", "years")}"
    :own_ancestor => "this would make someone their own ancestor"
    :more_than_one(role, child) =>
      "{wording.person(family.people, child)} is given more than one {role}"
    :too_many_parents(child) =>
      "{wording.person(family.people, child)} is given more than two parents"
    :mother_and_father(parent) =>
      "{wording.person(family.people, parent)} is both a mother and a father"
    :sibling_and_ancestor => "this would make someone the ancestor of their own brother or sister"
    :no_shared_parent => "these brothers or sisters would have no parent in common"
    :twins_apart => "these twins would have different parents"
  }
}
