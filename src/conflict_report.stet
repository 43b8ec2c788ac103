// Quotes the sentences of each conflict, and of each doubt.
import ./conflicts { Trouble }
import ./doubts { Doubt }
import ./family { Family }
import ./findings { Findings }
import ./story { Mark }
import ./wording { indented }

pub const none_found = "No conflicts were found."

pub fn report(family: Family, findings: Findings) -> Text {
  var found = blocks(family, findings)
  if found.is_empty() { found.push([none_found]) }
  wording.page(found + doubt_blocks(family, doubts.weigh(family, findings)))
}

// Conflicts are numbered from 1, and every report gives them the same numbers.
pub fn blocks(family: Family, findings: Findings) -> List<List<Text>> {
  List.filled_by(findings.conflicts.size, at => {
    conflict = findings.conflicts[at]
    marks = conflict.statements.flat_map(id => family.statements[id].marks)
    block(family, "Conflict {at + 1}", conflict.trouble, marks)
  })
}

// So are doubts, so this has to be given all of them.
pub fn doubt_blocks(family: Family, weighed: [Doubt]) -> List<List<Text>> {
  List.filled_by(weighed.size, at => doubt_block(family, "Doubt {at + 1}", weighed[at]))
}

fn doubt_block(family: Family, label: Str, doubt: Doubt) -> List<Text> {
  if doubt.objection is some(objection) {
    return block(
      family,
      label,
      objection.trouble,
      objection.statements.flat_map(each => each.marks),
    )
  }

  ["{label}: nothing undisputed goes against this."] + indented(wording.quotations([doubt.mark]))
}

fn block(family: Family, label: Str, trouble: Trouble, marks: [Mark]) -> List<Text> {
  var lines: List<Text> = ["{label}: {headline(family, trouble)}."]
  lines.extend(indented(wording.quotations(marks)))
  if trouble is :years(_, assumed) | :order(assumed) {
    lines.extend(indented(assumed.map(each => wording.assumption(each))))
  }

  lines
}

fn headline(family: Family, trouble: Trouble) -> Text {
  match trouble {
    :years(out_by, _) => "the dates are out by at least {out_by.with_noun("year", "years")}"
    :order(_) => "these can't all have happened in this order"
    :two_ages(person) => "{wording.person(family.people, person)} is given two ages at one event"
    :own_ancestor => "this would make someone their own ancestor"
    :more_than_one(role, child) =>
      "{wording.person(family.people, child)} is given more than one {role}"
    :too_many_parents(child) =>
      "{wording.person(family.people, child)} is given more than two parents"
    :mother_and_father(parent) =>
      "{wording.person(family.people, parent)} is both a mother and a father"
    :sibling_and_ancestor => "this would make someone the ancestor of their own brother or sister"
    :no_shared_parent => "these brothers or sisters would have no parent in common"
    :twins_apart => "these twins would have different parents"
  }
}
