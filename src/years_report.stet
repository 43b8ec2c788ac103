// Lists the earliest and latest year of each birth, marriage and death.
import ./conflict_report
import ./facts { Event }
import ./history { History }
import ./wording { indented }

pub fn report(history: History) -> Text {
  people = history.family.people.by_tag.keys().map(person => life(history, person))
  conflicts = conflict_report.blocks(history.family, history.findings)
  wording.page(people + conflicts + conflict_report.doubt_blocks(history.family, history.doubts))
}

fn life(history: History, person: Str) -> List<Text> {
  var lines = event_lines(history, "born", :birth(person), "")
  for marriage in history.marriages(person) {
    spouse = wording.person(history.family.people, marriage.spouse)
    numbers = wording.conflict_numbers(history.findings, [marriage.statement])
    lines.extend(
      event_lines(history, "married", :wedding(marriage.couple), ", to {spouse}{numbers}")
    )
  }

  lines.extend(event_lines(history, "died", :death(person), wording.no_death_note(history, person)))
  [wording.person(history.family.people, person)] + indented(lines)
}

const label_width = 9

fn event_lines(history: History, label: Str, event: Event, suffix: Str) -> List<Text> {
  first = "{label.pad_end(label_width)}{wording.years(history.range(event).years())}{suffix}"
  [first]
    + history.accounts(event).map(each => " ".repeat(label_width) + wording.account(history, each))
}
