// Traces each of one person's ranges to the sentences behind it.
import ./conflict_report
import ./facts { Event }
import ./history { History, Range }
import ./network { Reason }
import ./timeline { Bound }
import ./wording { indented }

pub fn report(history: History, person: Str) -> Text {
  weddings = history.marriages(person).map(marriage => Event.wedding(marriage.couple))
  events = [Event.birth(person)] + weddings + [Event.death(person)]
  blocks = events.flat_map(event => explain_event(history, event))
  wording.page(blocks + conflicts(history, person) + doubts(history, person))
}

fn explain_event(history: History, event: Event) -> List<List<Text>> {
  name = wording.event(history.family.people, event)
  note = if event is :death(person) { wording.no_death_note(history, person) } else { "" }
  range = history.range(event)
  heading = "{name[..1].upper_ascii()}{name[1..]}: {wording.years(range.years())}{note}"
  var blocks: List<List<Text>> = [[heading] + indented(explain_range(history, range))]
  for account in history.accounts(event) {
    blocks.push(
      ["Or {wording.account(history, account)}"] + indented(explain_range(history, account.range))
    )
  }

  blocks
}

table End  | heading: Str | side: Str {
  earliest | "Not before" | "later"
  latest   | "Not after"  | "earlier"
}

fn explain_range(history: History, range: Range) -> List<Text> {
  var lines = List<Text>()
  if range.earliest is some(bound) { lines.extend(explain_bound(history, bound, :earliest)) }
  if range.latest is some(bound) { lines.extend(explain_bound(history, bound, :latest)) }
  lines
}

// Each step gives a reason, and then what follows from it and the step before.
fn explain_bound(history: History, bound: Bound<Reason>, end: End) -> List<Text> {
  var steps = List<Text>(), last_quoted = List<Text>(), year = 0
  for link in bound.because {
    (number, years_on) = match end {
      :earliest => (link.from, -link.most)
      :latest => (link.to, link.most)
    }

    year += years_on
    if link.reason.statement is some(id) {
      quoted = wording.quotations(history.family.statements[id].marks)
      if quoted != last_quoted { steps.extend(quoted) }
      last_quoted = quoted
    }

    if link.reason.assumption is some(assumed) { steps.push(wording.assumption(assumed)) }
    steps.push(
      "=> {wording.event(history.family.people, history.event(number))}: {year} or {end.side}"
    )
  }

  ["{end.heading} {bound.year}, because:"] + indented(steps)
}

fn conflicts(history: History, person: Str) -> List<List<Text>> {
  family = history.family
  about_them = family.ids().filter(id => family.statements[id].fact.people().has(copy person))
  all = conflict_report.blocks(family, history.findings)
  history.findings.positions_with(about_them).map(at => all[at])
}

fn doubts(history: History, person: Str) -> List<List<Text>> {
  var blocks = List<List<Text>>()
  for at, block in conflict_report.doubt_blocks(history.family, history.doubts) {
    said = history.family.doubted[history.doubts[at].mark]
    if said.any(fact => fact.people().has(copy person)) { blocks.push(block) }
  }

  blocks
}
