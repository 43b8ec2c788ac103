// Reads the printed reports of drawn stories, and compares what they say with the plain model.
import random
import ./conflict_report
import ./facts { Couple, Dating, Event, Span }
import ./family { StatementId }
import ./helpers {
  Remark, Telling, Who, family_in, family_of, family_with_marks, marks_with_doubts, story_of,
}
import ./history { History }
import ./tree_report
import ./why_report
import ./wording
import ./years_model { Model }
import ./years_report

// What `years` says of an event in this person's life: its range, and then a line for each side.
fn in_years(page: Str, person: Str, event: Event) -> List<Text> {
  life = page.split_text("\n\n").first_where(block => block.starts_with("Pat ({person})"))
    else panic("everyone is listed")
  var found = List<Text>(), is_wanted = false
  for line in life.lines()[1..] {
    (label, text) = (line[..11].trim(), line[11..])
    if not label.is_empty() {
      is_wanted = match event {
        :wedding(couple) => text.contains("to Pat ({spouse_in(couple, person)})")
        else => label == if event is :birth(_) { "born" } else { "died" }
      }
    }

    if is_wanted { found.push(text) }
  }

  found
}

fn spouse_in(couple: Couple, person: Str) -> Text {
  if couple.first == person { couple.second } else { couple.first }
}

// What `why` says of an event: a block for its range, and then one for each side.
fn in_why(history: History, person: Str, event: Event) -> List<Text> {
  heading = wording.event(history.family.people, event).trim_prefix("the ")
  var found = List<Text>(), is_wanted = false
  for block in why_report.report(history, person).split_text("\n\n") {
    if not block.starts_with("Or ") { is_wanted = block.starts_with("The {heading}: ") }
    if is_wanted { found.push(block) }
  }

  found
}

// The years that `tree` gives an event, each time that it mentions that event. A birth with no
// years is mentioned by the name alone.
fn in_tree(page: Str, event: Event) -> List<Text> {
  var found = List<Text>(), listed = ""
  for line in page.cut_text("\nConflict").0.lines() {
    (start, some(rest)) = line.trim().cut_text("Pat (") else continue
    person = rest[..1]
    if start.strip_prefix("married") is some(when) {
      if event == :wedding(Couple.of(listed, person)) { found.push(when.trim_suffix(": ").trim()) }
    } else if start[0].is_digit() and not rest.contains(": see ") {
      listed = person
    } else {
      continue
    }

    (birth, death) = rest[2..].cut_text(", died ")
    if event == :birth(person) { found.push(birth.trim_prefix(", born ")) }
    if event == :death(person) and death is some(years) { found.push(years) }
  }

  found
}

// This leaves off what may follow some years, such as " (see 1.2)" or ", to Pat (b)".
fn years_at_start(text: Str) -> Str { text.cut('[').0.cut('(').0.cut(',').0.trim() }

fn is_marked_dead(story: Str, person: Str) -> Bool {
  story.contains("\{{person} died") or story.contains("{person}'s death")
}

test "each report shows a death just when some mark mentions it" (remarks: List<Remark>, who: Who) {
  story = story_of(remarks)
  history = History.of(family_in([story]))
  death = Event.death(who.name)
  is_dead = is_marked_dead(story, who.name)
  note = "(no death is marked)"
  expect in_years(years_report.report(history), who.name, death)[0].contains(note) != is_dead
  expect in_why(history, who.name, death)[0].contains(note) != is_dead
  expect in_tree(tree_report.report(history, none), death).is_empty() != is_dead
}

fn undisputed_in(history: History) -> List<StatementId> {
  history.family.ids().filter(id => not history.findings.disputed.has(id))
}

fn events_of(history: History, person: Str) -> List<Event> {
  weddings = history.family.statements.filter_map(statement => {
    :married(couple) = statement.fact else return none
    if couple.has(person) { Event.wedding(couple) } else { none }
  })

  weddings + [Event.birth(person), Event.death(person)]
}

fn names(history: History, id: StatementId, event: Event) -> Bool {
  history.family.statements[id].fact is :dated(dating)
    and (dating.what.event() == event or dating.anchor == event)
}

// Whether a disputed statement has a say in when this event was.
fn is_a_side(history: History, id: StatementId, event: Event) -> Bool {
  if names(history, id, event) { return true }
  :dated(dating) = history.family.statements[id].fact else return false
  :aged(person, _) = dating.what else return false
  event == :death(person) and history.findings.conflicts.any(conflict => {
    conflict.statements.has(id) and conflict.statements.any(other => names(history, other, event))
  })
}

// Whether a disputed statement has to be shown for this event, even if it changes no years.
fn is_always_shown(history: History, id: StatementId, event: Event) -> Bool {
  statement = history.family.statements[id]
  :dated(Dating { what, anchor: :year_zero, .. }) = statement.fact else return false
  if what is :happened(dated) { return dated == event }
  if what.event() != event or statement.marks[0].text.contains(" alive ") { return false }

  // An age is, if a conflict over years would remain had it only said when they were born.
  offset = Model.of(history.family, [id]).years(event)
  var reworded = copy history.family
  reworded.statements[id].fact =
    :dated(Dating { what: :happened(event), offset, anchor: :year_zero })
  history.findings.conflicts.any(conflict => {
    conflict.statements.has(id) and not Model.of(reworded, conflict.statements).years_fit()
  })
}

// The disputed statements that are shown for this event, each with what it would make of its range.
fn sides(history: History, event: Event) -> List<(StatementId, Span)> {
  family = history.family
  undisputed = undisputed_in(history)
  agreed = Model.of(family, undisputed).years(event)
  family.ids().filter_map(id => {
    if undisputed.has(id) or not is_a_side(history, id, event) { return none }
    if not Model.of(family, [id]).is_possible() { return none }
    years = Model.of(family, undisputed + [id]).years(event)
    if years == agreed and not is_always_shown(history, id, event) { none } else { (id, years) }
  })
}

test "each range, and each side of a dispute about it, reaches every report" (
  remarks: List<Remark>,
  who: Who,
) {
  story = story_of(remarks)
  history = History.of(family_in([story]))
  model = Model.of(history.family, undisputed_in(history))
  years_page = years_report.report(history)
  tree_page = tree_report.report(history, none)
  for event in events_of(history, who.name) {
    range = wording.years(model.years(event))
    disputed = sides(history, event)
    suppositions = disputed.map(((id, years)) => {
      "{wording.years(years)} if {history.family.statements[id].marks[0].place} is right"
    })

    expect in_years(years_page, who.name, event).map(line => copy years_at_start(line))
      == [range] + suppositions

    blocks = in_why(history, who.name, event)
    expect years_at_start(blocks[0].lines()[0].cut(':').1 else "") == range
    expect blocks[1..].map(block => copy years_at_start(block.trim_prefix("Or "))) == suppositions

    if event is :death(_) and not is_marked_dead(story, who.name) { continue }
    unknown = if event is :death(_) { "in an unknown year" } else { "" }
    options = Set.of(disputed.map(((_, years)) => "perhaps {wording.years(years)}")).keys()
    expected = if options.is_empty() {
      range.replace("year unknown", unknown)
    } else {
      options.join(" or ")
    }

    expect Set.of(in_tree(tree_page, event).map(text => copy years_at_start(text))).keys()
      == [expected]
  }
}

// How a mark dates an event in A's life, and how another ties that event to someone's birth.
table Told     | dated: Str        | tied: Str {
  born         | "a born"          | "a born"
  died         | "a died"          | "a died"
  married      | "a married b"     | "a married b"
  aged         | "a aged 10"       | "a born"
  roughly_aged | "a aged about 10" | "a born"
}

// Each way to give a calendar time, and a year that's far outside it.
table Time | written: Str            | outside: Int {
  year     | "in 1890"               | 1990
  about    | "about 1890"            | 1790
  decade   | "in the 1890s"          | 1990
  span     | "between 1885 and 1895" | 1790
  earlier  | "before 1890"           | 1990
  no_later | "by 1890"               | 1990
  later    | "after 1890"            | 1790
}

// The event is dated three times: by a mark of its own, by C's birth, which is far out, and by D's,
// which agrees with the mark.
test "a year that's in dispute is never shown as certain, whatever else agrees with it" (
  told: Told,
  time: Time,
  seed: u64,
) {
  own = "{told.dated} {time.written}"
  var marks: List<Text> = [
    own,
    "{told.tied} in the same year as c's birth",
    "c born {time.outside}",
    "{told.tied} in the same year as d's birth",
    if told is :aged | :roughly_aged { "d{own[1..]}" } else { "d born {time.written}" },
  ]
  var rng = random.new(seed)
  rng.shuffle(edit marks)
  history = History.of(family_in([story_of([]), marks.map(mark => "\{{mark}}").join("\n")]))
  event = match told {
    :died => Event.death("a")
    :married => Event.wedding(Couple.of("a", "b"))
    else => Event.birth("a")
  }

  in_the_tree = in_tree(tree_report.report(history, none), event)
  expect not in_the_tree.is_empty()
  expect in_the_tree.all(years => years.starts_with("perhaps ") and years.contains(" [conflict"))

  line = 1 + (marks.find(own) else panic("it's one of the marks"))
  side = " if 2.txt:{line} is right [conflict"
  expect in_years(years_report.report(history), "a", event).any(years => years.contains(side))
  expect in_why(history, "a", event).any(block => block.contains(side))
}

// The statements among `believed` that this end of a range quotes. It may quote no others.
fn quoted_for(
  history: History,
  block: Str,
  end: Str,
  believed: [StatementId],
) -> List<StatementId> {
  (_, some(rest)) = block.cut_text("\n  Not {end} ") else return []
  steps = rest.cut_text("\n  Not ").0.lines().map(line => copy line.trim())
  family = history.family
  quoted = believed.filter(id => {
    family.statements[id].marks.all(mark => {
      steps.has(mark.written()) and steps.has("{mark.place}: \"{mark.sentence.value}\"")
    })
  })

  marks = quoted.flat_map(id => family.statements[id].marks.map(mark => mark.written()))
  expect steps.filter(step => step.starts_with("\{") and not marks.has(step)) == []
  quoted
}

test "the sentences that `why` quotes are enough for each year, and none is another side's" (
  remarks: List<Remark>,
  who: Who,
) {
  history = History.of(family_in([story_of(remarks)]))
  family = history.family
  undisputed = undisputed_in(history)
  for event in events_of(history, who.name) {
    bases = [undisputed] + sides(history, event).map(((id, _)) => undisputed + [id])
    for at, block in in_why(history, who.name, event) {
      expected = Model.of(family, bases[at]).years(event)
      earliest = Model.of(family, quoted_for(history, block, "before", bases[at])).years(event)
      latest = Model.of(family, quoted_for(history, block, "after", bases[at])).years(event)
      expect Span { least: earliest.least, most: latest.most } == expected
    }
  }
}

test "a disputed marriage is kept, and points to its conflict" {
  history = History.of(family_of("ab", `{a died 1900} {b born 1910} {a married b}`))
  expect years_report.report(history).contains("  married  year unknown, to B (b) [conflict 1]\n")
  expect tree_report.report(history, none)
    .contains("  married: B, born perhaps 1910 [conflict 1] [conflict 1]\n")
}

test "`why` ends with every conflict that names the person" (remarks: List<Remark>, who: Who) {
  history = History.of(family_in([story_of(remarks)]))
  page = why_report.report(history, who.name)
  for at, conflict in history.findings.conflicts {
    marks = conflict.statements.map(id => history.family.statements[id].marks[0].text)
    is_named = marks.any(mark => mark.replace("'s", "").words().has(who.name))
    expect page.contains("\nConflict {at + 1}: ") == is_named
  }
}

// The last of them is `why`.
fn every_report(marks: [Text], person: Text) -> List<Text> {
  history = History.of(family_with_marks(marks))
  [
    tree_report.report(history, none),
    tree_report.report(history, person),
    years_report.report(history),
    conflict_report.report(history.family, history.findings),
    why_report.report(history, person),
  ]
}

test "each report is as if the doubted marks were deleted, and then quotes them" (
  tellings: List<Telling>,
  who: Who,
) {
  marks = marks_with_doubts(tellings)
  doubted = List.filled_by(marks.size, at => at).filter(at => marks[at].starts_with("doubted"))
  deleted =
    every_report(marks.map(mark => if mark.starts_with("doubted") { "" } else { mark }), who.name)
  for which, page in every_report(marks, who.name) {
    parts = page.split_text("\nDoubt ").list()
    expect parts[0] == deleted[which]

    is_why = which == deleted.size - 1
    var shown = 0
    for index, at in doubted {
      if is_why and not marks[at].replace("'s", "").words().has(who.name) { continue }
      shown += 1
      expect parts[shown].starts_with("{index + 1}: ")
      expect parts[shown].contains("2.txt:{at + 1}: \"Remark number {at}.\"\n    \{{marks[at]}}\n")
    }

    expect parts.size == 1 + shown
  }
}

test "`why` has a doubt about someone else at the person's wedding" {
  marriage = each(`{a married b}`, `{doubted: a married b}`)
  mark = `{doubted: c aged 5 at the wedding}`
  history = History.of(family_in([story_of([]), marriage + mark]))
  expect Who.all.filter(who => why_report.report(history, who.name).contains(mark))
    == [Who.a, :b, :c]
}
