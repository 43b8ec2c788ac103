// Everything that has been worked out about a family, for the reports to read.
import ./chains { time_of }
import ./conflict_search
import ./doubts { Doubt }
import ./facts { Couple, Event, Span, Tag, any_age }
import ./family { Family, StatementId }
import ./findings { Findings }
import ./network { Networks, Reason }
import ./timeline { Baseline, Bound, Timeline }

// An event's years, with the reasons for each end.
pub data Range { earliest: Bound<Reason>?, latest: Bound<Reason>? }

pub fn Range.years(self) -> Span { Span { least: @earliest?.year, most: @latest?.year } }

// Whether a limit behind either end comes from this statement.
pub spec fn Range.cites(self, id: StatementId) -> Bool {
  (@earliest is some(first) and any link in first.because { link.reason.statement == id })
    or (@latest is some(last) and any link in last.because { link.reason.statement == id })
}

pub spec fn Range.has(self, year: Int) -> Bool {
  (if @earliest is some(first) { first.year <= year })
    and (if @latest is some(last) { year <= last.year })
}

// What an event's years would be if one disputed statement were right.
pub data Account { statement: StatementId, range: Range }

pub data Marriage { statement: StatementId, couple: Couple, spouse: Tag }

pub type History {
  pub readonly family: Family,
  pub readonly findings: Findings,
  pub readonly doubts: List<Doubt>,
  networks: Networks,
  undisputed: List<StatementId>,
  baseline: Baseline<Reason>,
  timeline: Timeline<Reason>,
  accounts_by_event: Map<Event, List<Account>> = Map(),
  marriages_by_person: Map<Tag, List<Marriage>> = Map(),
  marked_events: Set<Event> = Set(),
}
  claim every id in @undisputed { not @findings.disputed.has(id) }
  claim @networks.years.supports(@baseline.limits, @undisputed)
  claim @networks.years.supports(@timeline.limits, @undisputed)
  claim every _, accounts in @accounts_by_event {
    every account in accounts { account.stands_alone(@findings) }
  }

// Whether this side of a dispute cites no disputed statement but its own.
pub spec fn Account.stands_alone(self, findings: Findings) -> Bool {
  every id in findings.disputed { id == @statement or not @range.cites(id) }
}

pub fn History.of(take family: Family) -> History {
  networks = Networks.of(family)
  findings = conflict_search.find(family, networks)
  undisputed = findings.undisputed(family)
  baseline = networks.years.baseline(undisputed)
  ids = family.ids()
  var history = History {
    timeline: baseline.timeline_with([]),
    doubts: doubts.weigh(family, findings),
    family,
    findings,
    networks,
    undisputed,
    baseline,
  }

  for id in ids { history.add_statement(id) }
  history
}

fn History.add_statement(edit self, id: StatementId) {
  match copy @family.statements[id].fact {
    :kin(_) => {}
    :married(couple) => for (person, spouse) in [
      (couple.first, couple.second),
      (couple.second, couple.first),
    ] {
      @marriages_by_person.get_or_insert(person, [])
        .push(Marriage { statement: id, couple, spouse })
    }
    :dated(dating) => {
      var events = dating.events()
      @marked_events.extend(events)
      if not @findings.disputed.has(id) { return }

      // To be alive, or some age, at a time is to take a side in a dispute about the death.
      if dating.what is :aged(person, _) and @is_in_dispute_about(id, :death(person)) {
        events.push_unique(:death(person))
      }

      @add_accounts(id, events)
    }
  }
}

// Whether this statement shares a conflict with one that names the event.
fn History.is_in_dispute_about(self, id: StatementId, event: Event) -> Bool {
  @findings.positions_with([id]).any(at => {
    @findings.conflicts[at].statements.any(other => {
      @family.statements[other].fact is :dated(dating) and dating.events().has(event)
    })
  })
}

fn History.add_accounts(edit self, id: StatementId, events: [Event]) {
  if @networks.years.judge([id]) is :impossible(_) { return }
  if @networks.order.judge([id]) is :impossible(_) { return }
  supposed = @baseline.timeline_with(@networks.years.limits_of(id))
  for event in events {
    range = range_in(supposed, @networks.years.number(event))
    if range.years() == @range(event).years() and not @is_always_a_side(id, event) { continue }
    @accounts_by_event.get_or_insert(event, []).push(Account { statement: id, range })
  }
}

// Whether this disputed statement gives calendar years for the event that are themselves in
// dispute. They aren't settled just because the undisputed statements come to the same years.
fn History.is_always_a_side(self, id: StatementId, event: Event) -> Bool {
  :dated(dating) = @family.statements[id].fact else return false
  if dating.anchor != :year_zero or dating.what.event() != event { return false }
  :aged(_, age) = dating.what else return true
  if age == any_age { return false }

  // If each of its conflicts allows such a birth, they're only over whether the person was alive.
  born = @years_from([id], event)
  @findings.positions_with([id]).any(at => {
    others = @findings.conflicts[at].statements.filter(other => other != id)
    not @years_from(others, event).overlaps(born)
  })
}

// The statements have to be ones that can all be true.
fn History.years_from(self, statements: [StatementId], event: Event) -> Span {
  range_in(@networks.years.timeline(statements), @networks.years.number(event)).years()
}

fn range_in(years: Timeline<Reason>, event: Size) -> Range {
  Range { earliest: years.earliest(event), latest: years.latest(event) }
}

pub fn History.range(self, event: Event) -> Range {
  // A range rests on no disputed statement.
  claim every id in @findings.disputed { not result.cites(id) }

  // It leaves out no year that the undisputed statements allow.
  claim every times: List<Int> {
    if @networks.years.allows(times, @undisputed) {
      result.has(time_of(times, @networks.years.number(event)) - time_of(times, timeline.year_zero))
    }
  }

  range_in(@timeline, @networks.years.number(event))
}

pub fn History.accounts(self, event: Event) -> [Account] {
  claim every account in result { account.stands_alone(@findings) }

  @accounts_by_event.get(event) else []
}

// The event that a limit in a Range means by this number.
pub fn History.event(self, number: Size) -> read Event { @networks.years.events[number] }

// Someone whose death no mark mentions may well be alive.
pub fn History.has_died(self, person: Str) -> Bool { @marked_events.has(:death(person)) }

// They're in order of time, as far as that's known.
pub fn History.marriages(self, person: Str) -> List<Marriage> {
  (@marriages_by_person.get(person) else []).sorted_by(each => @sort_key(:wedding(each.couple)))
}

// A key that sorts events by the middle of their ranges, with the undated ones last. A disputed
// event goes by its first account, since its undisputed range may span a lifetime.
pub fn History.sort_key(self, event: Event) -> (Bool, Int) {
  years = if @accounts(event).first() is some(first) {
    first.range.years()
  } else {
    @range(event).years()
  }

  match (years.least, years.most) {
    (some(least), some(most)) => (false, least + most)
    (some(year), none) | (none, some(year)) => (false, 2 * year)
    (none, none) => (true, 0)
  }
}
