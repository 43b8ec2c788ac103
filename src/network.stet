// Numbers a family's events, and turns its statements into limits on their years or order.
// Here and elsewhere, `believed` is whichever statements the caller wants taken as true, disputed
// or not.
import graph
import ./chains { obeys }
import ./facts { Event, Span }
import ./family { Family, StatementId }
import ./rules { Assumption, Gap, Scale }
import ./timeline { Baseline, Leeway, Timeline, Verdict }

// A limit comes from a statement, from an assumption, or from the two together.
pub data Reason { statement: StatementId?, assumption: Assumption? }

pub type Limit = chains.Limit<Reason>

pub type Network {
  pub readonly scale: Scale,
  pub readonly events: List<Event>,
  numbers: Map<Event, Size>,
  standing: List<Limit>,
  by_statement: List<List<Limit>>,
  standing_leeway: Leeway? = none,  // For years, once every event has its number.
}
  // Each limit names the statement that it's kept under, so a citation can be believed.
  claim every limit in @standing { limit.reason.statement is none }
  claim every at, limits in @by_statement {
    every limit in limits { limit.reason.statement is some(id) and Int(id) == at }
  }

spec fn Network.stated_by(self, statement: StatementId) -> [Limit] {
  @by_statement.get(Int(statement)) else []
}

// Whether things could have gone this way, if just these statements are believed.
pub spec fn Network.allows(self, times: [Int], believed: [StatementId]) -> Bool {
  obeys(times, @standing) and every id in believed { obeys(times, @stated_by(id)) }
}

pub spec fn Network.is_possible(self, believed: [StatementId]) -> Bool {
  any times: List<Int> { @allows(times, believed) }
}

// Whether each of these limits holds for everyone, or else comes from a statement that's believed.
pub spec fn Network.supports(self, limits: [Limit], believed: [StatementId]) -> Bool {
  every limit in limits {
    match limit.reason.statement {
      some(id) => believed.has(id) and @stated_by(id).has(limit)
      none => @standing.has(limit)
    }
  }
}

// Whatever comes later is in the same year or a later one. So statements that are possible on each
// scale are possible on both at once.
pub type Networks { pub readonly years: Network, pub readonly order: Network }
  claim @years.scale == :years and @order.scale == :order

pub fn Networks.of(family: Family) -> Networks {
  Networks { years: Network.of(family, :years), order: Network.of(family, :order) }
}

pub fn Networks.on(self, scale: Scale) -> read Network {
  if scale == :years { @years } else { @order }
}

pub spec fn Networks.is_possible(self, believed: [StatementId]) -> Bool {
  @years.is_possible(believed) and @order.is_possible(believed)
}

fn Network.of(family: Family, scale: Scale) -> Network {
  claim result.scale == scale

  var network = Network { scale, events: [], numbers: Map(), standing: [], by_statement: [] }

  // This has to be first, to get the number `timeline.year_zero`.
  _ = network.add_event(:year_zero)
  for person, _ in family.people.by_tag {
    limits = network.add_gaps(rules.gaps_in_life(person, scale), none)
    network.standing.append(limits)
  }

  for id: StatementId, statement in family.statements {
    limits = network.add_gaps(rules.gaps_in(statement.fact, scale), id)
    network.by_statement.push(limits)
  }

  if scale == :years { network.standing_leeway = network.leeway([]) }
  network
}

fn Network.add_event(edit self, event: Event) -> Size {
  claim @scale == old @scale and @standing == old @standing and @by_statement == old @by_statement

  if @numbers.get(event) is some(number) { return number }
  @numbers[event] = @events.size
  @events.push(event)
  @events.size - 1
}

fn Network.add_gaps(edit self, gaps: [Gap], statement: StatementId?) -> List<Limit> {
  claim every limit in result { limit.reason.statement == statement }
  claim @scale == old @scale and @standing == old @standing and @by_statement == old @by_statement

  var limits = List<Limit>()
  for gap in gaps {
    from = @add_event(gap.from)
    to = @add_event(gap.to)
    reason = Reason { statement, assumption: gap.assumption }
    if gap.span.most is some(most) { limits.push(Limit { from, to, most, reason }) }
    if gap.span.least is some(least) {
      limits.push(Limit { from: to, to: from, most: -least, reason })
    }
  }

  limits
}

pub fn Network.number(self, event: Event) -> Size {
  @numbers.get(event) else panic("every birth, death and marked wedding has a number")
}

pub fn Network.limits_of(self, statement: StatementId) -> [Limit] { @by_statement[Int(statement)] }

fn Network.limits_if(self, believed: [StatementId]) -> List<Limit> {
  claim @supports(result, believed)
  claim every times: List<Int> {
    if obeys(times, result) { @allows(times, believed) }
  }

  var limits = @standing
  for statement in believed { limits.extend(@limits_of(statement)) }
  if @scale == :order and limits.any(limit => limit.most < 0) {
    // A search then follows a long line of events in one round, and not in one for each.
    ranks = ranks_from_earliest(@events.size, limits)
    limits.sort_by_int(limit => -Int(ranks[limit.from]))
  }

  limits
}

// A limit on order leads from the later event to the earlier. Events in a loop have one rank.
fn ranks_from_earliest(event_count: Size, limits: [Limit]) -> List<u32> {
  leading = graph.Graph.from_edges(
    event_count,
    limits.map(limit => (Int(limit.from), Int(limit.to))),
  ) else panic("every limit is between numbered events")
  leading.strongly_connected_components().labels
}

// Whether these statements can all be true.
pub fn Network.judge(self, believed: [StatementId]) -> Verdict<Reason> {
  claim if result is :possible(times) { @allows(times, believed) }
  claim if result is :impossible(blamed) {
    @supports(blamed, believed) and every times: List<Int> { not obeys(times, blamed) }
  }

  timeline.judge(@events.size, @limits_if(believed))
}

// The statements have to be ones that can all be true.
pub fn Network.timeline(self, believed: [StatementId]) -> Timeline<Reason> {
  claim @supports(result.limits, believed)

  Timeline.of(@events.size, @limits_if(believed))
}

// The statements have to be ones that can all be true.
pub fn Network.baseline(self, believed: [StatementId]) -> Baseline<Reason> {
  claim @supports(result.limits, believed)

  Baseline.of(@events.size, @limits_if(believed))
}

// The statements have to be ones that can all be true.
pub fn Network.leeway(self, believed: [StatementId]) -> Leeway {
  Leeway.of(@events.size, @limits_if(believed))
}

// This is far quicker than `judge` for a few statements of a large family. If it's false, only
// `judge` can say.
pub fn Network.surely_allows(self, believed: [StatementId]) -> Bool {
  @standing_leeway is some(leeway)
    and leeway.surely_allows(believed.flat_map(id => copy @limits_of(id)))
}
