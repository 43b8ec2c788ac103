// Reasoning about when events were, one limit after another. An event's time is a number on one of
// the scales in rules.stet: its calendar year, or its place in an order of events. Every range, and
// every conflict over years or order, is read off a Chain, so the search that proposes one doesn't
// have to be trusted.

// The time of event number `to` is at most `most` after that of event number `from`. If `most` is
// negative, it's at least that far before.
pub data Limit<Reason> { from: Size, to: Size, most: Int, reason: Reason }

// `times` is one way that things could have gone, with a time for each event.
pub spec fn time_of(times: [Int], event: Int) -> Int { times.get(event) else 0 }

pub spec fn obeys<Reason>(times: [Int], limits: [Limit<Reason>]) -> Bool {
  every limit in limits {
    time_of(times, limit.to) - time_of(times, limit.from) <= limit.most
  }
}

// Limits that lead from one event to another, and add up to a limit on those two.
pub type Chain<Reason> {
  pub readonly from: Size,
  pub readonly to: Size,
  pub readonly most: Int,
  pub readonly links: List<Limit<Reason>>,
}
  // The links alone are enough to force the total.
  claim every times: List<Int> {
    if obeys(times, @links) { time_of(times, @to) - time_of(times, @from) <= @most }
  }

// Joins the limits at these positions. Each has to begin where the one before it ends.
pub fn Chain.along<Reason: Copy>(
  limits: [Limit<Reason>],
  from: Size,
  path: [Size],
) -> Chain<Reason> {
  claim result.from == from
  claim every link in result.links { limits.has(link) }

  var chain = Chain<Reason> { from, to: from, most: 0, links: [] }
  for position in path { chain.extend(limits[position]) }
  chain
}

fn Chain.extend(edit self, take link: Limit<Reason>) {
  require link.from == @to
  claim @from == old @from and @links == old @links + [old link]

  @to = link.to
  @most += link.most
  @links.push(link)
}
