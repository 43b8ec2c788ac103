// Reasoning about years, one limit after another. Every range and every conflict over dates is
// read off a Chain, so the search that proposes one doesn't have to be trusted.

// Event number `to` was at most `most` years after event number `from`. If `most` is negative, it
// was at least that long before.
pub data Limit<Reason> { from: Size, to: Size, most: Int, reason: Reason }

// `years` is one way that things could have gone, with a year for each event.
pub spec fn year_of(years: [Int], event: Int) -> Int { years.get(event) else 0 }

pub spec fn obeys<Reason>(years: [Int], limits: [Limit<Reason>]) -> Bool {
  every limit in limits {
    year_of(years, limit.to) - year_of(years, limit.from) <= limit.most
  }
}

// Limits that lead from one event to another, and add up to a limit on those two.
pub type Chain<Reason> {
  pub readonly from: Size,
  pub readonly to: Size,
  pub readonly most: Int,
  pub readonly links: List<Limit<Reason>>,
}
  // The links alone are enough to force the total.
  claim every years: List<Int> {
    if obeys(years, @links) { year_of(years, @to) - year_of(years, @from) <= @most }
  }

// Joins the limits at these positions. Each has to begin where the one before it ends.
pub fn Chain.along<Reason: Copy>(
  limits: [Limit<Reason>],
  from: Size,
  path: [Size],
) -> Chain<Reason> {
  claim result.from == from
  claim every link in result.links { limits.has(link) }

  var chain = Chain<Reason> { from, to: from, most: 0, links: [] }
  for position in path { chain.extend(limits[position]) }
  chain
}

fn Chain.extend(edit self, take link: Limit<Reason>) {
  require link.from == @to
  claim @from == old @from and @links == old @links + [old link]

  @to = link.to
  @most += link.most
  @links.push(link)
}
