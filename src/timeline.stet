// Finds times that obey a list of limits, or else some limits that contradict each other. This is
// Bellman and Ford's search for shortest paths. `judge` and `Leeway` serve for years and for order.
// `Timeline` and `Baseline` are for years alone, and give each event's earliest and latest.
import ./chains { Chain, Limit, obeys, time_of }
import ./paths { Arrival, Arrivals, Paths }

// The other events' years are counted from this one.
pub const year_zero = 0

// For each event, the position of the limit that last narrowed it.
type Trail = List<Size?>

pub type Timeline<Reason> {
  pub readonly limits: List<Limit<Reason>>,
  earliest_by: Trail,
  latest_by: Trail,
}

// One end of a range, and the limits behind it, in order from the calendar to the event.
pub data Bound<Reason> { year: Int, because: List<Limit<Reason>> }

pub type Verdict<Reason> = possible(times: List<Int>) | impossible(List<Limit<Reason>>)

pub fn judge<Reason: Copy>(event_count: Size, limits: [Limit<Reason>]) -> Verdict<Reason> {
  // No contradiction is missed.
  claim if result is :possible(times) { obeys(times, limits) }

  // There are no false alarms: the limits that are blamed were given, and no times obey them all.
  claim if result is :impossible(blamed) {
    every link in blamed { limits.has(link) }
      and every times: List<Int> { not obeys(times, blamed) }
  }

  var times = List.filled(event_count, 0), trail: Trail = List.filled(event_count, none)
  while move_earlier(limits, edit times, edit trail) {
    start = event_on_a_loop(limits, trail) else continue
    path = path_back(trail, start, start, position => limits[position].from)
    chain = Chain.along(limits, start, path.reversed())
    if chain.to != start or chain.most >= 0 { panic("a loop in the trail is a contradiction") }
    return :impossible(chain.links)
  }

  :possible(times)
}

// Moves each event that's later than a limit allows. Returns whether there was one.
fn move_earlier<Reason>(limits: [Limit<Reason>], edit times: List<Int>, edit trail: Trail) -> Bool {
  claim result or obeys(times, limits)

  var has_moved = false
  for position, limit in limits {
    if times[limit.to] > times[limit.from] + limit.most {
      times[limit.to] = times[limit.from] + limit.most
      trail[limit.to] = position
      has_moved = true
    }
  }

  has_moved
}

fn event_on_a_loop<Reason>(limits: [Limit<Reason>], trail: Trail) -> Size? {
  var reached_from: List<Size?> = List.filled(trail.size, none)
  for start in 0..trail.size {
    var event = start
    while reached_from[event] is none and trail[event] is some(position) {
      reached_from[event] = start
      event = limits[position].from
    }

    if reached_from[event] == start { return event }
  }

  none
}

// The positions of the limits that the trail follows from `start` to `goal`. There's at least one.
fn path_back(trail: Trail, start: Size, goal: Size, next_event: fn(Size) -> Size) -> List<Size> {
  var path = List<Size>(), event = start
  while path.is_empty() or event != goal {
    position = trail[event] else panic("a trail leads to its goal")
    path.push(position)
    event = next_event(position)
  }

  path
}

// The limits have to be ones that `judge` finds possible.
pub fn Timeline.of<Reason: Copy>(
  event_count: Size,
  take limits: List<Limit<Reason>>,
) -> Timeline<Reason> {
  claim result.limits == old limits

  Timeline {
    earliest_by: trail_of(paths.search(only_year_zero(event_count), mirrored(limits))),
    latest_by: trail_of(paths.search(only_year_zero(event_count), limits)),
    limits,
  }
}

fn mirrored<Reason: Copy>(limits: [Limit<Reason>]) -> List<Limit<Reason>> {
  limits.map(limit => Limit { ..limit, from: limit.to, to: limit.from })
}

fn only_year_zero(event_count: Size) -> Arrivals {
  var starts: Arrivals = List.filled(event_count, none)
  starts[year_zero] = Arrival { distance: 0 }
  starts
}

fn trail_of(arrivals: Arrivals) -> Trail { arrivals.map(each => Size.of((try each).position)) }

// Limits that have been searched once, so that it's quick to try adding each of many others.
pub type Baseline<Reason> {
  pub readonly limits: List<Limit<Reason>>,
  earliest: Paths,
  latest: Paths,
}

// The limits have to be ones that `judge` finds possible.
pub fn Baseline.of<Reason: Copy>(
  event_count: Size,
  take limits: List<Limit<Reason>>,
) -> Baseline<Reason> {
  claim result.limits == old limits

  Baseline {
    earliest: Paths.of(only_year_zero(event_count), mirrored(limits)),
    latest: Paths.of(only_year_zero(event_count), limits),
    limits,
  }
}

// This is the same as `Timeline.of` all the limits, which have to be possible together.
pub fn Baseline.timeline_with<Reason: Copy>(self, more: [Limit<Reason>]) -> Timeline<Reason> {
  claim result.limits == @limits + more

  (some(earliest), some(latest)) = (
    @earliest.resumed(mirrored(more), year_zero),
    @latest.resumed(more, year_zero),
  ) else panic("the limits don't contradict each other")
  Timeline { limits: @limits + more, earliest_by: trail_of(earliest), latest_by: trail_of(latest) }
}

// A quick way to tell that some more limits fit with these, which saves asking `judge`.
pub type Leeway { latest: Paths }

// The limits have to be ones that `judge` finds possible.
pub fn Leeway.of<Reason>(event_count: Size, limits: [Limit<Reason>]) -> Leeway {
  // Every event starts with a time, or a contradiction among undated ones would be missed. Any
  // would do, but a late one leaves room to move them without moving year zero.
  var starts: Arrivals = List.filled(event_count, Arrival { distance: 1_000_000 })
  starts[year_zero] = Arrival { distance: 0 }
  Leeway { latest: Paths.of(starts, limits) }
}

// If this is false, only `judge` can say.
pub fn Leeway.surely_allows<Reason>(self, more: [Limit<Reason>]) -> Bool {
  @latest.resumed(more, year_zero) is not none
}

// This is none if nothing stops the event from being as early as you like.
pub fn Timeline.earliest<Reason: Copy>(self, event: Size) -> Bound<Reason>? {
  // The limits that are cited were given, and they alone rule out every earlier year.
  claim if result is some(bound) {
    every link in bound.because { @limits.has(link) } and every times: List<Int> {
      if obeys(times, bound.because) {
        time_of(times, event) - time_of(times, year_zero) >= bound.year
      }
    }
  }

  if @earliest_by[event] is none { return none }
  path = path_back(@earliest_by, event, year_zero, position => @limits[position].to)
  chain = Chain.along(@limits, event, path)
  if chain.to != year_zero { panic("the trail ends at year zero") }
  Bound { year: -chain.most, because: chain.links.reversed() }
}

pub fn Timeline.latest<Reason: Copy>(self, event: Size) -> Bound<Reason>? {
  // The limits that are cited were given, and they alone rule out every later year.
  claim if result is some(bound) {
    every link in bound.because { @limits.has(link) } and every times: List<Int> {
      if obeys(times, bound.because) {
        time_of(times, event) - time_of(times, year_zero) <= bound.year
      }
    }
  }

  if @latest_by[event] is none { return none }
  path = path_back(@latest_by, event, year_zero, position => @limits[position].from)
  chain = Chain.along(@limits, year_zero, path.reversed())
  if chain.to != event { panic("the trail ends at the event") }
  Bound { year: chain.most, because: chain.links }
}
