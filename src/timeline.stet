// Finds the earliest and latest year that a list of limits allows for each event, or else some
// limits that contradict each other. This is Bellman and Ford's search for shortest paths.
import ./chains { Chain, Limit, obeys, year_of }

// The other events' years are counted from this one.
pub const year_zero = 0

// For each event, the position of the limit that last narrowed it.
type Trail = List<Size?>

pub type Timeline<Reason> {
  pub readonly limits: List<Limit<Reason>>,
  earliest_by: Trail,
  latest_by: Trail,
}

// One end of a range, and the limits behind it, in order from the calendar to the event.
pub data Bound<Reason> { year: Int, because: List<Limit<Reason>> }

pub type Verdict<Reason> = possible(years: List<Int>) | impossible(List<Limit<Reason>>)

pub fn judge<Reason: Copy>(event_count: Size, limits: [Limit<Reason>]) -> Verdict<Reason> {
  // No contradiction is missed.
  claim if result is :possible(years) { obeys(years, limits) }

  // There are no false alarms: the limits that are blamed were given, and no years obey them all.
  claim if result is :impossible(blamed) {
    every link in blamed { limits.has(link) }
      and every years: List<Int> { not obeys(years, blamed) }
  }

  var years = List.filled(event_count, 0), trail: Trail = List.filled(event_count, none)
  while lower_years(limits, edit years, edit trail) {
    start = event_on_a_loop(limits, trail) else continue
    path = path_back(trail, start, start, position => limits[position].from)
    chain = Chain.along(limits, start, path.reversed())
    if chain.to != start or chain.most >= 0 { panic("a loop in the trail is a contradiction") }
    return :impossible(chain.links)
  }

  :possible(years)
}

// Moves each event that's later than a limit allows. Returns whether there was one.
fn lower_years<Reason>(limits: [Limit<Reason>], edit years: List<Int>, edit trail: Trail) -> Bool {
  claim result or obeys(years, limits)

  var has_moved = false
  for position, limit in limits {
    if years[limit.to] > years[limit.from] + limit.most {
      years[limit.to] = years[limit.from] + limit.most
      trail[limit.to] = position
      has_moved = true
    }
  }

  has_moved
}

fn event_on_a_loop<Reason>(limits: [Limit<Reason>], trail: Trail) -> Size? {
  var reached_from: List<Size?> = List.filled(trail.size, none)
  for start in 0..trail.size {
    var event = start
    while reached_from[event] is none and trail[event] is some(position) {
      reached_from[event] = start
      event = limits[position].from
    }

    if reached_from[event] == start { return event }
  }

  none
}

// The positions of the limits that the trail follows from `start` to `goal`. There's at least one.
fn path_back(trail: Trail, start: Size, goal: Size, next_event: fn(Size) -> Size) -> List<Size> {
  var path = List<Size>(), event = start
  while path.is_empty() or event != goal {
    position = trail[event] else panic("a trail leads to its goal")
    path.push(position)
    event = next_event(position)
  }

  path
}

// The limits have to be ones that `judge` finds possible.
pub fn Timeline.of<Reason: Copy>(
  event_count: Size,
  take limits: List<Limit<Reason>>,
) -> Timeline<Reason> {
  claim result.limits == old limits

  mirrored = limits.map(limit => Limit { ..limit, from: limit.to, to: limit.from })
  Timeline {
    earliest_by: shortest_trail(event_count, mirrored),
    latest_by: shortest_trail(event_count, limits),
    limits,
  }
}

fn shortest_trail<Reason>(event_count: Size, limits: [Limit<Reason>]) -> Trail {
  var distance: List<Int?> = List.filled(event_count, none)
  var trail: Trail = List.filled(event_count, none)
  distance[year_zero] = 0
  for _ in 0..event_count {
    var has_changed = false
    for position, limit in limits {
      reach = (distance[limit.from] else continue) + limit.most
      if distance[limit.to] is some(known) and known <= reach { continue }
      distance[limit.to] = reach
      trail[limit.to] = position
      has_changed = true
    }

    if not has_changed { return trail }
  }

  panic("the limits don't contradict each other")
}

// This is none if nothing stops the event from being as early as you like.
pub fn Timeline.earliest<Reason: Copy>(self, event: Size) -> Bound<Reason>? {
  // The limits that are cited were given, and they alone rule out every earlier year.
  claim if result is some(bound) {
    every link in bound.because { @limits.has(link) } and every years: List<Int> {
      if obeys(years, bound.because) {
        year_of(years, event) - year_of(years, year_zero) >= bound.year
      }
    }
  }

  if @earliest_by[event] is none { return none }
  path = path_back(@earliest_by, event, year_zero, position => @limits[position].to)
  chain = Chain.along(@limits, event, path)
  if chain.to != year_zero { panic("the trail ends at year zero") }
  Bound { year: -chain.most, because: chain.links.reversed() }
}

pub fn Timeline.latest<Reason: Copy>(self, event: Size) -> Bound<Reason>? {
  // The limits that are cited were given, and they alone rule out every later year.
  claim if result is some(bound) {
    every link in bound.because { @limits.has(link) } and every years: List<Int> {
      if obeys(years, bound.because) {
        year_of(years, event) - year_of(years, year_zero) <= bound.year
      }
    }
  }

  if @latest_by[event] is none { return none }
  path = path_back(@latest_by, event, year_zero, position => @limits[position].from)
  chain = Chain.along(@limits, year_zero, path.reversed())
  if chain.to != event { panic("the trail ends at the event") }
  Bound { year: chain.most, because: chain.links }
}
