const event_count = 5

type Event = Int where 0 <= it < event_count
data Drawn { from: Event, to: Event, most: i8 }

fn numbered(drawn: [Drawn]) -> List<Limit<Int>> {
  List.filled_by(drawn.size, at => Limit {
    from: drawn[at].from,
    to: drawn[at].to,
    most: drawn[at].most,
    reason: at,
  })
}

// The model: the tightest limit on each pair of events, by Floyd and Warshall's method.
fn tightest(limits: [Limit<Int>]) -> Map<(Int, Int), Int> {
  var known = Map<(Int, Int), Int>()
  for limit in limits { tighten(edit known, (limit.from, limit.to), limit.most) }
  for through in 0..event_count {
    for from in 0..event_count {
      for to in 0..event_count {
        if known.get((from, through)) is some(first) and known.get((through, to)) is some(second) {
          tighten(edit known, (from, to), first + second)
        }
      }
    }
  }

  known
}

fn tighten(edit known: Map<(Int, Int), Int>, pair: (Int, Int), most: Int) {
  known[pair] = min(most, known.get(pair) else most)
}

fn is_contradictory(limits: [Limit<Int>]) -> Bool {
  tightest(limits).any((pair, most) => pair.0 == pair.1 and most < 0)
}

test "a contradiction is found just when the model finds one" (drawn: List<Drawn>) {
  limits = numbered(drawn)
  match judge(event_count, limits) {
    :possible(_) => expect not is_contradictory(limits)
    :impossible(blamed) => expect is_contradictory(blamed)
  }
}

test "each range is as narrow as the model's" (drawn: List<Drawn>) {
  var limits = List<Limit<Int>>()
  for limit in numbered(drawn) {
    if not is_contradictory(limits + [limit]) { limits.push(limit) }
  }

  found = Timeline.of(event_count, limits)
  model = tightest(limits)
  for event in 1..event_count {
    expect found.latest(event)?.year == model.get((year_zero, event))
    expect found.earliest(event)?.year == model.get((event, year_zero)).map(most => -most)
  }
}

test "a bound cites its limits from the calendar onward" {
  found = Timeline.of(3, [
    Limit { from: 1, to: 2, most: 30, reason: 'a' },
    Limit { from: 2, to: 1, most: -20, reason: 'b' },
    Limit { from: 0, to: 1, most: 1895, reason: 'c' },
    Limit { from: 1, to: 0, most: -1890, reason: 'd' },
  ])
  expect found.earliest(2) is some(bound)
    and bound.year == 1910
    and bound.because.map(link => link.reason) == ['d', 'b']
  expect found.latest(2) is some(bound)
    and bound.year == 1925
    and bound.because.map(link => link.reason) == ['c', 'a']
}

// These are so short that many paths tie.
type Short = Int where -2 <= it <= 2
data Close { from: Event, to: Event, most: Short }

fn numbered_close(drawn: [Close]) -> List<Limit<Int>> {
  numbered(drawn.map(each => Drawn { from: each.from, to: each.to, most: i8(each.most) }))
}

test "adding limits to a baseline cites just what a search of them all would" (drawn: List<Close>) {
  var limits = List<Limit<Int>>()
  for limit in numbered_close(drawn) {
    if not is_contradictory(limits + [limit]) { limits.push(limit) }
  }

  for split in 0..=limits.size {
    expect Baseline.of(event_count, limits[..split]).timeline_with(limits[split..])
      == Timeline.of(event_count, limits)
  }
}

test "leeway allows just the limits that bring no contradiction" (drawn: List<Close>) {
  limits = numbered_close(drawn)
  for split in 0..=limits.size {
    if is_contradictory(limits[..split]) { break }
    expect Leeway.of(event_count, limits[..split]).surely_allows(limits[split..])
      != is_contradictory(limits)
  }
}
