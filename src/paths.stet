// Bellman and Ford's search for shortest paths, in a form that can take a few more limits without
// starting again. That only visits the events that they move.
import ./chains { Limit }

// An event's distance, and when `search` first gets there: in which round, and by the limit at
// which position. The least one is the best, so paths of the same length are chosen between as
// `search` would, in whatever order they're tried.
pub data Arrival { distance: Int, round: Int = 0, position: Int = -1 }

pub Arrival is Ordered

// This is none for an event that no path reaches.
pub type Arrivals = List<Arrival?>

// The limits mustn't contradict each other.
pub fn search<Reason>(take best: Arrivals, limits: [Limit<Reason>]) -> Arrivals {
  for round in 0..best.size {
    var has_changed = false
    for position, limit in limits {
      distance = (best[limit.from] else continue).distance + limit.most
      if best[limit.to] is some(known) and known.distance <= distance { continue }
      best[limit.to] = Arrival { distance, round, position }
      has_changed = true
    }

    if not has_changed { return best }
  }

  panic("the limits don't contradict each other")
}

data Edge { from: Size, to: Size, length: Int, position: Int }

fn edges<Reason>(limits: [Limit<Reason>], first_position: Int) -> List<Edge> {
  List.filled_by(limits.size, at => {
    limit = limits[at]
    Edge { from: limit.from, to: limit.to, length: limit.most, position: first_position + at }
  })
}

// A finished search.
pub type Paths { best: Arrivals, leaving: List<List<Edge>>, limit_count: Size }

pub fn Paths.of<Reason>(take starts: Arrivals, limits: [Limit<Reason>]) -> Paths {
  var leaving = List.filled(starts.size, List<Edge>())
  for edge in edges(limits, 0) { leaving[edge.from].push(edge) }
  Paths { best: search(starts, limits), leaving, limit_count: limits.size }
}

// What `search` would have found with these limits after the others. It's none if they bring a
// contradiction, or would move `fixed`.
pub fn Paths.resumed<Reason>(self, more: [Limit<Reason>], fixed: Size) -> Arrivals? {
  var best = @best, added = edges(more, @limit_count), moved = Set<Size>()

  // A shortest path uses each new limit once at most.
  for _ in 0..=more.size {
    for edge in added {
      if follow(edge, edit best) { moved.add(edge.to) }
    }

    if moved.is_empty() { return best }
    while not moved.is_empty() {
      if moved.has(fixed) { return none }
      for event in replace(edit moved, Set()) {
        for edge in @leaving[event] {
          if follow(edge, edit best) { moved.add(edge.to) }
        }
      }
    }

    added.reverse()  // A long line of limits is then as quick from either end.
  }

  none
}

// Returns whether this is a better way to the edge's end.
fn follow(edge: Edge, edit best: Arrivals) -> Bool {
  start = best[edge.from] else return false
  arrival = Arrival {
    distance: start.distance + edge.length,
    round: if edge.position > start.position { start.round } else { start.round + 1 },
    position: edge.position,
  }

  if best[edge.to] is some(known) and known <= arrival { return false }
  best[edge.to] = arrival
  true
}
