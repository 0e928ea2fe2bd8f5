// How much of the freezer the bookings need over the coming week.
import server/backend { Now, Staff }
import ./outline { horizon }
import ./planning
import ./state { State }
import ./timeline { load }

// A stretch of time through which the same number of slots is booked.
pub data Level { from: Moment, until: Moment, slots: Int }

// They're in order, and leave out the times when nothing is booked.
export query levels(_: Staff, db: State, now: Now) -> List<Level> {
  spans = planning.outlook(db, now).room_taken().filter(span => span.amount > 0)
  edges = spans.flat_map(span => [span.from, span.until]).map(at => min(at, now + horizon)).sorted()
  var found = List<Level>()
  for i in 1..edges.size {
    level = Level { from: edges[i - 1], until: edges[i], slots: load(spans, edges[i - 1]) }
    if level.from < level.until and level.slots > 0 { found.push(level) }
  }

  found
}
