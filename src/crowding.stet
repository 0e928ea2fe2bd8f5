// Shares the freezer out among the bookings. None overfills it when it's made, but a late pickup or
// a smaller freezer can.
//
// Room up to a pickup goes to the booking that was made first. Gear that has room then may stay in
// for longer, ahead of everyone else. So the lines are settled in order of pickup, and each one
// that stays on may take room from those that are still to be settled.
import ./schedule { Need }

// A line of a booking, and the most pieces of it that may have room. A lower `rank` booked earlier.
pub data Request { need: Need, rank: Int, ration: Int? }

// `room` of a line's pieces, each of `slots`, are in the freezer for the `starts` in first..end.
data Chill { rank: Int, room: Int, slots: Int, first: Int, end: Int }

// The load only rises as a chill starts, so `taken` has it for just those moments. `chills` are in
// order of pickup, and `earliest[i]` is the first start of any of them from i on.
pub type Freezer {
  slots: Int,
  starts: List<Moment>,
  taken: List<Int>,
  chills: List<Chill> = [],
  earliest: List<Int> = [],
}

// The requests are in order of pickup, and the methods name each by its position.
pub fn Freezer.new(slots: Int, requests: [Request]) -> Freezer {
  var starts = requests.map(it => it.need.in_by).sorted()
  starts.dedup()
  var freezer = Freezer { slots, taken: List.filled(starts.size, 0), starts }
  for Request { need, rank, ration } in requests {
    room = min(need.quantity, ration else need.quantity)
    (first, end) = (freezer.starts_before(need.in_by), freezer.starts_before(need.pickup))
    chill = Chill { rank, room, slots: need.recovery.freezer_slots, first, end }
    freezer.add(chill, 1)
    freezer.chills.push(chill)
    freezer.earliest.push(first)
  }

  for i in reverse 1..requests.size {
    freezer.earliest[i - 1] = min(freezer.earliest[i - 1], freezer.earliest[i])
  }

  freezer.share_out(0, requests.size)
  freezer
}

// How many of a line's pieces have room. That can fall until the lines before it are settled.
pub fn Freezer.room_for(self, line: Int) -> Int { @chills[line].room }

// Settles the lines from..to, which are the next booking's, by keeping their room until `until`.
// They always fit, since every settled line that's in by then was in at their pickup too.
pub fn Freezer.keep(edit self, from: Int, to: Int, until: Moment) {
  (pickup, end) = (@chills[from].end, @starts_before(until))
  for line in from..to { @add(Chill { ..@chills[line], first: pickup, end }, 1) }
  if @taken[pickup..end].all(it => it <= @slots) { return }

  // The lines that come after a gap can't be affected.
  var last = to, reach = end
  while last < @chills.size and @earliest[last] < reach {
    reach = max(reach, @chills[last].end)
    last += 1
  }

  @share_out(to, last)
}

// No line gets more than it had, or one that lacks room could take it from one that's on track.
fn Freezer.share_out(edit self, from: Int, to: Int) {
  lines = List.filled_by(to - from, i => from + i).sorted_by(line => @chills[line].rank)
  for line in lines { @add(copy @chills[line], -1) }
  for line in lines {
    Chill { slots, first, end, room, .. } = copy @chills[line]
    if slots == 0 { continue }
    @chills[line].room = min(room, (@slots - (@taken[first..end].max() else 0)) / slots)
    @add(copy @chills[line], 1)
  }
}

fn Freezer.add(edit self, chill: Chill, times: Int) {
  for i in chill.first..chill.end { @taken[i] += times * chill.room * chill.slots }
}

fn Freezer.starts_before(self, at: Moment) -> Int { @starts.partition_point(it => it < at) }
