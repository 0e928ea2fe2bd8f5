// When the warehouse is closed, and what that does to work that needs someone to be there.

// It includes neither end, since the moments of closing and opening both count as open.
pub data Closure { from: Moment, until: Moment } where from < until

pub fn Closure.covers(self, at: Moment) -> Bool { @from < at < @until }

// With no closures, the warehouse is always open.
pub type Calendar { pub readonly closures: List<Closure> }
  claim are_in_order(@closures)

pub spec fn are_in_order(closures: [Closure]) -> Bool {
  every j in 0..closures.size {
    every i in 0..j { closures[i].until <= closures[j].from }
  }
}

// A stretch of open time, with both of its ends.
pub data Opening { from: Moment, until: Moment } where from <= until

// It's closed between each of `openings`, which are in order, and the next.
pub fn Calendar.new(openings: [Opening]) -> Calendar {
  var closures = List<Closure>()
  var closing = openings.first()?.until else return Calendar { closures }
  for opening in openings {
    if closing < opening.from {
      closures.push(Closure { from: closing, until: opening.from })
    }

    closing = max(closing, opening.until)
  }

  Calendar { closures }
}

pub fn Calendar.always_open() -> Calendar { Calendar { closures: [] } }

// The position of the first closure that isn't over by `at`.
fn Calendar.first_after(self, at: Moment) -> Int {
  claim 0 <= result <= @closures.size
  claim every i in 0..@closures.size { (i < result) == (@closures[i].until <= at) }

  @closures.partition_point(it => it.until <= at)
}

fn Calendar.closure_at(self, at: Moment) -> Closure? {
  claim every it in @closures { it.covers(at) == (result == it) }
  claim result is none or any it in @closures { result == it }

  next = try @closures.get(@first_after(at))
  if next.covers(at) { next } else { none }
}

pub fn Calendar.is_open(self, at: Moment) -> Bool {
  claim result == every it in @closures { not it.covers(at) }

  @closure_at(at) is none
}

// The first open moment from `at` on.
pub fn Calendar.next_open(self, at: Moment) -> Moment {
  claim at <= result and @is_open(result)
  claim every other: Moment {
    if at <= other and @is_open(other) { result <= other }
  }

  @closure_at(at)?.until else at
}

// The last open moment up to `at`.
pub fn Calendar.last_open(self, at: Moment) -> Moment {
  claim result <= at and @is_open(result)
  claim every other: Moment {
    if other <= at and @is_open(other) { other <= result }
  }

  @closure_at(at)?.from else at
}

// How many microseconds of `closures` fall from `start` to `end`.
pub spec fn closed_time(closures: [Closure], start: Moment, end: Moment) -> Int {
  closures.sum(it => max(0, min(it.until, end).micros() - max(it.from, start).micros()))
}

// Whether staff who begin at `start` can have put in `work` by `at`, and be there to say so.
pub spec fn can_finish(closures: [Closure], start: Moment, work: Duration, at: Moment) -> Bool {
  at.micros() - start.micros() - closed_time(closures, start, at) >= work.micros()
    and start <= at
    and every it in closures { not it.covers(at) }
}

// Sums of times stop here, some 18,000 years from now.
pub spec fn is_end_of_time(at: Moment) -> Bool { at.micros() == 1 << 59 }

// The first moment at which they can.
pub fn Calendar.after_work(self, start: Moment, work: Duration) -> Moment {
  require work >= 0s
  claim start + work <= result and @is_open(result)
  claim can_finish(@closures, start, work, result) or is_end_of_time(result)
  claim every at: Moment {
    if can_finish(@closures, start, work, at) { result <= at }
  }

  var done = start + work
  for i in @first_after(start)..@closures.size {
    invariant every at: Moment {
      if can_finish(@closures, start, work, at) { done <= at }
    }

    invariant done.micros()
      <= start.micros() + work.micros() + closed_time(@closures[..i], start, done)

    closure = @closures[i]
    if done <= closure.from { break }
    done += closure.until - max(closure.from, start)
  }

  done
}

// Work that's begun later is never done sooner.
pub proof fn later_start(calendar: Calendar, start: Moment, later: Moment, work: Duration) {
  require start <= later and work >= 0s
  claim calendar.after_work(start, work) <= calendar.after_work(later, work)

  (closures, done) = (calendar.closures, calendar.after_work(later, work))
  closed_at_most_throughout(closures, start, later)
  prove closed_time(closures, start, done)
    == closed_time(closures, start, later) + closed_time(closures, later, done)
}

proof fn closed_at_most_throughout(closures: [Closure], start: Moment, end: Moment) {
  require are_in_order(closures)
  claim closed_time(closures, start, end) <= max(0, end.micros() - start.micros())

  if closures.first() is some(first) {
    closed_at_most_throughout(closures[1..], max(start, first.until), end)
  }
}
