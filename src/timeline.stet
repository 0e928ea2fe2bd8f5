// Amounts that are held for a while, such as pieces on loan or slots in the freezer.

pub type Amount = Int where 0 <= it <= 1_000_000

// It includes `from` but not `until`, so one span can start just as another ends.
pub data Span { from: Moment, until: Moment, amount: Amount }

pub fn Span.covers(self, at: Moment) -> Bool { @from <= at < @until }

pub fn Span.amount_at(self, at: Moment) -> Amount {
  if @covers(at) { @amount } else { 0 }
}

// How much is held at one moment.
pub spec fn held(spans: [Span], at: Moment) -> Int { spans.sum(span => span.amount_at(at)) }

// The same, for code to call.
pub fn load(spans: [Span], at: Moment) -> Int {
  claim result == held(spans, at)

  spans.sum(span => span.amount_at(at))
}

// The moments during `window` at which the load can rise. At any other it's no higher than at the
// last of these, so a limit that holds at each of them holds throughout.
pub fn turning_points(spans: [Span], window: Span) -> List<Moment> {
  claim every point in result { window.covers(point) }
  claim every at: Moment {
    if window.covers(at) {
      any point in result { point <= at and held(spans, at) <= held(spans, point) }
    }
  }

  var starts = spans.map(span => span.from)
  starts.push(window.from)
  points = starts.filter(start => window.covers(start))
  prove every at: Moment {
    if window.covers(at) {
      any point in points { point <= at and held(spans, at) <= held(spans, point) }
    }
  } by {
    if window.covers(at) { no_rise_after_last_start(spans, window.from, at) }
  }

  points
}

// The latest start that's at or before `at`, or `floor` if that's later.
spec fn last_start(spans: [Span], floor: Moment, at: Moment) -> Moment {
  claim floor <= result and (result <= at or result == floor)
  claim result == floor or any span in spans { span.from == result }
  claim every span in spans { span.from <= result or at < span.from }

  first = spans.first() else return floor
  rest = last_start(spans[1..], floor, at)
  if first.from <= at { max(first.from, rest) } else { rest }
}

proof fn no_rise_after_last_start(spans: [Span], floor: Moment, at: Moment) {
  require floor <= at
  claim held(spans, at) <= held(spans, last_start(spans, floor, at))

  // Each span that covers `at` covers that start too.
  start = last_start(spans, floor, at)
  sum_le(spans, span => span.amount_at(at), span => span.amount_at(start))
}
