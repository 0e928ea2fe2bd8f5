import ./outlook_helpers { hour }

type Gap = Int where 0 <= it <= 4
type Start = Int where 0 <= it <= 30

// From hour 0, it's open for so many hours, which may be none, and then closed for so many.
fn calendar_of(gaps: [(Gap, Gap)]) -> Calendar {
  var openings = List<Opening>(), n = 0
  for (open, closed) in gaps {
    openings.push(Opening { from: hour(n), until: hour(n + open) })
    n += open + closed
  }

  Calendar(openings + [Opening { from: hour(n), until: hour(n) }])
}

// Whether anyone is in at this moment, without asking the code that's under test.
fn is_staffed(calendar: Calendar, at: Moment) -> Bool {
  calendar.closures.all(it => at <= it.from or it.until <= at)
}

test "the moments of closing and opening are open, and all between them is closed" {
  night = calendar_of([(2, 3)])
  expect night.is_open(hour(each(2, 5)))
  at = each(hour(2) + 1us, hour(5) - 1us)
  expect not night.is_open(at) and night.last_open(at) == hour(2) and night.next_open(at) == hour(5)
}

test "work that ends at closing is done then, and any more waits for the morning" {
  night = calendar_of([(2, 3)])
  expect night.after_work(hour(0), 2h) == hour(2)
  expect night.after_work(hour(0) + 1m, 2h) == hour(5) + 1m
  expect night.after_work(hour(3), 2h) == hour(7)
  expect night.after_work(hour(3), 0s) == hour(5)
}

test "each answer is what following the clock gives" (
  gaps: [(Gap, Gap); 5],
  start: Start,
  work: Gap,
) {
  calendar = calendar_of(gaps)
  open = List.filled_by(50, n => hour(n)).filter(at => is_staffed(calendar, at))
  expect calendar.is_open(hour(start)) == open.has(hour(start))
  expect calendar.next_open(hour(start)) == open.first_where(at => at >= hour(start))
  expect calendar.last_open(hour(start)) == open.last_where(at => at <= hour(start))

  var clock = hour(start), left: Int = work
  while left > 0 or not open.has(clock) {
    if is_staffed(calendar, clock + 30m) { left -= 1 }
    clock += 1h
  }

  expect calendar.after_work(hour(start), 1h * work) == clock
}
