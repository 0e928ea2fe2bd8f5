// Lays the opening hours out over the days of the warehouse's time zone.
import time { Date, TimeOfDay }
import tzdata
import zone { LocalTime, Zone }
import ../share/opening { OpeningHours, Shift, Week, is_midnight }
import ./calendar { Calendar, Opening }

pub type LocalDays { zone: Zone, week: Week, closed_dates: Set<Date> }

// It's none if the zone is unknown.
pub fn LocalDays.of(hours: OpeningHours) -> LocalDays? {
  zone = try tzdata.load(hours.zone)
  LocalDays { zone, week: hours.week, closed_dates: Set.of(hours.closed_dates) }
}

// For hours that have been saved, whose zone was checked then.
pub fn known(hours: OpeningHours) -> LocalDays {
  LocalDays.of(hours) else panic("a saved zone is known")
}

pub fn LocalDays.date_of(self, at: Moment) -> Date { @zone.to_local(at).date }

pub fn LocalDays.shift_on(self, date: Date) -> Shift? {
  if @closed_dates.has(date) { none } else { @week[date.weekday() - 1] }
}

// Gives the hours of the day that `at` falls on, or says that it's closed.
pub fn describe_day(hours: OpeningHours, at: Moment) -> Text {
  days = known(hours)
  day = days.zone.format("%A, %B %-d", at)
  match days.shift_on(days.date_of(at)) {
    some(shift) => "On {day}, we're open from {shift.words()} ({hours.zone} time)."
    none => "We're closed on {day} ({hours.zone} time)."
  }
}

fn LocalDays.opening_on(self, date: Date) -> Opening? {
  Shift { opens, closes } = try @shift_on(date)
  closing_date = if is_midnight(closes) { try date.plus_days(1) } else { date }
  Opening { from: @reached(date, opens), until: @reached(closing_date, closes) }
}

// The first day from `first` on that's open, with as much of 09:00 to 17:00 as it has, or else all
// of its hours.
pub fn LocalDays.daytime_from(self, first: Date) -> Opening? {
  var date = first
  loop {
    if @opening_on(date) is some(all) and all.from < all.until {
      from = max(all.from, @reached(date, TimeOfDay { hour: 9, minute: 0, second: 0, ms: 0 }))
      until = min(all.until, @reached(date, TimeOfDay { hour: 17, minute: 0, second: 0, ms: 0 }))
      return if from < until { Opening { from, until } } else { all }
    }

    date = try date.plus_days(1)
  }
}

// When the clock first shows this time, or jumps past it.
fn LocalDays.reached(self, date: Date, clock: TimeOfDay) -> Moment {
  match @zone.to_moment(LocalTime { date, time: clock }) {
    :unique(at) | :ambiguous(at, _) => at
    :skipped(before, _) => @zone.next_change(before) else panic("the clocks jump after that")
  }
}

// A return can be due 380 days ahead, which is a year and then a loan of 14 days.
const days_ahead = 381

// Enough for the longest wash and the longest drying, or for a chill before a pickup that's passed.
const margin = 24h * 30

// It's none if the zone is unknown.
pub fn lay_out(hours: OpeningHours, now: Moment) -> Calendar? { LocalDays.of(hours)?.calendar(now) }

// Covers every time that a booking, a deadline or a wash that's under way can depend on. That's
// from today to the furthest return, with a margin of open time on each side.
fn LocalDays.calendar(self, now: Moment) -> Calendar {
  today = @date_of(now)
  var openings = @margin_beyond(today, step: -1).reversed(), last = today
  for n in 0..=days_ahead {
    last = today.plus_days(n) else break
    openings.push(@opening_on(last) else continue)
  }

  Calendar(openings + @margin_beyond(last, step: 1))
}

fn LocalDays.margin_beyond(self, edge: Date, step: Int) -> List<Opening> {
  var found = List<Opening>(), date = edge, open_time = 0s
  while open_time < margin {
    date = date.plus_days(step) else break
    opening = @opening_on(date) else continue
    open_time += opening.until - opening.from
    found.push(opening)
  }

  found
}
