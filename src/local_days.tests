import ./helpers { at, date, office_hours, shift }

fn calendar_for(hours: OpeningHours, now: Moment = at(0, 9)) -> Calendar {
  known(hours).calendar(now)
}

fn daily(zone_name: Str, hours: Shift) -> OpeningHours {
  OpeningHours { zone: zone_name, week: List.filled(7, some(hours)), closed_dates: [] }
}

test "it's closed at night, at the weekend and on a closed date" {
  open = calendar_for(office_hours(closed: [date(2)]))
  expect open.is_open(at(1, each(8, 17))) and not open.is_open(at(1, each(7, 18)))
  expect open.next_open(at(1, 18)) == at(3, 8) and open.last_open(at(2, 12)) == at(1, 17)
  expect open.next_open(at(4, 18)) == at(7, 8)
}

test "a closing at midnight ends the day, and a wash runs on if the next day opens then" {
  late = calendar_for(daily("UTC", shift("20:00", "00:00")))
  expect late.last_open(at(1, 12)) == at(1, 0) and late.after_work(at(0, 23), 2h) == at(1, 21)
  expect calendar_for(daily("America/Chicago", shift("00:00", "00:00"))).closures.is_empty()
}

// Chicago's clocks jump from 02:00 to 03:00 on day 13, and go back from 02:00 to 01:00 on day 251.
test "the hours follow the clocks, and a time counts when it's first reached" {
  office = calendar_for(office_hours("America/Chicago"))
  expect office.last_open(at(12, 12)) == at(11, 23) and office.next_open(at(12, 12)) == at(14, 13)
  skipped = calendar_for(daily("America/Chicago", shift("02:30", "04:00")))
  expect skipped.next_open(at(13, 0)) == at(13, 8) and skipped.last_open(at(13, 20)) == at(13, 9)
  twice = calendar_for(daily("America/Chicago", shift("01:30", "03:00")))
  expect twice.next_open(at(251, 0)) == at(251, 6) + 30m
  expect twice.after_work(at(251, 0), 150m) == at(251, 9)
}

type Day = Int where -14 <= it <= 380

// None of these hours is one in which a clock changes.
test "it's open just when the warehouse's clock shows an open time" (
  is_open: [Bool; 6],
  day: Day,
  is_holiday: Bool,
) {
  name = each("America/Chicago", "Asia/Kathmandu", "Australia/Lord_Howe", "Pacific/Kiritimati")
  (hours, local) = (shift("08:15", "21:45"), tzdata.load(name) else never)
  week = is_open.map(it => if it { some(hours) } else { none }) + [some(hours)]
  closed_dates: List<Date> = if is_holiday { [date(day)] } else { [] }
  open = calendar_for(OpeningHours { zone: name, week, closed_dates })
  for quarter in 0..96 {
    moment = at(day, 0) + 15m * quarter
    wall = local.to_local(moment)
    is_open_day = week[wall.date.weekday() - 1] is not none and not closed_dates.has(wall.date)
    expect open.is_open(moment) == (is_open_day and hours.opens <= wall.time <= hours.closes)
  }
}

test "the calendar reaches as far as the longest recovery, however seldom the warehouse opens" {
  var hours = office_hours(closed: List.filled_by(7 * 100, n => date(7 * 60 + n)))
  hours.week = [some(shift("08:00", "09:00"))] + List.filled(6, none)
  open = calendar_for(hours)

  // The furthest return is in week 54. Its wash takes 336 Mondays, and 100 more are closed dates.
  washed = open.after_work(at(380, 9), 336h)
  expect washed == at(7 * (54 + 336 + 100), 9)
    and open.next_open(washed + 336h + 1m) == washed + 503h
  expect open.after_work(at(-7 * 335, 8), 336h) == at(0, 9)
}
