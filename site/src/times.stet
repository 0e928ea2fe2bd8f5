// Times as the screens write them, in the reader's own zone.
import locale
import time

// Such as "Thu, Mar 4".
pub fn day(at: Moment) -> Text {
  "{locale.moment_date(at, :short_weekday)}, {locale.moment_date(at, :month_and_day)}"
}

// Such as "Thu, Mar 4, 9:00 AM".
pub fn full(at: Moment) -> Text { "{day(at)}, {locale.moment_time(at)}" }

// Such as "Thu 9:00 AM", or "Mar 18, 9:00 AM" if that's not within the week.
pub fn brief(at: Moment, now: Moment) -> Text {
  if (at - now).abs() > 24h * 5 {
    return "{locale.moment_date(at, :month_and_day)}, {locale.moment_time(at)}"
  }

  "{locale.moment_date(at, :short_weekday)} {locale.moment_time(at)}"
}

// Monday is 0.
pub fn weekday(index: Int) -> Text { locale.weekday_name(index + 1) }

pub fn date_of(at: Moment) -> time.Date { locale.local_date(at) else time.date(at) }

pub fn clock_of(at: Moment) -> time.TimeOfDay {
  time.time_of_day(at + (locale.utc_offset(at) else 0s))
}

pub fn on_the_hour(hour: time.Hour) -> time.TimeOfDay {
  time.TimeOfDay { hour, minute: 0, second: 0, ms: 0 }
}

pub fn start_of(date: time.Date) -> Moment {
  locale.moment_at(date, on_the_hour(0)) else date.start_of_day()
}
