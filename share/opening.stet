// The warehouse's opening hours, as the coordinator sets them. Their times and dates are the ones
// on the warehouse's own clock.
import json { Json }
import time { Date, TimeOfDay }

pub type ClockTime = TimeOfDay where it.second == 0 and it.ms == 0, "Give it in whole minutes."

// One day's hours. A closing at 00:00 is the midnight that ends the day.
pub data Shift { opens: ClockTime, closes: ClockTime }
  where opens < closes or is_midnight(closes), "The closing time has to be after the opening time."

pub fn is_midnight(clock: TimeOfDay) -> Bool { clock.ms_since_midnight() == 0 }

// Such as "08:00 to 17:00".
pub fn Shift.words(self) -> Text {
  "{clock_words(@opens)} to {if is_midnight(@closes) { "midnight" } else { clock_words(@closes) }}"
}

fn clock_words(clock: TimeOfDay) -> Text { "{clock.hour.zero_pad(2)}:{clock.minute.zero_pad(2)}" }

// Monday is first, and a day that's none is closed.
pub type Week = List<Shift?>
  where it.size == 7 and it.any(day => day is not none), "Open on at least one of the seven days."

// `zone` is a name such as America/Chicago.
pub data OpeningHours { zone: Text, week: Week, closed_dates: List<Date> }

// All of it is shown in the catalog, and the coordinator sets all of it.
pub OpeningHours is Json
