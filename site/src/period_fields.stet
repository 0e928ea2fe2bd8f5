// Choosing the day of a pickup, and the times of that and the return.
import locale
import time
import ../../src/catalog { Period }
import ../../src/hours { ShownHours }
import ./layout { Field }
import ./times

// What's in the fields, any of which may be blank for the moment.
pub data When { day: time.Date?, pickup: time.TimeOfDay?, nights: Int, back: time.TimeOfDay? }

// Three days leaves time to freeze anything.
pub fn When.suggested(now: Moment, open: ShownHours?) -> When {
  if open?.suggested is some(period) { return When.of(period.pickup, period.due) }
  When {
    day: times.date_of(now).plus_days(3),
    pickup: times.on_the_hour(9),
    nights: 0,
    back: times.on_the_hour(17),
  }
}

pub fn When.of(pickup: Moment, due: Moment) -> When {
  day = times.date_of(pickup)
  When {
    day,
    pickup: times.clock_of(pickup),
    nights: time.days_between(day, times.date_of(due)),
    back: times.clock_of(due),
  }
}

pub fn When.period(self) -> Period? {
  day = try @day
  Period {
    pickup: try locale.moment_at(day, try @pickup),
    due: try locale.moment_at(try day.plus_days(@nights), try @back),
  }
}

pub view PeriodFields(edit when: When, open: ShownHours?, problem: Text?) {
  <div class="card period">
    <Field label="Pickup day" type="date" value={edit @when.day}/>
    <Field label="Pick up at" type="time" value={edit @when.pickup}/>
    <label>
      "Bring back"
      <select value={edit @when.nights}>
        for nights in 0..=14 {
          <option value={nights}>
            match nights {
              0 => "The same day"
              1 => "The next day"
              else => "{nights} days later"
            }
          </option>
        }
      </select>
    </label>
    <Field label="Back by" type="time" value={edit @when.back}/>
    if problem is some(reason) { <p class="alert warning" role="status">{reason}</p> }
    if open is some(shown) { <OpeningTimes shown={shown}/> }
  </div>
}

view OpeningTimes(shown: ShownHours) {
  live coming = shown.hours.closed_dates.filter(date => date >= shown.today)

  <div class="opening-times">
    <p><strong>"Warehouse hours"</strong>", in {shown.hours.zone} time"</p>
    <dl>
      for i, day in shown.hours.week key i {
        <div><dt>{times.weekday(i)}</dt><dd>{day?.words() else "Closed"}</dd></div>
      }
    </dl>
    if not @coming.is_empty() {
      <p>"Also closed on {@coming.map(date => locale.date(date)).join("; ")}"</p>
    }
  </div>
}
