// The warehouse's opening hours, which the coordinator keeps up to date.
import calls { Edit }
import time { Date }
import tzdata
import server/backend { Now, Staff, Tx, User }
import ../share/opening { OpeningHours }
import ../share/terms { End }
import ./access
import ./catalog { Period }
import ./forecast { Forecast }
import ./local_days { LocalDays }
import ./planning
import ./state { State }

// `today` is the date at the warehouse, and `suggested` is a day's loan at times that it's open.
pub data ShownHours { hours: OpeningHours, today: Date, suggested: Period? }

// It's none until the hours have been set.
export query show(user: User, db: State, now: Now) -> ShownHours? {
  _ = access.viewer(db, user.id, user.role)
  hours = try db.hours
  days = local_days.known(hours)
  today = days.date_of(now)
  ShownHours { hours, today, suggested: suggest(days, today) }
}

// Three days on, as it is when there are no hours.
fn suggest(days: LocalDays, today: Date) -> Period? {
  open = try days.daytime_from(try today.plus_days(3))
  Period { pickup: open.from, due: open.until }
}

export query zones(staff: Staff) -> List<Text> {
  access.permit(staff.role, :manage)
  tzdata.names()
}

// A booking that other hours would put at risk.
pub data Affected {
  key id: Text,
  pantry: Text,
  pickup: Moment,
  closed_ends: List<End>,
  is_short: Bool,
}

// The bookings that are on track now and wouldn't be with these hours, in order of pickup.
// allow(mass-assignment): nothing is saved.
export query preview(staff: Staff, db: State, now: Now, hours: OpeningHours) -> List<Affected> {
  access.permit(staff.role, :manage)
  check_zone(hours)
  var trial = copy db
  trial.hours = hours
  (before, after) = (Forecast(planning.outlook(db, now)), Forecast(planning.outlook(trial, now)))
  ids = after.loans_at_risk().filter(id => not before.is_at_risk(id))
  access.all_visible(db, access.viewer(db, staff.id, staff.role), ids).map(it => Affected {
    id: it.id,
    pantry: it.pantry.name,
    pickup: it.loan.terms.pickup,
    closed_ends: after.closed_ends(it.id),
    is_short: not after.risks_for(it.id).is_empty(),
  })
}

// The hours are a fact, so they're never refused for what they do to a booking.
// allow(mass-assignment): the coordinator sets every field of the hours.
export mutation change(
  _: Staff,
  edit db: State,
  edit tx: Tx,
  change: Edit<OpeningHours?>,
) -> OpeningHours? {
  access.permit(tx.role, :manage)
  wanted = change.over(db.hours) else fail calls.invalid("Give the opening hours.")
  check_zone(wanted)
  db.hours = OpeningHours { ..wanted, closed_dates: Set.of(wanted.closed_dates).keys().sorted() }
  db.hours
}

fn check_zone(hours: OpeningHours) {
  if LocalDays.of(hours) is none {
    fail calls.invalid("That time zone isn't known. Give a name such as America/Chicago.")
  }
}
