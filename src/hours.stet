// The warehouse's opening hours, which the coordinator keeps up to date.
import calls { Edit }
import time { Date }
import server/backend { Now, Staff, Tx, User }
import ../share/opening { OpeningHours }
import ./access
import ./local_days { LocalDays }
import ./state { State }

// `today` is the date at the warehouse.
pub data ShownHours { hours: OpeningHours, today: Date }

// It's none until the hours have been set.
export query show(user: User, db: State, now: Now) -> ShownHours? {
  _ = access.viewer(db, user.id, user.role)
  hours = try db.hours
  ShownHours { hours, today: local_days.known(hours).date_of(now) }
}

// The hours are a fact, so they're never refused for what they do to a booking.
// allow(mass-assignment): the coordinator sets every field of the hours.
export mutation change(
  _: Staff,
  edit db: State,
  edit tx: Tx,
  change: Edit<OpeningHours?>,
) -> OpeningHours? {
  access.permit(tx.role, :manage)
  wanted = change.over(db.hours) else fail calls.invalid("Give the opening hours.")
  check_zone(wanted)
  db.hours = OpeningHours { ..wanted, closed_dates: Set.of(wanted.closed_dates).keys().sorted() }
  db.hours
}

fn check_zone(hours: OpeningHours) {
  if LocalDays.of(hours) is none {
    fail calls.invalid("That time zone isn't known. Give a name such as America/Chicago.")
  }
}
