// Turns the saved rows into what schedule.stet needs, and asks it about a booking.
import ../share/gear { Recovery }
import ../share/opening { OpeningHours }
import ../share/terms { End, Terms }
import ./access
import ./calendar { Calendar }
import ./fit
import ./fit_proofs
import ./forecast
import ./local_days
import ./pieces { Piece }
import ./schedule { Need, Obstacle, Outlook, Supply }
import ./state { Models, Pieces, State, known_model }

// The pieces that can be counted on, and the bookings that still hold gear, oldest first.
pub fn outlook(db: State, now: Moment) -> Outlook {
  claim result.now == now and fit.is_outlook_of(result, db)
  claim every wait in result.waits {
    any need in result.needs { need.loan_id == wait.loan_id }
  }

  calendar = db.calendar(now)
  needs = access.booked_terms(db, now)
    .flat_map(((id, booked)) => needs_of(db.models, calendar, id, booked))
  var found = Outlook {
    now,
    calendar,
    freezer_slots: db.freezer_slots,
    supplies: supplies(db.pieces, db.models, calendar, now),
    needs,
    missed_chills: db.missed_chills,
  }

  found.waits = forecast.waits(found)
  found
}

// For claims, to which this is none if the call panics.
pub fn outlook_if_any(db: State, now: Moment) -> Outlook? { outlook(db, now) }

fn supplies(pieces: Pieces, models: Models, calendar: Calendar, now: Moment) -> List<Supply> {
  claim every model_id: Text {
    every at: Moment {
      result.count(it => it.model_id == model_id and it.from <= at)
        == fit.clean_pieces(pieces, models, calendar, now, model_id, at)
    }
  }

  var found = List<Supply>()
  rows = pieces.all().to_list()
  for done, (tag, piece) in rows {
    invariant every model_id: Text {
      every at: Moment {
        found.count(it => it.model_id == model_id and it.from <= at) == rows[..done].count(row => {
          row.1.model_id == model_id
            and row.1.place.is_free_by(at, calendar, fit.recovery_of(models, model_id), now)
        })
      }
    }

    recovery = known_model(models, piece.model_id).recovery
    found.push(supply_of(tag, piece, calendar, recovery, now) else continue)
  }

  found
}

pub fn supply_of(
  tag: Str,
  piece: Piece,
  calendar: Calendar,
  recovery: Recovery,
  now: Moment,
) -> Supply? {
  Supply {
    tag,
    model_id: piece.model_id,
    from: try piece.place.free_from(calendar, recovery, now),
    planned_from: try piece.place.planned_from(calendar, recovery, now),
    is_overdue: piece.place.condition(recovery, now) is :overdue,
    last_loan: if piece.place is :out(loan_id, _) { loan_id } else { none },
  }
}

pub fn needs_of(models: Models, calendar: Calendar, loan_id: Str, booked: Terms) -> List<Need> {
  claim identical(result, fit.needs_in(models, calendar, loan_id, booked))

  booked.lines.map(line => {
    recovery = known_model(models, line.model_id).recovery
    Need(calendar, loan_id, line, recovery, booked.pickup, booked.due)
  })
}

// What stops a loan from having the `wanted` terms, in place of any that it has in `current`. A
// line that asks for no more than it has already isn't in question, even if it's at risk.
pub fn obstacle(models: Models, current: Outlook, loan_id: Str, wanted: Terms) -> Obstacle? {
  claim every db: State {
    if identical(db.models, models)
        and fit.is_outlook_of(current, db)
        and identical(some(current), outlook_if_any(db, current.now)) {
      (result is none) == fit.fits(db, current.now, loan_id, wanted)
    }
  }

  asked = needs_of(models, current.calendar, loan_id, wanted)
  promised = current.needs.filter(need => need.loan_id == loan_id)
  kept = asked.filter(need => promised.any(it => is_within(need, it)))
  more = asked.filter(need => not promised.any(it => is_within(need, it)))
  var others = current.without(loan_id)
  others.needs += kept
  shortage = others.obstacle(more)

  proof fit_proofs.lines_are_different_models(models, current.calendar, loan_id, wanted)
  proof fit_proofs.split_agrees(current, others, loan_id, asked, kept, more)
  proof fit_proofs.only_more_counts(models, current, loan_id, wanted, more)
  shortage else current.wait_obstacle(loan_id, asked, more)
}

fn is_within(need: Need, promised: Need) -> Bool {
  claim result == fit.asks_no_more(need, promised)

  need.model_id == promised.model_id
    and need.quantity <= promised.quantity
    and need.pickup == promised.pickup
    and need.due <= promised.due
}

pub fn can_promise(db: State, now: Moment, loan_id: Str, wanted: Terms) -> Bool {
  claim result == (now < wanted.due and fit.fits(db, now, loan_id, wanted))

  now < wanted.due and obstacle(db.models, outlook(db, now), loan_id, wanted) is none
}

const longest_loan = 24h * 14
const furthest_pickup = 24h * 366

// Why a loan can't run at these times, whatever the hours. A pickup that's being kept may have
// passed.
pub fn timing_problem(pickup: Moment, due: Moment, now: Moment, kept_pickup: Moment?) -> Str? {
  claim (result is none) == fit.has_good_times(pickup, due, now, kept_pickup)

  if pickup <= now and kept_pickup != pickup { return "That pickup time has already passed." }
  if due <= pickup { return "The return has to be after the pickup." }
  if due <= now { return "That return time has already passed." }
  if due - pickup > longest_loan { return "A loan can last up to 14 days." }
  if pickup - now > furthest_pickup { return "You can book up to a year ahead." }
  none
}

// Which of a loan's times are closed. One that's as it was in `kept` isn't in question.
pub fn closed_ends(calendar: Calendar, pickup: Moment, due: Moment, kept: Terms?) -> List<End> {
  claim result.is_empty() == fit.has_open_times(calendar, pickup, due, kept)

  var ends = List<End>()
  if kept?.pickup != pickup and not calendar.is_open(pickup) { ends.push(:pickup) }
  if kept?.due != due and not calendar.is_open(due) { ends.push(:due) }
  ends
}

// What someone is told if either of those two checks refuses their times.
pub fn times_refusal(
  hours: OpeningHours?,
  outlook: Outlook,
  pickup: Moment,
  due: Moment,
  kept: Terms?,
) -> Text? {
  claim (result is none)
    == (fit.has_good_times(pickup, due, outlook.now, kept?.pickup)
      and fit.has_open_times(outlook.calendar, pickup, due, kept))

  if timing_problem(pickup, due, outlook.now, kept?.pickup) is some(problem) {
    return Text(problem)
  }

  ends = closed_ends(outlook.calendar, pickup, due, kept)
  if ends.is_empty() { return none }
  saved = hours else panic("it's always open until there are hours")
  reasons = ends.map(end => {
    day = local_days.describe_day(saved, if end is :pickup { pickup } else { due })
    Text("The {end.word} has to be while we're open. {day}")
  })

  reasons.join(" ")
}
