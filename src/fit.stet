// What it means for a booking to fit, said of the saved rows. None of this runs. The claims in
// planning.stet and bookings.stet hold the code to it, so don't have it call that code, except
// for the waits.
import ../share/gear { Line, Recovery }
import ../share/terms { Terms }
import ./calendar { Calendar }
import ./pieces { washed_and_free }
import ./planning
import ./schedule { Need, Outlook, Wait }
import ./state { Models, Pieces, State, calendar_for }

// One need for each line, with its model's recovery.
pub spec fn needs_in(models: Models, calendar: Calendar, loan_id: Str, booked: Terms) -> [Need] {
  booked.lines.map(line => need_for(models, calendar, loan_id, booked, line))
}

spec fn need_for(
  models: Models,
  calendar: Calendar,
  loan_id: Str,
  booked: Terms,
  line: Line,
) -> Need {
  recovery = recovery_of(models, line.model_id)
  Need {
    loan_id,
    model_id: line.model_id,
    quantity: line.quantity,
    recovery,
    pickup: booked.pickup,
    due: booked.due,
    in_by: calendar.last_open(booked.pickup - 1h * recovery.chill_hours),
    recovered: washed_and_free(booked.due, calendar, recovery),
  }
}

// The code panics at a saved row whose model is unknown, so the zeros are never used.
pub spec fn recovery_of(models: Models, model_id: Str) -> Recovery {
  models.row(model_id)?.recovery
    else Recovery { wash_hours: 0, dry_hours: 0, chill_hours: 0, freezer_slots: 0 }
}

// Every line of every booking that's waiting.
pub spec fn promised(db: State, now: Moment) -> [Need] {
  db.waiting(now).flat_map(it => needs_in(db.models, calendar_for(db.hours, now), it.0, it.1))
}

// How many pieces of a model can be back, washed and dry by `at`, and have started any chill.
pub spec fn clean_pieces(
  pieces: Pieces,
  models: Models,
  calendar: Calendar,
  now: Moment,
  model_id: Str,
  at: Moment,
) -> Int {
  recovery = recovery_of(models, model_id)
  pieces.entries().count(row => {
    row.1.model_id == model_id and row.1.place.is_free_by(at, calendar, recovery, now)
  })
}

pub spec fn pieces_held(needs: [Need], now: Moment, model_id: Str, at: Moment) -> Int {
  needs.sum(need => pieces_of(need, now, model_id, at))
}

pub spec fn pieces_of(need: Need, now: Moment, model_id: Str, at: Moment) -> Int {
  if need.model_id == model_id and need.hold(now).covers(at) { need.quantity } else { 0 }
}

pub spec fn slots_held(needs: [Need], now: Moment, at: Moment) -> Int {
  needs.sum(need => need.chill(now).amount_at(at))
}

// The same gear from the same pickup, and no more of it and for no longer.
pub spec fn asks_no_more(need: Need, than: Need) -> Bool {
  (need.model_id, need.pickup) == (than.model_id, than.pickup)
    and not (need.quantity > than.quantity or need.due > than.due)
}

pub spec fn has_already(needs: [Need], need: Need) -> Bool {
  any it in needs { it.loan_id == need.loan_id and asks_no_more(need, it) }
}

// What would be promised if this loan had the `wanted` terms, in place of any that it has.
pub spec fn afterward(db: State, now: Moment, loan_id: Str, wanted: Terms) -> [Need] {
  promised(db, now).filter(it => it.loan_id != loan_id)
    + needs_in(db.models, calendar_for(db.hours, now), loan_id, wanted)
}

// The room that's kept for bookings whose pieces are late. How long they wait comes from the desk's
// plan, so this and `has_room_to_wait` are taken from the code, and are only tested.
pub spec fn waits(db: State, now: Moment) -> [Wait] {
  opaque

  planning.outlook_if_any(db, now)?.waits else []
}

pub spec fn has_room_to_wait(db: State, now: Moment, loan_id: Str, wanted: Terms) -> Bool {
  opaque

  current = planning.outlook_if_any(db, now) else return true
  asked = planning.needs_of(db.models, current.calendar, loan_id, wanted)
  if current.has_room_to_wait(loan_id, asked) returns answer { answer }
}

pub spec fn slots_waiting(waits: [Wait], at: Moment) -> Int {
  waits.sum(it => it.room.amount_at(at))
}

// A loan's own wait doesn't count against it.
pub spec fn others_waits(db: State, now: Moment, loan_id: Str) -> [Wait] {
  waits(db, now).filter(it => it.loan_id != loan_id)
}

// There's enough for it, and any ice that it adds can stay in while it waits for late pieces.
pub spec fn fits(db: State, now: Moment, loan_id: Str, wanted: Terms) -> Bool {
  adds_ice = any need in needs_in(db.models, calendar_for(db.hours, now), loan_id, wanted) {
    need.recovery.freezer_slots > 0 and not has_already(promised(db, now), need)
  }

  has_enough(db, now, loan_id, wanted)
    and (not adds_ice or has_room_to_wait(db, now, loan_id, wanted))
}

// Each line asks for no more than the loan has already, or else there are enough clean pieces for
// everyone whenever it holds some, and enough freezer room for everyone whenever it takes some.
pub spec fn has_enough(db: State, now: Moment, loan_id: Str, wanted: Terms) -> Bool {
  all = afterward(db, now, loan_id, wanted)
  every need in needs_in(db.models, calendar_for(db.hours, now), loan_id, wanted) {
    has_already(promised(db, now), need) or every at: Moment {
      has_pieces = pieces_held(all, now, need.model_id, at)
        <= clean_pieces(db.pieces, db.models, calendar_for(db.hours, now), now, need.model_id, at)
      has_room = slots_held(all, now, at) + slots_waiting(others_waits(db, now, loan_id), at)
        <= db.freezer_slots
      (has_pieces or not need.hold(now).covers(at))
        and (has_room or need.chill(now).amount_at(at) == 0)
    }
  }
}

// Whether an outlook says just what the rows do.
pub spec fn is_outlook_of(outlook: Outlook, db: State) -> Bool {
  outlook.freezer_slots == db.freezer_slots
    and identical(outlook.calendar, calendar_for(db.hours, outlook.now))
    and identical(outlook.needs, promised(db, outlook.now))
    and every model_id: Text {
      every at: Moment {
        outlook.clean_by(model_id, at)
          == clean_pieces(db.pieces, db.models, outlook.calendar, outlook.now, model_id, at)
      }
    }
}

// A pickup is in the future, unless it's being kept, and within a year. A loan lasts up to 14 days.
pub spec fn has_good_times(pickup: Moment, due: Moment, now: Moment, kept_pickup: Moment?) -> Bool {
  (now < pickup or kept_pickup == pickup)
    and pickup < due
    and now < due
    and pickup - now <= 24h * 366
    and due - pickup <= 24h * 14
}

// The pickup and the return each fall when the warehouse is open, unless they're being kept.
pub spec fn has_open_times(calendar: Calendar, pickup: Moment, due: Moment, kept: Terms?) -> Bool {
  (calendar.is_open(pickup) or kept?.pickup == pickup)
    and (calendar.is_open(due) or kept?.due == due)
}

pub spec fn is_acceptable(
  db: State,
  now: Moment,
  loan_id: Str,
  wanted: Terms,
  kept: Terms?,
) -> Bool {
  has_good_times(wanted.pickup, wanted.due, now, kept?.pickup)
    and has_open_times(calendar_for(db.hours, now), wanted.pickup, wanted.due, kept)
    and wanted.lines.all(line => db.models.row(line.model_id) is not none)
    and fits(db, now, loan_id, wanted)
}
