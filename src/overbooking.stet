// The rule in fit.stet doesn't question a line that a loan has already. These show that no harm
// comes of that, and that it does its job.
import ../share/terms { Terms }
import ./calendar { Calendar }
import ./fit {
  afterward, clean_pieces, has_already, needs_in, pieces_held, pieces_of, promised, slots_held,
}
import ./fit_proofs { are_different_models, lines_are_different_models }
import ./pieces { later_return, washed_and_free }
import ./schedule { Need }
import ./state { Models, State, calendar_for, inside, is_waiting }

// A booking or a change never promises a piece that won't be clean, or a slot that isn't there.
// Where there's a shortage already, as after a late return, it never adds to it.
pub proof fn never_overbooks(
  db: State,
  now: Moment,
  loan_id: Str,
  wanted: Terms,
  model_id: Str,
  at: Moment,
) {
  require fit.fits(db, now, loan_id, wanted)

  spec before = promised(db, now)
  spec after = afterward(db, now, loan_id, wanted)
  claim pieces_held(after, now, model_id, at) <= max(
    pieces_held(before, now, model_id, at),
    clean_pieces(db.pieces, db.models, calendar_for(db.hours, now), now, model_id, at),
  )
  spec waiting = fit.slots_waiting(fit.others_waits(db, now, loan_id), at)
  claim slots_held(after, now, at) <= max(slots_held(before, now, at), db.freezer_slots - waiting)

  calendar = calendar_for(db.hours, now)
  asked = needs_in(db.models, calendar, loan_id, wanted)
  own = before.filter(it => it.loan_id == loan_id)
  lines_are_different_models(db.models, calendar, loan_id, wanted)
  prove every need in before { is_timed_by(db.models, calendar, need) }
  prove every need in asked {
    every it in own {
      if fit.asks_no_more(need, it) { holds_no_more(need, it) }
    }
  } by {
    if fit.asks_no_more(need, it) { later_return(need.due, it.due, calendar, need.recovery) }
  }

  filter_sum(before, it => it.loan_id == loan_id, it => pieces_of(it, now, model_id, at))
  filter_sum(before, it => it.loan_id == loan_id, it => it.chill(now).amount_at(at))
  if every need in asked {
    has_already(before, need) or pieces_of(need, now, model_id, at) == 0
  } {
    weighs_no_more(asked, own, it => pieces_of(it, now, model_id, at))
  }

  if every need in asked {
    has_already(before, need) or need.chill(now).amount_at(at) == 0
  } {
    prove every need in asked {
      every it in own {
        if fit.asks_no_more(need, it) {
          need.chill(now).amount_at(at) <= it.chill(now).amount_at(at)
        }
      }
    }

    weighs_no_more(asked, own, it => it.chill(now).amount_at(at))
  }
}

spec fn is_timed_by(models: Models, calendar: Calendar, need: Need) -> Bool {
  need.recovery == fit.recovery_of(models, need.model_id)
    and need.in_by == calendar.last_open(need.pickup - 1h * need.recovery.chill_hours)
    and need.recovered == washed_and_free(need.due, calendar, need.recovery)
}

spec fn holds_no_more(need: Need, than: Need) -> Bool {
  (need.recovery, need.in_by) == (than.recovery, than.in_by) and need.recovered <= than.recovered
}

// Asking for fewer always fits, even if the booking is still short afterward.
pub proof fn fewer_always_fits(db: State, now: Moment, loan_id: Str, booked: Terms, wanted: Terms) {
  require db.loans.row(loan_id) is some(stored)
    and is_waiting(stored, now)
    and identical(inside(stored).terms, booked)
  require wanted.pickup == booked.pickup and wanted.due <= booked.due
  require every line in wanted.lines {
    any it in booked.lines {
      it.model_id == line.model_id and line.quantity <= it.quantity
    }
  }

  claim fit.fits(db, now, loan_id, wanted)

  prove any it in db.waiting(now) { it.0 == loan_id and identical(it.1, booked) }
  prove every need in needs_in(db.models, calendar_for(db.hours, now), loan_id, booked) {
    promised(db, now).has(need)
  }

  prove every need in needs_in(db.models, calendar_for(db.hours, now), loan_id, wanted) {
    any it in needs_in(db.models, calendar_for(db.hours, now), loan_id, booked) {
      it.loan_id == need.loan_id and fit.asks_no_more(need, it)
    }
  }
}

// If each of `asked` weighs nothing, or no more than the need in `own` for its model, so do all.
proof fn weighs_no_more(asked: [Need], own: [Need], weight: fn(Need) -> Int) {
  require are_different_models(asked)
  require every it in own { weight(it) >= 0 }
  require every need in asked {
    weight(need) == 0
      or any it in own { it.model_id == need.model_id and weight(need) <= weight(it) }
  }

  claim asked.sum(weight) <= own.sum(weight)

  if asked.first() is some(first) {
    same = own.filter(it => it.model_id == first.model_id)
    others = own.filter(it => it.model_id != first.model_id)
    weighs_no_more(asked[1..], others, weight)
    filter_sum(own, it => it.model_id == first.model_id, weight)
    prove weight(first) <= same.sum(weight)
  }
}
