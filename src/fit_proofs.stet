// The lemmas that take the booking check from schedule.stet's terms to fit.stet's.
import ../share/terms { Terms }
import ./calendar { Calendar }
import ./fit { needs_in, pieces_held, pieces_of, slots_held, slots_waiting }
import ./schedule { Need, Outlook, Wait, chills }
import ./state { Models, State, calendar_for }
import ./timeline { held }

pub spec fn are_different_models(needs: [Need]) -> Bool {
  every need in needs { needs.count(it => it.model_id == need.model_id) == 1 }
}

pub proof fn lines_are_different_models(
  models: Models,
  calendar: Calendar,
  loan_id: Str,
  booked: Terms,
) {
  claim are_different_models(needs_in(models, calendar, loan_id, booked))
}

// Whenever this need holds pieces or freezer room, an outlook has enough for `all` and `waits`.
pub spec fn is_served(outlook: Outlook, all: [Need], waits: [Wait], need: Need) -> Bool {
  now = outlook.now
  every at: Moment {
    has_pieces = pieces_held(all, now, need.model_id, at) <= outlook.clean_by(need.model_id, at)
    has_room = slots_held(all, now, at) + slots_waiting(waits, at) <= outlook.freezer_slots
    (has_pieces or not need.hold(now).covers(at))
      and (has_room or need.chill(now).amount_at(at) == 0)
  }
}

// A booking has enough exactly when the lines that ask for `more` than it has are served.
pub proof fn only_more_counts(
  models: Models,
  current: Outlook,
  loan_id: Str,
  wanted: Terms,
  more: [Need],
) {
  spec asked = needs_in(models, current.calendar, loan_id, wanted)

  require every need in more { asked.has(need) }
  require every need in asked { more.has(need) == not fit.has_already(current.needs, need) }

  spec all = current.needs.filter(it => it.loan_id != loan_id) + asked
  spec waits = current.waits.filter(it => it.loan_id != loan_id)
  claim every db: State {
    if identical(db.models, models)
        and fit.is_outlook_of(current, db)
        and identical(current.waits, fit.waits(db, current.now)) {
      fit.has_enough(db, current.now, loan_id, wanted)
        == every need in more { is_served(current, all, waits, need) }
    }
  }
}

// Checking the lines that ask for `more`, on top of `others`, counts the same needs as
// `fit.afterward` does.
pub proof fn split_agrees(
  current: Outlook,
  others: Outlook,
  loan_id: Str,
  asked: [Need],
  kept: [Need],
  more: [Need],
) {
  spec rest = current.needs.filter(it => it.loan_id != loan_id)
  spec waits = current.waits.filter(it => it.loan_id != loan_id)

  require are_different_models(asked) and is_permutation(asked, kept + more)
  require identical(others.needs, rest + kept) and identical(others.waits, waits)
  require identical(others, Outlook { ..current, needs: others.needs, waits: others.waits })

  spec spans = others.room_promised() + chills(more, others.now)
  claim every need in more {
    (others.has_pieces_for(need) and others.has_room_for(need, spans))
      == is_served(current, rest + asked, waits, need)
  }

  all = rest + asked
  prove is_permutation(all, others.needs + more)
  prove every need in more { asked.has(need) }
  prove every need in more { more.count(it => it.model_id == need.model_id) == 1 } by {
    permutation_sum(asked, kept + more, it => if it.model_id == need.model_id { 1 } else { 0 })
  }

  prove every need in more {
    (others.has_pieces_for(need) and others.has_room_for(need, spans))
      == is_served(current, all, waits, need)
  } by {
    checks_agree(others, more, all, need)
  }
}

// Checking a need, as one of `more` on top of `others`, is the same as counting all of them.
pub proof fn checks_agree(others: Outlook, more: [Need], all: [Need], need: Need) {
  require is_permutation(all, others.needs + more)
  require more.has(need) and more.count(it => it.model_id == need.model_id) == 1

  spec now = others.now
  spec spans = others.room_promised() + chills(more, now)
  claim (others.has_pieces_for(need) and others.has_room_for(need, spans))
    == is_served(others, all, others.waits, need)

  prove every at: Moment {
    pieces_held(all, now, need.model_id, at)
      == pieces_of(need, now, need.model_id, at) + held(others.holds(need.model_id), at)
  } by {
    permutation_sum(all, others.needs + more, it => pieces_of(it, now, need.model_id, at))
    only_need_holds_its_model(more, need, now, at)
    holds_add_up(others, need.model_id, at)
  }

  prove every at: Moment {
    slots_held(all, now, at) + slots_waiting(others.waits, at) == held(spans, at)
  } by {
    permutation_sum(all, others.needs + more, it => it.chill(now).amount_at(at))
  }
}

proof fn only_need_holds_its_model(needs: [Need], need: Need, now: Moment, at: Moment) {
  require needs.has(need) and needs.count(it => it.model_id == need.model_id) == 1
  claim pieces_held(needs, now, need.model_id, at) == pieces_of(need, now, need.model_id, at)
}

proof fn holds_add_up(outlook: Outlook, model_id: Str, at: Moment) {
  claim held(outlook.holds(model_id), at) == pieces_held(outlook.needs, outlook.now, model_id, at)
}

pub proof fn new_id_makes_no_difference(
  db: State,
  now: Moment,
  wanted: Terms,
  id: Str,
  other_id: Str,
) {
  require db.loans.row(id) is none and db.loans.row(other_id) is none
  claim fit.fits(db, now, id, wanted) == fit.fits(db, now, other_id, wanted)

  promised = fit.promised(db, now)
  prove every need in promised { need.loan_id != id and need.loan_id != other_id }
  filter_all(promised, it => it.loan_id != id)
  filter_all(promised, it => it.loan_id != other_id)
  waits = fit.waits(db, now)
  prove every wait in waits { wait.loan_id != id and wait.loan_id != other_id }
  filter_all(waits, it => it.loan_id != id)
  filter_all(waits, it => it.loan_id != other_id)
  prove fit.has_room_to_wait(db, now, id, wanted)
    and fit.has_room_to_wait(db, now, other_id, wanted)
  (asked, other) = (
    needs_in(db.models, calendar_for(db.hours, now), id, wanted),
    needs_in(db.models, calendar_for(db.hours, now), other_id, wanted),
  )
  prove every at: Moment { slots_held(asked, now, at) == slots_held(other, now, at) }
  prove every model_id: Text {
    every at: Moment {
      pieces_held(asked, now, model_id, at) == pieces_held(other, now, model_id, at)
    }
  }

  prove every i in 0..asked.size { identical(other[i], Need { ..asked[i], loan_id: other_id }) }
  prove fit.has_enough(db, now, id, wanted) == fit.has_enough(db, now, other_id, wanted)
}
