// Making, changing and canceling a booking. Each is one transaction, so of two pantries that ask
// for the last kit together, the second is checked against the first's booking.
import calls { Seen }
import server/backend { Now, Tx, User }
import ../share/gear { Note }
import ../share/roles
import ../share/terms { Stage, Terms }
import ./access
import ./fit
import ./planning
import ./schedule { Obstacle }
import ./state { Loan, Models, State, inside, is_waiting, known_model }

// A loan as someone saw it when they decided what to do with it.
pub data Booking { key id: Text, terms: Terms, stage: Stage }

pub fn Booking.new(id: Str, loan: Loan) -> Booking {
  Booking { id, terms: loan.terms, stage: loan.stage }
}

// Staff say which pantry it's for. Returns the new loan's id.
export mutation book(
  edit db: State,
  edit tx: Tx,
  terms: Terms,
  note: Note,
  pantry_id: Text?,
) -> Text {
  // It's accepted only if it fits, and then it's saved as it was asked for.
  claim if succeeds {
    fit.is_acceptable(old db, old tx.now, result, terms, none)
      and (old db).loans.row(result) is none
      and db.loans.row(result) is some(saved)
      and is_waiting(saved, old tx.now)
      and identical(inside(saved).terms, terms)
      and access.books_for(old db, old tx.user_id, old tx.role, pantry_id) == saved.owner
  }

  // Someone who may book is refused only if it doesn't fit, for which any new id does as well as
  // another (`fit_proofs.new_id_makes_no_difference`).
  claim if fails and access.books_for(old db, old tx.user_id, old tx.role, pantry_id) is not none {
    any id: Text {
      (old db).loans.row(id) is none and not fit.is_acceptable(old db, old tx.now, id, terms, none)
    }
  }

  pantry = access.pantry_to_book_for(db, access.viewer(db, tx.user_id, tx.role), pantry_id)
  id = tx.new_id()
  if db.loans.has(id) { panic("a new id is in use") }
  if refusal(db, tx.now, id, terms, none) is some(reason) { fail calls.invalid(reason) }
  db.save_loan(tx, id, pantry, Loan { terms, note }, :booked)
  id
}

export mutation change(edit db: State, edit tx: Tx, seen: Seen<Booking>, terms: Terms) {
  // If someone may change a booking, new terms are accepted exactly when they fit.
  claim if uncollected(old db, old tx, seen) returns (_, loan) and terms != loan.terms {
    succeeds == fit.is_acceptable(old db, old tx.now, seen.value.id, terms, loan.terms)
  }

  claim if succeeds {
    db.loans.row(seen.value.id) is some(saved) and inside(saved).terms == terms
  }

  id = seen.value.id
  (pantry, loan) = uncollected(db, tx, seen)
  if terms == loan.terms { return }
  if refusal(db, tx.now, id, terms, loan.terms) is some(reason) { fail calls.invalid(reason) }

  db.save_loan(tx, id, pantry, Loan { ..loan, terms }, :changed)
}

export mutation cancel(edit db: State, edit tx: Tx, seen: Seen<Booking>) {
  (pantry, loan) = uncollected(db, tx, seen)
  db.save_loan(tx, seen.value.id, pantry, Loan { ..loan, stage: :canceled }, :canceled)
}

// Returns the booking that someone saw, and its pantry's id, if it's still waiting as they saw it.
pub fn uncollected(db: State, tx: Tx, seen: Seen<Booking>) -> (Text, Loan) {
  claim succeeds
    == (db.loans.row(seen.value.id) is some(stored)
      and (roles.with_rank(tx.role) is not :lead or db.leads.row(tx.user_id) == stored.owner)
      and is_waiting(stored, tx.now)
      and seen.value == Booking(seen.value.id, inside(stored)))
  claim if succeeds {
    db.loans.row(seen.value.id) is some(stored)
      and result.0 == stored.owner
      and identical(result.1, inside(stored))
  }

  id = seen.value.id
  (pantry, loan) = access.loan(db, access.viewer(db, tx.user_id, tx.role), id)
  match loan.stage {
    :booked if loan.terms.due <= tx.now => fail calls.invalid("That booking has lapsed.")
    :booked => seen.check_unchanged(Booking(id, loan))
    :canceled => fail calls.invalid("That booking has been canceled.")
    :out | :returned => fail calls.invalid("That booking has already been collected.")
  }

  (pantry, loan)
}

pub type Verdict = fits | refused(reason: Text)

// What `book` would say to these terms just now, or `change` would for the loan `changing`.
export query preview(user: User, db: State, now: Now, terms: Terms, changing: Text?) -> Verdict {
  viewer = access.viewer(db, user.id, user.role)
  kept = if changing is some(id) { access.loan(db, viewer, id).1.terms } else { none }
  :refused(refusal(db, now, changing else "", terms, kept) else return :fits)
}

fn refusal(db: State, now: Moment, id: Str, terms: Terms, kept: Terms?) -> Text? {
  claim (result is none) == fit.is_acceptable(db, now, id, terms, kept)

  outlook = planning.outlook(db, now)
  if planning.times_refusal(db.hours, outlook, terms.pickup, terms.due, kept) is some(problem) {
    return problem
  }

  if terms.lines.any(line => not db.models.has(line.model_id)) {
    return "That isn't in the catalog."
  }

  explain(db.models, try planning.obstacle(db.models, outlook, id, terms))
}

fn explain(models: Models, obstacle: Obstacle) -> Text {
  match obstacle {
    :too_few(model_id, free) => {
      model = known_model(models, model_id)
      amount: Text = if free == 0 { "No {model.name}" } else { "Only {free} × {model.name}" }
      state = if model.recovery.chill_hours == 0 { "clean and dry" } else { "clean and cold" }
      "{amount} can be {state} for those times. Try fewer, other gear or another day."
    }
    :no_room(short) => "The freezer would be {short.with_noun("slot", "slots")} short before that pickup. Try less ice or another day."
    :no_room_to_wait => "This booking's gear is running late, and keeping more for it in the freezer would leave another booking without room. Try less ice or another day."
  }
}
