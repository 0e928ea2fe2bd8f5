// What it means for a booking to fit, said of the saved rows. None of this runs. The claims in
// planning.stet and bookings.stet hold the code to it, so don't have it call that code.
import ../share/gear { Line, Recovery }
import ../share/terms { Terms }
import ./schedule { Need }
import ./state { Models, State }

// One need for each line, with its model's recovery.
pub spec fn needs_in(models: Models, loan_id: Str, booked: Terms) -> [Need] {
  booked.lines.map(line => need_for(models, loan_id, booked, line))
}

spec fn need_for(models: Models, loan_id: Str, booked: Terms, line: Line) -> Need {
  Need {
    loan_id,
    model_id: line.model_id,
    quantity: line.quantity,
    recovery: recovery_of(models, line.model_id),
    pickup: booked.pickup,
    due: booked.due,
  }
}

// The code panics at a saved row whose model is unknown, so the zeros are never used.
pub spec fn recovery_of(models: Models, model_id: Str) -> Recovery {
  models.row(model_id)?.recovery
    else Recovery { wash_hours: 0, dry_hours: 0, chill_hours: 0, freezer_slots: 0 }
}

// Every line of every booking that's waiting.
pub spec fn promised(db: State, now: Moment) -> [Need] {
  db.waiting(now).flat_map(it => needs_in(db.models, it.0, it.1))
}

// How many pieces of a model can be back, washed and dry by `at`.
pub spec fn clean_pieces(db: State, now: Moment, model_id: Str, at: Moment) -> Int {
  recovery = recovery_of(db.models, model_id)
  db.pieces.entries().count(row => {
    row.1.model_id == model_id and row.1.place.is_free_by(at, recovery, now)
  })
}
