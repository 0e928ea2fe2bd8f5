// The loans that someone may see, and how each is getting on.
import server/backend { Now, User }
import ../share/terms { Event, Status }
import ./access { Viewer }
import ./bookings { Booking }
import ./forecast { Cause, Forecast }
import ./handling { Sighting }
import ./planning
import ./remedies { Remedy, remedies_for }
import ./schedule { Outlook }
import ./state { Loan, State }

pub data Item { key model_id: Text, name: Text, quantity: Int }

// `back` is when it's due, or when it's now expected if it's running late.
pub data Summary { booking: Booking, pantry: Text, status: Status, back: Moment, items: List<Item> }

pub data Warning { item: Item, missing: Int, cause: Cause, remedies: List<Remedy> }

// `still_out` is none once it's back, wherever it has gone since.
pub data LentPiece { key tag: Text, name: Text, still_out: Sighting? }

pub data ShownLoan {
  summary: Summary,
  contact: Text,
  note: Text,
  warnings: List<Warning>,
  pieces: List<LentPiece>,
  history: List<Event>,
}

// Every open loan, and the most recent of the others.
export query list(user: User, db: State, now: Now) -> List<Summary> {
  viewer = access.viewer(db, user.id, user.role)
  forecast = Forecast(planning.outlook(db, now))
  access.listed_loans(db, viewer, now).map(id => {
    (pantry_id, loan) = access.loan(db, viewer, id)
    summarize(db, forecast, now, id, pantry_id, loan)
  })
}

export query one(user: User, db: State, now: Now, id: Text) -> ShownLoan {
  outlook = planning.outlook(db, now)
  show(db, access.viewer(db, user.id, user.role), outlook, Forecast(outlook), id)
}

// The bookings that will be short, in order of pickup.
export query at_risk(user: User, db: State, now: Now) -> List<ShownLoan> {
  viewer = access.viewer(db, user.id, user.role)
  outlook = planning.outlook(db, now)
  forecast = Forecast(outlook)
  var shown = List<ShownLoan>()
  for id in Set.of(forecast.risks.map(risk => risk.need.loan_id)) {
    if access.may_see_loan(db, viewer, id) { shown.push(show(db, viewer, outlook, forecast, id)) }
  }

  shown
}

fn show(db: State, viewer: Viewer, outlook: Outlook, forecast: Forecast, id: Str) -> ShownLoan {
  (pantry_id, loan) = access.loan(db, viewer, id)
  ShownLoan {
    summary: summarize(db, forecast, outlook.now, id, pantry_id, loan),
    contact: db.pantry(pantry_id).contact,
    note: loan.note,
    warnings: forecast.risks_for(id).map(risk => Warning {
      item: item(db, risk.need.model_id, risk.need.quantity),
      missing: risk.missing,
      cause: risk.cause,
      remedies: remedies_for(db.models, outlook, loan.terms, risk),
    }),
    pieces: loan.tags.map(tag => {
      piece = db.piece(tag)
      is_out = piece.place is :out(loan_id, _) and loan_id == id
      still_out = if is_out { Sighting { tag, place: piece.place } } else { none }
      LentPiece { tag, name: db.known_model(piece.model_id).name, still_out }
    }),
    history: loan.history,
  }
}

fn summarize(
  db: State,
  forecast: Forecast,
  now: Moment,
  id: Str,
  pantry_id: Str,
  loan: Loan,
) -> Summary {
  back = expected_back(db, id) else loan.terms.due
  status: Status = match loan.stage {
    :booked if loan.terms.due <= now => :lapsed
    :booked => if forecast.risks_for(id).is_empty() { :booked } else { :at_risk }
    :out => if back < now { :overdue } else { :out }
    :returned => :returned
    :canceled => :canceled
  }

  items = loan.terms.lines.map(line => item(db, line.model_id, line.quantity))
  Summary { booking: Booking(id, loan), pantry: db.pantry(pantry_id).name, status, back, items }
}

fn item(db: State, model_id: Str, quantity: Int) -> Item {
  Item { model_id, name: db.known_model(model_id).name, quantity }
}

// A loan's pieces that are still out are all expected together.
fn expected_back(db: State, id: Str) -> Moment? {
  still_out = db.pieces.all_with_key(it => it.loan, id).values()
  if (try still_out.first()).place is :out(_, expected) { expected } else { none }
}
