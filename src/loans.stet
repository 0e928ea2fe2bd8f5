// The loans that someone may see, and how each is getting on.
import calls
import unicode
import server/backend { Now, User }
import ../share/terms { End, Event, Status }
import ./access { Visible }
import ./bookings { Booking }
import ./forecast { Cause, Forecast, Risk, loans_holding_up }
import ./handling { Sighting }
import ./pieces { Piece }
import ./planning
import ./remedies { Remedy, remedies_for }
import ./schedule { Outlook }
import ./state { Models, Pieces, State, known_model }

pub data Item { key model_id: Text, name: Text, quantity: Int }

// `back` is when it's due, or when it's now expected if it's running late. `items` are what's
// booked, and once it has been collected, what was handed over.
pub data Summary { booking: Booking, pantry: Text, status: Status, back: Moment, items: List<Item> }

// A loan is running late once staff have recorded a later return, until that time passes too.
pub type Progress = to_collect | out | running_late | overdue

// A loan that has `quantity` of the pieces that a line is waiting for, or will have them first.
// `back` is as in its Summary.
pub data Holder {
  key loan_id: Text,
  pantry: Text,
  contact: Text,
  quantity: Int,
  progress: Progress,
  back: Moment,
}

// `holders` has only the loans that this person may see.
pub data Warning {
  item: Item,
  missing: Int,
  cause: Cause,
  holders: List<Holder>,
  remedies: List<Remedy>,
}

// `still_out` is none once it's back, wherever it has gone since.
pub data LentPiece { key tag: Text, name: Text, still_out: Sighting? }

// `closed_ends` are the times of a waiting booking at which the warehouse is closed.
pub data ShownLoan {
  summary: Summary,
  contact: Text,
  note: Text,
  closed_ends: List<End>,
  warnings: List<Warning>,
  pieces: List<LentPiece>,
  history: List<Event>,
}

// Every open loan, and the most recent of the others.
export query list(user: User, db: State, now: Now) -> List<Summary> {
  viewer = access.viewer(db, user.id, user.role)
  listed = access.all_visible(db, viewer, access.listed_loans(db, viewer, now))
  summaries(db.models, db.pieces, planning.outlook(db, now), listed)
}

export query one(user: User, db: State, now: Now, id: Text) -> ShownLoan {
  viewer = access.viewer(db, user.id, user.role)
  found = access.visible(db, viewer, id) else fail calls.not_found("There's no such loan.")
  outlook = planning.outlook(db, now)
  forecast = Forecast(outlook)
  holding = access.all_visible(db, viewer, loans_holding_up(forecast.risks_for(id)))
  show(db.models, db.pieces, outlook, forecast, holding, found)
}

// The bookings that will be short or are for a closed time, in order of pickup.
export query at_risk(user: User, db: State, now: Now) -> List<ShownLoan> {
  viewer = access.viewer(db, user.id, user.role)
  outlook = planning.outlook(db, now)
  forecast = Forecast(outlook)
  short = access.all_visible(db, viewer, forecast.loans_at_risk())
  holding = access.all_visible(db, viewer, loans_holding_up(forecast.risks))
  show_all(db.models, db.pieces, outlook, forecast, holding, short)
}

// The rest isn't given the State, so it can show no loan but those that it's handed.

fn show_all(
  models: Models,
  pieces: Pieces,
  outlook: Outlook,
  forecast: Forecast,
  holding: [Visible],
  loans: [Visible],
) -> List<ShownLoan> {
  loans.map(it => show(models, pieces, outlook, forecast, holding, it))
}

fn show(
  models: Models,
  pieces: Pieces,
  outlook: Outlook,
  forecast: Forecast,
  holding: [Visible],
  visible: Visible,
) -> ShownLoan {
  Visible { id, pantry, loan } = visible
  ShownLoan {
    summary: summarize(models, pieces, forecast, outlook.now, visible),
    contact: pantry.contact,
    note: loan.note,
    closed_ends: forecast.closed_ends(id),
    warnings: forecast.risks_for(id).map(risk => Warning {
      item: item(models, risk.need.model_id, risk.need.quantity),
      missing: risk.missing,
      cause: risk.cause,
      holders: holders_of(risk, holding, pieces, outlook.now),
      remedies: remedies_for(models, outlook, loan.terms, risk),
    }),
    pieces: loan.tags.map(tag => {
      piece = known_piece(pieces, tag)
      is_out = piece.place is :out(loan_id, _) and loan_id == id
      still_out = if is_out { Sighting { tag, place: piece.place } } else { none }
      LentPiece { tag, name: known_model(models, piece.model_id).name, still_out }
    }),
    history: loan.history,
  }
}

// Those of `holding` that this line is waiting for, in the order that they're expected back.
fn holders_of(risk: Risk, holding: [Visible], pieces: Pieces, now: Moment) -> List<Holder> {
  found = holding.filter_map(visible => {
    Visible { id, pantry, loan } = visible
    quantity = try risk.held_by.get(id)
    back = expected_back(pieces, id) else loan.terms.due
    progress: Progress = match loan.stage {
      :booked => :to_collect
      _ if back < now => :overdue
      _ if back > loan.terms.due => :running_late
      else => :out
    }

    Holder { loan_id: id, pantry: pantry.name, contact: pantry.contact, quantity, progress, back }
  })

  found.sorted_by(it => (it.back, unicode.lower(it.pantry), it.loan_id[..]))
}

fn summaries(models: Models, pieces: Pieces, outlook: Outlook, loans: [Visible]) -> List<Summary> {
  forecast = Forecast(outlook)
  loans.map(it => summarize(models, pieces, forecast, outlook.now, it))
}

fn summarize(
  models: Models,
  pieces: Pieces,
  forecast: Forecast,
  now: Moment,
  visible: Visible,
) -> Summary {
  Visible { id, pantry, loan } = visible
  back = expected_back(pieces, id) else loan.terms.due
  status: Status = match loan.stage {
    :booked if loan.terms.due <= now => :lapsed
    :booked => if forecast.is_at_risk(id) { :at_risk } else { :booked }
    :out => if back < now { :overdue } else { :out }
    :returned => :returned
    :canceled => :canceled
  }

  lent = loan.tags.map(tag => known_piece(pieces, tag).model_id)
  items = loan.terms.lines.filter_map(line => {
    quantity = if lent.is_empty() {
      Int(line.quantity)
    } else {
      lent.count(it => it == line.model_id)
    }

    if quantity > 0 { item(models, line.model_id, quantity) } else { none }
  })

  Summary { booking: Booking(id, loan), pantry: pantry.name, status, back, items }
}

fn item(models: Models, model_id: Str, quantity: Int) -> Item {
  Item { model_id, name: known_model(models, model_id).name, quantity }
}

fn known_piece(pieces: Pieces, tag: Str) -> Piece {
  pieces.get(tag) else panic("a piece is never removed")
}

// A loan's pieces that are still out are all expected together.
fn expected_back(pieces: Pieces, id: Str) -> Moment? {
  still_out = pieces.all_with_key(it => it.loan, id).values()
  if (try still_out.first()).place is :out(_, expected) { expected } else { none }
}
