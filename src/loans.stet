// The loans that someone may see, and how each is getting on.
import calls
import unicode
import server/backend { Now, User }
import ../share/terms { End, Event, Status }
import ./access { Visible }
import ./bookings { Booking }
import ./forecast { Cause, Forecast, Risk, loans_holding_up }
import ./handling { Sighting }
import ./pieces { Piece }
import ./planning
import ./remedies { Remedy, remedies_for }
import ./schedule { Outlook }
import ./state { Models, Pieces, State, known_model }

pub data Item { key model_id: Text, name: Text, quantity: Int }

// `back` is when it's due, or when it's now expected if it's running late. `items` are what's
// booked, and once it has been collected, what was handed over.
pub data Summary { booking: Booking, pantry: Text, status: Status, back: Moment, items: List<Item> }

// A loan is running late once staff have recorded a later return, until that time passes too.
pub type Progress = to_collect | out | running_late | overdue

// A loan that has `quantity` of the pieces that a line is waiting for, or will have them first.
// `back` is as in its Summary.
pub data Holder {
  key loan_id: Text,
  pantry: Text,
  contact: Text,
  quantity: Int,
  progress: Progress,
  back: Moment,
}

// `holders` has only the loans that this person may see.
pub data Warning {
  item: Item,
  missing: Int,
  cause: Cause,
  holders: List<Holder>,
  remedies: List<Remedy>,
}

// `still_out` is none once it's back, wherever it has gone since.
pub data LentPiece { key tag: Text, name: Text, still_out: Sighting? }

// `closed_ends` are the times of a waiting booking at which the warehouse is closed.
pub data ShownLoan {
  summary: Summary,
  contact: Text,
  note: Text,
  closed_ends: List<End>,
  warnings: List<Warning>,
  pieces: List<LentPiece>,
  history: List<Event>,
}

// Every open loan, and the most recent of the others.
export query list(user: User, db: State, now: Now) -> List<Summary> {
  viewer = access.viewer(db, user.id, user.role)
  listed = access.all_visible(db, viewer, access.listed_loans(db, viewer, now))
  Warehouse(db, now).summaries(listed)
}

export query one(user: User, db: State, now: Now, id: Text) -> ShownLoan {
  viewer = access.viewer(db, user.id, user.role)
  found = access.visible(db, viewer, id) else fail calls.not_found("There's no such loan.")
  warehouse = Warehouse(db, now)
  holding = access.all_visible(db, viewer, loans_holding_up(warehouse.forecast.risks_for(id)))
  warehouse.show(found, holding)
}

// The bookings that will be short or are for a closed time, in order of pickup.
export query at_risk(user: User, db: State, now: Now) -> List<ShownLoan> {
  viewer = access.viewer(db, user.id, user.role)
  warehouse = Warehouse(db, now)
  short = access.all_visible(db, viewer, warehouse.forecast.loans_at_risk())
  holding = access.all_visible(db, viewer, loans_holding_up(warehouse.forecast.risks))
  warehouse.show_all(short, holding)
}

// What a loan is shown against. It has no State, so its methods can reach no loan but those that
// they're handed.
type Warehouse { models: read Models, pieces: read Pieces, outlook: Outlook, forecast: Forecast }

fn Warehouse.new(db: State, now: Moment) -> Warehouse {
  outlook = planning.outlook(db, now)
  Warehouse { models: db.models, pieces: db.pieces, forecast: Forecast(outlook), outlook }
}

fn Warehouse.show_all(self, loans: [Visible], holding: [Visible]) -> List<ShownLoan> {
  loans.map(it => @show(it, holding))
}

// `holding` has the loans that its warnings may name.
fn Warehouse.show(self, visible: Visible, holding: [Visible]) -> ShownLoan {
  Visible { id, pantry, loan } = visible
  ShownLoan {
    summary: @summarize(visible),
    contact: pantry.contact,
    note: loan.note,
    closed_ends: @forecast.closed_ends(id),
    warnings: @forecast.risks_for(id).map(risk => Warning {
      item: @item(risk.need.model_id, risk.need.quantity),
      missing: risk.missing,
      cause: risk.cause,
      holders: @holders_of(risk, holding),
      remedies: remedies_for(@models, @outlook, loan.terms, risk),
    }),
    pieces: loan.tags.map(tag => @lent_piece(tag, id)),
    history: loan.history,
  }
}

fn Warehouse.lent_piece(self, tag: Str, lent_to: Str) -> LentPiece {
  Piece { model_id, place } = @piece(tag)
  is_out = place is :out(loan_id, _) and loan_id == lent_to
  still_out = if is_out { Sighting { tag, place } } else { none }
  LentPiece { tag, name: known_model(@models, model_id).name, still_out }
}

// Those of `holding` that this line is waiting for, in the order that they're expected back.
fn Warehouse.holders_of(self, risk: Risk, holding: [Visible]) -> List<Holder> {
  found = holding.filter_map(visible => {
    Visible { id, pantry, .. } = visible
    quantity = try risk.held_by.get(id)
    (progress, back) = @progress_of(visible)
    Holder { loan_id: id, pantry: pantry.name, contact: pantry.contact, quantity, progress, back }
  })

  found.sorted_by(it => (it.back, unicode.lower(it.pantry), it.loan_id[..]))
}

fn Warehouse.summaries(self, loans: [Visible]) -> List<Summary> { loans.map(it => @summarize(it)) }

fn Warehouse.summarize(self, visible: Visible) -> Summary {
  Visible { id, pantry, loan } = visible
  (progress, back) = @progress_of(visible)
  status: Status = match loan.stage {
    :booked if loan.terms.due <= @outlook.now => :lapsed
    :booked => if @forecast.is_at_risk(id) { :at_risk } else { :booked }
    :out => if progress is :overdue { :overdue } else { :out }
    :returned => :returned
    :canceled => :canceled
  }

  lent = loan.tags.map(tag => @piece(tag).model_id)
  items = loan.terms.lines.filter_map(line => {
    quantity = if lent.is_empty() {
      Int(line.quantity)
    } else {
      lent.count(it => it == line.model_id)
    }

    if quantity > 0 { @item(line.model_id, quantity) } else { none }
  })

  Summary { booking: Booking(id, loan), pantry: pantry.name, status, back, items }
}

// How far an open loan has got, and when any loan is due or now expected back.
fn Warehouse.progress_of(self, visible: Visible) -> (Progress, Moment) {
  due = visible.loan.terms.due
  back = @expected_back(visible.id) else due
  progress: Progress = match visible.loan.stage {
    :booked => :to_collect
    _ if back < @outlook.now => :overdue
    _ if back > due => :running_late
    else => :out
  }

  (progress, back)
}

// A loan's pieces that are still out are all expected together.
fn Warehouse.expected_back(self, id: Str) -> Moment? {
  still_out = @pieces.all_with_key(it => it.loan, id).values()
  if (try still_out.first()).place is :out(_, expected) { expected } else { none }
}

fn Warehouse.item(self, model_id: Str, quantity: Int) -> Item {
  Item { model_id, name: known_model(@models, model_id).name, quantity }
}

fn Warehouse.piece(self, tag: Str) -> Piece {
  @pieces.get(tag) else panic("a piece is never removed")
}
