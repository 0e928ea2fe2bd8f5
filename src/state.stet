// What the server saves, and the rules that it follows. Rows are held in memory, and each change is
// synced to a log on disk before the reply is sent.
import calls
import server/members
import server/private_rows { Private }
import server/saved_state
import server/store
import ../share/gear { Condition, Model, Name, Note, Slots }
import ../share/opening { OpeningHours }
import ../share/roles { Role }
import ../share/terms { Event, Happening, Stage, Terms }
import ./calendar { Calendar }
import ./local_days
import ./missed_chills { MissedChill }
import ./pieces { Piece }
import ./rules

// A form shows the message that follows each `where`.
pub type UserName = Text
  where not it.is_blank() and it.char_count() <= 100, "Enter a name of up to 100 characters."

pub data Pantry { name: Name, contact: Note }

// `tags` are the pieces that were handed over.
pub data Loan {
  terms: Terms,
  note: Note,
  stage: Stage = :booked,
  tags: List<Text> = [],
  history: List<Event> = [],
}

// `lapses` has the loans that are still to be collected, and `out` those that are still to come
// back.
pub data LoanIndexes {
  pantry: store.Index<Text>,
  lapses: store.Index<Moment>,
  out: store.Index<Moment>,
}

pub LoanIndexes is store.Indexes<Text, Private<Loan>> {
  fn add_keys(edit self, _id: Text, stored: Private<Loan>) {
    @pantry.add(stored.owner)
    loan = stored.read_for_index(@lapses)
    if loan.stage is :booked { @lapses.add(loan.terms.due) }
    if loan.stage is :out { @out.add(loan.terms.due) }
  }
}

pub data PieceIndexes { model: store.Index<Text>, loan: store.Index<Text> }

pub PieceIndexes is store.Indexes<Text, Piece> {
  fn add_keys(edit self, _tag: Text, piece: Piece) {
    @model.add(piece.model_id)
    if piece.place is :out(loan_id, _) { @loan.add(loan_id) }
  }
}

// Code that works out availability takes these in place of the State, so it can't reach a loan.
pub type Models = store.Table<Text, Model>
pub type Pieces = store.Table<Text, Piece, store.InMemory, PieceIndexes>

pub type State {
  // By user id. Show these to others, and not email addresses.
  pub names: store.Table<Text, UserName> = store.Table(),
  pub models: store.Table<Text, Model> = store.Table(),  // by id
  pub pieces: store.Table<Text, Piece, store.InMemory, PieceIndexes> = store.Table(),  // by tag
  pub pantries: store.Table<Text, Pantry> = store.Table(),  // by id
  pub leads: store.Table<Text, Text> = store.Table(),  // each lead's pantry, by user id

  // By id. Each belongs to its pantry.
  pub loans: store.Table<Text, Private<Loan>, store.InMemory, LoanIndexes> = store.Table(),
  pub freezer_slots: Slots = 0,
  pub hours: OpeningHours? = none,  // Until they're set, the warehouse is always open.
  is_sample: Bool = false,

  // The waiting lines that had missed their chill for lack of room, as of the last hand-over.
  pub missed_chills: List<MissedChill> = [],
}

pub State is store.Tables

pub fn State.is_new(self) -> Bool {
  @models.size() == 0 and @pantries.size() == 0 and not @is_sample
}

// Lets this one change put pieces and loans in the middle of their rounds. main.stet keeps it for
// `sample.load`.
pub fn State.mark_as_sample(edit self) { @is_sample = true }

pub fn State.model(self, id: Str) -> Model {
  @models.get(id) else fail calls.not_found("That isn't in the catalog.")
}

// For an id that comes from a saved row, since a model is never removed.
pub fn known_model(models: Models, id: Str) -> Model {
  models.get(id) else panic("a saved row's model is in the catalog")
}

pub fn State.known_model(self, id: Str) -> Model { known_model(@models, id) }

pub fn State.pantry(self, id: Str) -> Pantry {
  @pantries.get(id) else fail calls.not_found("There's no such pantry.")
}

// The code panics at saved hours whose zone is unknown, so those never count as always open.
pub spec fn calendar_for(hours: OpeningHours?, now: Moment) -> Calendar {
  opaque

  if hours is some(saved) and local_days.lay_out(saved, now) is some(found) {
    found
  } else {
    Calendar.always_open()
  }
}

pub fn State.calendar(self, now: Moment) -> Calendar {
  claim identical(result, calendar_for(@hours, now))

  hours = @hours else return Calendar.always_open()
  local_days.lay_out(hours, now) else panic("a saved zone is known")
}

// What's inside a saved loan. Only claims can call this.
pub spec fn inside(stored: Private<Loan>) -> Loan {
  stored.read(private_rows.read_as(stored.owner)) else never
}

// A booking holds its gear until it's collected, is canceled or lapses.
pub spec fn is_waiting(stored: Private<Loan>, now: Moment) -> Bool {
  inside(stored).stage is :booked and now < inside(stored).terms.due
}

// Each such booking's id and terms, oldest first.
pub spec fn State.waiting(self, now: Moment) -> [(Text, Terms)] {
  @loans.entries().filter(row => is_waiting(row.1, now)).map(row => (row.0, inside(row.1).terms))
}

pub fn State.piece(self, tag: Str) -> Piece {
  @pieces.get(tag) else fail calls.not_found("No piece has that tag.")
}

pub fn State.condition_of(self, tag: Str, now: Moment) -> Condition? {
  piece = try @pieces.get(tag)
  piece.place.condition((try @models.get(piece.model_id)).recovery, now)
}

pub fn State.pieces_of(self, model_id: Str) -> List<Piece> {
  @pieces.all_with_key(it => it.model, model_id).values()
}

// The room that's taken by what is in the freezer right now.
pub fn State.slots_in_use(self) -> Int {
  // The mutations and the freezer's invariant both call this.
  claim result == @pieces.entries().sum(row => match (row.1.place, @models.row(row.1.model_id)) {
    (:chilling(_), some(model)) => model.recovery.freezer_slots
    else => 0
  })

  chilling = @pieces.all().values().filter(piece => piece.place is :chilling(_))
  chilling.sum(piece => @models.get(piece.model_id)?.recovery.freezer_slots else 0)
}

// Saves a loan, with a line in its history for what has just happened.
pub fn State.save_loan(
  edit self,
  tx: saved_state.Tx,
  id: Str,
  pantry_id: Str,
  take loan: Loan,
  what: Happening,
) {
  claim identical(self, State { ..old self, loans: @loans })
    and @loans.differs_only_at(old @loans, id)
  claim @loans.row(id) is some(saved)
    and saved.owner == pantry_id
    and identical(inside(saved).terms, (old loan).terms)
    and inside(saved).stage == (old loan).stage
  claim identical(
    @loans.row(id),
    some(Private(pantry_id, Loan {
      ..old loan,
      history: (old loan).history
        + [Event { at: tx.now, by: @names.row(tx.user_id) else "", what }],
    })),
  )

  event = Event { at: tx.now, by: @names.get(tx.user_id) else "", what }
  @loans.put(id, Private(pantry_id, Loan { ..loan, history: loan.history + [event] }))
}

pub const database = saved_state.Database<State>.new()

// Users sign in with an email address that they've shown is theirs. Their session is in a cookie.
pub const store_options: saved_state.Options = saved_state.Options {
  members: members.Options {
    token_transport: :cookie,
    names: :confirmed_emails,
    // So that an admin who leaves can be removed by another.
    top_role: Role.coordinator.rank,
  },
}

pub State is saved_state.Stored {
  keeps_members = true
  keeps_jobs = true
  staff_role = Role.warehouse.rank  // The lowest rank for an export that takes `Staff`.

  // This runs after every change, whichever mutation, job or sign-up made it. If a rule is broken,
  // nothing is saved.
  fn rules(before: State, after: State, edit tx: saved_state.Tx) {
    tx.guard_rule(
      "only staff can set someone else's name",
      rules.only_staff_name_others(before, after, tx),
    )

    kept_stock = tx.keeps_rule(
      "only the coordinator can change the stock",
      rules.only_coordinator_stocks(before, after, tx),
    )
    proved require kept_stock

    kept_pantries = tx.keeps_rule(
      "only the coordinator can change the pantries, or give someone one",
      rules.only_coordinator_assigns(before, after, tx),
    )
    proved require kept_pantries

    kept_loans = tx.keeps_rule(
      "a pantry can only touch its own loans",
      rules.pantries_keep_to_own_loans(before, after, tx),
    )
    proved require kept_loans

    kept_moves =
      tx.keeps_rule("only staff can move a piece", rules.only_staff_move_pieces(before, after, tx))
    proved require kept_moves

    kept_owners = tx.keeps_rule(
      "a loan is never removed, or given to another pantry",
      rules.loans_stay_with_their_pantry(before, after),
    )
    proved require kept_owners

    kept_hours = tx.keeps_rule(
      "only the coordinator can change the hours",
      rules.only_coordinator_sets_hours(before, after, tx),
    )
    proved require kept_hours

    kept_apart =
      tx.keeps_rule("changing the hours changes no loan", rules.hours_change_alone(before, after))
    proved require kept_apart

    // The sample starts in the middle of a week. The mark stays, so this happens once.
    if before.is_new() and after.is_sample and roles.with_rank(tx.role).may(:manage) { return }

    kept_washing = tx.keeps_rule(
      "only warehouse staff can sign a piece off as washed",
      rules.only_warehouse_washes(before, after, tx),
    )
    proved require kept_washing

    kept_chilling = tx.keeps_rule(
      "nothing is chilled dirty or wet, and no chill is backdated",
      rules.chills_clean_and_dry(before, after, tx),
    )
    proved require kept_chilling

    kept_leaving = tx.keeps_rule(
      "nothing leaves dirty, wet or warm, or on two loans",
      rules.leaves_ready(before, after, tx),
    )
    proved require kept_leaving

    kept_pieces = tx.keeps_rule(
      "a piece is never removed, or made another model",
      rules.pieces_keep_their_model(before, after),
    )
    proved require kept_pieces

    kept_course = tx.keeps_rule(
      "a loan only moves forward, and its terms only change while it's waiting",
      rules.loans_move_forward(before, after),
    )
    proved require kept_course

    kept_alone = tx.keeps_rule(
      "a booking never changes as a side effect",
      rules.bookings_change_alone(before, after),
    )
    proved require kept_alone

    kept_promises = tx.keeps_rule(
      "a booking is only saved if its gear can be clean and cold",
      rules.bookings_fit(before, after, tx),
    )
    proved require kept_promises

    kept_times = tx.keeps_rule(
      "a pickup or a return is only set for when the warehouse is open",
      rules.booked_while_open(before, after, tx),
    )
    proved require kept_times

    kept_length = tx.keeps_rule(
      "nothing is handed over that's due back more than 15 days later",
      rules.goes_out_briefly(before, after, tx),
    )
    proved require kept_length
  }

  fn invariants(before: State, after: State, edit checks: saved_state.Checks) {
    has_model =
      after.pieces.all_new_values(before.pieces, it => it.model_id, id => after.models.has(id))
    checks.guard_rule("a piece's model is in the catalog", has_model)
    models_stay = after.models.all_changes(before.models, (_, _, model) => model is not none)
    checks.guard_rule("a model is never removed", models_stay)
    pantries_stay =
      after.pantries.all_changes(before.pantries, (_, _, pantry) => pantry is not none)
    checks.guard_rule("a pantry is never removed", pantries_stay)
    checks.guard_rule(
      "the freezer is never overfilled",
      after.slots_in_use() <= after.freezer_slots,
    )
  }
}
