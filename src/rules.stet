// The tests behind `State.rules`. Each says whether a change from `before` to `after` keeps one
// rule.
import server/private_rows { Private }
import server/saved_state { Tx }
import ../share/gear { Recovery }
import ../share/roles { Duty }
import ./pieces { Place }
import ./planning
import ./state { Loan, State }

fn may(tx: Tx, duty: Duty) -> Bool { roles.with_rank(tx.role).may(duty) }

// ## Who may change what

pub fn only_staff_name_others(before: State, after: State, tx: Tx) -> Bool {
  may(tx, :work_desk) or after.names.all_changes(before.names, (id, _, _) => id == tx.user_id)
}

pub fn only_coordinator_stocks(before: State, after: State, tx: Tx) -> Bool {
  is_same_stock = after.freezer_slots == before.freezer_slots
    and after.models.all_changes(before.models, (_, _, _) => false)
    and after.pieces.all_changes(before.pieces, (_, was, now) => was?.model_id == now?.model_id)

  may(tx, :manage) or is_same_stock
}

pub fn only_coordinator_sets_hours(before: State, after: State, tx: Tx) -> Bool {
  may(tx, :manage) or after.hours == before.hours
}

// Warehouse staff can withdraw an invitation, which takes its pantry away too.
pub fn only_coordinator_assigns(before: State, after: State, tx: Tx) -> Bool {
  is_same_network = after.pantries.all_changes(before.pantries, (_, _, _) => false)
    and after.leads.all_changes(
      before.leads,
      (_, _, pantry) => pantry is none and may(tx, :work_desk),
    )

  may(tx, :manage) or is_same_network
}

pub fn pantries_keep_to_own_loans(before: State, after: State, tx: Tx) -> Bool {
  own = before.leads.get(tx.user_id)
  may(tx, :work_desk) or after.loans.all_changes(before.loans, (_, was, now) => {
    (was is none or was?.owner == own) and now is not none and now?.owner == own
  })
}

pub fn only_staff_move_pieces(before: State, after: State, tx: Tx) -> Bool {
  may(tx, :work_desk) or after.pieces.all_changes(before.pieces, (_, _, _) => false)
}

// ## A piece's round

// This is the only way to become clean. A piece can go back on the shelf only from the freezer.
pub fn only_warehouse_washes(before: State, after: State, tx: Tx) -> Bool {
  may_wash = may(tx, :wash)
  after.pieces.all_changes(before.pieces, (_, was, now) => match (was?.place, now?.place) {
    (some(:dirty(_)), some(:washed(at))) => may_wash and at == tx.now
    (some(:chilling(_)), some(:shelved)) => true
    (_, some(:washed(_) | :shelved)) => false
    else => true
  })
}

// This and the next don't ask `Place.condition`, as the mutations do. A slip there would change the
// rule along with the code.
pub fn chills_clean_and_dry(before: State, after: State, tx: Tx) -> Bool {
  after.pieces.all_changes(before.pieces, (_, was, now) => {
    some(:chilling(since)) = now?.place else return true
    piece = was else return false
    recovery = before.models.get(piece.model_id)?.recovery else return false
    since == tx.now and recovery.chill_hours > 0 and is_clean_and_dry(piece.place, recovery, tx.now)
  })
}

pub fn leaves_ready(before: State, after: State, tx: Tx) -> Bool {
  after.pieces.all_changes(before.pieces, (_, was, now) => {
    some(:out(loan_id, _)) = now?.place else return true
    piece = was else return false
    if piece.place is :out(old_loan_id, _) { return old_loan_id == loan_id }
    recovery = before.models.get(piece.model_id)?.recovery else return false
    match piece.place {
      :chilling(since) => since + 1h * recovery.chill_hours <= tx.now
      else => recovery.chill_hours == 0 and is_clean_and_dry(piece.place, recovery, tx.now)
    }
  })
}

fn is_clean_and_dry(place: Place, recovery: Recovery, now: Moment) -> Bool {
  place is :shelved or (place is :washed(at) and at + 1h * recovery.dry_hours <= now)
}

pub fn pieces_keep_their_model(before: State, after: State) -> Bool {
  after.pieces.all_changes(before.pieces, (_, was, now) => {
    was is none or was?.model_id == now?.model_id
  })
}

// ## A loan's course

// main.stet lets only `State.rules` reach this.
fn opened(stored: Private<Loan>?) -> Loan? {
  row = try stored
  row.read(private_rows.read_as(row.owner))
}

pub fn loans_stay_with_their_pantry(before: State, after: State) -> Bool {
  after.loans.all_changes(before.loans, (_, was, now) => was is none or was?.owner == now?.owner)
}

pub fn loans_move_forward(before: State, after: State) -> Bool {
  after.loans.all_changes(before.loans, (_, was, now) => {
    loan = opened(now) else return false
    earlier = opened(was) else return loan.stage is :booked
    match (earlier.stage, loan.stage) {
      (:booked, :booked) => true
      (:booked, :out | :canceled) | (:out, :out | :returned) => loan.terms == earlier.terms
      else => false
    }
  })
}

// A change that makes a booking, or touches one that's waiting, does nothing else, except that a
// hand-over moves pieces. So a late return, a check-in, a change to the stock and someone else's
// booking all leave it as it was.
pub fn bookings_change_alone(before: State, after: State) -> Bool {
  after.loans.all_changes(before.loans, (id, was, now) => {
    if was is not none and opened(was)?.stage != :booked { return true }
    is_handed_over = opened(now)?.stage == :out
    after.loans.all_changes(before.loans, (other_id, _, _) => other_id == id)
      and after.freezer_slots == before.freezer_slots
      and after.models.all_changes(before.models, (_, _, _) => false)
      and after.pieces.all_changes(before.pieces, (_, _, piece) => {
        is_handed_over and piece?.place is some(:out(loan_id, _)) and loan_id == id
      })
  })
}

pub fn hours_change_alone(before: State, after: State) -> Bool {
  after.hours == before.hours
    or (after.loans.all_changes(before.loans, (_, _, _) => false)
      and after.pieces.all_changes(before.pieces, (_, _, _) => false))
}

pub fn bookings_fit(before: State, after: State, tx: Tx) -> Bool {
  after.loans.all_changes(before.loans, (id, _, now) => {
    loan = opened(now) else return true
    loan.stage is not :booked or planning.can_promise(before, tx.now, id, loan.terms)
  })
}

pub fn booked_while_open(before: State, after: State, tx: Tx) -> Bool {
  after.loans.all_changes(before.loans, (_, was, now) => {
    terms = opened(now)?.terms else return true
    earlier = opened(was)?.terms
    if earlier?.pickup == terms.pickup and earlier?.due == terms.due { return true }
    calendar = before.calendar(tx.now)
    (earlier?.pickup == terms.pickup or calendar.is_open(terms.pickup))
      and (earlier?.due == terms.due or calendar.is_open(terms.due))
  })
}

// Both the loan and its pieces say when they're due. Once they're out, they may run late.
pub fn goes_out_briefly(before: State, after: State, tx: Tx) -> Bool {
  latest = tx.now + 24h * 15
  after.loans.all_changes(before.loans, (_, was, now) => {
    loan = opened(now) else return true
    loan.stage is not :out or opened(was)?.stage == :out or loan.terms.due <= latest
  })
    and after.pieces.all_changes(before.pieces, (_, was, now) => {
      some(:out(_, expected)) = now?.place else return true
      was?.place is some(:out(_, _)) or expected <= latest
    })
}
