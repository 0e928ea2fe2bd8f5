// The tests behind `State.rules`. Each says whether a change from `before` to `after` keeps one
// rule.
import server/saved_state { Tx }
import ../share/roles { Duty }
import ./state { State }

fn may(tx: Tx, duty: Duty) -> Bool { roles.with_rank(tx.role).may(duty) }

// ## Who may change what

pub fn only_staff_name_others(before: State, after: State, tx: Tx) -> Bool {
  may(tx, :work_desk) or after.names.all_changes(before.names, (id, _, _) => id == tx.user_id)
}

pub fn only_coordinator_stocks(before: State, after: State, tx: Tx) -> Bool {
  is_same_stock = after.freezer_slots == before.freezer_slots
    and after.models.all_changes(before.models, (_, _, _) => false)
    and after.pieces.all_changes(before.pieces, (_, was, now) => was?.model_id == now?.model_id)

  may(tx, :manage) or is_same_stock
}

// Warehouse staff can withdraw an invitation, which takes its pantry away too.
pub fn only_coordinator_assigns(before: State, after: State, tx: Tx) -> Bool {
  is_same_network = after.pantries.all_changes(before.pantries, (_, _, _) => false)
    and after.leads.all_changes(
      before.leads,
      (_, _, pantry) => pantry is none and may(tx, :work_desk),
    )

  may(tx, :manage) or is_same_network
}

pub fn pantries_keep_to_own_loans(before: State, after: State, tx: Tx) -> Bool {
  own = before.leads.get(tx.user_id)
  may(tx, :work_desk) or after.loans.all_changes(before.loans, (_, was, now) => {
    (was is none or was?.owner == own) and now is not none and now?.owner == own
  })
}

pub fn only_staff_move_pieces(before: State, after: State, tx: Tx) -> Bool {
  may(tx, :work_desk) or after.pieces.all_changes(before.pieces, (_, _, _) => false)
}

// ## A piece's round

// This is the only way to become clean. A piece can go back on the shelf only from the freezer.
pub fn only_warehouse_washes(before: State, after: State, tx: Tx) -> Bool {
  may_wash = may(tx, :wash)
  after.pieces.all_changes(before.pieces, (_, was, now) => match (was?.place, now?.place) {
    (some(:dirty(_)), some(:washed(at))) => may_wash and at == tx.now
    (some(:chilling(_)), some(:shelved)) => true
    (_, some(:washed(_) | :shelved)) => false
    else => true
  })
}

pub fn chills_clean_and_dry(before: State, after: State, tx: Tx) -> Bool {
  after.pieces.all_changes(before.pieces, (tag, _, now) => match now?.place {
    some(:chilling(since)) => since == tx.now and before.condition_of(tag, tx.now) == :warm
    else => true
  })
}

pub fn leaves_ready(before: State, after: State, tx: Tx) -> Bool {
  after.pieces.all_changes(before.pieces, (tag, was, now) => match (was?.place, now?.place) {
    (some(:out(old_loan, _)), some(:out(new_loan, _))) => old_loan == new_loan
    (_, some(:out(_, _))) => before.condition_of(tag, tx.now) == :ready
    else => true
  })
}
