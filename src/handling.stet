// What staff do to pieces between one loan and the next.
import calls
import server/backend { Staff, Tx }
import server/private_rows { Private }
import ../share/moves { Move }
import ../share/terms { Happening }
import ./access
import ./pieces { Piece, Place }
import ./state { Loan, State, inside }

// A piece as it was on someone's screen. A wash is only signed off for the dirt that they saw.
pub data Sighting { tag: Text, place: Place }

// Does the same to all of the pieces, or else to none of them.
export mutation move(_: Staff, edit db: State, edit tx: Tx, move: Move, seen: List<Sighting>) {
  access.permit(tx.role, access.duty_for(move))
  if Set.of(seen.map(it => it.tag)).size < seen.size { fail calls.invalid("List each piece once.") }
  var returning = Map<Text, List<Text>>()
  before = copy db
  for sighting in seen {
    db.pieces.put(sighting.tag, moved(before, tx, move, sighting))
    if sighting.place is :out(loan_id, _) {
      returning.get_or_insert(loan_id, []).push(sighting.tag)
    }
  }

  over = db.slots_in_use() - db.freezer_slots
  if over > 0 {
    short = over.with_noun("slot", "slots")
    fail calls.invalid("The freezer is {short} short for that. Take out a spare first.")
  }

  for loan_id, tags in returning {
    invariant every id: Text { is_at_most_returned(before.loans.row(id), db.loans.row(id)) }

    note_return(
      edit db,
      tx,
      loan_id,
      if move is :check_in { :checked_in(tags) } else { :written_off(tags) },
    )
  }
}

fn moved(db: State, tx: Tx, move: Move, seen: Sighting) -> Piece {
  piece = db.piece(seen.tag)
  recovery = db.known_model(piece.model_id).recovery
  condition = piece.place.condition(recovery, tx.now).title.lower_ascii()
  if piece.place != seen.place {
    fail calls.invalid("{seen.tag} has changed since you saw it, and is now {condition}.")
  }

  place = piece.place.after(move, recovery, tx.now)
    else fail calls.invalid("{seen.tag} is {condition}, so it can't be {move.done}.")
  Piece { ..piece, place }
}

// A loan is as it was, or else it was out, and has the same terms and is out or returned.
spec fn is_at_most_returned(was: Private<Loan>?, now: Private<Loan>?) -> Bool {
  if identical(was, now) { return true }
  (some(earlier), some(later)) = (was, now) else return false
  inside(earlier).stage is :out
    and inside(later).stage is :out | :returned
    and identical(inside(later).terms, inside(earlier).terms)
}

// A loan is over once none of its pieces is still out.
fn note_return(edit db: State, tx: Tx, loan_id: Str, what: Happening) {
  claim db.loans.differs_only_at(old db.loans, loan_id)
  claim is_at_most_returned((old db).loans.row(loan_id), db.loans.row(loan_id))

  (pantry, loan) = access.loan(db, access.viewer(db, tx.user_id, tx.role), loan_id)
  if loan.stage is not :out { panic("a piece is only out on a loan that's out") }
  is_over = db.pieces.count_by(it => it.loan, loan_id) == 0
  db.save_loan(
    tx,
    loan_id,
    pantry,
    Loan { ..loan, stage: if is_over { :returned } else { :out } },
    what,
  )
}
