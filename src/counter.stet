// What happens at the warehouse door: handing a booking over, and hearing that it'll be back late.
import calls { Seen }
import server/backend { Now, Staff, Tx }
import ../share/gear { Quantity }
import ../share/terms { Terms }
import ./access
import ./bookings { Booking }
import ./forecast { Forecast }
import ./missed_chills
import ./pieces { Piece }
import ./planning
import ./schedule { Need, Outlook }
import ./sharing { share_pieces_only }
import ./state { Loan, State, inside }

// The pieces of one model that could go out now. The first `quantity` of them are suggested.
pub data Shelf { key model_id: Text, name: Text, quantity: Int, ready: List<Text> }

export query shelves(staff: Staff, db: State, now: Now, id: Text) -> List<Shelf> {
  (_, loan) = access.loan(db, access.viewer(db, staff.id, staff.role), id)
  planned = Forecast(planning.outlook(db, now)).stints.filter(it => it.need.loan_id == id)
  loan.terms.lines.map(line => {
    tags = db.pieces.all_with_key(it => it.model, line.model_id).keys()
    ready = tags.filter(tag => db.condition_of(tag, now) == :ready)
    Shelf {
      model_id: line.model_id,
      name: db.known_model(line.model_id).name,
      quantity: line.quantity,
      ready: ready.sorted_by(tag => (not planned.any(it => it.tag == tag), tag[..])),
    }
  })
}

// Any ready pieces will do, and there may be fewer than were booked.
export mutation hand_over(
  _: Staff,
  edit db: State,
  edit tx: Tx,
  seen: Seen<Booking>,
  tags: List<Text>,
) {
  // The loan stops holding gear, so each of its pieces has to stop being counted on until it's due.
  claim if succeeds {
    db.loans.row(seen.value.id) is some(saved)
      and inside(saved).stage is :out
      and every tag in tags {
        db.pieces.row(tag)?.place == :out(seen.value.id, inside(saved).terms.due)
      }
  }

  access.permit(tx.role, :work_desk)
  id = seen.value.id
  (pantry, loan) = bookings.uncollected(db, tx, seen)
  check_due_soon(loan.terms.due, tx.now)
  check_matches(db, loan.terms, tags)
  before = copy db
  for done, tag in tags {
    invariant every it in tags[..done] { db.pieces.row(it)?.place == :out(id, loan.terms.due) }
    invariant every other: Text {
      identical(db.pieces.row(other), before.pieces.row(other))
        or (db.pieces.row(other)?.place is some(:out(loan_id, _)) and loan_id == id)
    }

    piece = before.piece(tag)
    condition = piece.place.condition(before.known_model(piece.model_id).recovery, tx.now)
    if condition is not :ready {
      fail calls.invalid("{tag} is {condition.title.lower_ascii()}, so it can't go out.")
    }

    db.pieces.put(tag, Piece { ..piece, place: :out(id, loan.terms.due) })
  }

  db.save_loan(tx, id, pantry, Loan { ..loan, stage: :out, tags }, :handed_over)
  if takes_needed_gear(before, db, tx.now, id, tags) {
    fail calls.invalid("Another booking needs that gear first. Hand over fewer, or wait.")
  }

  db.missed_chills = missed_chills.so_far(planning.outlook(before, tx.now))
}

// A hand-over only frees room, so it's judged with the room shared out as it was. A booking that
// lacks room may yet get some, so pieces that aren't held for this one yet are also judged as if
// there were room for all.
//
// What's left behind goes to the earliest pickup that lacks it, which can leave a later one short.
// That isn't the doing of the pieces that go out, since asking for fewer would do the same.
fn takes_needed_gear(before: State, after: State, now: Moment, id: Str, tags: [Text]) -> Bool {
  (outlook, afterward) = (planning.outlook(before, now), planning.outlook(after, now))
  models = tags.map(tag => before.piece(tag).model_id)
  needs = outlook.needs.filter_map(need => {
    if need.loan_id != id { return copy need }
    Need { ..need, quantity: try Quantity.of(models.count(it => it == need.model_id)) }
  })

  with_fewer = Outlook { ..outlook, needs }
  early = needs.filter(it => it.loan_id == id and now < it.hold(now).from).map(it => it.model_id)
  rations = Forecast(outlook).rations
  var lifted = copy rations
  lifted.retain((line, _) => not early.has(line.model_id))
  [rations, lifted].any(room => {
    later = share_pieces_only(afterward, room)
    later.is_worse_than(share_pieces_only(outlook, room))
      and later.is_worse_than(share_pieces_only(with_fewer, room))
  })
}

// A loan lasts up to 14 days, and this allows a day for coming early.
const furthest_return = 24h * 15

fn check_due_soon(due: Moment, now: Moment) {
  if due - now > furthest_return {
    fail calls.invalid(
      "That's due back more than 15 days from now. Change the booking's times first."
    )
  }
}

fn check_matches(db: State, booked: Terms, tags: [Text]) {
  if tags.is_empty() { fail calls.invalid("Tick the pieces that are going out.") }
  if Set.of(tags).size < tags.size { fail calls.invalid("List each piece once.") }
  models = tags.map(tag => db.piece(tag).model_id)
  for model_id in models {
    quantity = booked.quantity_of(model_id)
    if models.count(it => it == model_id) > quantity {
      fail calls.invalid("The booking is for {quantity} × {db.known_model(model_id).name}.")
    }
  }
}

// Records when a loan that's running late will be back. It's a fact, so it's never refused for
// what it does to later bookings.
export mutation expect_back(_: Staff, edit db: State, edit tx: Tx, id: Text, at: Moment) {
  access.permit(tx.role, :work_desk)
  (pantry, loan) = access.loan(db, access.viewer(db, tx.user_id, tx.role), id)
  if loan.stage is not :out { fail calls.invalid("Nothing is out on that loan.") }
  if at <= tx.now {
    fail calls.invalid("That time has passed. If the gear is back, check it in.")
  }

  if at > tx.now + 24h * 366 {
    fail calls.invalid("That's over a year away. If it's lost, set it aside.")
  }

  if at < loan.terms.due {
    fail calls.invalid("That's before it's due, so it isn't late.")
  }

  before = copy db
  for tag in before.pieces.all_with_key(it => it.loan, id).keys() {
    piece = before.piece(tag)
    if piece.place is :out(loan_id, _) {
      db.pieces.put(tag, Piece { ..piece, place: :out(loan_id, at) })
    }
  }

  db.save_loan(tx, id, pantry, loan, :expected_back(at))
}
