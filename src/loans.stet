// The loans that someone may see.
import server/backend { User }
import ./access
import ./bookings { Booking }
import ./state { State }

pub data ShownLoan { booking: Booking, pantry: Text, note: Text }

export query one(user: User, db: State, id: Text) -> ShownLoan {
  (pantry_id, loan) = access.loan(db, access.viewer(db, user.id, user.role), id)
  ShownLoan { booking: Booking(id, loan), pantry: db.pantry(pantry_id).name, note: loan.note }
}
