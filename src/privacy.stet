// Proves that a pantry lead learns nothing of another pantry's loan but the times and quantities of
// a booking that's waiting, which availability is made of. Nothing calls this code.
//
// Each function makes one call on two desks that look alike, and compares the replies or refusals.
// Add one for each new export that a lead can use.
part privacy_lemmas

import calls { Seen }
import server/backend { Now, Tx, User }
import server/private_rows { Private }
import ../share/gear { Note }
import ../share/roles
import ../share/terms { Terms }
import ./access { Viewer }
import ./bookings { Booking }
import ./catalog { Period }
import ./hours
import ./loans
import ./state { Loan, State, inside, is_waiting }

type Outcome<T, E> = replied(T) | refused(E)

fn outcome<T, E>(call: fn() -> T fails E) -> Outcome<T, E> {
  :replied(call() catch refusal { return :refused(refusal) })
}

spec fn held_terms(row: Private<Loan>?, now: Moment) -> Terms? {
  if row is some(stored) and is_waiting(stored, now) { inside(stored).terms } else { none }
}

// Whether two desks differ only in what this person mustn't learn: other pantries' loans, apart
// from the terms of those that are waiting and whether they've lacked freezer room, and other
// pantries' names, contacts and leads.
pub spec fn look_alike(a: State, b: State, user_id: Str, rank: Int, now: Moment) -> Bool {
  own = a.leads.row(user_id)
  roles.with_rank(rank) is :lead
    and identical(b.leads.row(user_id), own)
    and identical(a.names.row(user_id), b.names.row(user_id))
    and identical((a.models, a.pieces, a.freezer_slots), (b.models, b.pieces, b.freezer_slots))
    and identical((a.hours, a.missed_chills), (b.hours, b.missed_chills))
    and (own is none or own is some(id) and identical(a.pantries.row(id), b.pantries.row(id)))
    and every id: Text {
      (one, other) = (a.loans.row(id), b.loans.row(id))
      identical(held_terms(one, now), held_terms(other, now))
        and (identical(one, other) or own is none or (one?.owner != own and other?.owner != own))
    }
}

// ## Queries

pub fn search_tells_nothing(
  a: State,
  b: State,
  user: User,
  now: Now,
  period: Period?,
  changing: Text?,
) -> ProofOnly<Bool> fails nothing {
  proved require look_alike(a, b, user.id, user.role, now)
  claim result

  proof same_waiting(a, b, now)
  one = outcome(() => catalog.search(user, a, now, period, changing))
  other = outcome(() => catalog.search(user, b, now, period, changing))
  proof_only(identical(one, other))
}

pub fn preview_tells_nothing(
  a: State,
  b: State,
  user: User,
  now: Now,
  terms: Terms,
  changing: Text?,
) -> ProofOnly<Bool> fails nothing {
  proved require look_alike(a, b, user.id, user.role, now)
  claim result

  proof same_waiting(a, b, now)
  one = outcome(() => bookings.preview(user, a, now, terms, changing))
  other = outcome(() => bookings.preview(user, b, now, terms, changing))
  proof_only(identical(one, other))
}

pub fn hours_tell_nothing(a: State, b: State, user: User, now: Now) -> ProofOnly<Bool>
    fails nothing {
  proved require look_alike(a, b, user.id, user.role, now)
  claim result

  one = outcome(() => hours.show(user, a, now))
  other = outcome(() => hours.show(user, b, now))
  proof_only(identical(one, other))
}

pub fn loan_tells_nothing(a: State, b: State, user: User, now: Now, id: Text) -> ProofOnly<Bool>
    fails nothing {
  proved require look_alike(a, b, user.id, user.role, now)
  claim result

  proof same_waiting(a, b, now)
  proof same_visible(a, b, user.id, user.role, now)
  one = outcome(() => loans.one(user, a, now, id))
  other = outcome(() => loans.one(user, b, now, id))
  proof_only(identical(one, other))
}

pub fn at_risk_tells_nothing(a: State, b: State, user: User, now: Now) -> ProofOnly<Bool>
    fails nothing {
  proved require look_alike(a, b, user.id, user.role, now)
  claim result

  proof same_waiting(a, b, now)
  proof same_visible(a, b, user.id, user.role, now)
  one = outcome(() => loans.at_risk(user, a, now))
  other = outcome(() => loans.at_risk(user, b, now))
  proof_only(identical(one, other))
}

pub fn list_tells_nothing(a: State, b: State, user: User, now: Now) -> ProofOnly<Bool>
    fails nothing {
  proved require look_alike(a, b, user.id, user.role, now)
  claim result

  proof same_waiting(a, b, now)
  proof same_visible(a, b, user.id, user.role, now)
  proof same_listing(a, b, user.id, user.role, now)
  one = outcome(() => loans.list(user, a, now))
  other = outcome(() => loans.list(user, b, now))
  proof_only(identical(one, other))
}

// ## Mutations

// Nor is anything hidden copied into the lead's own loan, to be read later.
spec fn saved_alike(a: State, b: State, id: Str) -> Bool {
  identical(a.loans.row(id), b.loans.row(id))
}

pub fn change_tells_nothing(
  edit a: State,
  edit b: State,
  edit tx: Tx,
  seen: Seen<Booking>,
  terms: Terms,
) -> ProofOnly<Bool> fails nothing {
  proved require look_alike(a, b, tx.user_id, tx.role, tx.now)
  claim result

  proof same_waiting(a, b, tx.now)
  var other_tx = copy tx
  one = outcome(() => bookings.change(edit a, edit tx, seen, terms))

  // allow(lost-edit): each call needs a Tx of its own.
  other = outcome(() => bookings.change(edit b, edit other_tx, seen, terms))
  proof_only(identical(one, other) and (one is :refused(_) or saved_alike(a, b, seen.value.id)))
}

pub fn cancel_tells_nothing(
  edit a: State,
  edit b: State,
  edit tx: Tx,
  seen: Seen<Booking>,
) -> ProofOnly<Bool> fails nothing {
  proved require look_alike(a, b, tx.user_id, tx.role, tx.now)
  claim result

  var other_tx = copy tx
  one = outcome(() => bookings.cancel(edit a, edit tx, seen))

  // allow(lost-edit): each call needs a Tx of its own.
  other = outcome(() => bookings.cancel(edit b, edit other_tx, seen))
  proof_only(identical(one, other) and (one is :refused(_) or saved_alike(a, b, seen.value.id)))
}

pub fn book_tells_nothing(
  edit a: State,
  edit b: State,
  edit tx: Tx,
  terms: Terms,
  note: Note,
  pantry_id: Text?,
) -> ProofOnly<Bool> fails nothing {
  proved require look_alike(a, b, tx.user_id, tx.role, tx.now)
  claim result

  proof same_waiting(a, b, tx.now)
  var other_tx = copy tx
  one = outcome(() => bookings.book(edit a, edit tx, terms, note, pantry_id))

  // allow(lost-edit): each call needs a Tx of its own.
  other = outcome(() => bookings.book(edit b, edit other_tx, terms, note, pantry_id))
  proof_only(identical(one, other) and if one is :replied(id) { saved_alike(a, b, id) })
}
