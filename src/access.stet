// Who may see and do what. Queries and mutations ask these functions, and don't test the user
// themselves.
import calls
import server/private_rows { Private }
import ../share/moves { Move }
import ../share/roles { Duty }
import ../share/terms { Terms }
import ./state { Loan, State, inside, is_waiting }

// Refuses unless someone of this rank has the duty.
pub fn permit(rank: Int, duty: Duty) {
  claim succeeds == roles.with_rank(rank).may(duty)

  if not roles.with_rank(rank).may(duty) { fail calls.forbidden(duty.refusal) }
}

pub fn duty_for(move: Move) -> Duty {
  if move is :wash { :wash } else { :work_desk }
}

pub fn moves_for(rank: Int) -> List<Move> {
  Move.all.filter(move => roles.with_rank(rank).may(duty_for(move)))
}

// Someone who may use the loan desk. Only `viewer` makes one. Staff have no pantry.
pub type Viewer { pub readonly pantry_id: Text? }

pub fn viewer(db: State, user_id: Str, rank: Int) -> Viewer {
  claim if succeeds and roles.with_rank(rank) is :lead {
    result.pantry_id is not none and result.pantry_id == db.leads.row(user_id)
  }

  if roles.with_rank(rank).may(:work_desk) { return Viewer { pantry_id: none } }
  pantry_id = db.leads.get(user_id)
    else fail calls.forbidden("The coordinator hasn't added you to a pantry yet.")

  Viewer { pantry_id }
}

// ## Loans
// They're private rows, which only `read_loan` and `booked_terms` can look inside.

pub fn read_loan(viewer: Viewer, stored: Private<Loan>) -> read Loan? {
  from stored
  claim (result is not none) == (viewer.pantry_id is none or viewer.pantry_id == stored.owner)

  stored.read(private_rows.read_as(viewer.pantry_id else stored.owner))
}

// Returns a loan and its pantry's id. Another pantry's loan seems not to exist.
pub fn loan(db: State, viewer: Viewer, id: Str) -> (Text, Loan) {
  if db.loans.get(id) is some(stored) and read_loan(viewer, stored) is some(found) {
    return (stored.owner, found)
  }

  fail calls.not_found("There's no such loan.")
}

pub fn may_see_loan(db: State, viewer: Viewer, id: Str) -> Bool {
  db.loans.get(id) is some(stored) and read_loan(viewer, stored) is not none
}

const recent_loans = 300

// The ids of the viewer's open loans, and of their most recent ones, newest first.
pub fn listed_loans(db: State, viewer: Viewer, now: Moment) -> List<Text> {
  recent = match viewer.pantry_id {
    some(id) => db.loans.all_with_key(it => it.pantry, id).reversed().limit(recent_loans).keys()
    none => db.loans.all().reversed().limit(recent_loans).keys()
  }

  open = db.loans.all_by(it => it.lapses).after(now).keys() + db.loans.all_by(it => it.out).keys()
  older = open.filter(id => not recent.has(id) and may_see_loan(db, viewer, id))
  recent + older.sorted().reversed()
}

// The terms of every booking that still holds gear, oldest first. That's all that availability
// depends on, and it leaves out whose they are.
pub fn booked_terms(db: State, now: Moment) -> List<(Text, Terms)> {
  claim identical(result, db.waiting(now))

  booked = waiting_ids(db, now).map(id => {
    stored = db.loans.get(id) else panic("the index has it")
    found = stored.read(private_rows.read_as(stored.owner)) else panic("that's its owner")
    (id, found.terms)
  })

  prove booked.size == db.waiting(now).size
  prove every i in 0..booked.size { identical(booked[i], db.waiting(now)[i]) }
  booked
}

fn waiting_ids(db: State, now: Moment) -> List<Text> {
  spec waiting = db.loans.entries().filter(row => is_waiting(row.1, now))
  claim identical(result, waiting.map(row => row.0))

  var ids = db.loans.all_by(it => it.lapses).after(now).keys()
  prove every id in ids { db.loans.row(id) is some(stored) and is_waiting(stored, now) }
  prove every id: Text {
    if db.loans.row(id) is some(stored) and is_waiting(stored, now) { ids.has(id) }
  }

  spec walked = ids
  ids.sort()
  ids.dedup()  // The index has each once, but a proof doesn't know that.
  prove every id in ids { walked.has(id) }
  prove every id in walked { ids.has(id) }
  prove ids.strictly_sorted((a, b) => a < b)
  spec wanted = waiting.map(row => row.0)
  prove every j in 0..waiting.size {
    every i in 0..j { waiting[i].0 < waiting[j].0 }
  }

  prove wanted.strictly_sorted((a, b) => a < b)
  prove every id in wanted { ids.has(id) }
  prove every id in ids { wanted.has(id) }
  proof same_members_sorted(ids, wanted, (a, b) => a < b)
  ids
}

// The pantry that someone's booking is for, or none if they may not make it.
pub spec fn books_for(db: State, user_id: Str, rank: Int, named: Text?) -> Text? {
  if roles.with_rank(rank) is :lead {
    own = db.leads.row(user_id)
    return if named is none or named == own { own } else { none }
  }

  if db.pantries.row(try named) is not none { named } else { none }
}

// A lead books for their own pantry, and staff for the one that they name.
pub fn pantry_to_book_for(db: State, viewer: Viewer, named: Text?) -> Text {
  if viewer.pantry_id is some(own) {
    if named is some(id) and id != own {
      fail calls.forbidden("You can only book for your own pantry.")
    }

    return own
  }

  id = named else fail calls.invalid("Choose the pantry that this is for.")
  _ = db.pantry(id)
  id
}
