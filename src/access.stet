// Who may see and do what. Queries and mutations ask these functions, and don't test the user
// themselves.
import calls
import server/private_rows { Private }
import ../share/moves { Move }
import ../share/roles { Duty }
import ../share/terms { Terms }
import ./state { Loan, Pantry, State, inside, is_waiting }

// Refuses unless someone of this rank has the duty.
pub fn permit(rank: Int, duty: Duty) {
  claim succeeds == roles.with_rank(rank).may(duty)

  if not roles.with_rank(rank).may(duty) { fail calls.forbidden(duty.refusal) }
}

pub fn duty_for(move: Move) -> Duty {
  if move is :wash { :wash } else { :work_desk }
}

pub fn moves_for(rank: Int) -> List<Move> {
  Move.all.filter(move => roles.with_rank(rank).may(duty_for(move)))
}

// Someone who may use the loan desk. Only `viewer` makes one. Staff have no pantry.
pub type Viewer { pub readonly pantry_id: Text? }

pub fn viewer(db: State, user_id: Str, rank: Int) -> Viewer {
  claim if succeeds and roles.with_rank(rank) is :lead {
    result.pantry_id is not none and result.pantry_id == db.leads.row(user_id)
  }

  if roles.with_rank(rank).may(:work_desk) { return Viewer { pantry_id: none } }
  pantry_id = db.leads.get(user_id)
    else fail calls.forbidden("The coordinator hasn't added you to a pantry yet.")

  Viewer { pantry_id }
}

// ## Loans
// They're private rows, which only `read_loan` and `booked_terms` can look inside.

pub fn read_loan(viewer: Viewer, stored: Private<Loan>) -> read Loan? {
  from stored
  claim (result is not none) == (viewer.pantry_id is none or viewer.pantry_id == stored.owner)

  stored.read(private_rows.read_as(viewer.pantry_id else stored.owner))
}

// Returns a loan and its pantry's id. Another pantry's loan seems not to exist.
pub fn loan(db: State, viewer: Viewer, id: Str) -> (Text, Loan) {
  if db.loans.get(id) is some(stored) and read_loan(viewer, stored) is some(found) {
    return (stored.owner, found)
  }

  fail calls.not_found("There's no such loan.")
}

// A loan that someone may see, with its pantry.
pub data Visible { id: Text, pantry: Pantry, loan: Loan }

pub spec fn visible_to(db: State, viewer: Viewer, id: Str) -> Visible? {
  stored = try db.loans.row(id)
  if viewer.pantry_id is some(own) and own != stored.owner { return none }
  Visible { id, pantry: try db.pantries.row(stored.owner), loan: inside(stored) }
}

pub fn visible(db: State, viewer: Viewer, id: Str) -> Visible? {
  claim identical(result, visible_to(db, viewer, id))

  stored = try db.loans.get(id)
  found = try read_loan(viewer, stored)
  pantry = db.pantries.get(stored.owner) else panic("a pantry is never removed")
  Visible { id, pantry, loan: found }
}

// Leaves out those that the viewer may not see.
pub fn all_visible(db: State, viewer: Viewer, ids: [Text]) -> List<Visible> {
  claim identical(result, ids.filter_map(id => visible_to(db, viewer, id)))

  ids.filter_map(id => visible(db, viewer, id))
}

const recent_loans = 300

pub spec fn is_open(row: Private<Loan>?, now: Moment) -> Bool {
  row is some(stored) and (is_waiting(stored, now) or inside(stored).stage is :out)
}

// Oldest first.
pub spec fn ids_for(db: State, viewer: Viewer) -> [Text] {
  db.loans.entries()
    .filter(row => viewer.pantry_id is none or viewer.pantry_id == row.1.owner)
    .map(row => row.0)
}

// The ids of the viewer's 300 most recent loans, and of their older ones that are open, newest
// first.
pub spec fn listing(db: State, viewer: Viewer, now: Moment) -> [Text] {
  ids = ids_for(db, viewer)
  older = max(0, ids.size - 300)
  (ids[..older].filter(id => is_open(db.loans.row(id), now)) + ids[older..]).reversed()
}

pub fn listed_loans(db: State, viewer: Viewer, now: Moment) -> List<Text> {
  claim identical(result, listing(db, viewer, now))

  ids = loan_ids(db, viewer)
  open = open_ids(db, now)
  older = max(0, ids.size - recent_loans)
  proof filter_same(ids[..older], id => open.has(id), id => is_open(db.loans.row(id), now))
  (ids[..older].filter(id => open.has(id)) + ids[older..]).reversed()
}

fn loan_ids(db: State, viewer: Viewer) -> List<Text> {
  claim identical(result, ids_for(db, viewer))

  spec rows =
    db.loans.entries().filter(row => viewer.pantry_id is none or viewer.pantry_id == row.1.owner)
  pantry_id = viewer.pantry_id else return db.loans.all().keys()
  ids = db.loans.all_with_key(it => it.pantry, pantry_id).keys()
  spec wanted = rows.map(row => row.0)
  prove ids.strictly_sorted((a, b) => a < b)
  prove every j in 0..rows.size {
    every i in 0..j { rows[i].0 < rows[j].0 }
  }

  prove every id in wanted { db.loans.row(id)?.owner == pantry_id }
  prove every id in ids { wanted.has(id) }
  proof same_members_sorted(ids, wanted, (a, b) => a < b)
  ids
}

fn open_ids(db: State, now: Moment) -> Set<Text> {
  claim every id: Text { result.has(id) == is_open(db.loans.row(id), now) }

  (waiting, out) = (waiting_ids(db, now), db.loans.all_by(it => it.out).keys())
  prove every id: Text {
    waiting.has(id) == (db.loans.row(id) is some(stored) and is_waiting(stored, now))
  }

  prove every id: Text {
    out.has(id) == (db.loans.row(id) is some(stored) and inside(stored).stage is :out)
  }

  Set.of(waiting + out)
}

// The terms of every booking that still holds gear, oldest first. That's all that availability
// depends on, and it leaves out whose they are.
pub fn booked_terms(db: State, now: Moment) -> List<(Text, Terms)> {
  claim identical(result, db.waiting(now))

  waiting_ids(db, now).map(id => {
    stored = db.loans.get(id) else panic("the index has it")
    found = stored.read(private_rows.read_as(stored.owner)) else panic("that's its owner")
    (id, found.terms)
  })
}

fn waiting_ids(db: State, now: Moment) -> List<Text> {
  spec waiting = db.loans.entries().filter(row => is_waiting(row.1, now))
  claim identical(result, waiting.map(row => row.0))

  var ids = db.loans.all_by(it => it.lapses).after(now).keys()
  prove every id in ids { db.loans.row(id) is some(stored) and is_waiting(stored, now) }
  prove every id: Text {
    if db.loans.row(id) is some(stored) and is_waiting(stored, now) { ids.has(id) }
  }

  spec walked = ids
  ids.sort()
  ids.dedup()  // The index has each once, but a proof doesn't know that.
  prove every id in ids { walked.has(id) }
  prove every id in walked { ids.has(id) }
  prove ids.strictly_sorted((a, b) => a < b)
  spec wanted = waiting.map(row => row.0)
  prove every j in 0..waiting.size {
    every i in 0..j { waiting[i].0 < waiting[j].0 }
  }

  prove wanted.strictly_sorted((a, b) => a < b)
  prove every id in wanted { ids.has(id) }
  prove every id in ids { wanted.has(id) }
  proof same_members_sorted(ids, wanted, (a, b) => a < b)
  ids
}

// The pantry that someone's booking is for, or none if they may not make it.
pub spec fn books_for(db: State, user_id: Str, rank: Int, named: Text?) -> Text? {
  if roles.with_rank(rank) is :lead {
    own = db.leads.row(user_id)
    return if named is none or named == own { own } else { none }
  }

  if db.pantries.row(try named) is not none { named } else { none }
}

// A lead books for their own pantry, and staff for the one that they name.
pub fn pantry_to_book_for(db: State, viewer: Viewer, named: Text?) -> Text {
  if viewer.pantry_id is some(own) {
    if named is some(id) and id != own {
      fail calls.forbidden("You can only book for your own pantry.")
    }

    return own
  }

  id = named else fail calls.invalid("Choose the pantry that this is for.")
  _ = db.pantry(id)
  id
}
