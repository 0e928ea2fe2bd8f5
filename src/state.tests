// These tests break each rule in `State.rules` on purpose. The mutations never do, so nothing else
// would notice if a rule were weakened or removed.
import ../share/gear { Quantity }
import ./helpers { at, gel_pack, line, terms_for }
import ./pieces { Place }

// Returns whether the rules let Ann, in this role, make this edit.
fn is_allowed(role: Role, make_edit: fn(edit State)) -> Bool {
  is_allowed_from(:dirty(at(0, 0)), role, make_edit)
}

fn may_move(role: Role, from: Place, to: Place) -> Bool {
  is_allowed_from(from, role, db => put(edit db, "G-01", to))
}

// It's 09:00 on day 0, and `first` is where G-01 is.
fn is_allowed_from(first: Place, role: Role, make_edit: fn(edit State)) -> Bool {
  var before = State { freezer_slots: 1 }
  before.models.insert("gel", gel_pack())
  put(edit before, "G-01", first)
  put(edit before, "G-02", :dirty(at(0, 0)))
  before.leads.put("ann", "east")
  book(edit before, "theirs", "west", day: 20)
  is_allowed_on(before, role, make_edit)
}

fn is_allowed_on(before: State, role: Role, make_edit: fn(edit State)) -> Bool {
  var after = copy before, tx = saved_state.fake_tx("ann", at(0, 9), role.rank)
  make_edit(edit after)
  saved_state.run_rules(before, after, edit tx)
  tx.broken_rule is none
}

test "only staff can set someone else's name" {
  expect is_allowed(:lead, db => db.names.put("ann", "Ann"))
  expect not is_allowed(:lead, db => db.names.put("bo", "Bo"))
  expect is_allowed(:warehouse, db => db.names.put("bo", "Bo"))
}

fn book(edit db: State, id: Str, pantry_id: Str, day: Int, quantity: Quantity = 1) {
  booked = terms_for(at(day, 9), at(day, 17), [line("gel", quantity)])
  db.loans.put(id, Private(pantry_id, Loan { terms: booked, note: "" }))
}

fn put(edit db: State, tag: Str, place: Place) {
  db.pieces.put(tag, Piece { model_id: "gel", place })
}

test "only the coordinator can change the stock" {
  role = each(Role.lead, Role.warehouse, Role.coordinator)
  may = role is :coordinator
  expect is_allowed(role, db => db.models.put("more", gel_pack())) == may
  expect is_allowed(role, db => put(edit db, "G-03", :dirty(Moment.epoch()))) == may
  expect is_allowed(role, db => { db.freezer_slots = 9 }) == may
}

test "every piece has a model" {
  stray = Piece { model_id: "other", place: :dirty(Moment.epoch()) }
  expect not is_allowed(:coordinator, db => db.pieces.put("X-01", stray))
  expect not is_allowed(:coordinator, db => db.models.remove("gel"))
}

test "only the coordinator can change the pantries, or give someone one" {
  role = each(Role.lead, Role.warehouse, Role.coordinator)
  may = role is :coordinator
  expect is_allowed(role, db => db.pantries.put("west", Pantry { name: "West", contact: "" }))
    == may
  expect is_allowed(role, db => db.leads.put("ann", "west")) == may
}

test "a pantry can only touch its own loans" {
  expect is_allowed(:lead, db => book(edit db, "ours", "east", day: 5))
  expect not is_allowed(:lead, db => book(edit db, "ours", "west", day: 5))
  expect not is_allowed(:lead, db => book(edit db, "theirs", each("east", "west"), day: 5))
  expect not is_allowed(:lead, db => db.loans.remove("theirs"))
  expect is_allowed(:warehouse, db => book(edit db, "theirs", "west", day: 5))
}

test "a booking is only saved if its gear can be clean and cold" {
  expect not is_allowed(:coordinator, db => book(edit db, "ours", "east", day: each(-1, 1, 20)))
  expect not is_allowed(:coordinator, db => book(edit db, "theirs", "west", day: 20, quantity: 2))
}

test "only staff can move a piece" {
  expect may_move(:warehouse, :shelved, :aside) and not may_move(:lead, :shelved, :aside)
}

test "only warehouse staff can sign a piece off as washed" {
  (dirty, washed) = (Place.dirty(at(0, 0)), Place.washed(at(0, 9)))
  expect may_move(:warehouse, dirty, washed) and not may_move(:coordinator, dirty, washed)
  expect not may_move(:warehouse, dirty, each(Place.washed(at(0, 1)), Place.shelved))
  expect not is_allowed(:coordinator, db => put(edit db, "G-03", washed))
}

test "nothing is chilled dirty or wet, and no chill is backdated" {
  expect may_move(:warehouse, :washed(at(0, 8)), :chilling(at(0, 9)))
  expect not may_move(:warehouse, :washed(at(0, 7)), :chilling(at(0, 8)))
  expect not may_move(
    :warehouse,
    each(Place.washed(at(0, 8) + 1s), Place.washed(at(0, 9)), Place.dirty(at(0, 0))),
    :chilling(at(0, 9)),
  )
  expect may_move(:warehouse, :shelved, :chilling(at(0, 9)))
}

test "whatever comes back, is repaired or is new starts out dirty" {
  away = each(Place.out("theirs", at(1, 9)), Place.aside)
  expect may_move(:warehouse, away, :dirty(at(0, 9)))
  clean = each(Place.washed(at(0, 9)), Place.shelved, Place.chilling(at(0, 9)))
  expect not may_move(:warehouse, away, clean)
  expect not is_allowed(:coordinator, db => put(edit db, "G-03", clean))
}

test "nothing leaves dirty, wet or warm, or on two loans" {
  out = Place.out("ours", at(1, 9))
  expect may_move(:warehouse, :chilling(at(-1, 9)), out)
  unready = each(
    Place.chilling(at(-1, 10)),
    Place.shelved,
    Place.washed(at(-9, 0)),
    Place.dirty(at(0, 0)),
    Place.aside,
    Place.out("theirs", at(1, 9)),
  )
  expect not may_move(:warehouse, unready, out)
}

test "the freezer is never overfilled" {
  expect not is_allowed_from(:chilling(at(0, 0)), :coordinator, db => { db.freezer_slots = 0 })
}

fn add_clean_stock(edit db: State, as_sample: Bool) {
  if as_sample { db.mark_as_sample() }
  db.models.put("gel", gel_pack())
  put(edit db, "G-03", :shelved)
}

test "only the sample's load, into an empty desk, may skip a piece's steps" {
  expect is_allowed_on(State {}, :coordinator, db => add_clean_stock(edit db, true))
  expect not is_allowed_on(State {}, :coordinator, db => add_clean_stock(edit db, false))
  expect not is_allowed_on(State {}, :warehouse, db => add_clean_stock(edit db, true))
  expect not is_allowed(:coordinator, db => add_clean_stock(edit db, true))
  marked = State { is_sample: true }
  expect not is_allowed_on(marked, :coordinator, db => add_clean_stock(edit db, true))
}
