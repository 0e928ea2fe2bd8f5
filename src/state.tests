// These tests break each rule in `State.rules` on purpose. The mutations never do, so nothing else
// would notice if a rule were weakened or removed. Each names the rule that has to refuse, so that
// another can't cover for it.
import ../share/gear { Quantity }
import ../share/terms { Stage }
import ./helpers { at, gel_pack, line, office_hours, terms_for }
import ./pieces { Place }

const allowed = "allowed"

// Returns `allowed`, or the first rule that Ann, in this role, would break by this edit.
fn ruling(role: Role, make_edit: fn(edit State)) -> Text {
  ruling_on(small_desk(:dirty(at(0, 0))), role, make_edit)
}

fn moving(role: Role, from: Place, to: Place) -> Text {
  ruling_on(small_desk(from), role, db => put(edit db, "G-01", to))
}

// It's 09:00 on day 0.
fn ruling_on(before: State, role: Role, make_edit: fn(edit State)) -> Text {
  var after = copy before, tx = saved_state.fake_tx("ann", at(0, 9), role.rank)
  make_edit(edit after)
  saved_state.run_rules(before, after, edit tx)
  if tx.broken_rule is some(rule) { "{rule.text()}" } else { allowed }
}

// Other modules' tests can't build a State, since it has a private field.
pub fn empty_desk() -> State { State {} }

// `first` is where G-01 is.
fn small_desk(first: Place) -> State {
  var db = State { freezer_slots: 1 }
  db.models.insert("gel", gel_pack())
  put(edit db, "G-01", first)
  put(edit db, "G-02", :dirty(at(0, 0)))
  db.leads.put("ann", "east")
  book(edit db, "theirs", "west", day: 20)
  db
}

fn book(
  edit db: State,
  id: Str,
  pantry_id: Str,
  day: Int,
  quantity: Quantity = 1,
  stage: Stage = :booked,
) {
  booked = terms_for(at(day, 9), at(day, 17), [line("gel", quantity)])
  db.loans.put(id, Private(pantry_id, Loan { terms: booked, note: "", stage }))
}

fn put(edit db: State, tag: Str, place: Place) {
  db.pieces.put(tag, Piece { model_id: "gel", place })
}

// ## Who may change what

test "only staff can set someone else's name" {
  expect ruling(:lead, db => db.names.put("ann", "Ann")) == allowed
  expect ruling(:lead, db => db.names.put("bo", "Bo")) == "only staff can set someone else's name"
  expect ruling(:warehouse, db => db.names.put("bo", "Bo")) == allowed
}

test "only the coordinator can change the stock" {
  role = each(Role.lead, Role.warehouse, Role.coordinator)
  answer = if role is :coordinator { allowed } else { "only the coordinator can change the stock" }
  expect ruling(role, db => db.models.put("more", gel_pack())) == answer
  expect ruling(role, db => put(edit db, "G-03", :dirty(Moment.epoch()))) == answer
  expect ruling(role, db => { db.freezer_slots = 9 }) == answer
}

test "only the coordinator can change the hours" {
  role = each(Role.lead, Role.warehouse, Role.coordinator)
  expect ruling(role, db => { db.hours = office_hours() })
    == if role is :coordinator { allowed } else { "only the coordinator can change the hours" }
}

test "a piece is never removed, or made another model" {
  rule = "a piece is never removed, or made another model"
  expect ruling(:coordinator, db => db.pieces.remove("G-01")) == rule
  relabeled = Piece { model_id: "other", place: :dirty(at(0, 0)) }
  expect ruling(:coordinator, db => db.pieces.put("G-01", relabeled)) == rule
}

test "every piece has a model" {
  stray = Piece { model_id: "other", place: :dirty(Moment.epoch()) }
  expect ruling(:coordinator, db => db.pieces.put("X-01", stray))
    == "a piece's model is in the catalog"
  expect ruling(:coordinator, db => db.models.remove("gel")) == "a model is never removed"
}

test "only the coordinator can change the pantries, or give someone one" {
  role = each(Role.lead, Role.warehouse, Role.coordinator)
  rule = "only the coordinator can change the pantries, or give someone one"
  answer = if role is :coordinator { allowed } else { rule }
  expect ruling(role, db => db.pantries.put("west", Pantry { name: "West", contact: "" })) == answer
  expect ruling(role, db => db.leads.put("ann", "west")) == answer
}

test "a pantry is never removed, since its loans name it" {
  var before = small_desk(:shelved)
  before.pantries.put("west", Pantry { name: "West", contact: "" })
  expect ruling_on(before, :coordinator, db => db.pantries.remove("west"))
    == "a pantry is never removed"
}

test "a pantry can only touch its own loans" {
  rule = "a pantry can only touch its own loans"
  expect ruling(:lead, db => book(edit db, "ours", "east", day: 5)) == allowed
  expect ruling(:lead, db => book(edit db, "ours", "west", day: 5)) == rule
  expect ruling(:lead, db => book(edit db, "theirs", each("east", "west"), day: 5)) == rule
  expect ruling(:lead, db => db.loans.remove("theirs")) == rule
  expect ruling(:warehouse, db => book(edit db, "theirs", "west", day: 5)) == allowed
}

test "only staff can move a piece" {
  expect moving(:warehouse, :shelved, :aside) == allowed
  expect moving(:lead, :shelved, :aside) == "only staff can move a piece"
}

// ## A piece's round

const washing_rule = "only warehouse staff can sign a piece off as washed"
const chilling_rule = "nothing is chilled dirty or wet, and no chill is backdated"

test "only warehouse staff can sign a piece off as washed" {
  (dirty, washed) = (Place.dirty(at(0, 0)), Place.washed(at(0, 9)))
  expect moving(:warehouse, dirty, washed) == allowed
  expect moving(:coordinator, dirty, washed) == washing_rule
  expect moving(:warehouse, dirty, each(Place.washed(at(0, 1)), Place.shelved)) == washing_rule
  expect ruling(:coordinator, db => put(edit db, "G-03", washed)) == washing_rule
}

test "nothing is chilled dirty or wet, and no chill is backdated" {
  chilling = Place.chilling(at(0, 9))
  expect moving(:warehouse, each(Place.washed(at(0, 8)), Place.shelved), chilling) == allowed
  expect moving(:warehouse, :washed(at(0, 7)), :chilling(at(0, 8))) == chilling_rule
  unfit = each(Place.washed(at(0, 8) + 1s), Place.washed(at(0, 9)), Place.dirty(at(0, 0)))
  expect moving(:warehouse, unfit, chilling) == chilling_rule
}

test "whatever comes back, is repaired or is new starts out dirty" {
  away = each(Place.out("theirs", at(1, 9)), Place.aside)
  expect moving(:warehouse, away, :dirty(at(0, 9))) == allowed
  clean = each(Place.washed(at(0, 9)), Place.shelved, Place.chilling(at(0, 9)))
  rule = if clean is :chilling(_) { chilling_rule } else { washing_rule }
  expect moving(:warehouse, away, clean) == rule
  expect ruling(:coordinator, db => put(edit db, "G-03", clean)) == rule
}

test "nothing leaves dirty, wet or warm, or on two loans" {
  out = Place.out("ours", at(1, 9))
  expect moving(:warehouse, :chilling(at(-1, 9)), out) == allowed
  unready = each(
    Place.chilling(at(-1, 10)),
    Place.shelved,
    Place.washed(at(-9, 0)),
    Place.dirty(at(0, 0)),
    Place.aside,
    Place.out("theirs", at(1, 9)),
  )
  expect moving(:warehouse, unready, out) == "nothing leaves dirty, wet or warm, or on two loans"
}

test "the freezer is never overfilled" {
  expect ruling_on(small_desk(:chilling(at(0, 0))), :coordinator, db => { db.freezer_slots = 0 })
    == "the freezer is never overfilled"
}

fn add_clean_stock(edit db: State, as_sample: Bool) {
  if as_sample { db.mark_as_sample() }
  db.models.put("gel", gel_pack())
  put(edit db, "G-03", :shelved)
}

test "only the sample's load, into an empty desk, may skip a piece's steps" {
  expect ruling_on(State {}, :coordinator, db => add_clean_stock(edit db, true)) == allowed
  expect ruling_on(State {}, :coordinator, db => add_clean_stock(edit db, false)) == washing_rule
  expect ruling_on(State {}, :warehouse, db => add_clean_stock(edit db, true))
    == "only the coordinator can change the stock"
  expect ruling(:coordinator, db => add_clean_stock(edit db, true)) == washing_rule
  marked = State { is_sample: true }
  expect ruling_on(marked, :coordinator, db => add_clean_stock(edit db, true)) == washing_rule
}

// ## A loan's course

test "a booking is only saved if its gear can be clean and cold" {
  rule = "a booking is only saved if its gear can be clean and cold"
  expect ruling(:coordinator, db => book(edit db, "ours", "east", day: each(-1, 1, 20))) == rule
  expect ruling(:coordinator, db => book(edit db, "theirs", "west", day: 20, quantity: 2)) == rule
}

test "a pickup or a return is only set for when the warehouse is open" {
  rule = "a pickup or a return is only set for when the warehouse is open"
  var before = small_desk(:shelved)
  before.hours = office_hours()

  // Their booking is on a Sunday.
  (id, pickup, due) = (
    each("theirs", "new"),
    each(at(18, 9), at(20, 9), at(20, 10)),
    each(at(20, 17), at(20, 18), at(21, 9)),
  )
  is_kept = id == "theirs"
  may = (pickup == at(18, 9) or (is_kept and pickup == at(20, 9)))
    and (due == at(21, 9) or (is_kept and due == at(20, 17)))
  loan = Private("west", Loan { terms: terms_for(pickup, due, [line("gel", 1)]), note: "" })
  before.freezer_slots = 2
  expect ruling_on(before, :warehouse, db => db.loans.put(id, loan))
    == if may { allowed } else { rule }
}

test "not even staff can remove a loan, or give it to another pantry" {
  (role, rule) =
    (each(Role.warehouse, Role.coordinator), "a loan is never removed, or given to another pantry")
  expect ruling(role, db => db.loans.remove("theirs")) == rule
  expect ruling(role, db => book(edit db, "theirs", "east", day: 20)) == rule
}

test "a loan only moves forward, and its terms only change while it's waiting" {
  rule = "a loan only moves forward, and its terms only change while it's waiting"
  (from, to, day) = (each(Stage.all), each(Stage.all), each(5, 6))
  var before = small_desk(:shelved)
  book(edit before, "ours", "east", day: 5, stage: from)
  forward: List<(Stage, Stage)> = [(:booked, :out), (:booked, :canceled), (:out, :returned)]
  may = if day == 5 {
    from == to or forward.has((from, to))
  } else {
    from is :booked and to is :booked
  }

  expect ruling_on(before, :warehouse, db => book(edit db, "ours", "east", day, stage: to))
    == if may { allowed } else { rule }
  expect ruling(:warehouse, db => book(edit db, "new", "east", day, stage: to))
    == if to is :booked { allowed } else { rule }
}

test "nothing is handed over that's due back more than 15 days later" {
  (rule, cold) =
    ("nothing is handed over that's due back more than 15 days later", Place.chilling(at(-1, 9)))
  due = at(15, 9) + each(0ms, 1ms)
  answer = if due == at(15, 9) { allowed } else { rule }
  expect moving(:warehouse, cold, :out("ours", due)) == answer
  expect moving(:warehouse, :out("ours", at(1, 9)), :out("ours", at(300, 9))) == allowed

  loan = Loan { terms: terms_for(at(14, 9), due, [line("gel", 1)]), note: "" }
  var before = small_desk(cold)
  before.loans.put("ours", Private("east", loan))
  handed_over = Private("east", Loan { ..loan, stage: :out })
  expect ruling_on(before, :warehouse, db => db.loans.put("ours", handed_over)) == answer
}

test "changing the hours changes no loan, whether it's waiting or out" {
  var before = small_desk(:out("lent", at(1, 9)))
  book(edit before, "lent", "east", day: 0, stage: :out)
  which = each(0, 1, 2)
  expect ruling_on(before, :coordinator, db => {
    db.hours = office_hours()
    match which {
      0 => book(edit db, "theirs", "west", day: 20, stage: :canceled)
      1 => book(edit db, "lent", "east", day: 0, stage: :returned)
      else => put(edit db, "G-01", :out("lent", at(2, 9)))
    }
  }) == "changing the hours changes no loan"
}

type Occasion =
  | late_return
  | check_in
  | other_booking
  | other_cancellation
  | smaller_freezer
  | slower_chill

fn bring_about(edit db: State, occasion: Occasion) {
  match occasion {
    :late_return => put(edit db, "G-01", :out("lent", at(2, 9)))
    :check_in => put(edit db, "G-01", :dirty(at(0, 9)))
    :other_booking => book(edit db, "new", "east", day: 10)
    :other_cancellation => book(edit db, "ours", "east", day: 5, stage: :canceled)
    :smaller_freezer => db.freezer_slots = 0
    :slower_chill => _ = db.models.update("gel", model => { model.recovery.chill_hours = 48 })
  }
}

test "nothing else that happens can change, cancel or hand over a booking along the way" {
  var before = small_desk(:out("lent", at(1, 9)))
  book(edit before, "lent", "east", day: 0, stage: :out)
  book(edit before, "ours", "east", day: 5)
  occasion = each(Occasion.all)
  expect ruling_on(before, :coordinator, db => bring_about(edit db, occasion)) == allowed

  (day, stage) = each((21, Stage.booked), (20, Stage.canceled), (20, Stage.out))
  expect ruling_on(before, :coordinator, db => {
    bring_about(edit db, occasion)
    book(edit db, "theirs", "west", day, stage: stage)
  }) == "a booking never changes as a side effect"
}
