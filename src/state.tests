// These tests break each rule in `State.rules` on purpose. The mutations never do, so nothing else
// would notice if a rule were weakened or removed.
import ./helpers { gel_pack }
import ./pieces { Place }

// Returns whether the rules let Ann, in this role, make this edit.
fn is_allowed(role: Role, make_edit: fn(edit State)) -> Bool {
  var before = State { freezer_slots: 1 }
  before.models.insert("gel", gel_pack())
  for tag in ["G-01", "G-02"] { put(edit before, tag, :dirty(Moment.epoch())) }
  var after = copy before, tx = saved_state.fake_tx("ann", Moment.epoch(), role.rank)
  make_edit(edit after)
  saved_state.run_rules(before, after, edit tx)
  tx.broken_rule is none
}

test "only staff can set someone else's name" {
  expect is_allowed(:lead, db => db.names.put("ann", "Ann"))
  expect not is_allowed(:lead, db => db.names.put("bo", "Bo"))
  expect is_allowed(:warehouse, db => db.names.put("bo", "Bo"))
}

fn put(edit db: State, tag: Str, place: Place) {
  db.pieces.put(tag, Piece { model_id: "gel", place })
}

test "only the coordinator can change the stock" {
  role = each(Role.lead, Role.warehouse, Role.coordinator)
  may = role is :coordinator
  expect is_allowed(role, db => db.models.put("more", gel_pack())) == may
  expect is_allowed(role, db => put(edit db, "G-03", :dirty(Moment.epoch()))) == may
  expect is_allowed(role, db => { db.freezer_slots = 9 }) == may
}

test "every piece has a model" {
  stray = Piece { model_id: "other", place: :dirty(Moment.epoch()) }
  expect not is_allowed(:coordinator, db => db.pieces.put("X-01", stray))
  expect not is_allowed(:coordinator, db => db.models.remove("gel"))
}

test "only the coordinator can change the pantries, or give someone one" {
  role = each(Role.lead, Role.warehouse, Role.coordinator)
  may = role is :coordinator
  expect is_allowed(role, db => db.pantries.put("west", Pantry { name: "West", contact: "" }))
    == may
  expect is_allowed(role, db => db.leads.put("ann", "west")) == may
}
