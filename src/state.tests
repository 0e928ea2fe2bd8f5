// These tests break each rule in `State.rules` on purpose. The mutations never do, so nothing else
// would notice if a rule were weakened or removed.
import ../share/gear { Recovery }

fn gel_pack() -> Model {
  recovery = Recovery { wash_hours: 2, dry_hours: 1, chill_hours: 24, freezer_slots: 1 }
  Model { name: "Gel pack", kind: :ice_pack, description: "", liters: 20, cold_hours: 8, recovery }
}

// Returns whether the rules let Ann, in this role, make this edit.
fn is_allowed(role: Role, make_edit: fn(edit State)) -> Bool {
  var before = State {}
  before.models.insert("gel", gel_pack())
  var after = copy before, tx = saved_state.fake_tx("ann", Moment.epoch(), role.rank)
  make_edit(edit after)
  saved_state.run_rules(before, after, edit tx)
  tx.broken_rule is none
}

test "only staff can set someone else's name" {
  expect is_allowed(:lead, db => db.names.put("ann", "Ann"))
  expect not is_allowed(:lead, db => db.names.put("bo", "Bo"))
  expect is_allowed(:warehouse, db => db.names.put("bo", "Bo"))
}

test "only the coordinator can change the catalog" {
  role = each(Role.lead, Role.warehouse, Role.coordinator)
  expect is_allowed(role, db => db.models.put("more", gel_pack())) == (role is :coordinator)
}
