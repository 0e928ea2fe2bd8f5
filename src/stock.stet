// What the food bank owns, which the coordinator keeps up to date.
import calls { Edit }
import unicode
import server/backend { Staff, Tx }
import ../share/gear { Model, Quantity, Slots, TagPrefix }
import ./access
import ./pieces { Piece }
import ./state { State }

// `pieces` counts those that are in service.
pub data StockedModel { key id: Text, model: Model, pieces: Int }
pub data Stock { models: List<StockedModel>, freezer_slots: Slots }

export query list(_: Staff, db: State) -> Stock {
  var models = db.models.all().map(row => StockedModel {
    id: row.key(),
    model: row.value(),
    pieces: db.pieces_of(row.key()).count(piece => piece.place is not :aside),
  })

  models.sort_by(it => (Int(it.model.kind), it.model.liters))
  Stock { models, freezer_slots: db.freezer_slots }
}

// allow(mass-assignment): the coordinator sets every field of a model.
export mutation add_model(_: Staff, edit db: State, edit tx: Tx, model: Model) -> Text {
  access.permit(tx.role, :manage)
  id = tx.new_id()
  save_model(edit db, id, model)
  id
}

// allow(mass-assignment): the coordinator sets every field of a model.
export mutation change_model(
  _: Staff,
  edit db: State,
  edit tx: Tx,
  id: Text,
  change: Edit<Model>,
) -> Model {
  access.permit(tx.role, :manage)
  saved = db.model(id)
  model = change.over(saved)
  if model.kind != saved.kind {
    fail calls.invalid("A model can't become another kind of gear.")
  }

  save_model(edit db, id, model)
  check_freezer_holds_contents(db)
  model
}

fn save_model(edit db: State, id: Str, model: Model) {
  for row in db.models.all() {
    if row.key() != id and unicode.name_key(row.value().name) == unicode.name_key(model.name) {
      fail calls.invalid("The catalog already has something by that name.")
    }
  }

  if model.ice is some(ice) {
    if model.kind is not :cooler { fail calls.invalid("Only a cooler is packed with ice.") }
    if db.model(ice.model_id).kind is not :ice_pack { fail calls.invalid("Choose an ice pack.") }
  }

  db.models.put(id, model)
}

// New pieces get the next free tags, such as GP-07 and GP-08, which this returns.
export mutation add_pieces(
  _: Staff,
  edit db: State,
  edit tx: Tx,
  model_id: Text,
  prefix: TagPrefix,
  count: Quantity,
) -> List<Text> {
  access.permit(tx.role, :manage)
  _ = db.model(model_id)
  tags = free_tags(db, prefix, count)
  for tag in tags {
    db.pieces.insert(tag, Piece { model_id, place: :dirty(tx.now) })
  }

  tags
}

fn free_tags(db: State, prefix: TagPrefix, count: Quantity) -> List<Text> {
  var tags = List<Text>(), number = 0
  while tags.size < count {
    number += 1
    tag: Text = "{prefix.upper_ascii()}-{number.zero_pad(2)}"
    if not db.pieces.has(tag) { tags.push(tag) }
  }

  tags
}

export mutation resize_freezer(_: Staff, edit db: State, edit tx: Tx, slots: Edit<Slots>) -> Slots {
  access.permit(tx.role, :manage)
  db.freezer_slots = slots.over(db.freezer_slots)
  check_freezer_holds_contents(db)
  db.freezer_slots
}

fn check_freezer_holds_contents(db: State) {
  used = db.slots_in_use()
  if used > db.freezer_slots {
    fail calls.invalid("What's in the freezer now would need {used} slots. Take some out first.")
  }
}
