// What the server saves, and the rules that it follows. Rows are held in memory, and each change is
// synced to a log on disk before the reply is sent.
import calls
import server/members
import server/saved_state
import server/store
import ../share/gear { Model, Name, Note, Slots }
import ../share/roles { Role }
import ./pieces { Piece }

// A form shows the message that follows each `where`.
pub type UserName = Text
  where not it.is_blank() and it.char_count() <= 100, "Enter a name of up to 100 characters."

pub data Pantry { name: Name, contact: Note }

pub data PieceIndexes { model: store.Index<Text> }

pub PieceIndexes is store.Indexes<Text, Piece> {
  fn add_keys(edit self, _tag: Text, piece: Piece) { @model.add(piece.model_id) }
}

pub type State {
  // By user id. Show these to others, and not email addresses.
  pub names: store.Table<Text, UserName> = store.Table(),
  pub models: store.Table<Text, Model> = store.Table(),  // by id
  pub pieces: store.Table<Text, Piece, store.InMemory, PieceIndexes> = store.Table(),  // by tag
  pub pantries: store.Table<Text, Pantry> = store.Table(),  // by id
  pub leads: store.Table<Text, Text> = store.Table(),  // each lead's pantry, by user id
  pub freezer_slots: Slots = 0,
}

pub State is store.Tables

pub fn State.model(self, id: Str) -> Model {
  @models.get(id) else fail calls.not_found("That isn't in the catalog.")
}

pub fn State.pantry(self, id: Str) -> Pantry {
  @pantries.get(id) else fail calls.not_found("There's no such pantry.")
}

pub fn State.pieces_of(self, model_id: Str) -> List<Piece> {
  @pieces.all_with_key(it => it.model, model_id).values()
}

// The room that's taken by what is in the freezer right now.
pub fn State.slots_in_use(self) -> Int {
  chilling = @pieces.all().values().filter(piece => piece.place is :chilling(_))
  chilling.sum(piece => @models.get(piece.model_id)?.recovery.freezer_slots else 0)
}

pub const database = saved_state.Database<State>.new()

// Users sign in with an email address that they've shown is theirs. Their session is in a cookie.
pub const store_options: saved_state.Options = saved_state.Options {
  members: members.Options {
    token_transport: :cookie,
    names: :confirmed_emails,
    // So that an admin who leaves can be removed by another.
    top_role: Role.coordinator.rank,
  },
}

pub State is saved_state.Stored {
  keeps_members = true
  keeps_jobs = true
  staff_role = Role.warehouse.rank  // The lowest rank for an export that takes `Staff`.

  // This runs after every change, whichever mutation, job or sign-up made it. If a rule is broken,
  // nothing is saved.
  fn rules(before: State, after: State, edit tx: saved_state.Tx) {
    State { names, models, pieces, pantries, leads, freezer_slots } = after
    role = roles.with_rank(tx.role)

    only_own_name = names.all_changes(before.names, (member_id, _, _) => member_id == tx.user_id)
    tx.guard_rule(
      "only staff can set someone else's name",
      only_own_name or tx.role >= Role.warehouse.rank,
    )

    is_same_stock = freezer_slots == before.freezer_slots
      and models.all_changes(before.models, (_, _, _) => false)
      and pieces.all_changes(before.pieces, (_, was, now) => was?.model_id == now?.model_id)
    kept_stock =
      tx.keeps_rule("only the coordinator can change the stock", role.may(:manage) or is_same_stock)
    proved require kept_stock

    // Warehouse staff can withdraw an invitation, which takes its pantry away too.
    is_same_network = pantries.all_changes(before.pantries, (_, _, _) => false)
      and leads.all_changes(before.leads, (_, _, pantry) => pantry is none and role.may(:work_desk))
    kept_pantries = tx.keeps_rule(
      "only the coordinator can change the pantries, or give someone one",
      role.may(:manage) or is_same_network,
    )
    proved require kept_pantries
  }

  fn invariants(before: State, after: State, edit checks: saved_state.Checks) {
    has_model =
      after.pieces.all_new_values(before.pieces, it => it.model_id, id => after.models.has(id))
    checks.guard_rule("a piece's model is in the catalog", has_model)
    models_stay = after.models.all_changes(before.models, (_, _, model) => model is not none)
    checks.guard_rule("a model is never removed", models_stay)
    checks.guard_rule(
      "the freezer is never overfilled",
      after.slots_in_use() <= after.freezer_slots,
    )
  }
}
