// The pantries that borrow gear, and who leads each.
import calls { Edit }
import unicode
import server/backend { Staff, Tx }
import ../share/gear { Name, Note }
import ./access
import ./state { Pantry, State }

pub data Details { name: Name, contact: Note = "" }
pub data ListedPantry { key id: Text, details: Details }

fn details_of(pantry: Pantry) -> Details { Details { name: pantry.name, contact: pantry.contact } }

export query list(_: Staff, db: State) -> List<ListedPantry> {
  listed =
    db.pantries.all().map(row => ListedPantry { id: row.key(), details: details_of(row.value()) })
  listed.sorted_by(it => unicode.lower(it.details.name))
}

export mutation add(_: Staff, edit db: State, edit tx: Tx, details: Details) -> Text {
  access.permit(tx.role, :manage)
  id = tx.new_id()
  save(edit db, id, details)
  id
}

export mutation change(
  _: Staff,
  edit db: State,
  edit tx: Tx,
  id: Text,
  change: Edit<Details>,
) -> Details {
  access.permit(tx.role, :manage)
  details = change.over(details_of(db.pantry(id)))
  save(edit db, id, details)
  details
}

fn save(edit db: State, id: Str, details: Details) {
  for row in db.pantries.all() {
    if row.key() != id and unicode.name_key(row.value().name) == unicode.name_key(details.name) {
      fail calls.invalid("There's already a pantry by that name.")
    }
  }

  db.pantries.put(id, Pantry { name: details.name, contact: details.contact })
}

// With no pantry, they see nothing until they're given one. Their old pantry keeps its loans.
export mutation set_lead(
  _: Staff,
  edit db: State,
  edit tx: Tx,
  user_id: Text,
  change: Edit<Text?>,
) -> Text? {
  access.permit(tx.role, :manage)
  if not db.names.has(user_id) { fail calls.not_found("That person has no account.") }
  pantry_id = change.over(db.leads.get(user_id))
  match pantry_id {
    some(id) => {
      _ = db.pantry(id)
      db.leads.put(user_id, id)
    }
    none => db.leads.remove(user_id)
  }

  pantry_id
}
