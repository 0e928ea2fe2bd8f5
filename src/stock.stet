// What the food bank owns, which the coordinator keeps up to date.
import server/backend { Staff }
import ../share/gear { Model }
import ./state { State }

pub data StockedModel { key id: Text, model: Model }

export query list(_: Staff, db: State) -> List<StockedModel> {
  db.models.all().map(row => StockedModel { id: row.key(), model: row.value() })
}
