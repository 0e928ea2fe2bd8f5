// What the staff's grid shows: every piece, and what can be done with it.
import server/backend { Now, Staff }
import ../share/gear { Condition }
import ../share/moves { Move }
import ./access
import ./handling { Sighting }
import ./state { State }

// `moves` are those that this person can make now.
pub data DeskPiece { seen: Sighting, model: Text, condition: Condition, moves: List<Move> }
pub data Desk { pieces: List<DeskPiece> }

export query show(staff: Staff, db: State, now: Now) -> Desk {
  allowed = access.moves_for(staff.role)
  pieces = db.pieces.all().map(row => {
    (place, model) = (row.value().place, db.known_model(row.value().model_id))
    DeskPiece {
      seen: Sighting { tag: row.key(), place },
      model: model.name,
      condition: place.condition(model.recovery, now),
      moves: allowed.filter(move => place.after(move, model.recovery, now) is not none),
    }
  })

  Desk { pieces }
}
