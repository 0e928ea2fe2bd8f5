// What the staff's grid shows: every piece, what it's needed for next, and its week ahead.
import server/backend { Now, Staff }
import ../share/gear { Condition, Model }
import ../share/moves { Move }
import ./access
import ./calendar { Closure }
import ./forecast { Forecast }
import ./handling { Sighting }
import ./outline { Bar, Step }
import ./pieces { Piece, Place }
import ./planning
import ./schedule { Need, Outlook }
import ./state { State }

// `at` is the return of a loan that's out, or the pickup of one that's to come.
pub data LoanLink { id: Text, pantry: Text, at: Moment }

// `until` is when its drying or its chill will be done, and `moves` are those that this person can
// make now. `next` is the booking that its `step` is for, and the two chill fields are for the
// first booking that has freezer room for it. Those differ if it's to be washed on standby, for an
// earlier booking that lacks room.
pub data DeskPiece {
  seen: Sighting,
  model_id: Text,
  model: Text,
  freezer_slots: Int,
  condition: Condition,
  until: Moment?,
  moves: List<Move>,
  out_on: LoanLink?,
  next: LoanLink?,
  chill_from: Moment?,  // when it has to be chilling by
  chill_for: Text?,     // the pantry
  step: Step?,
  bars: List<Bar>,
}

// `closures` covers the week ahead, from the start of the reader's day, whatever their zone.
pub data Desk {
  now: Moment,
  pieces: List<DeskPiece>,
  closures: List<Closure>,
  freezer_slots: Int,
  slots_in_use: Int,
}

export query show(staff: Staff, db: State, now: Now) -> Desk {
  outlook = planning.outlook(db, now)
  plans = plans_by_tag(Forecast(outlook))
  pieces = db.pieces.all().keys().map(tag => {
    describe(db, staff, outlook, tag, plans.get(tag) else PiecePlan {})
  })

  closures = outlook.calendar.closures.filter(
    it => now - 48h < it.until and it.from < now + outline.horizon + 24h
  )
  Desk { now, pieces, closures, freezer_slots: db.freezer_slots, slots_in_use: db.slots_in_use() }
}

// The bookings that one piece is `planned` for, in order, and the first that it's on `standby` for.
data PiecePlan { planned: List<Need> = [], standby: Need? = none }

fn plans_by_tag(take forecast: Forecast) -> Map<Text, PiecePlan> {
  var plans = Map<Text, PiecePlan>()
  for stint in take forecast.stints {
    plans.get_or_insert(stint.tag, PiecePlan {}).planned.push(stint.need)
  }

  for stint in reverse forecast.standby {
    plans.get_or_insert(stint.tag, PiecePlan {}).standby = stint.need
  }

  plans
}

// A piece is washed for a booking that it's on standby for, but not chilled. So that booking comes
// next only while the piece is dirty.
fn PiecePlan.next(self, place: Place) -> Need? {
  if place is :dirty(_) and @standby is some(need) and @planned.all(it => need.pickup < it.pickup) {
    return copy need
  }

  copy @planned.first()
}

fn describe(db: State, staff: Staff, outlook: Outlook, tag: Str, plan: PiecePlan) -> DeskPiece {
  Outlook { calendar, now, .. } = outlook
  Piece { model_id, place } = db.piece(tag)
  Model { name, recovery, .. } = db.known_model(model_id)
  (next, to_chill_for) = (plan.next(place), plan.planned.first())
  DeskPiece {
    seen: Sighting { tag, place },
    model_id,
    model: name,
    freezer_slots: recovery.freezer_slots,
    condition: place.condition(recovery, now),
    until: outline.done_at(place, recovery),
    moves: access.moves_for(staff.role)
      .filter(move => place.after(move, recovery, now) is not none),
    out_on: if place is :out(id, expected) { link(db, staff, id, expected) } else { none },
    next: next.map(need => link(db, staff, need.loan_id, need.pickup)),
    chill_from: if to_chill_for is some(need) {
      outline.chill_by(need, calendar, now)
    } else {
      none
    },
    chill_for: to_chill_for.map(need => link(db, staff, need.loan_id, need.pickup).pantry),
    step: outline.next_step(place, calendar, recovery, next, now),
    bars: outline.bars(place, calendar, recovery, plan.planned, now),
  }
}

fn link(db: State, staff: Staff, id: Str, at: Moment) -> LoanLink {
  (pantry_id, _) = access.loan(db, access.viewer(db, staff.id, staff.role), id)
  LoanLink { id, pantry: db.pantry(pantry_id).name, at }
}
