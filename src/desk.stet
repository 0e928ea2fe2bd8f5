// What the staff's grid shows: every piece, what it's needed for next, and its week ahead.
import server/backend { Now, Staff }
import ../share/gear { Condition, Model }
import ../share/moves { Move }
import ./access
import ./calendar { Calendar, Closure }
import ./forecast { Forecast }
import ./handling { Sighting }
import ./outline { Bar, Step }
import ./pieces { Piece }
import ./planning
import ./schedule { Need }
import ./state { State }

// `at` is the return of a loan that's out, or the pickup of one that's to come.
pub data LoanLink { id: Text, pantry: Text, at: Moment }

// `until` is when its drying or its chill will be done, and `moves` are those that this person can
// make now.
pub data DeskPiece {
  seen: Sighting,
  model_id: Text,
  model: Text,
  freezer_slots: Int,
  condition: Condition,
  until: Moment?,
  moves: List<Move>,
  out_on: LoanLink?,
  next: LoanLink?,
  chill_from: Moment?,  // when it has to be chilling by, for the next loan that has room for it
  chill_for: Text?,     // that loan's pantry
  step: Step?,
  bars: List<Bar>,
}

// `closures` covers the week ahead, from the start of the reader's day, whatever their zone.
pub data Desk {
  now: Moment,
  pieces: List<DeskPiece>,
  closures: List<Closure>,
  freezer_slots: Int,
  slots_in_use: Int,
}

export query show(staff: Staff, db: State, now: Now) -> Desk {
  outlook = planning.outlook(db, now)
  Forecast { stints, standby, .. } = Forecast(outlook)
  pieces = db.pieces.all().keys().map(tag => {
    needs = stints.filter(stint => stint.tag == tag).map(stint => stint.need)
    describe(
      db,
      staff,
      outlook.calendar,
      now,
      tag,
      needs,
      standby.first_where(it => it.tag == tag)?.need,
    )
  })

  closures = outlook.calendar.closures.filter(
    it => now - 48h < it.until and it.from < now + outline.horizon + 24h
  )
  Desk { now, pieces, closures, freezer_slots: db.freezer_slots, slots_in_use: db.slots_in_use() }
}

fn describe(
  db: State,
  staff: Staff,
  calendar: Calendar,
  now: Moment,
  tag: Str,
  needs: [Need],
  standby: Need?,
) -> DeskPiece {
  Piece { model_id, place } = db.piece(tag)
  Model { name, recovery, .. } = db.known_model(model_id)

  // A piece that's on standby is washed for that booking, but not chilled.
  wanted_for: List<Need> = match (place, standby) {
    (:dirty(_), some(need)) if needs.all(it => need.pickup < it.pickup) => [need]
    else => copy needs
  }

  DeskPiece {
    seen: Sighting { tag, place },
    model_id,
    model: name,
    freezer_slots: recovery.freezer_slots,
    condition: place.condition(recovery, now),
    until: outline.done_at(place, recovery),
    moves: access.moves_for(staff.role)
      .filter(move => place.after(move, recovery, now) is not none),
    out_on: if place is :out(id, expected) { link(db, staff, id, expected) } else { none },
    next: if wanted_for.first() is some(need) {
      link(db, staff, need.loan_id, need.pickup)
    } else {
      none
    },
    chill_from: if needs.first() is some(need) {
      outline.chill_by(need, calendar, now)
    } else {
      none
    },
    chill_for: if needs.first() is some(need) {
      link(db, staff, need.loan_id, need.pickup).pantry
    } else {
      none
    },
    step: outline.next_step(place, calendar, recovery, wanted_for, now),
    bars: outline.bars(place, calendar, recovery, needs, now),
  }
}

fn link(db: State, staff: Staff, id: Str, at: Moment) -> LoanLink {
  (pantry_id, _) = access.loan(db, access.viewer(db, staff.id, staff.role), id)
  LoanLink { id, pantry: db.pantry(pantry_id).name, at }
}
