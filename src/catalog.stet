// What can be borrowed, and how much of it is free at given times. It never says who has the rest.
import server/backend { Now, User }
import ../share/gear { Line, Model }
import ./access
import ./planning
import ./schedule { Need, Outlook }
import ./state { Models, Pieces, State }

pub data Period { pickup: Moment, due: Moment }

// What stops there being more.
pub type Limit = promised | too_soon | freezer_full

pub data Availability { free: Int, limit: Limit }
pub data Offer { key id: Text, model: Model, availability: Availability? }

// `problem` says why there's no availability for the times that were asked about.
pub data Catalog { offers: List<Offer>, problem: Text? }

// The loan that's being changed, if any, doesn't count against itself.
export query search(user: User, db: State, now: Now, period: Period?, changing: Text?) -> Catalog {
  viewer = access.viewer(db, user.id, user.role)
  kept = if changing is some(id) { access.loan(db, viewer, id).1.terms } else { none }
  outlook = planning.outlook(db, now).without(changing else "")
  problem: Text? = match period {
    some(asked) => planning.times_refusal(db.hours, outlook, asked.pickup, asked.due, kept)
    none => "Choose a day and its times to see what's free."
  }

  valid_period = if problem is none { period } else { none }
  Catalog { offers: offers_in(db.models, db.pieces, outlook, valid_period), problem }
}

fn offers_in(models: Models, pieces: Pieces, outlook: Outlook, period: Period?) -> List<Offer> {
  var offers = List<Offer>()
  for row in models.all() {
    (id, model) = (row.key(), row.value())
    stocked = pieces.all_with_key(it => it.model, id).values()
    if stocked.all(piece => piece.place is :aside) { continue }
    offers.push(Offer {
      id,
      model,
      availability: period.map(it => availability(outlook, id, model, it)),
    })
  }

  offers.sort_by(offer => (Int(offer.model.kind), offer.model.liters))
  offers
}

fn availability(outlook: Outlook, model_id: Str, model: Model, period: Period) -> Availability {
  Period { pickup, due } = period
  need = Need(outlook.calendar, "", Line { model_id, quantity: 1 }, model.recovery, pickup, due)
  hold = need.hold(outlook.now)
  free = outlook.pieces_free(model_id, hold)
  slots = model.recovery.freezer_slots
  if slots > 0 {
    taken = schedule.peak(outlook.room_taken(), need.chill(outlook.now))
    fitting = max(0, outlook.freezer_slots - taken) / slots
    if fitting < free { return Availability { free: fitting, limit: :freezer_full } }
  }

  is_too_soon = outlook.clean_by(model_id, hold.from) == 0
  Availability { free, limit: if is_too_soon { :too_soon } else { :promised } }
}
