// Ways to save a booking that will be short. Each is put to the same test as a new booking, so
// whatever is offered would be accepted just now, and takes nothing from anyone else.
import ../share/gear { Line, Model, Quantity }
import ../share/terms { Terms }
import ./forecast { Risk }
import ./planning
import ./schedule { Need, Outlook }
import ./state { Models, known_model }

pub type Fix = substitute(name: Text, quantity: Int) | pick_up_later(at: Moment) | go_without

// `terms` is the booking as it would be afterward.
pub data Remedy { fix: Fix, terms: Terms }

// The closest substitutes come first.
pub fn remedies_for(models: Models, whole: Outlook, booked: Terms, risk: Risk) -> List<Remedy> {
  outlook = around(models, whole, booked)
  kept = with_more(booked.lines, risk.need.model_id, -risk.missing) else panic("fewer always fits")
  var found = substitutes(models, booked, kept, risk)
  found.retain(it => is_accepted(models, outlook, booked, risk, it.terms))
  found.truncate(3)
  if later_pickup(models, outlook, booked, risk) is some(later) { found.push(later) }
  if not kept.is_empty() {
    found.push(Remedy { fix: :go_without, terms: Terms { ..booked, lines: kept } })
  }

  found
}

// No remedy moves a pickup earlier or a return at all, so it can only meet the bookings that
// overlap the longest chill before this one and the longest recovery after it.
fn around(models: Models, outlook: Outlook, booked: Terms) -> Outlook {
  var from = booked.pickup, until = booked.due
  for row in models.all() {
    line = Line { model_id: row.key(), quantity: 1 }
    need = Need(outlook.calendar, "", line, row.value().recovery, booked.pickup, booked.due)
    (from, until) = (min(from, need.in_by), max(until, need.recovered))
  }

  outlook.during(from, until)
}

fn is_accepted(models: Models, outlook: Outlook, booked: Terms, risk: Risk, wanted: Terms) -> Bool {
  planning.timing_problem(wanted.pickup, wanted.due, outlook.now, booked.pickup) is none
    and planning.closed_ends(outlook.calendar, wanted.pickup, wanted.due, booked).is_empty()
    and planning.obstacle(models, outlook, risk.need.loan_id, wanted) is none
}

fn substitutes(models: Models, booked: Terms, kept: [Line], risk: Risk) -> List<Remedy> {
  original = known_model(models, risk.need.model_id)
  liters = risk.missing * original.liters
  var found = List<(Int, Remedy)>()
  for row in models.all() {
    other = row.value()
    if row.key() == risk.need.model_id or not can_replace(other, original, booked) { continue }
    quantity = liters.ceil_div(other.liters)
    lines = with_more(kept, row.key(), quantity) else continue
    if lines.size > terms.max_lines { continue }
    remedy = Remedy { fix: :substitute(other.name, quantity), terms: Terms { ..booked, lines } }
    found.push((quantity * other.liters - liters, remedy))
  }

  found.sorted_by(it => it.0).map(it => it.1)
}

fn can_replace(other: Model, original: Model, booked: Terms) -> Bool {
  does_same_job =
    other.kind == original.kind or (other.kind is :freezer and original.kind is :cooler)
  does_same_job
    and 1h * other.cold_hours >= min(1h * original.cold_hours, booked.due - booked.pickup)
}

// The lines with `change` more of one model, or none if that's more than a line can hold.
fn with_more(lines: [Line], model_id: Str, change: Int) -> List<Line>? {
  var changed = List<Line>()
  for line in lines {
    total = if line.model_id == model_id { line.quantity + change } else { line.quantity }
    if total > 0 {
      changed.push(Line { ..line, quantity: try Quantity.of(total) })
    }
  }

  if not lines.any(line => line.model_id == model_id) {
    changed.push(Line { model_id, quantity: try Quantity.of(change) })
  }

  changed
}

// The first open half hour at which the whole booking would be ready, if that's before its return.
fn later_pickup(models: Models, outlook: Outlook, booked: Terms, risk: Risk) -> Remedy? {
  var pickup = max(booked.pickup, outlook.now).round_down(30m) + 30m
  last = min(booked.due - 30m, pickup + longest_delay)
  while pickup <= last {
    later = Terms { ..booked, pickup }
    if is_accepted(models, outlook, booked, risk, later) {
      return Remedy { fix: :pick_up_later(pickup), terms: later }
    }

    pickup += 30m
  }

  none
}

// Any later, and the distribution day is over.
const longest_delay = 8h
