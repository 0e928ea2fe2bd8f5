// Fills an empty desk with a week that's under way, in which one loan is overdue.
import calls
import server/backend { Staff, Tx }
import server/private_rows { Private }
import ../share/gear { Line, Note, Quantity }
import ../share/terms { Event, Terms }
import ./access
import ./pieces { Piece, Place }
import ./sample_stock
import ./state { Loan, State }

// `today` is the coordinator's last midnight, so that the pickups fall in their daytime.
export mutation load(_: Staff, edit db: State, edit tx: Tx, today: Moment) {
  access.permit(tx.role, :manage)
  if not db.is_new() {
    fail calls.invalid("Sample data can only go into an empty desk.")
  }

  if (tx.now - today).abs() > 26h { fail calls.invalid("Your device's date seems to be wrong.") }

  db.mark_as_sample()
  db.freezer_slots = sample_stock.freezer_slots
  for (id, pantry) in sample_stock.pantries { db.pantries.put(id, pantry) }
  add_stock(edit db, tx.now.round_down(15m))
  for (pantry_id, loan) in loans(today) { add_loan(edit db, tx.new_id(), pantry_id, loan) }
}

fn add_stock(edit db: State, now: Moment) {
  for entry in sample_stock.catalog() {
    db.models.put(entry.prefix, entry.model)
    for number in 1..=entry.count {
      tag: Text = "{entry.prefix}-{number.zero_pad(2)}"
      db.pieces.put(tag, Piece { model_id: entry.prefix, place: place_of(tag, now) })
    }
  }
}

fn place_of(tag: Str, now: Moment) -> Place {
  match tag {
    "CC-03" | "GP-05" | "GP-06" | "ST-01" => :dirty(now - 30m)
    "CC-04" | "CF-01" => :washed(now - 1h)
    "GP-07" | "GP-08" => :chilling(now - 20h)
    "GP-09" | "GP-10" => :chilling(now - 8h)
    "EP-03" | "EP-04" => :chilling(now - 30h)
    "ST-04" => :aside
    else => :washed(now - 72h)
  }
}

fn loans(today: Moment) -> List<(Text, Loan)> {
  overdue = booking(today, -1, 9, [("CC", 2), ("GP", 4)], "")
  weekend = booking(today, -1, 13, [("WC", 1), ("EP", 2)], "Frozen chicken.", nights: 2)
  last_week = booking(today, -5, 9, [("ST", 2), ("GP", 2)], "")
  [
    ("lincoln", returned(handed_over(last_week, ["ST-02", "ST-03", "GP-11", "GP-12"]))),
    ("brigid", handed_over(overdue, ["CC-01", "CC-02", "GP-01", "GP-02", "GP-03", "GP-04"])),
    ("harbor", handed_over(weekend, ["WC-01", "EP-01", "EP-02"])),
    ("eastside", booking(today, 1, 10, [("CC", 2), ("GP", 4)], "Milk and eggs for 80 families.")),
    ("valle", booking(today, 2, 9, [("CC", 3), ("GP", 6)], "Outdoors, at the church lot.")),
    ("lincoln", booking(today, 3, 11, [("WC", 1), ("EP", 2), ("CF", 1)], "")),
    ("harbor", booking(today, 4, 9, [("ST", 3), ("GP", 3)], "Home deliveries.")),
    ("brigid", booking(today, 5, 9, [("WC", 2), ("EP", 4), ("VF", 1)], "Turkeys.")),
    ("eastside", booking(today, 6, 10, [("CC", 2), ("GP", 4)], "")),
  ]
}

// A pickup at `hour`, `day` days from today, which is due back at 17:00.
fn booking(
  today: Moment,
  day: Int,
  hour: Int,
  gear: [(Str, Quantity)],
  note: Note,
  nights: Int = 0,
) -> Loan {
  midnight = today + 24h * day
  lines = gear.map(((model_id, quantity)) => Line { model_id, quantity })
  booked = Terms { pickup: midnight + 1h * hour, due: midnight + 24h * nights + 17h, lines }
  Loan {
    terms: booked,
    note,
    history: [Event { at: today - 24h * 7 + 11h, by: "Sample data", what: :booked }],
  }
}

fn handed_over(loan: Loan, tags: List<Text>) -> Loan {
  event = Event { at: loan.terms.pickup, by: "Sample data", what: :handed_over }
  Loan { ..loan, stage: :out, tags, history: loan.history + [event] }
}

fn returned(loan: Loan) -> Loan {
  event = Event { at: loan.terms.due, by: "Sample data", what: :checked_in(loan.tags) }
  Loan { ..loan, stage: :returned, history: loan.history + [event] }
}

fn add_loan(edit db: State, id: Str, pantry_id: Str, loan: Loan) {
  db.loans.insert(id, Private(pantry_id, loan))
  if loan.stage is not :out { return }
  for tag in loan.tags {
    db.pieces.put(tag, Piece { ..db.piece(tag), place: :out(id, loan.terms.due) })
  }
}
