// A small desk for scenes to start from. A scene begins on Monday 2027-03-01, just after 09:00 UTC.
import calls { Edit, Seen }
import time
import server/scenarios { TestClient, wait }
import ../share/gear { Line, Model, Name, Note, Quantity, Recovery }
import ../share/moves { Move }
import ../share/opening { ClockTime, OpeningHours, Shift }
import ../share/terms { Status, Terms }
import ./account { signed_in }
import ./bookings { Booking }
import ./catalog { Period }
import ./counter
import ./desk { DeskPiece }
import ./forecast { Cause }
import ./handling
import ./hours
import ./loans
import ./pantries
import ./people { invited }
import ./sample
import ./stock

pub fn gel_pack() -> Model {
  recovery = Recovery { wash_hours: 2, dry_hours: 1, chill_hours: 24, freezer_slots: 1 }
  Model { name: "Gel pack", kind: :ice_pack, liters: 20, cold_hours: 8, recovery }
}

pub fn ice_plate() -> Model {
  recovery = Recovery { wash_hours: 2, dry_hours: 1, chill_hours: 12, freezer_slots: 2 }
  Model { name: "Ice plate", kind: :ice_pack, liters: 40, cold_hours: 18, recovery }
}

pub fn cooler_with(ice: Line?) -> Model {
  recovery = Recovery { wash_hours: 2, dry_hours: 4, chill_hours: 0, freezer_slots: 0 }
  Model { name: "Cooler", kind: :cooler, liters: 45, cold_hours: 12, recovery, ice }
}

// The staff, and the ids of the models.
pub data Depot { coordinator: TestClient, washer: TestClient, cooler: Text, gel: Text, plate: Text }

// There are two coolers (C-01…), four gel packs (G-01…) and two plates (P-01…), all of them dirty,
// and six slots in the freezer. A cooler is packed with two gel packs.
pub fn stocked() -> Depot {
  coordinator = signed_in("admin")
  _ = coordinator.send(Server.stock.resize_freezer(Edit.of(0, 6)))
  gel = coordinator.send(Server.stock.add_model(gel_pack()))
  plate = coordinator.send(Server.stock.add_model(ice_plate()))
  cooler =
    coordinator.send(Server.stock.add_model(cooler_with(Line { model_id: gel, quantity: 2 })))
  _ = coordinator.send(Server.stock.add_pieces(cooler, "C", 2))
  _ = coordinator.send(Server.stock.add_pieces(gel, "G", 4))
  _ = coordinator.send(Server.stock.add_pieces(plate, "P", 2))
  Depot { coordinator, washer: invited("wes", :warehouse).0, cooler, gel, plate }
}

pub data Lead { client: TestClient, user_id: Text, pantry_id: Text }

// Adds a pantry, and someone to lead it.
pub fn lead_of(pantry: Name, name: Str, contact: Note = "") -> Lead {
  (coordinator, (client, user_id)) = (signed_in("admin"), invited(name))
  pantry_id = coordinator.send(Server.pantries.add(pantries.Details { name: pantry, contact }))
  _ = coordinator.send(Server.pantries.set_lead(user_id, Edit.of(none, some(pantry_id))))
  Lead { client, user_id, pantry_id }
}

// An hour of the day that's `day` days after that Monday.
pub fn at(day: Int, hour: Int) -> Moment {
  (time.Date.of(2027, 3, 1) else never).start_of_day() + 24h * day + 1h * hour
}

pub fn date(day: Int) -> time.Date { time.date(at(day, 0)) }

pub fn shift(opens: Str, closes: Str) -> Shift {
  Shift { opens: clock(opens), closes: clock(closes) }
}

fn clock(text: Str) -> ClockTime { time.TimeOfDay.parse(text) else panic("it's a time") }

// Monday to Friday, from 08:00 to 17:00.
pub fn office_hours(zone: Str = "UTC", closed: List<time.Date> = []) -> OpeningHours {
  week = List.filled_by(7, day => if day < 5 { some(shift("08:00", "17:00")) } else { none })
  OpeningHours { zone, week, closed_dates: closed }
}

pub fn set_hours(client: TestClient, wanted: OpeningHours) {
  _ = client.send(
    Server.hours.change(Edit.of(client.send(Server.hours.show())?.hours, some(wanted)))
  )
}

pub fn wait_until(moment: Moment) { wait(moment - Clock.now()) }

pub fn line(model_id: Str, quantity: Quantity) -> Line { Line { model_id, quantity } }

pub fn terms_for(pickup: Moment, due: Moment, lines: [Line]) -> Terms {
  Terms { pickup, due, lines }
}

pub fn book_for(lead: TestClient, terms: Terms) -> Text {
  lead.send(Server.bookings.book(terms, "", none))
}

// Tries to book, and returns why not, or "accepted".
pub fn refusal_for(client: TestClient, terms: Terms) -> Text {
  _ = book_for(client, terms) catch error { return error.message }
  "accepted"
}

pub fn seen_booking(client: TestClient, id: Str) -> Seen<Booking> {
  Seen.of(client.send(Server.loans.one(id)).summary.booking)
}

pub fn status_of(client: TestClient, id: Str) -> Status {
  client.send(Server.loans.one(id)).summary.status
}

// How many of the booking's first line the catalog shows as free.
pub fn shown_free(client: TestClient, wanted: Terms) -> Int? {
  period = Period { pickup: wanted.pickup, due: wanted.due }
  offers = client.send(Server.catalog.search(period, none)).offers
  offers.first_where(it => it.id == wanted.lines[0].model_id)?.availability?.free
}

// Each warning's loan id, the count that's missing and the cause.
pub fn warnings(staff: TestClient) -> List<(Text, Int, Cause)> {
  staff.send(Server.loans.at_risk())
    .flat_map(loan => loan.warnings.map(it => (loan.summary.booking.id, it.missing, it.cause)))
}

pub fn desk_piece(staff: TestClient, tag: Str) -> DeskPiece {
  staff.send(Server.desk.show()).pieces.first_where(it => it.seen.tag == tag)
    else panic("no such tag")
}

pub fn make_move(staff: TestClient, move: Move, tags: [Str]) {
  staff.send(Server.handling.move(move, tags.map(tag => desk_piece(staff, tag).seen)))
}

// Washes the pieces and chills those that need it, which takes 25 hours.
pub fn make_ready(depot: Depot, tags: [Str]) {
  make_move(depot.washer, :wash, tags)
  wait(1h)
  make_move(depot.washer, :chill, tags.filter(tag => not tag.starts_with("C")))
  wait(24h)
}

pub fn hand_out(staff: TestClient, id: Str, tags: [Str]) {
  staff.send(Server.counter.hand_over(seen_booking(staff, id), tags.map(tag => Text(tag))))
}

// `out` is Ann's loan for Eastside, and `next` is Bo's for Westside.
pub data Week { depot: Depot, ann: TestClient, bo: TestClient, out: Text, next: Text }

// It's Tuesday, just after 10:00. Ann has a cooler and three of the four gel packs until 17:00. Bo
// has booked a cooler and three packs for Thursday at 09:00, so they have to be back by 06:00 on
// Wednesday.
pub fn lent_out() -> Week {
  (depot, ann, bo) =
    (stocked(), lead_of("Eastside", "ann").client, lead_of("Westside", "bo").client)
  kit = [line(depot.cooler, 1), line(depot.gel, 3)]
  out = book_for(ann, terms_for(at(1, 13), at(1, 17), kit))
  next = book_for(bo, terms_for(at(3, 9), at(3, 17), kit))
  make_ready(depot, ["C-01", "G-01", "G-02", "G-03"])
  hand_out(depot.washer, out, ["C-01", "G-01", "G-02", "G-03"])
  Week { depot, ann, bo, out, next }
}

// Loads the sample data. It returns the coordinator, a warehouse hand, and the lead of the pantry
// whose booking is at risk.
pub fn sample_week() -> (TestClient, TestClient, TestClient) {
  (coordinator, (lead, lead_id)) = (signed_in("admin"), invited("marisol"))
  coordinator.send(Server.sample.load(at(0, 0)))
  _ = coordinator.send(Server.pantries.set_lead(lead_id, Edit.of(none, some(Text("valle")))))
  (coordinator, invited("wes", :warehouse).0, lead)
}
