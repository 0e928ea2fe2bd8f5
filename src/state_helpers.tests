// Generated desks as saved rows, for tests that need no server.
import time
import server/private_rows { Private }
import ../share/gear { Line, Model, Quantity, Recovery, Slots }
import ../share/opening { OpeningHours, Shift }
import ../share/terms { Terms }
import ./helpers { at, date, gel_pack, ice_plate, line, terms_for }
import ./pieces { Piece, Place }
import ./schedule { Need }
import ./state { Loan, State, empty_desk }
import ./timeline { Span }

// There's a gel pack in each of `places`, and they're tagged from G-0 on. Their model's id is
// "gel".
pub fn desk_of_packs(recovery: Recovery, places: [Place], freezer_slots: Slots) -> State {
  var db = empty_desk()
  db.freezer_slots = freezer_slots
  db.models.put("gel", Model { ..gel_pack(), recovery })
  for i, place in places { db.pieces.put("G-{i}", Piece { model_id: "gel", place }) }
  db
}

// It isn't checked, so it may not fit.
pub fn put_booking(edit db: State, id: Str, terms: Terms) {
  db.loans.put(id, Private("east", Loan { terms, note: "" }))
}

// ## Packs and plates

// Both take an hour to wash and none to dry. A plate takes two slots, for half as long as a pack.
pub fn packs_and_plates(
  packs: [Place],
  plates: [Place],
  freezer_slots: Slots,
  pack_chill_hours: Hours,
) -> State {
  pack = Recovery { wash_hours: 1, dry_hours: 0, chill_hours: pack_chill_hours, freezer_slots: 1 }
  var db = desk_of_packs(pack, packs, freezer_slots)
  recovery = Recovery { ..pack, chill_hours: pack_chill_hours / 2, freezer_slots: 2 }
  db.models.put("plate", Model { ..ice_plate(), recovery })
  for i, place in plates { db.pieces.put("P-{i}", Piece { model_id: "plate", place }) }
  db
}

pub type Hour = Int where 0 <= it <= 12
type Count = Int where 0 <= it <= 3
type LoanLength = Int where 1 <= it <= 8

// A booking for the first Monday. With no plates, there's at least one pack.
pub data Ask {
  packs: Count,
  plates: Count,
  pickup: Hour,
  length: LoanLength,
  lists_plates_first: Bool = false,
}

pub fn Ask.new(packs: Count, plates: Count, pickup: Hour, length: LoanLength) -> Ask {
  Ask { packs, plates, pickup, length }
}

pub fn Ask.terms(self) -> Terms {
  var lines = List<Line>()
  if Quantity.of(@packs) is some(packs) { lines.push(line("gel", packs)) }
  if Quantity.of(@plates) is some(plates) { lines.push(line("plate", plates)) }
  if lines.is_empty() { lines.push(line("gel", 1)) }
  if @lists_plates_first { lines.reverse() }
  terms_for(at(0, @pickup), at(0, @pickup + @length), lines)
}

// ## Freezer room

// How many of a line's pieces would need the room that's `taken` during its chill.
pub fn pieces_in(taken: [Span], need: Need) -> Int {
  chill = Span { from: need.in_by, until: need.pickup, amount: 0 }
  schedule.peak(taken, chill).ceil_div(need.recovery.freezer_slots)
}

// ## Opening hours

pub type Hours = Int where 0 <= it <= 4
pub type Ago = Int where 0 <= it <= 6

type Opens = Int where 0 <= it <= 12
type Length = Int where 1 <= it <= 12

// The same hours every day, in UTC, except that it may be closed on the first Tuesday.
pub data Rota { opens: Opens, length: Length, has_holiday: Bool }

pub fn Rota.hours(self) -> OpeningHours {
  (opens, closes) = (time.time_of_day(at(0, @opens)), time.time_of_day(at(0, @opens + @length)))
  week = List.filled(7, some(Shift { opens, closes }))
  OpeningHours { zone: "UTC", week, closed_dates: if @has_holiday { [date(1)] } else { [] } }
}

// Whether anyone is in, without asking the code that's under test.
pub fn is_in(rota: Rota?, moment: Moment) -> Bool {
  Rota { opens, length, has_holiday } = rota else return true
  day = (moment - at(0, 0)) / 24h
  [day - 1, day].any(
    it => not (has_holiday and it == 1) and at(it, opens) <= moment <= at(it, opens + length)
  )
}

// Staff start on a piece now, take each step's full time and pause only while they're not in.
// Returns when it's ready.
pub fn time_when_ready(start: Place, recovery: Recovery, rota: Rota?, now: Moment) -> Moment? {
  var place = copy start, clock = now, washed_hours = 0
  loop {
    match place.condition(recovery, clock) {
      :ready => return clock
      :aside => return none
      :overdue => place = :out("lent", now + 24h * 7)
      :out if place == :out("lent", clock) => place = :dirty(clock)
      :dirty if washed_hours >= recovery.wash_hours and is_in(rota, clock) => place = :washed(clock)
      :dirty => {
        if is_in(rota, clock + 30m) { washed_hours += 1 }
        clock += 1h
      }
      :warm if is_in(rota, clock) => place = :chilling(clock)
      :out | :drying | :warm | :chilling => clock += 1h
    }
  }
}

// ## One model, in opening hours

type Few = Int where 1 <= it <= 3
type Turn = Int where 0 <= it <= 15
type Spot = shelved | dirty | drying | chilling(Ago) | back_in(Turn)

// A booking, whose times count open hours from now.
data Visit { is_double: Bool, pickup: Turn, length: Few }

// Three gel packs with any recovery, and five bookings at open times.
pub data Workshop {
  rota: Rota,
  wash: Hours,
  dry: Hours,
  chill: Ago,
  room: Few,
  hour: Turn,
  spots: [Spot; 3],
  visits: [Visit; 5],
}

pub fn Workshop.now(self) -> Moment { at(0, 8 + @hour) }

pub fn Workshop.recovery(self) -> Recovery {
  Recovery {
    wash_hours: @wash,
    dry_hours: @dry,
    chill_hours: @chill,
    freezer_slots: min(@chill, 1),
  }
}

pub fn Workshop.place(self, piece: Int) -> Place {
  match @spots[piece] {
    :dirty => :dirty(@now())
    :drying => :washed(@now())
    :chilling(ago) if @chill > 0 => :chilling(@now() - 1h * ago)
    :shelved | :chilling(_) => :shelved
    :back_in(hours) => :out("lent", @now() + 1h * hours)
  }
}

pub fn Workshop.saved(self) -> State {
  var db = desk_of_packs(@recovery(), List.filled_by(3, i => @place(i)), @room)
  db.hours = @rota.hours()
  db
}

pub fn Workshop.wanted(self) -> List<Terms> {
  open = List.filled_by(24 * 12, n => @now() + 1h * (n + 1)).filter(it => is_in(@rota, it))
  @visits.map(visit => {
    terms_for(open[visit.pickup], open[visit.pickup + visit.length], [
      line("gel", if visit.is_double { 2 } else { 1 }),
    ])
  })
}
