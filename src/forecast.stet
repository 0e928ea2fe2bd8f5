// Shares the pieces out among the bookings, to tell staff what to prepare and what will fall short.
// It's worked out afresh each time, and changes nobody's booking. Only `missed_chills` is saved.
import ../share/gear { Line }
import ../share/terms { End }
import ./calendar { Calendar }
import ./crowding { Freezer, Request }
import ./planning
import ./schedule { Need, Outlook, RoomLimit, Supply, Wait }
import ./timeline { Span }

// A piece, and a booking that it's meant for. If it's late, the pickup is when it can be collected,
// unless it's overdue and so nobody knows.
pub data Stint { tag: Text, need: Need }

// `ready_at` is when the missing pieces could be ready instead. Nobody knows that if one of them is
// overdue or set aside.
pub type Cause = not_in_time(ready_at: Moment?) | no_room

// A line of a booking that will be `missing` pieces short at pickup. `held_by` counts the late
// pieces that it's waiting for, by the id of the loan that has them last. Those may be any
// pantry's.
pub data Risk { need: Need, missing: Int, cause: Cause, held_by: Map<Text, Int> = Map() }

// A booking whose `ends` fall while the warehouse is closed. It keeps its gear all the same.
pub data LockedOut { pickup: Moment, ends: List<End> }

// The lists are in order of the pickups that were booked, and `locked_out` is by loan id. Only the
// pieces that have room get a stint. `standby` has others to wash for the rest, in case room comes
// free, and keeps them from nobody. `limits` has each line that lacks room, or has lacked it.
pub data Forecast {
  stints: List<Stint> = [],
  standby: List<Stint> = [],
  limits: List<RoomLimit> = [],
  risks: List<Risk> = [],
  locked_out: Map<Text, LockedOut> = Map(),
}

pub fn Forecast.new(outlook: Outlook) -> Forecast {
  var forecast = Forecast.of_gear(outlook, :until_return)
  for need in outlook.needs {
    ends = planning.closed_ends(outlook.calendar, need.pickup, need.due, none)
    if not ends.is_empty() {
      forecast.locked_out[need.loan_id] = LockedOut { pickup: need.pickup, ends }
    }
  }

  forecast
}

// A wait for each line of each booking that will be collected late, for the sake of late pieces.
pub fn waits(outlook: Outlook) -> List<Wait> {
  claim every wait in result {
    any need in outlook.needs { need.loan_id == wait.loan_id }
  }

  Forecast { stints, limits, .. } = Forecast.of_gear(outlook, :until_return)
  by_loan = stints.group_by(it => it.need.loan_id)
  outlook.needs.filter_map(need => {
    planned = try by_loan.get(need.loan_id)
    until = try planned.map(it => it.need.pickup).max()
    if need.pickup <= outlook.now or until == need.pickup { return none }
    Wait {
      loan_id: need.loan_id,
      model_id: need.model_id,
      room: Span { ..need.chill(outlook.now), from: need.pickup, until },
      slots_held: (limits.first_where(it => it.is_for(need))?.pieces else need.quantity)
        * need.recovery.freezer_slots,
      collections: planned
        .filter(it => it.need.model_id == need.model_id)
        .map(it => it.need.pickup),
    }
  })
}

// As if the freezer had room for all that `limits` allow.
pub fn Forecast.of_pieces(outlook: Outlook, limits: [RoomLimit]) -> Forecast {
  Forecast.within(outlook, Int.max_value(), limits, :until_return)
}

// The lines that have lacked room since their chill was due to start, and not just because someone
// is at the door. Once the booking in their way has been collected nothing else would show that,
// and they'd be served first, as late pickups are.
pub fn missed_chills(outlook: Outlook) -> List<RoomLimit> {
  limits = outlook.missed_chills + Forecast.of_gear(outlook, :as_planned).limits
  outlook.needs
    .filter(need => need.in_by < outlook.now)
    .filter_map(need => copy limits.filter(it => it.is_for(need)).min_by(it => it.pieces))
}

// How long gear that's past its pickup time is taken to stay in the freezer.
type Stay = until_return | as_planned

fn Forecast.of_gear(outlook: Outlook, stay: Stay) -> Forecast {
  Forecast.within(outlook, outlook.freezer_slots, limits_in_force(outlook), stay)
}

// A line that has missed its chill for lack of room gets more only if that costs nobody else. Each
// is tried against just the bookings that it can meet, and then the outcome against all of them.
fn limits_in_force(outlook: Outlook) -> List<RoomLimit> {
  missed = outlook.missed_chills
  lines = outlook.needs.filter(need => missed.any(it => it.is_for(need)))
  near = outlook.during(outlook.now, lines.map(it => it.recovered).max() else return [])
  var limits = copy missed, best = either_way(near, missed)
  for i, limit in missed {
    limits[i].pieces = (lines.first_where(it => limit.is_for(it)) else continue).quantity
    trial = either_way(near, limits)
    if is_worse(trial, best) { limits[i] = limit } else { best = trial }
  }

  if is_worse(either_way(outlook, limits), either_way(outlook, missed)) { return copy missed }
  limits
}

// A forecast for if pantries come when they're planned for, and one for if they don't.
fn either_way(outlook: Outlook, limits: [RoomLimit]) -> List<Forecast> {
  Stay.all.map(stay => Forecast.within(outlook, outlook.freezer_slots, limits, stay))
}

fn is_worse(after: [Forecast], before: [Forecast]) -> Bool {
  Stay.all.any(stay => after[Int(stay)].is_worse_than(before[Int(stay)]))
}

fn Forecast.within(
  outlook: Outlook,
  freezer_slots: Int,
  limits: [RoomLimit],
  stay: Stay,
) -> Forecast {
  requests = requests_of(outlook.needs, limits)
  var sharing = Sharing {
    now: outlook.now,
    calendar: outlook.calendar,
    requests,
    freezer: Freezer(freezer_slots, requests),
  }

  // Gear that's past its pickup may be collected at any moment. That's known before any piece is
  // given out, so it's settled first.
  bookings = bookings_in(requests)
  is_open_ended = stay is :until_return
  for (from, to) in bookings {
    Need { pickup, due, .. } = requests[from].need
    if is_open_ended and pickup <= outlook.now { sharing.freezer.keep(from, to, due) }
  }

  var pools = outlook.supplies.group_by(it => it.model_id)
  for (from, to) in bookings {
    (pickup, planned) = (requests[from].need.pickup, sharing.forecast.stints.size)
    for line in from..to {
      sharing.serve(line, edit pools.get_or_insert(requests[line].need.model_id, []))
    }

    if is_open_ended and pickup <= outlook.now { continue }
    collected = sharing.forecast.stints[planned..].map(it => it.need.pickup).max() else pickup
    sharing.freezer.keep(from, to, max(collected, outlook.now))
  }

  take sharing.forecast
}

// In order of pickup, and then of booking.
fn requests_of(needs: [Need], limits: [RoomLimit]) -> List<Request> {
  allowed = Map.of(limits, it => ((it.loan_id[..], it.model_id[..], it.pickup), it.pieces))
  var requests = List<Request>()
  for rank, need in needs {
    limit = allowed.get((need.loan_id[..], need.model_id[..], need.pickup))
    requests.push(Request { need, rank, limit })
  }

  requests.sorted_by(it => it.need.pickup)
}

// Where each booking's lines start and end.
fn bookings_in(requests: [Request]) -> List<(Int, Int)> {
  var found = List<(Int, Int)>(), from = 0
  for lines in requests.chunks_by(it => it.need.loan_id[..]) {
    found.push((from, from + lines.size))
    from += lines.size
  }

  found
}

// A forecast that's being worked out, a line at a time. A line is a position in `requests`.
// `on_standby` says until when each piece is on standby, by its tag.
type Sharing {
  now: Moment,
  calendar: read Calendar,
  requests: [Request],
  freezer: Freezer,
  on_standby: Map<Text, Moment> = Map(),
  forecast: Forecast = Forecast {},
}

// Gives a line the pieces that have been free for longest, which puts those in the freezer first.
// It gets late ones too, as it would at the door, unless it will have lapsed by then. If it's short
// of both pieces and room, it's flagged for the worse of the two, and for room if they're as bad.
fn Sharing.serve(edit self, line: Int, edit pool: List<Supply>) {
  (need, room) = (@requests[line].need, @freezer.room_for(line))
  pool.sort_by(supply => supply.planned_from)
  has_lacked_room = room < need.quantity or @requests[line].limit is not none
  spoken_for = if has_lacked_room { @chilling_for_others(line, pool) } else { [] }
  hold = need.hold(@now)
  var considered = 0, missing: Int = need.quantity, ready_at: Moment? = none, is_guess = false
  var held_by = Map<Text, Int>()
  for i, edit supply in pool {
    if spoken_for.has(i) { continue }
    is_late = supply.planned_from > hold.from
    if not is_late { missing -= 1 }
    if is_late and supply.is_overdue { is_guess = true }
    if is_late and supply.last_loan is some(id) { held_by.get_or_insert(id, 0) += 1 }
    considered += 1
    if considered == need.quantity and not is_guess {
      ready_at = supply.planned_from + need.recovery.chilling()
    }

    if considered <= room and @stint_of(supply, need) is some(stint) {
      @forecast.stints.push(stint)
      supply.planned_from = hold.until
      supply.last_loan = need.loan_id
    }

    if considered == need.quantity { break }
  }

  crowded_out = need.quantity - room
  if missing > crowded_out {
    @forecast.risks.push(Risk { need, missing, cause: :not_in_time(ready_at), held_by })
  } else if crowded_out > 0 {
    @forecast.risks.push(Risk { need, missing: crowded_out, cause: :no_room })
  }

  if has_lacked_room {
    Need { loan_id, model_id, pickup, .. } = need
    @forecast.limits.push(RoomLimit { loan_id, model_id, pickup, pieces: room })
  }

  if crowded_out > 0 { @put_on_standby(line, crowded_out, pool) }
}

// It's none if the piece can't be ready before the booking lapses.
fn Sharing.stint_of(self, supply: Supply, need: Need) -> Stint? {
  ready = supply.planned_from + need.recovery.chilling()
  if ready >= need.due { return none }
  is_put_off = supply.planned_from > need.hold(@now).from and not supply.is_overdue
  Stint {
    tag: supply.tag,
    need: if is_put_off { put_off(need, ready, @calendar) } else { copy need },
  }
}

// The later lines for the same model that have to be chilling before `until`, with their room.
fn Sharing.rivals(self, line: Int, until: Moment) -> List<(Need, Int)> {
  var found = List<(Need, Int)>()
  for later in line + 1..@requests.size {
    need = @requests[later].need
    if need.model_id != @requests[line].need.model_id { continue }
    if need.in_by >= until { break }
    found.push((copy need, @freezer.room_for(later)))
  }

  found
}

// The positions of the pieces that went into the freezer for later lines, whose chills are under
// way. Each has the last ones that were in time for it, of those that weren't early for this one.
fn Sharing.chilling_for_others(self, line: Int, pool: [Supply]) -> List<Int> {
  var found = List<Int>()
  early = pool.partition_point(it => it.planned_from < @requests[line].need.in_by)
  for (need, room) in @rivals(line, @now) {
    in_time = pool.partition_point(it => it.planned_from <= need.hold(@now).from)
    free = List.filled_by(in_time - early, i => early + i).filter(i => not found.has(i))
    found += free.last_items(room)
  }

  found
}

// Passes over as many pieces as the later lines will be using at once.
fn Sharing.put_on_standby(edit self, line: Int, count: Int, pool: [Supply]) {
  need = @requests[line].need
  hold = need.hold(@now)
  in_use = @rivals(line, hold.until).map(((it, room)) => Span { ..it.hold(@now), amount: room })
  var to_pass = schedule.peak(in_use, hold), wanted = count
  for supply in pool {
    if wanted == 0 { break }
    stint = @stint_of(supply, need) else continue
    if @on_standby.get(supply.tag) is some(until) and hold.from < until { continue }
    if to_pass > 0 {
      to_pass -= 1
      continue
    }

    @forecast.standby.push(stint)
    @on_standby[supply.tag] = hold.until
    wanted -= 1
  }
}

// The need, as it would be if it were collected at the first open moment from `ready` on. If it
// will have lapsed by then, its piece is still wanted as soon as it can be ready.
fn put_off(need: Need, ready: Moment, calendar: Calendar) -> Need {
  Need { loan_id, model_id, quantity, recovery, due, .. } = need
  opening = calendar.next_open(ready)
  Need(
    calendar,
    loan_id,
    Line { model_id, quantity },
    recovery,
    if opening < due { opening } else { ready },
    due,
  )
}

// Their ids, in order of pickup.
pub fn Forecast.loans_at_risk(self) -> List<Text> {
  short = @risks.map(risk => (risk.need.loan_id, risk.need.pickup))
  all = short + @locked_out.map((id, locked) => (id, locked.pickup))
  Set.of(all.sorted_by(it => it.1).map(it => it.0)).keys()
}

pub fn Forecast.is_at_risk(self, loan_id: Str) -> Bool {
  @locked_out.has(loan_id) or @risks.any(risk => risk.need.loan_id == loan_id)
}

pub fn Forecast.closed_ends(self, loan_id: Str) -> List<End> {
  @locked_out.get(loan_id)?.ends else []
}

pub fn Forecast.risks_for(self, loan_id: Str) -> List<Risk> {
  @risks.filter(risk => risk.need.loan_id == loan_id)
}

// The ids of the loans that any of `risks` is waiting for, once each.
pub fn loans_holding_up(risks: [Risk]) -> List<Text> {
  Set.of(risks.flat_map(risk => risk.held_by.keys())).keys()
}

// Whether a booking that's in both is shorter of anything here than it was `before`.
pub fn Forecast.is_worse_than(self, before: Forecast) -> Bool {
  earlier = Map.of(before.risks, it => ((it.need.loan_id[..], it.need.model_id[..]), it.missing))
  @risks.any(it => it.missing > (earlier.get((it.need.loan_id[..], it.need.model_id[..])) else 0))
}
