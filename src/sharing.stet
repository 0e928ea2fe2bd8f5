// Works out a forecast, by sharing the pieces out among the bookings in order of pickup. It asks
// crowding.stet which of them have freezer room.
import ../share/gear { Line }
import ./calendar { Calendar }
import ./crowding { Freezer, Request }
import ./forecast { Forecast, Rations, Risk, Stint }
import ./schedule { Need, Outlook, Supply }
import ./timeline { Span }

// How long gear that's past its pickup time is taken to stay in the freezer.
pub type Stay = until_return | as_planned

// Each line has as much room as the freezer and `rations` allow.
pub fn share_room_and_pieces(outlook: Outlook, rations: Rations, stay: Stay) -> Forecast {
  share(outlook, outlook.freezer_slots, rations, stay)
}

// Each line has all the room that `rations` allow, however small the freezer is.
pub fn share_pieces_only(outlook: Outlook, rations: Rations) -> Forecast {
  share(outlook, Int.max_value(), rations, :until_return)
}

fn share(outlook: Outlook, freezer_slots: Int, rations: Rations, stay: Stay) -> Forecast {
  requests = requests_of(outlook.needs, rations)
  var sharing = Sharing {
    now: outlook.now,
    calendar: outlook.calendar,
    requests,
    freezer: Freezer(freezer_slots, requests),
  }

  // Gear that's past its pickup may be collected at any moment. That's known before any piece is
  // given out, so it's settled first.
  bookings = bookings_in(requests)
  is_open_ended = stay is :until_return
  for (from, to) in bookings {
    Need { pickup, due, .. } = requests[from].need
    if is_open_ended and pickup <= outlook.now { sharing.freezer.keep(from, to, due) }
  }

  var pools = outlook.supplies.group_by(it => it.model_id)
  for (from, to) in bookings {
    (pickup, planned) = (requests[from].need.pickup, sharing.forecast.stints.size)
    for line in from..to {
      sharing.serve(line, edit pools.get_or_insert(requests[line].need.model_id, []))
    }

    if is_open_ended and pickup <= outlook.now { continue }
    collected = sharing.forecast.stints[planned..].map(it => it.need.pickup).max() else pickup
    sharing.freezer.keep(from, to, max(collected, outlook.now))
  }

  take sharing.forecast
}

// In order of pickup, and then of booking.
fn requests_of(needs: [Need], rations: Rations) -> List<Request> {
  var requests = List<Request>()
  for rank, need in needs {
    requests.push(Request { need, rank, ration: rations.get(need.line_id()) })
  }

  requests.sorted_by(it => it.need.pickup)
}

// Where each booking's lines start and end.
fn bookings_in(requests: [Request]) -> List<(Int, Int)> {
  var found = List<(Int, Int)>(), from = 0
  for lines in requests.chunks_by(it => it.need.loan_id[..]) {
    found.push((from, from + lines.size))
    from += lines.size
  }

  found
}

// A forecast that's being worked out, a line at a time. A line is a position in `requests`, and a
// pool has all the pieces of its model. `on_standby` says until when each piece is on standby, by
// its tag.
type Sharing {
  now: Moment,
  calendar: read Calendar,
  requests: [Request],
  freezer: Freezer,
  on_standby: Map<Text, Moment> = Map(),
  forecast: Forecast = Forecast {},
}

// Gives a line the pieces that have been free for longest, which puts those in the freezer first.
// It gets late ones too, as it would at the door.
fn Sharing.serve(edit self, line: Int, edit pool: List<Supply>) {
  (need, room) = (@requests[line].need, @freezer.room_for(line))
  is_rationed = room < need.quantity or @requests[line].ration is not none
  if is_rationed { @forecast.rations[need.line_id()] = room }

  pool.sort_by(supply => supply.planned_from)
  spoken_for = if is_rationed { @chilling_for_others(line, pool) } else { [] }
  picked = pick(pool.size, need.quantity, spoken_for)
  if @risk_of(need, room, pool, picked) is some(risk) { @forecast.risks.push(risk) }
  for i in picked.first_items(room) { @plan(edit pool[i], need) }
  if room < need.quantity { @put_on_standby(line, need.quantity - room, pool) }
}

// The first `count` positions in a pool that aren't spoken for, or as many as it has.
fn pick(pool_size: Int, count: Int, spoken_for: [Int]) -> List<Int> {
  var picked = List<Int>()
  for i in 0..pool_size {
    if picked.size == count { break }
    if not spoken_for.has(i) { picked.push(i) }
  }

  picked
}

// A line that's short of both pieces and room is flagged for the worse of the two, and for room if
// they're as bad.
fn Sharing.risk_of(self, need: Need, room: Int, pool: [Supply], picked: [Int]) -> Risk? {
  in_time = picked.count(i => not @is_late(pool[i], need))
  if room <= in_time {
    if room == need.quantity { return none }
    return Risk { need, missing: need.quantity - room, cause: :no_room }
  }

  // The pool is in order, so the late ones come last.
  (missing, late) = (need.quantity - in_time, picked[in_time..].map(i => pool[i]))
  Risk { need, missing, cause: :not_in_time(ready_at(need, missing, late)), held_by: holders(late) }
}

fn Sharing.is_late(self, supply: Supply, need: Need) -> Bool {
  supply.planned_from > need.hold(@now).from
}

// When the late pieces will have made up for all that's missing, if they can be counted on to.
fn ready_at(need: Need, missing: Int, late: [Supply]) -> Moment? {
  if late.size < missing or late.any(it => it.is_overdue) { return none }
  (try late.last()).planned_from + need.recovery.chilling()
}

// How many of the pieces each loan has last, by its id.
fn holders(late: [Supply]) -> Map<Text, Int> {
  var counts = Map<Text, Int>()
  for supply in late { counts.get_or_insert(supply.last_loan else continue, 0) += 1 }
  counts
}

fn Sharing.plan(edit self, edit supply: Supply, need: Need) {
  @forecast.stints.push(@stint_of(supply, need) else return)
  supply.planned_from = need.recovered
  supply.last_loan = need.loan_id
}

// It's none if the piece can't be ready before the booking lapses.
fn Sharing.stint_of(self, supply: Supply, need: Need) -> Stint? {
  ready = supply.planned_from + need.recovery.chilling()
  if ready >= need.due { return none }
  is_put_off = @is_late(supply, need) and not supply.is_overdue
  Stint {
    tag: supply.tag,
    need: if is_put_off { put_off(need, ready, @calendar) } else { copy need },
  }
}

// The later lines for the same model that have to be chilling before `until`, with their room.
fn Sharing.rivals(self, line: Int, until: Moment) -> List<(Need, Int)> {
  var found = List<(Need, Int)>()
  for later in line + 1..@requests.size {
    need = @requests[later].need
    if need.model_id != @requests[line].need.model_id { continue }
    if need.in_by >= until { break }
    found.push((copy need, @freezer.room_for(later)))
  }

  found
}

// The positions of the pieces that went into the freezer for later lines, whose chills are under
// way. Each has the last ones that were in time for it, of those that weren't early for this one.
fn Sharing.chilling_for_others(self, line: Int, pool: [Supply]) -> List<Int> {
  var found = List<Int>()
  early = pool.partition_point(it => it.planned_from < @requests[line].need.in_by)
  for (need, room) in @rivals(line, @now) {
    in_time = pool.partition_point(it => it.planned_from <= need.hold(@now).from)
    free = List.filled_by(in_time - early, i => early + i).filter(i => not found.has(i))
    found += free.last_items(room)
  }

  found
}

// Passes over as many pieces as the later lines will be using at once.
fn Sharing.put_on_standby(edit self, line: Int, count: Int, pool: [Supply]) {
  need = @requests[line].need
  hold = need.hold(@now)
  in_use = @rivals(line, hold.until).map(((it, room)) => Span { ..it.hold(@now), amount: room })
  var to_pass = schedule.peak(in_use, hold), wanted = count
  for supply in pool {
    if wanted == 0 { break }
    stint = @stint_of(supply, need) else continue
    if @on_standby.get(supply.tag) is some(until) and hold.from < until { continue }
    if to_pass > 0 {
      to_pass -= 1
      continue
    }

    @forecast.standby.push(stint)
    @on_standby[supply.tag] = hold.until
    wanted -= 1
  }
}

// The need, as it would be if it were collected at the first open moment from `ready` on. If it
// will have lapsed by then, its piece is still wanted as soon as it can be ready.
fn put_off(need: Need, ready: Moment, calendar: Calendar) -> Need {
  Need { loan_id, model_id, quantity, recovery, due, .. } = need
  opening = calendar.next_open(ready)
  Need(
    calendar,
    loan_id,
    Line { model_id, quantity },
    recovery,
    if opening < due { opening } else { ready },
    due,
  )
}
