// Plays out generated days, an hour at a time, in which the freezer is too small or gear is late.
// Staff and pantries do just as the desk's plan says, and nobody changes a booking.
import ../share/moves { Move }
import ../share/terms { Terms }
import ./counter
import ./forecast { Forecast }
import ./helpers { at }
import ./outline
import ./pieces { Piece, Place }
import ./planning
import ./schedule
import ./timeline { Span }
import ./state { State }
import ./state_helpers { Ask, Hour, packs_and_plates, put_booking }

type Room = Int where 1 <= it <= 9
type Stock = Int where 2 <= it <= 9

// `on_track` has the waiting bookings that have been shown as on track at any time before their
// pickup.
type Rehearsal {
  db: State,
  now: Moment = at(0, -4),
  waiting: Map<Text, Terms> = Map(),
  on_track: Set<Text> = Set(),
}

// There are `stock` clean pieces of each model, and plenty of room.
fn Rehearsal.new(stock: Stock) -> Rehearsal {
  places = List.filled(stock, Place.shelved)
  Rehearsal { db: packs_and_plates(places, places, 99, 4) }
}

fn Rehearsal.plan(self) -> Forecast { Forecast(planning.outlook(@db, @now)) }

fn Rehearsal.book(edit self, id: Str, wanted: Terms) {
  if wanted.pickup <= @now or not planning.can_promise(@db, @now, id, wanted) { return }
  before = @plan()
  put_booking(edit @db, id, wanted)
  @waiting[id] = wanted
  expect not @plan().is_worse_than(before)
}

fn Rehearsal.move(edit self, tag: Str, move: Move) {
  piece = @db.piece(tag)
  place = piece.place.after(move, @db.known_model(piece.model_id).recovery, @now)
    else panic("the plan asks for what can be done")
  @db.pieces.put(tag, Piece { ..piece, place })
}

fn Rehearsal.check_in_and_wash(edit self) {
  for tag in @db.pieces.all().keys() {
    match @db.piece(tag).place {
      :out(_, back) if back == @now => @move(tag, :check_in)
      :dirty(since) if since + 1h == @now => @move(tag, :wash)
      else => {}
    }
  }
}

// A pantry comes when the last of its pieces is planned for, and not at all if there are none.
fn Rehearsal.hand_over(edit self) {
  for id, booked in copy @waiting {
    stints = @plan().stints.filter(it => it.need.loan_id == id)
    if stints.map(it => max(it.need.pickup, @now)).max() != @now { continue }
    tags = stints.map(it => it.tag)
    expect tags.all(tag => @db.condition_of(tag, @now) == :ready)
    if @on_track.has(id) {
      expect @now == booked.pickup and tags.size == booked.lines.sum(it => it.quantity)
    }

    @db = counter.after_hand_over(@db, id, booked, tags, @now)
      else panic("a planned hand-over is refused")
    _ = @waiting.swap_remove(id)
  }
}

// Each piece goes in at its deadline, and every spare comes out.
fn Rehearsal.chill(edit self) {
  (stints, calendar) = (@plan().stints, @db.calendar(@now))
  for tag in @db.pieces.all().keys() {
    is_wanted_in = stints.first_where(it => it.tag == tag) is some(stint)
      and outline.chill_by(stint.need, calendar, @now) is some(from)
      and from <= @now
    if is_wanted_in != (@db.piece(tag).place is :chilling(_)) {
      @move(tag, if is_wanted_in { :chill } else { :take_out })
    }
  }

  expect @db.slots_in_use() <= @db.freezer_slots
}

// A booking that's past its pickup keeps any room that it has until its return time, however soon
// it's planned for. That can cost another booking its chill with no notice (NOTES.md).
fn Rehearsal.keeps_room_past_its_plan(self, plan: Forecast) -> Bool {
  needs = planning.outlook(@db, @now).needs
  longest = needs.map(need => Span {
    ..need.chill(@now),
    until: if need.pickup <= @now or plan.is_at_risk(need.loan_id) {
      need.due
    } else {
      need.pickup
    },
  })

  needs.any(need => {
    has_room = not plan.limits.any(it => it.is_for(need) and it.pieces == 0)
    planned = plan.stints.filter(it => it.need.loan_id == need.loan_id).map(it => it.need.pickup)
    rest = Span { from: max(@now, planned.max() else @now), until: need.due, amount: 0 }
    need.pickup <= @now and has_room and schedule.peak(longest, rest) > @db.freezer_slots
  })
}

fn Rehearsal.work_for_an_hour(edit self) {
  now = @now
  @waiting.retain((_, booked) => now < booked.due)
  @check_in_and_wash()
  @hand_over()
  @chill()
  plan = @plan()
  is_held_up = @keeps_room_past_its_plan(plan)
  if is_held_up { @on_track = Set() }
  for id, booked in @waiting {
    if now < booked.pickup and not is_held_up and not plan.is_at_risk(id) { @on_track.add(id) }
    if @on_track.has(id) { expect now < booked.pickup }
  }

  @now += 1h
}

test "in a freezer that has shrunk, every planned chill fits, and what's on track leaves in full" (
  stock: Stock,
  asks: [Ask; 6],
  room: Room,
) {
  var day = Rehearsal(stock)
  for i, ask in asks { day.book("{i}", ask.terms()) }
  day.db.freezer_slots = room
  while not day.waiting.is_empty() { day.work_for_an_hour() }
}

// Some packs turn out to be away, and bookings keep coming in.
test "after a late return, every planned chill fits, and what's on track leaves in full" (
  stock: Stock,
  room: Room,
  earlier: [Ask; 3],
  returns: [Hour; 3],
  later: [Ask; 4],
) {
  var day = Rehearsal(stock)
  day.db.freezer_slots = room
  for i, ask in earlier { day.book("{i}", ask.terms()) }
  for i, hour in returns.first_items(stock) {
    day.db.pieces.put("G-{i}", Piece { model_id: "gel", place: :out("late", at(0, hour - 4)) })
  }

  for i, ask in later {
    day.book("later {i}", ask.terms())
    day.work_for_an_hour()
  }

  while not day.waiting.is_empty() { day.work_for_an_hour() }
}
