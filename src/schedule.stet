// Decides whether gear can be clean and cold by a pickup.
//
// A piece warms up once it leaves the freezer, so whichever piece goes on a loan has to spend the
// hours just before pickup in there. That leaves nothing to choose about timing. A loan holds its
// pieces from the start of that chill until they're back, washed and dry:
//
//     chill ────── pickup ────── due ── wash ── dry
//     └─ freezer room ┘
//     └─────────────────── pieces ────────────────┘
//
// Closed times stretch both. The wash pauses, and a dry piece waits for someone to put it in. If
// nobody is in when a chill has to start, it starts at the closing before, and takes room from
// then.
//
// Pieces of one model are interchangeable, so they can be shared out exactly when no moment needs
// more than are clean by then. schedule.tests compares that with trying every way to share them.
import ../share/gear { Line, Quantity, Recovery, Slots }
import ./calendar { Calendar }
import ./missed_chills { MissedChill }
import ./pieces { dry_after, free_after }
import ./timeline { Span, held, load, turning_points }

// One line of a booking that hasn't been collected. `in_by` is the last open moment at which its
// chill can start, and `recovered` is when its pieces can start their next one.
pub data Need {
  loan_id: Text,
  model_id: Text,
  quantity: Quantity,
  recovery: Recovery,
  pickup: Moment,
  due: Moment,
  in_by: Moment,
  recovered: Moment,
} where pickup < due <= recovered

pub fn Need.new(
  calendar: Calendar,
  loan_id: Str,
  line: Line,
  recovery: Recovery,
  pickup: Moment,
  due: Moment,
) -> Need {
  Need {
    loan_id,
    model_id: line.model_id,
    quantity: line.quantity,
    recovery,
    pickup,
    due,
    in_by: calendar.last_open(pickup - recovery.chilling()),
    recovered: free_after(dry_after(due, calendar, recovery), calendar, recovery),
  }
}

// A piece that can be counted on, and the earliest that its chill can start. A new promise goes by
// `from`, and the forecast by `planned_from`, which is sooner if its wash may be under way. If it's
// overdue, both are a guess, which mustn't be shown. `last_loan` has it before `planned_from`, and
// is none if it's in the warehouse until then.
pub data Supply {
  tag: Text,
  model_id: Text,
  from: Moment,
  planned_from: Moment,
  is_overdue: Bool,
  last_loan: Text?,
}

// Names one line of a booking, for as long as its pickup isn't moved.
pub data LineId { loan_id: Text, model_id: Text, pickup: Moment }

pub fn Need.line_id(self) -> LineId {
  LineId { loan_id: @loan_id, model_id: @model_id, pickup: @pickup }
}

// A booking that's waiting for late pieces is a late pickup that's known in advance. `room` is what
// one of its lines claims from the pickup until the last of those pieces is collected, and it
// really has `slots_held` of that. `collections` says when each of the line's own pieces can go.
pub data Wait {
  loan_id: Text,
  model_id: Text,
  room: Span,
  slots_held: Int,
  collections: List<Moment>,
}

// All that the decision depends on. It says nothing of who has booked what. `missed_chills` is only
// for the forecast.
pub data Outlook {
  now: Moment,
  calendar: Calendar,
  freezer_slots: Slots,
  supplies: List<Supply>,
  needs: List<Need>,
  waits: List<Wait> = [],
  missed_chills: List<MissedChill> = [],
}

// The pieces that a need holds. Once its pickup has passed, it may be collected at any moment.
pub fn Need.hold(self, now: Moment) -> Span {
  claim result.from == max(@pickup, now) - 1h * @recovery.chill_hours
  claim result.until == @recovered
  claim result.amount == @quantity

  from = max(@pickup, now) - @recovery.chilling()
  Span { from, until: @recovered, amount: @quantity }
}

// The freezer room that it holds from now on. Gear that's collected late stays in the freezer.
pub fn Need.chill(self, now: Moment) -> Span {
  claim result.from == max(now, @in_by)
  claim result.until == if now < @pickup { @pickup } else { @due }
  claim result.amount == @quantity * @recovery.freezer_slots

  Span {
    from: max(now, @in_by),
    until: if now < @pickup { @pickup } else { @due },
    amount: @quantity * @recovery.freezer_slots,
  }
}

pub fn Outlook.without(self, loan_id: Str) -> Outlook {
  Outlook {
    ..self,
    needs: @needs.filter(need => need.loan_id != loan_id),
    waits: @waits.filter(wait => wait.loan_id != loan_id),
  }
}

// Just what could hold pieces or room at some time from `from` to `until`, with no missed chills.
pub fn Outlook.during(self, from: Moment, until: Moment) -> Outlook {
  Outlook {
    now: @now,
    calendar: @calendar,
    freezer_slots: @freezer_slots,
    supplies: @supplies,
    needs: @needs.filter(need => need.in_by < until and from < need.recovered),
    waits: @waits.filter(wait => wait.room.from < until and from < wait.room.until),
  }
}

pub fn Outlook.holds(self, model_id: Str) -> List<Span> {
  @needs.filter(need => need.model_id == model_id).map(need => need.hold(@now))
}

pub fn chills(needs: [Need], now: Moment) -> List<Span> { needs.map(need => need.chill(now)) }

// All of the freezer room that's spoken for.
pub spec fn Outlook.room_promised(self) -> [Span] {
  chills(@needs, @now) + @waits.map(wait => wait.room)
}

// The same, for code to call.
pub fn Outlook.room_taken(self) -> List<Span> {
  claim identical(result, @room_promised())

  chills(@needs, @now) + @waits.map(wait => wait.room)
}

pub fn Outlook.clean_by(self, model_id: Str, at: Moment) -> Int {
  @supplies.count(supply => supply.model_id == model_id and supply.from <= at)
}

// How many pieces of a model are clean and unpromised for the whole of `window`.
pub fn Outlook.pieces_free(self, model_id: Str, window: Span) -> Int {
  require window.from < window.until
  claim any at: Moment {
    window.covers(at) and result == max(0, @clean_by(model_id, at) - held(@holds(model_id), at))
  }

  claim every at: Moment {
    if window.covers(at) {
      result <= max(0, @clean_by(model_id, at) - held(@holds(model_id), at))
    }
  }

  holds = @holds(model_id)
  points = turning_points(holds, window)
  max(0, points.map(at => @clean_by(model_id, at) - load(holds, at)).min() else 0)
}

// The most slots that `spans` take at any moment of `window`.
pub fn peak(spans: [Span], window: Span) -> Int {
  claim every at: Moment {
    if window.covers(at) { held(spans, at) <= result }
  }

  claim result == 0 or any at: Moment { window.covers(at) and held(spans, at) == result }

  turning_points(spans, window).map(at => load(spans, at)).max() else 0
}

// At every moment that the need would hold its pieces, enough are clean for it and for the others.
pub spec fn Outlook.has_pieces_for(self, need: Need) -> Bool {
  every at: Moment {
    if need.hold(@now).covers(at) {
      need.quantity + held(@holds(need.model_id), at) <= @clean_by(need.model_id, at)
    }
  }
}

// At every moment that the need takes freezer room, all of `spans` fit in the freezer.
pub spec fn Outlook.has_room_for(self, need: Need, spans: [Span]) -> Bool {
  every at: Moment {
    if need.chill(@now).amount_at(at) > 0 { held(spans, at) <= @freezer_slots }
  }
}

fn Outlook.pieces_short(self, need: Need) -> Int {
  require @now < need.due
  claim (result == 0) == @has_pieces_for(need)

  max(0, need.quantity - @pieces_free(need.model_id, need.hold(@now)))
}

// `spans` has the need's own too.
pub fn Outlook.slots_short(self, need: Need, spans: [Span]) -> Int {
  claim (result == 0) == @has_room_for(need, spans)

  if need.recovery.freezer_slots == 0 { return 0 }
  max(0, peak(spans, need.chill(@now)) - @freezer_slots)
}

// `no_room_to_wait` is for more ice that would take another booking's room while this one waits.
pub type Obstacle = too_few(model_id: Text, free: Int) | no_room(slots_short: Int) | no_room_to_wait

// Returns what stops `wanted` from being promised on top of this outlook, or none if nothing does.
// Each of them has to be for a different model.
pub fn Outlook.obstacle(self, wanted: [Need]) -> Obstacle? {
  require every need in wanted { @now < need.due }
  claim (result is none) == every need in wanted {
    @has_pieces_for(need) and @has_room_for(need, @room_promised() + chills(wanted, @now))
  }

  for need in wanted {
    short = @pieces_short(need)
    if short != 0 { return :too_few(need.model_id, need.quantity - short) }
  }

  all_chills = @room_taken() + chills(wanted, @now)
  for need in wanted {
    short = @slots_short(need, all_chills)
    if short != 0 { return :no_room(short) }
  }

  none
}

// A booking's own wait is in the way of its change only if that adds ice. `asked` is all of its
// lines, and `more` those of them that ask for more than it has.
pub fn Outlook.wait_obstacle(self, loan_id: Str, asked: [Need], more: [Need]) -> Obstacle? {
  adds_ice = more.any(need => need.recovery.freezer_slots > 0)
  if adds_ice and not @has_room_to_wait(loan_id, asked) { :no_room_to_wait } else { none }
}

// Whether, for as long as a loan would wait for late pieces, its `asked` lines would keep no more
// in the freezer than it does now, or would fit beside everyone else's.
pub fn Outlook.has_room_to_wait(self, loan_id: Str, asked: [Need]) -> Bool {
  claim result or any wait in @waits { wait.loan_id == loan_id }

  Need { pickup, due, .. } = asked.first() else return true
  own = @waits.filter(it => it.loan_id == loan_id and it.room.from == pickup)
  collections = own.flat_map(wait => {
    quantity = asked.first_where(it => it.model_id == wait.model_id)?.quantity else 0
    wait.collections.first_items(quantity).list()
  })

  until = collections.filter(at => pickup < at <= due).max() else return true
  slots = asked.sum(need => need.chill(@now).amount)
  taken = peak(@without(loan_id).room_taken(), Span { from: pickup, until, amount: 0 })
  slots <= own.sum(it => it.slots_held) or taken + slots <= @freezer_slots
}
