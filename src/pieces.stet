// One physical piece of gear, and its round: out, dirty, drying, chilling, ready.
import ../share/gear { Condition, Recovery }
import ../share/moves { Move }
import ./calendar { Calendar, later_start }

// The last thing that was done to a piece. Drying and chilling finish by themselves.
pub type Place =
  | out(loan_id: Text, expected: Moment)
  | dirty(since: Moment)
  | washed(at: Moment)
  | chilling(since: Moment)
  | shelved  // taken out of the freezer
  | aside    // broken, lost or retired

pub data Piece { model_id: Text, place: Place }

pub fn Place.condition(self, recovery: Recovery, now: Moment) -> Condition {
  // A piece is ready when it has had all of its chill, or when it needs none and has dried.
  claim (result is :ready) == match self {
    :chilling(since) => since + 1h * recovery.chill_hours <= now
    :washed(at) => recovery.chill_hours == 0 and at + 1h * recovery.dry_hours <= now
    :shelved => recovery.chill_hours == 0
    else => false
  }

  // It's warm, and so may go into the freezer, when it's clean and dry and needs a chill.
  claim (result is :warm) == match self {
    :washed(at) => recovery.chill_hours > 0 and at + 1h * recovery.dry_hours <= now
    :shelved => recovery.chill_hours > 0
    else => false
  }

  claim (result is :dirty) == (self is :dirty(_))
  claim (result is :out | :overdue) == (self is :out(_, _))
  claim (result is :overdue) == (self is :out(_, expected) and expected < now)

  match self {
    :out(_, expected) => if expected < now { :overdue } else { :out }
    :dirty(_) => :dirty
    :washed(at) if now < at + recovery.drying() => :drying
    :washed(_) | :shelved => if recovery.chill_hours == 0 { :ready } else { :warm }
    :chilling(since) => if now < since + recovery.chilling() { :chilling } else { :ready }
    :aside => :aside
  }
}

// When a piece is dry, if staff start its wash as soon as they can from `start` on.
pub fn dry_after(start: Moment, calendar: Calendar, recovery: Recovery) -> Moment {
  calendar.after_work(start, recovery.washing()) + recovery.drying()
}

// When a piece that's dry at `dry` can start its chill, for which someone has to be in. If it needs
// none, it's free at once.
pub fn free_after(dry: Moment, calendar: Calendar, recovery: Recovery) -> Moment {
  if recovery.chill_hours == 0 { dry } else { calendar.next_open(dry) }
}

// The same two, for claims. calendar.stet says what `after_work` and `next_open` mean.
pub spec fn washed_and_free(start: Moment, calendar: Calendar, recovery: Recovery) -> Moment {
  opaque

  claim start <= result

  signed_off = calendar.after_work(start, 1h * recovery.wash_hours)
  dry_and_free(signed_off + 1h * recovery.dry_hours, calendar, recovery)
}

pub spec fn dry_and_free(dry: Moment, calendar: Calendar, recovery: Recovery) -> Moment {
  if recovery.chill_hours > 0 { calendar.next_open(dry) } else { dry }
}

// A piece that's back sooner is never free later.
pub proof fn later_return(start: Moment, later: Moment, calendar: Calendar, recovery: Recovery) {
  require start <= later
  claim washed_and_free(start, calendar, recovery) <= washed_and_free(later, calendar, recovery)

  later_start(calendar, start, later, 1h * recovery.wash_hours)
}

// Whether staff who work only in open hours can have a piece back, washed and dry by `at`, with its
// chill counting from then. A wash that hasn't been signed off still takes all of its hours,
// however long the piece has been dirty. An overdue piece is taken to be back 7 days from now.
pub spec fn Place.is_free_by(
  self,
  at: Moment,
  calendar: Calendar,
  recovery: Recovery,
  now: Moment,
) -> Bool {
  drying = 1h * recovery.dry_hours
  match self {
    :out(_, expected) if expected < now => washed_and_free(now + 24h * 7, calendar, recovery) <= at
    :out(_, expected) => washed_and_free(expected, calendar, recovery) <= at
    :dirty(since) => washed_and_free(max(since, now), calendar, recovery) <= at
    :washed(signed_off) => dry_and_free(max(signed_off + drying, now), calendar, recovery) <= at
    :chilling(since) => since <= at
    :shelved => dry_and_free(now, calendar, recovery) <= at
    :aside => false
  }
}

// Nobody knows when an overdue piece will be back, so it's always taken to be this far off.
const overdue_guess = 24h * 7

// The earliest time from which a new promise can count a piece's chill. That's in the past only for
// one that has been chilling since then. It's none if the piece is set aside.
pub fn Place.free_from(self, calendar: Calendar, recovery: Recovery, now: Moment) -> Moment? {
  claim (result is none) == (self is :aside)
  claim every at: Moment {
    (result is some(from) and from <= at) == @is_free_by(at, calendar, recovery, now)
  }

  // Nothing is counted on while it would still be away, dirty or wet, or for a chill that it
  // hasn't had.
  claim if result is some(from) and from < now { self == :chilling(from) }
  claim if result is some(from) {
    match self {
      :out(_, expected) if expected < now =>
        from >= now + 24h * 7 + 1h * (recovery.wash_hours + recovery.dry_hours)
      :out(_, expected) => from >= expected + 1h * (recovery.wash_hours + recovery.dry_hours)
      :dirty(_) => from >= now + 1h * (recovery.wash_hours + recovery.dry_hours)
      :washed(at) => from >= at + 1h * recovery.dry_hours
      :aside => false
      else => true
    }
  }

  // Nobody has to come in to start a chill.
  claim if result is some(from) and recovery.chill_hours > 0 {
    calendar.is_open(from) or self == :chilling(from)
  }

  dry = match self {
    :out(_, expected) if expected < now => dry_after(now + overdue_guess, calendar, recovery)
    :out(_, expected) => dry_after(expected, calendar, recovery)
    :dirty(since) => dry_after(max(now, since), calendar, recovery)
    :washed(at) => max(now, at + recovery.drying())
    :chilling(since) => return since
    :shelved => now
    :aside => return none
  }

  free_after(dry, calendar, recovery)
}

// For warnings and the desk's plan, a dirty piece's wash may be under way. So its hours run from
// check-in, and it can be signed off at any open moment after that.
pub fn planned_dry(since: Moment, calendar: Calendar, recovery: Recovery, now: Moment) -> Moment {
  calendar.next_open(max(now, calendar.after_work(since, recovery.washing()))) + recovery.drying()
}

// The same as `free_from`, for warnings and the desk's plan.
pub fn Place.planned_from(self, calendar: Calendar, recovery: Recovery, now: Moment) -> Moment? {
  claim if self is :dirty(since) {
    signed_off = calendar.next_open(max(now, calendar.after_work(since, 1h * recovery.wash_hours)))
    result == dry_and_free(signed_off + 1h * recovery.dry_hours, calendar, recovery)
  } else {
    result == @free_from(calendar, recovery, now)
  }

  // A piece that a booking was just accepted on is never too late for the plan.
  claim every at: Moment {
    if @is_free_by(at, calendar, recovery, now) { result is some(from) and from <= at }
  }

  proof if self is :dirty(since) {
    later_start(calendar, since, max(since, now), recovery.washing())
  }

  match self {
    :dirty(since) => free_after(planned_dry(since, calendar, recovery, now), calendar, recovery)
    else => @free_from(calendar, recovery, now)
  }
}

// Where a move leaves a piece, or none if it can't be made from here.
pub fn Place.after(self, move: Move, recovery: Recovery, now: Moment) -> Place? {
  // Whatever is out can be checked in, and its washing hours then start.
  claim if move is :check_in {
    result == if self is :out(_, _) { some(Place.dirty(now)) } else { none }
  }

  condition = @condition(recovery, now)
  match move {
    :check_in if condition is :out | :overdue => :dirty(now)
    :wash if condition is :dirty => :washed(now)
    :chill if condition is :warm => :chilling(now)
    :take_out if self is :chilling(_) => :shelved
    :soil if condition is not :out | :overdue | :dirty => :dirty(now)
    :set_aside if condition is not :aside => :aside
    else => none
  }
}
