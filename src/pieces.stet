// One physical piece of gear, and its round: out, dirty, drying, chilling, ready.
import ../share/gear { Condition, Recovery }
import ../share/moves { Move }

// The last thing that was done to a piece. Drying and chilling finish by themselves.
pub type Place =
  | out(loan_id: Text, expected: Moment)
  | dirty(since: Moment)
  | washed(at: Moment)
  | chilling(since: Moment)
  | shelved  // taken out of the freezer
  | aside    // broken, lost or retired

pub data Piece { model_id: Text, place: Place }

pub fn Place.condition(self, recovery: Recovery, now: Moment) -> Condition {
  // A piece is ready when it has had all of its chill, or when it needs none and has dried.
  claim (result is :ready) == match self {
    :chilling(since) => since + 1h * recovery.chill_hours <= now
    :washed(at) => recovery.chill_hours == 0 and at + 1h * recovery.dry_hours <= now
    :shelved => recovery.chill_hours == 0
    else => false
  }

  // It's warm, and so may go into the freezer, when it's clean and dry and needs a chill.
  claim (result is :warm) == match self {
    :washed(at) => recovery.chill_hours > 0 and at + 1h * recovery.dry_hours <= now
    :shelved => recovery.chill_hours > 0
    else => false
  }

  claim (result is :dirty) == (self is :dirty(_))
  claim (result is :out | :overdue) == (self is :out(_, _))
  claim (result is :overdue) == (self is :out(_, expected) and expected < now)

  match self {
    :out(_, expected) => if expected < now { :overdue } else { :out }
    :dirty(_) => :dirty
    :washed(at) if now < at + recovery.drying() => :drying
    :washed(_) | :shelved => if recovery.chill_hours == 0 { :ready } else { :warm }
    :chilling(since) => if now < since + recovery.chilling() { :chilling } else { :ready }
    :aside => :aside
  }
}

// Whether a piece can be back, washed and dry by `at`, with its chill counting from then. A wash
// that hasn't been signed off still takes all of its hours, however long the piece has been dirty.
// An overdue piece is taken to be back 7 days from now.
pub spec fn Place.is_free_by(self, at: Moment, recovery: Recovery, now: Moment) -> Bool {
  cleaning = 1h * (recovery.wash_hours + recovery.dry_hours)
  drying = 1h * recovery.dry_hours
  match self {
    :out(_, expected) if expected < now => now + 24h * 7 + cleaning <= at
    :out(_, expected) => expected + cleaning <= at
    :dirty(since) => since + cleaning <= at and now + cleaning <= at
    :washed(signed_off) => signed_off + drying <= at and now <= at
    :chilling(since) => since <= at
    :shelved => now <= at
    :aside => false
  }
}

// Nobody knows when an overdue piece will be back, so it's always taken to be this far off.
const overdue_guess = 24h * 7

// The earliest time from which a new promise can count a piece's chill. That's in the past only for
// one that has been chilling since then. It's none if the piece is set aside.
pub fn Place.free_from(self, recovery: Recovery, now: Moment) -> Moment? {
  claim (result is none) == (self is :aside)
  claim every at: Moment {
    (result is some(from) and from <= at) == @is_free_by(at, recovery, now)
  }

  // Nothing is counted on while it would still be away, dirty or wet, or for a chill that it
  // hasn't had.
  claim if result is some(from) and from < now { self == :chilling(from) }
  claim if result is some(from) {
    match self {
      :out(_, expected) if expected < now =>
        from >= now + 24h * 7 + 1h * (recovery.wash_hours + recovery.dry_hours)
      :out(_, expected) => from >= expected + 1h * (recovery.wash_hours + recovery.dry_hours)
      :dirty(_) => from >= now + 1h * (recovery.wash_hours + recovery.dry_hours)
      :washed(at) => from >= at + 1h * recovery.dry_hours
      :aside => false
      else => true
    }
  }

  match self {
    :out(_, expected) if expected < now => now + overdue_guess + recovery.cleaning()
    :out(_, expected) => expected + recovery.cleaning()
    :dirty(since) => max(now, since) + recovery.cleaning()
    :washed(at) => max(now, at + recovery.drying())
    :chilling(since) => since
    :shelved => now
    :aside => none
  }
}

// The same, for warnings and the desk's plan. A dirty piece's wash may be under way, so its hours
// run from check-in, and it can be signed off at any moment after that.
pub fn Place.planned_from(self, recovery: Recovery, now: Moment) -> Moment? {
  claim if self is :dirty(since) {
    result == max(now, since + 1h * recovery.wash_hours) + 1h * recovery.dry_hours
  } else {
    result == @free_from(recovery, now)
  }

  // A piece that a booking was just accepted on is never too late for the plan.
  claim every at: Moment {
    if @is_free_by(at, recovery, now) { result is some(from) and from <= at }
  }

  match self {
    :dirty(since) => max(now, since + recovery.washing()) + recovery.drying()
    else => @free_from(recovery, now)
  }
}

// Where a move leaves a piece, or none if it can't be made from here.
pub fn Place.after(self, move: Move, recovery: Recovery, now: Moment) -> Place? {
  // Whatever is out can be checked in, and its washing hours then start.
  claim if move is :check_in {
    result == if self is :out(_, _) { some(Place.dirty(now)) } else { none }
  }

  condition = @condition(recovery, now)
  match move {
    :check_in if condition is :out | :overdue => :dirty(now)
    :wash if condition is :dirty => :washed(now)
    :chill if condition is :warm => :chilling(now)
    :take_out if self is :chilling(_) => :shelved
    :soil if condition is not :out | :overdue | :dirty => :dirty(now)
    :set_aside if condition is not :aside => :aside
    else => none
  }
}
