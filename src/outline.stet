// One piece's time ahead.
import ../share/gear { Recovery }
import ./calendar { Calendar }
import ./pieces { Place, dry_after, planned_dry }
import ./schedule { Need }

pub type Step = wash_by(Moment) | chill_by(Moment)

// What staff have to do, and by when, for the piece to make its next pickup.
pub fn next_step(
  place: Place,
  calendar: Calendar,
  recovery: Recovery,
  next: Need?,
  now: Moment,
) -> Step? {
  // No deadline needs anyone in the warehouse while it's closed.
  claim if result is some(:wash_by(at) | :chill_by(at)) { calendar.is_open(at) }

  need = try next
  chill_start = chill_by(need, calendar, now)
  match place {
    :dirty(_) =>
      :wash_by(calendar.last_open((chill_start else need.hold(now).from) - recovery.drying()))
    :washed(_) | :shelved => :chill_by(try chill_start)
    else => none
  }
}

// The last open moment at which a need's chill can start, or none if it has no chill.
pub fn chill_by(need: Need, calendar: Calendar, now: Moment) -> Moment? {
  claim if result is some(at) { calendar.is_open(at) }

  if need.recovery.chill_hours > 0 { calendar.last_open(need.hold(now).from) } else { none }
}

// When the drying or the chill that it's in the middle of will be done.
pub fn done_at(place: Place, recovery: Recovery) -> Moment? {
  match place {
    :washed(at) => at + recovery.drying()
    :chilling(since) => since + recovery.chilling()
    else => none
  }
}

pub type Phase = out | overdue | cleaning | chilling
pub data Bar { phase: Phase, from: Moment, until: Moment }

pub const horizon = 24h * 7

// What it will be doing from now to the horizon, in order. `needs` are those that it's planned for.
pub fn bars(
  place: Place,
  calendar: Calendar,
  recovery: Recovery,
  needs: [Need],
  now: Moment,
) -> List<Bar> {
  if place.condition(recovery, now) is :overdue {
    return [Bar { phase: :overdue, from: now, until: now + horizon }]
  }

  var all = present_bars(place, calendar, recovery, now)
  for need in needs {
    pickup = max(need.pickup, now)
    all.push(Bar {
      phase: :chilling,
      from: chill_by(need, calendar, now) else pickup,
      until: pickup,
    })

    all += loan_bars(pickup, need.due, calendar, recovery)
  }

  all
    .map(bar => Bar { ..bar, from: max(bar.from, now), until: min(bar.until, now + horizon) })
    .filter(bar => bar.from < bar.until)
}

fn present_bars(place: Place, calendar: Calendar, recovery: Recovery, now: Moment) -> List<Bar> {
  match place {
    :out(_, expected) => loan_bars(now, expected, calendar, recovery)
    :dirty(since) => [
      Bar { phase: :cleaning, from: now, until: planned_dry(since, calendar, recovery, now) },
    ]
    :washed(at) => [Bar { phase: :cleaning, from: now, until: at + recovery.drying() }]
    :chilling(since) => [Bar { phase: :chilling, from: now, until: since + recovery.chilling() }]
    :shelved | :aside => []
  }
}

fn loan_bars(pickup: Moment, due: Moment, calendar: Calendar, recovery: Recovery) -> List<Bar> {
  [
    Bar { phase: :out, from: pickup, until: due },
    Bar { phase: :cleaning, from: due, until: dry_after(due, calendar, recovery) },
  ]
}
