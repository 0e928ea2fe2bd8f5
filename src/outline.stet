// One piece's time ahead. In each function, `needs` are those that it's planned for, in order.
import ../share/gear { Recovery }
import ./pieces { Place }
import ./schedule { Need }

pub type Step = wash_by(Moment) | chill_by(Moment)

// What staff have to do, and by when, for the piece to make its next pickup.
pub fn next_step(place: Place, recovery: Recovery, needs: [Need], now: Moment) -> Step? {
  chill_start = (try needs.first()).hold(now).from
  match place {
    :dirty(_) => :wash_by(chill_start - recovery.drying())
    :washed(_) | :shelved if recovery.chill_hours > 0 => :chill_by(chill_start)
    else => none
  }
}

// When the drying or the chill that it's in the middle of will be done.
pub fn done_at(place: Place, recovery: Recovery) -> Moment? {
  match place {
    :washed(at) => at + recovery.drying()
    :chilling(since) => since + recovery.chilling()
    else => none
  }
}

pub type Phase = out | overdue | cleaning | chilling
pub data Bar { phase: Phase, from: Moment, until: Moment }

pub const horizon = 24h * 7

// What it will be doing from now to the horizon, in order.
pub fn bars(place: Place, recovery: Recovery, needs: [Need], now: Moment) -> List<Bar> {
  if place.condition(recovery, now) is :overdue {
    return [Bar { phase: :overdue, from: now, until: now + horizon }]
  }

  var all = present_bars(place, recovery, now)
  for need in needs {
    pickup = max(need.pickup, now)
    all.push(Bar { phase: :chilling, from: need.hold(now).from, until: pickup })
    all += loan_bars(pickup, need.due, recovery)
  }

  all
    .map(bar => Bar { ..bar, from: max(bar.from, now), until: min(bar.until, now + horizon) })
    .filter(bar => bar.from < bar.until)
}

fn present_bars(place: Place, recovery: Recovery, now: Moment) -> List<Bar> {
  match place {
    :out(_, expected) => loan_bars(now, expected, recovery)
    :dirty(_) | :washed(_) => [
      Bar { phase: :cleaning, from: now, until: place.planned_from(recovery, now) else now },
    ]
    :chilling(since) => [Bar { phase: :chilling, from: now, until: since + recovery.chilling() }]
    :shelved | :aside => []
  }
}

fn loan_bars(pickup: Moment, due: Moment, recovery: Recovery) -> List<Bar> {
  [
    Bar { phase: :out, from: pickup, until: due },
    Bar { phase: :cleaning, from: due, until: due + recovery.cleaning() },
  ]
}
