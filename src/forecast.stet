// What staff have to prepare for each booking, and what will fall short. sharing.stet works that
// out afresh each time, and it changes nobody's booking.
import ../share/terms { End }
import ./missed_chills
import ./planning
import ./schedule { LineId, Need, Outlook, Wait }
import ./sharing
import ./timeline { Span }

// A piece, and a booking that it's meant for. If it's late, the pickup is when it can be collected,
// unless it's overdue and so nobody knows.
pub data Stint { tag: Text, need: Need }

// `ready_at` is when the missing pieces could be ready instead. Nobody knows that if one of them is
// overdue or set aside.
pub type Cause = not_in_time(ready_at: Moment?) | no_room

// A line of a booking that will be `missing` pieces short at pickup. `held_by` counts the late
// pieces that it's waiting for, by the id of the loan that has them last. Those may be any
// pantry's.
pub data Risk { need: Need, missing: Int, cause: Cause, held_by: Map<Text, Int> = Map() }

// A booking whose `ends` fall while the warehouse is closed. It keeps its gear all the same.
pub data LockedOut { pickup: Moment, ends: List<End> }

// How many of a line's pieces may have freezer room, for each line that lacks room or has lacked
// it.
pub type Rations = Map<LineId, Int>

// The lists are in order of the pickups that were booked, and `locked_out` is by loan id. Only the
// pieces that have room get a stint. `standby` has others to wash for the rest, in case room comes
// free, and keeps them from nobody. `rations` has the room that lines have now.
pub data Forecast {
  stints: List<Stint> = [],
  standby: List<Stint> = [],
  rations: Rations = Map(),
  risks: List<Risk> = [],
  locked_out: Map<Text, LockedOut> = Map(),
}

pub fn Forecast.new(outlook: Outlook) -> Forecast {
  var forecast = Forecast.ignoring_closed_ends(outlook)
  for need in outlook.needs {
    ends = planning.closed_ends(outlook.calendar, need.pickup, need.due, none)
    if not ends.is_empty() {
      forecast.locked_out[need.loan_id] = LockedOut { pickup: need.pickup, ends }
    }
  }

  forecast
}

fn Forecast.ignoring_closed_ends(outlook: Outlook) -> Forecast {
  sharing.share_room_and_pieces(outlook, missed_chills.rations(outlook), :until_return)
}

// A wait for each line of each booking that will be collected late, for the sake of late pieces.
pub fn waits(outlook: Outlook) -> List<Wait> {
  claim every wait in result {
    any need in outlook.needs { need.loan_id == wait.loan_id }
  }

  forecast = Forecast.ignoring_closed_ends(outlook)
  by_loan = forecast.stints.group_by(it => it.need.loan_id)
  outlook.needs.filter_map(need => {
    planned = try by_loan.get(need.loan_id)
    until = try planned.map(it => it.need.pickup).max()
    if need.pickup <= outlook.now or until == need.pickup { return none }
    Wait {
      loan_id: need.loan_id,
      model_id: need.model_id,
      room: Span { ..need.chill(outlook.now), from: need.pickup, until },
      slots_held: forecast.room_for(need) * need.recovery.freezer_slots,
      collections: planned
        .filter(it => it.need.model_id == need.model_id)
        .map(it => it.need.pickup),
    }
  })
}

// How many of a line's pieces have freezer room.
pub fn Forecast.room_for(self, need: Need) -> Int {
  @rations.get(need.line_id()) else need.quantity
}

// Their ids, in order of pickup.
pub fn Forecast.loans_at_risk(self) -> List<Text> {
  short = @risks.map(risk => (risk.need.loan_id, risk.need.pickup))
  all = short + @locked_out.map((id, locked) => (id, locked.pickup))
  Set.of(all.sorted_by(it => it.1).map(it => it.0)).keys()
}

pub fn Forecast.is_at_risk(self, loan_id: Str) -> Bool {
  @locked_out.has(loan_id) or @risks.any(risk => risk.need.loan_id == loan_id)
}

pub fn Forecast.closed_ends(self, loan_id: Str) -> List<End> {
  @locked_out.get(loan_id)?.ends else []
}

pub fn Forecast.risks_for(self, loan_id: Str) -> List<Risk> {
  @risks.filter(risk => risk.need.loan_id == loan_id)
}

// The ids of the loans that any of `risks` is waiting for, once each.
pub fn loans_holding_up(risks: [Risk]) -> List<Text> {
  Set.of(risks.flat_map(risk => risk.held_by.keys())).keys()
}

// Whether a booking that's in both is shorter of anything here than it was `before`.
pub fn Forecast.is_worse_than(self, before: Forecast) -> Bool {
  earlier = Map.of(before.risks, it => ((it.need.loan_id[..], it.need.model_id[..]), it.missing))
  @risks.any(it => it.missing > (earlier.get((it.need.loan_id[..], it.need.model_id[..])) else 0))
}
