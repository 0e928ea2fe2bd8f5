// Shares the pieces out among the bookings, to tell staff what to prepare and what will fall short.
// It's worked out afresh each time and never saved, so it can't change anyone's booking.
import ../share/gear { Line }
import ../share/terms { End }
import ./calendar { Calendar }
import ./planning
import ./schedule { Need, Outlook, Supply }

// A piece, and a booking that it's meant for. If it's late, the pickup is when it can be collected,
// unless it's overdue and so nobody knows.
pub data Stint { tag: Text, need: Need }

// `ready_at` is when the missing pieces could be ready instead. Nobody knows that if one of them is
// overdue or set aside.
pub type Cause = not_in_time(ready_at: Moment?) | no_room

// A line of a booking that will be `missing` pieces short at pickup. `held_by` counts the late
// pieces that it's waiting for, by the id of the loan that has them last. Those may be any
// pantry's.
pub data Risk { need: Need, missing: Int, cause: Cause, held_by: Map<Text, Int> = Map() }

// A booking whose `ends` fall while the warehouse is closed. It keeps its gear all the same.
pub data LockedOut { pickup: Moment, ends: List<End> }

// Both lists are in order of the pickups that were booked, and `locked_out` is by loan id.
pub data Forecast {
  stints: List<Stint> = [],
  risks: List<Risk> = [],
  locked_out: Map<Text, LockedOut> = Map(),
}

pub fn Forecast.new(outlook: Outlook) -> Forecast {
  var forecast = Forecast.of_pieces(outlook)
  forecast.add_crowding(outlook)
  forecast.risks.sort_by(risk => risk.need.pickup)
  for need in outlook.needs {
    ends = planning.closed_ends(outlook.calendar, need.pickup, need.due, none)
    if not ends.is_empty() {
      forecast.locked_out[need.loan_id] = LockedOut { pickup: need.pickup, ends }
    }
  }

  forecast
}

// As if the freezer had room for everything.
pub fn Forecast.of_pieces(outlook: Outlook) -> Forecast {
  var forecast = Forecast {}, supplies = copy outlook.supplies
  for need in outlook.needs.sorted_by(need => need.pickup) {
    forecast.serve(need, edit supplies, outlook.calendar, outlook.now)
  }

  forecast
}

// Gives a need the pieces that have been free for longest, which puts those in the freezer first.
// It gets late ones too, as it would at the door, unless it will have lapsed by then.
fn Forecast.serve(
  edit self,
  need: Need,
  edit supplies: List<Supply>,
  calendar: Calendar,
  now: Moment,
) {
  supplies.sort_by(supply => supply.planned_from)
  hold = need.hold(now)
  var considered = 0, missing: Int = need.quantity, ready_at: Moment? = none, is_guess = false
  var held_by = Map<Text, Int>()
  for edit supply in supplies {
    if supply.model_id != need.model_id { continue }
    (ready, is_late) =
      (supply.planned_from + need.recovery.chilling(), supply.planned_from > hold.from)
    if not is_late { missing -= 1 }
    if is_late and supply.is_overdue { is_guess = true }
    if is_late and supply.last_loan is some(id) { held_by.get_or_insert(id, 0) += 1 }
    if ready < need.due {
      planned = if is_late and not supply.is_overdue {
        put_off(need, ready, calendar)
      } else {
        copy need
      }

      @stints.push(Stint { tag: supply.tag, need: planned })
      supply.planned_from = hold.until
      supply.last_loan = need.loan_id
    }

    considered += 1
    if considered == need.quantity {
      if not is_guess { ready_at = ready }
      break
    }
  }

  if missing > 0 {
    @risks.push(Risk { need, missing, cause: :not_in_time(ready_at), held_by })
  }
}

// The need, as it would be if it were collected at the first open moment from `ready` on. If it
// will have lapsed by then, its piece is still wanted as soon as it can be ready.
fn put_off(need: Need, ready: Moment, calendar: Calendar) -> Need {
  Need { loan_id, model_id, quantity, recovery, due, .. } = need
  opening = calendar.next_open(ready)
  Need(
    calendar,
    loan_id,
    Line { model_id, quantity },
    recovery,
    if opening < due { opening } else { ready },
    due,
  )
}

// No booking overfills the freezer when it's made, but a late pickup or a smaller freezer can.
// Gear that's waiting to be collected keeps its room, and then the bookings that were made first
// do. A line that's short of pieces too gets the worse of the two.
fn Forecast.add_crowding(edit self, outlook: Outlook) {
  uncollected = outlook.needs.filter(it => it.pickup <= outlook.now).sorted_by(it => it.pickup)
  needs = uncollected + outlook.needs.filter(it => it.pickup > outlook.now)
  spans = schedule.chills(needs, outlook.now)
  for i, need in needs {
    short = outlook.slots_short(need, spans[..i + 1])
    if short == 0 { continue }
    missing = min(need.quantity, short.ceil_div(need.recovery.freezer_slots))
    if @risks.any(risk => risk.need == need and risk.missing >= missing) { continue }
    @risks.retain(risk => risk.need != need)
    @risks.push(Risk { need, missing, cause: :no_room })
  }
}

// Their ids, in order of pickup.
pub fn Forecast.loans_at_risk(self) -> List<Text> {
  short = @risks.map(risk => (risk.need.loan_id, risk.need.pickup))
  all = short + @locked_out.map((id, locked) => (id, locked.pickup))
  Set.of(all.sorted_by(it => it.1).map(it => it.0)).keys()
}

pub fn Forecast.is_at_risk(self, loan_id: Str) -> Bool {
  @locked_out.has(loan_id) or @risks.any(risk => risk.need.loan_id == loan_id)
}

pub fn Forecast.closed_ends(self, loan_id: Str) -> List<End> {
  @locked_out.get(loan_id)?.ends else []
}

pub fn Forecast.risks_for(self, loan_id: Str) -> List<Risk> {
  @risks.filter(risk => risk.need.loan_id == loan_id)
}

// The ids of the loans that any of `risks` is waiting for, once each.
pub fn loans_holding_up(risks: [Risk]) -> List<Text> {
  Set.of(risks.flat_map(risk => risk.held_by.keys())).keys()
}

// Whether a booking that's in both is shorter of anything here than it was `before`.
pub fn Forecast.is_worse_than(self, before: Forecast) -> Bool {
  @risks.any(risk => {
    earlier =
      before.risks_for(risk.need.loan_id).filter(it => it.need.model_id == risk.need.model_id)
    risk.missing > earlier.sum(it => it.missing)
  })
}
