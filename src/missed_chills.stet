// A line that has lacked room since its chill was due to start has missed that chill. Once the
// booking in its way has been collected nothing would show that, and it would be served first, as a
// late pickup is. So each hand-over saves those lines, and they're rationed from then on.
import ./forecast { Forecast, Rations }
import ./schedule { LineId, Outlook }
import ./sharing { share_room_and_pieces }

// Only `pieces` of this line had room.
pub data MissedChill { loan_id: Text, model_id: Text, pickup: Moment, pieces: Int }

fn as_rations(missed: [MissedChill]) -> Rations {
  Map.of(missed, it => {
    (LineId { loan_id: it.loan_id, model_id: it.model_id, pickup: it.pickup }, it.pieces)
  })
}

// What a hand-over saves. It leaves out a line that lacks room just because someone is at the door.
pub fn so_far(outlook: Outlook) -> List<MissedChill> {
  saved = as_rations(outlook.missed_chills)
  current = share_room_and_pieces(outlook, rations(outlook), :as_planned).rations
  outlook.needs.filter(need => need.in_by < outlook.now).filter_map(need => {
    pieces = try [saved.get(need.line_id()), current.get(need.line_id())].filter_map(it => it).min()
    MissedChill { loan_id: need.loan_id, model_id: need.model_id, pickup: need.pickup, pieces }
  })
}

// A line that has missed its chill gets more room only if that costs nobody else. Each is tried
// against just the bookings that it can meet, and then the outcome against all of them.
pub fn rations(outlook: Outlook) -> Rations {
  if outlook.missed_chills.is_empty() { return Map() }
  saved = as_rations(outlook.missed_chills)
  lines = outlook.needs.filter(need => saved.has(need.line_id()))
  near = outlook.during(outlook.now, lines.map(it => it.recovered).max() else return Map())
  var raised = copy saved, best = Trial(near, saved)
  for id, pieces in saved {
    raised[id] = (lines.first_where(it => it.line_id() == id) else continue).quantity
    trial = Trial(near, raised)
    if trial.is_worse_than(best) { raised[id] = pieces } else { best = trial }
  }

  if Trial(outlook, raised).is_worse_than(Trial(outlook, saved)) { saved } else { raised }
}

// What some rations lead to if late pantries come when they're planned for, and if they never do.
data Trial { if_collected: Forecast, if_not: Forecast }

fn Trial.new(outlook: Outlook, tried: Rations) -> Trial {
  Trial {
    if_collected: share_room_and_pieces(outlook, tried, :as_planned),
    if_not: share_room_and_pieces(outlook, tried, :until_return),
  }
}

fn Trial.is_worse_than(self, other: Trial) -> Bool {
  @if_collected.is_worse_than(other.if_collected) or @if_not.is_worse_than(other.if_not)
}
