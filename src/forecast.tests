import ./outlook_helpers { Few, Soon, Wish, always, hour, outlook, pack, packs, small_stock }
import ./pieces { Piece, Place }
import ./planning
import ./schedule { Supply }

fn risks_in(stock: Outlook) -> List<(Text, Int, Cause)> {
  Forecast(stock).risks.map(risk => (risk.need.loan_id, risk.missing, risk.cause))
}

fn outlook_at(now: Moment, places: Map<Text, Place>, needs: List<Need>) -> Outlook {
  var supplies = List<Supply>()
  for tag, place in places {
    piece = Piece { model_id: "pack", place }
    supplies.push(planning.supply_of(tag, piece, always(), pack, now) else continue)
  }

  Outlook { now, calendar: always(), freezer_slots: 99, supplies, needs }
}

test "a spare covers for a late pack, and without one the booking misses its chill" {
  booked = [packs("a", 2, 10, 12)]
  expect risks_in(outlook([0, 7, 6], booked)).is_empty()
  expect risks_in(outlook([0, 7, 9], booked)) == [("a", 1, :not_in_time(hour(11)))]
  expect risks_in(outlook([0], booked)) == [("a", 1, :not_in_time(none))]
}

test "the earlier pickup is served first, and then the earlier booking" {
  late = Cause.not_in_time(hour(19))
  expect risks_in(outlook([0], [packs("a", 1, 11, 12), packs("b", 1, 10, 12)])) == [("a", 1, late)]
  expect risks_in(outlook([0], [packs("a", 1, 10, 12), packs("b", 1, 10, 12)])) == [("b", 1, late)]
}

test "a late pack is kept for the earlier pickup, unless that will have lapsed by then" {
  (late, next) = (Cause.not_in_time(hour(11)), packs("b", 1, 12, 30))
  expect risks_in(outlook([7], [packs("a", 1, 10, 12), next]))
    == [("a", 1, late), ("b", 1, :not_in_time(hour(19)))]
  expect risks_in(outlook([7], [packs("a", 1, 10, 11), next])) == [("a", 1, late)]
}

test "a pack that's in the freezer goes before a warm one" {
  expect Forecast(outlook([0, -2], [packs("a", 1, 10, 12)])).stints.map(it => it.tag) == ["G1"]
}

test "when the freezer is too small, the later booking loses its room" {
  booked = [packs("a", 2, 11, 12), packs("b", 2, 10, 12)]
  expect risks_in(outlook([0, 0, 0, 0], booked, freezer_slots: 3)) == [("b", 1, :no_room)]
}

test "a line that's short of both packs and room is as short as the worse of them makes it" {
  booked = [packs("a", 3, 10, 12)]
  expect risks_in(outlook([0, 0], booked, freezer_slots: 1)) == [("a", 2, :no_room)]
  expect risks_in(outlook([0], booked, freezer_slots: 2)) == [("a", 2, :not_in_time(none))]
}

test "a line that's as short of room as of packs is flagged for the room" {
  expect risks_in(outlook([0], [packs("a", 3, 10, 12)], freezer_slots: 1)) == [("a", 2, :no_room)]
}

test "a booking that lacks room takes none from a later one, and none of its packs" {
  booked = [packs("a", 2, 10, 12), packs("b", 2, 12, 20), packs("c", 2, 15, 20)]
  expect risks_in(outlook([0, 0, 0, 0], booked, freezer_slots: 2)) == [("b", 2, :no_room)]
}

test "a booking with room for one doesn't take it from the packs that are chilling for another" {
  booked = [packs("a", 2, 3, 12), packs("b", 2, 2, 12)]
  stints = Forecast(outlook([-1, -1, 0, 0], booked, freezer_slots: 3)).stints
  expect stints.map(it => (it.tag[..], it.need.loan_id[..]))
    == [("G2", "b"), ("G0", "a"), ("G1", "a")]
}

test "an accepted booking is served, and puts no other at risk, even after a late return" (
  free_from: [Soon; 5],
  room: Few,
  earlier: [Wish; 3],
  wish: Wish,
) {
  // The earlier ones aren't checked, so some of them are at risk already.
  var stock = small_stock(free_from, 2 + 2 * room)
  for i, other in earlier { stock.needs += other.needs("{i}") }
  stock.waits = waits(stock)
  if stock.obstacle(wish.needs("new")) is not none { return }
  before = Forecast(stock)
  stock.needs += wish.needs("new")
  expect not Forecast(stock).is_worse_than(before)
}

test "every piece that's booked is planned in time or reported missing, and none is used twice" (
  free_from: [Soon; 5],
  wishes: [Wish; 4],
) {
  var stock = small_stock(free_from, 99)
  for i, wish in wishes { stock.needs += wish.needs("{i}") }
  Forecast { stints, risks, .. } = Forecast(stock)
  for need in stock.needs {
    own = stints.filter(it => it.need.loan_id == need.loan_id and it.need.model_id == need.model_id)
    missing = risks.filter(it => it.need == need).sum(it => it.missing)
    expect own.count(it => it.need == need) + missing == need.quantity and own.size <= need.quantity
  }

  for i, stint in stints {
    recovery = stint.need.recovery
    chill_start = stint.need.pickup - 1h * recovery.chill_hours
    expect stock.supplies.any(it => it.tag == stint.tag and it.from <= chill_start)
    for previous in stints[..i].filter(it => it.tag == stint.tag) {
      expect previous.need.due + 1h * (recovery.wash_hours + recovery.dry_hours) <= chill_start
    }
  }
}

test "uncollected gear keeps just the room that it had at its pickup, and what isn't flagged fits" (
  room: Few,
  wishes: [Wish; 5],
  hours_later: Soon,
) {
  // There are frozen packs to spare, so only room can be lacking.
  var stock = outlook(List.filled(15, -9), [], freezer_slots: 3 + room)
  for i, wish in wishes {
    need = packs("{i}", wish.packs + 1, wish.pickup + 1, 20)
    if stock.obstacle([need]) is none { stock.needs.push(need) }
  }

  stock.now = hour(hours_later)
  forecast = Forecast(stock)
  for need in stock.needs.filter(it => it.pickup <= stock.now) {
    at_pickup = Forecast(Outlook { ..stock, now: need.pickup - 1m })
    expect forecast.risks_for(need.loan_id) == at_pickup.risks_for(need.loan_id)
  }

  for n in hours_later..20 {
    inside = stock.needs.filter(it => it.pickup <= stock.now or hour(n) < it.pickup <= hour(n + 4))
    expect inside.sum(it => it.quantity - forecast.risks_for(it.loan_id).sum(risk => risk.missing))
      <= stock.freezer_slots
  }
}

// ## Overdue packs

type Away = overdue | back_at(Soon)

// It's a week before `guess`, and an overdue pack was expected at `expected`.
fn week_ahead(guess: Moment, lent: [Away], wishes: [Wish], expected: Moment) -> Forecast {
  var places = Map<Text, Place>(), needs = List<Need>()
  for i, away in lent {
    places["G{i}"] = :out("lent", if away is :back_at(n) { hour(n) } else { expected })
  }

  for i, wish in wishes {
    needs.push(packs("{i}", wish.packs + 1, 2 * wish.pickup, 2 * wish.pickup + 1 + 4 * wish.length))
  }

  Forecast(outlook_at(guess - 24h * 7, places, needs))
}

test "a warning gives a time only if none of the packs that it's missing is overdue" {
  var stock = outlook([each(0, 7), 9], [packs("a", 2, 10, 20)])
  stock.supplies[0].is_overdue = true
  is_in_time = stock.supplies[0].from == hour(0)
  expect risks_in(stock)
    == if is_in_time { [("a", 1, :not_in_time(hour(13)))] } else { [("a", 2, :not_in_time(none))] }
}

test "an overdue pack is planned and missed just as if it were expected in 7 days" (
  guess: Soon,
  lent: [Away; 4],
  wishes: [Wish; 4],
) {
  overdue = week_ahead(hour(guess), lent, wishes, hour(-999))
  expected = week_ahead(hour(guess), lent, wishes, hour(guess))
  expect overdue.risks.map(it => (it.need, it.missing, it.held_by))
    == expected.risks.map(it => (it.need, it.missing, it.held_by))
  expect overdue.stints.map(it => (it.tag, it.need.loan_id))
    == expected.stints.map(it => (it.tag, it.need.loan_id))
}

// The guess is at a minute past, and all that's booked or recorded is on the hour.
test "no time in a plan or a warning comes from the guess, or counts on an overdue pack" (
  guess: Soon,
  lent: [Away; 4],
  wishes: [Wish; 4],
) {
  Forecast { stints, risks, .. } = week_ahead(hour(guess) + 1m, lent, wishes, hour(-999))
  expect stints.all(it => it.need.pickup == it.need.pickup.round_down(1h))
  for risk in risks {
    :not_in_time(some(ready)) = risk.cause else continue
    expect ready == ready.round_down(1h)
    expect lent.count(it => it is :back_at(n) and hour(n + 7) <= ready) >= risk.missing
  }
}

// ## Who has the pieces that a line is waiting for

fn holders_in(places: [Place], needs: List<Need>) -> List<(Text, List<(Text, Int)>)> {
  Forecast(outlook_at(hour(0), tagged(places), needs)).risks.map(risk => {
    (risk.need.loan_id, risk.held_by.map((id, count) => (id, count)))
  })
}

fn tagged(places: [Place]) -> Map<Text, Place> {
  var found = Map<Text, Place>()
  for i, place in places { found["G{i}"] = place }
  found
}

fn lent(id: Str, until: Int) -> Place { :out(id, hour(until)) }

test "a line waits for the soonest of the late packs, and a tie goes as in the plan" {
  places = [lent("x", 6), lent("y", 5), lent("in time", 3), lent("z", 5), lent("y", 4)]
  expect holders_in(places, [packs("a", 1, 10, 20)]).is_empty()
  expect holders_in(places, [packs("a", 3, 10, 20)]) == [("a", [("y", 2)])]
  expect holders_in(places, [packs("a", 4, 10, 20)]) == [("a", [("y", 2), ("z", 1)])]
}

test "an earlier booking has a late pack last, unless it will have lapsed by then" {
  next = packs("b", 1, 11, 30)
  expect holders_in([lent("x", 5)], [packs("a", 1, 10, 13), next])
    == [("a", [("x", 1)]), ("b", [("a", 1)])]
  expect holders_in([lent("x", 5)], [packs("a", 1, 10, 12), next])
    == [("a", [("x", 1)]), ("b", [("x", 1)])]
}

test "nobody has a pack that's in the warehouse or set aside" {
  places = [Place.dirty(hour(0)), :aside, lent("x", 5)]
  expect holders_in(places, [packs("a", 3, 5, 20)]) == [("a", [("x", 1)])]
}

test "a line that's shown as short of room names nobody, though its packs are late too" {
  var stock =
    outlook_at(hour(0), tagged([Place.shelved, :shelved, lent("x", 5)]), [packs("a", 3, 10, 20)])
  stock.freezer_slots = each(1, 2, 3)
  expect Forecast(stock).risks.map(it => (it.cause is :no_room, it.held_by.keys()))
    == if stock.freezer_slots < 3 { [(true, [])] } else { [(false, ["x"])] }
}

type Whereabouts = shelved | dirty | aside | overdue(loan: Few) | out(loan: Few, until: Soon)

fn scattered(spots: [Whereabouts], wishes: [Wish]) -> (Map<Text, Place>, Outlook) {
  places = tagged(spots.map(spot => match spot {
    :shelved => Place.shelved
    :dirty => :dirty(hour(0))
    :aside => :aside
    :overdue(loan) => lent("overdue {loan}", -1)
    :out(loan, until) => lent("out {loan}", until)
  }))

  var needs = List<Need>()
  for i, wish in wishes {
    needs.push(packs("{i}", wish.packs + 1, 2 * wish.pickup, 2 * wish.pickup + 1 + 6 * wish.length))
  }

  stock = outlook_at(hour(0), places, needs)
  (places, stock)
}

data LatePack { tag: Text, ready: Moment, loan_id: Text? }

// Works out from the places and the desk's plan which packs would be late for a need, soonest
// first.
fn late_packs(
  places: Map<Text, Place>,
  needs: [Need],
  plan: [Stint],
  need: Need,
) -> List<LatePack> {
  queue = needs.sorted_by(it => it.pickup).map(it => it.loan_id)
  ahead = queue[..queue.find(need.loan_id) else never]
  var found = List<LatePack>()
  for tag, place in places {
    if plan.last_where(it => it.tag == tag and ahead.has(it.need.loan_id)) is some(last) {
      found.push(LatePack { tag, ready: last.need.due + 7h, loan_id: last.need.loan_id })
      continue
    }

    found.push(match place {
      :out(id, back) if back < hour(0) => LatePack { tag, ready: hour(24 * 7 + 7), loan_id: id }
      :out(id, back) => LatePack { tag, ready: back + 7h, loan_id: id }
      :dirty(_) => LatePack { tag, ready: hour(7), loan_id: none }
      :shelved => LatePack { tag, ready: hour(4), loan_id: none }
      else => continue
    })
  }

  found.filter(it => it.ready > need.pickup).sorted_by(it => it.ready)
}

test "the loans that are named are those that have the awaited packs last, in the desk's plan" (
  spots: [Whereabouts; 5],
  wishes: [Wish; 4],
) {
  (places, stock) = scattered(spots, wishes)
  Forecast { stints, risks, .. } = Forecast(stock)
  for risk in risks {
    late = late_packs(places, stock.needs, stints, risk.need)
    last = late[..min(risk.missing, late.size)].last()
    expect risk.held_by.values().sum() <= risk.missing
    expect risk.held_by.all((id, count) => count > 0 and late.any(it => it.loan_id == id))
    for id in late.filter_map(it => it.loan_id) {
      (named, own) = (risk.held_by.get(id) else 0, late.filter(it => it.loan_id == id))
      cutoff = last?.ready else never
      if cutoff < risk.need.due {
        expect named == own.count(piece => {
          stints.any(it => it.tag == piece.tag and it.need.loan_id == risk.need.loan_id)
        })
      }

      // The plan doesn't show how a tie went if the booking will have lapsed by then.
      expect own.count(it => it.ready < cutoff) <= named <= own.count(it => it.ready <= cutoff)
    }

    unnamed = min(risk.missing, late.size) - risk.held_by.values().sum()
    expect unnamed <= late.count(it => it.loan_id is none)
  }
}

test "who has the packs makes no difference to the plan, or to a warning's count or time" (
  spots: [Whereabouts; 5],
  wishes: [Wish; 4],
) {
  (_, stock) = scattered(spots, wishes)
  nameless = Outlook {
    ..stock,
    supplies: stock.supplies.map(it => Supply { ..it, last_loan: none }),
  }

  expect risks_in(stock) == risks_in(nameless)
  expect Forecast(stock).stints == Forecast(nameless).stints
}
