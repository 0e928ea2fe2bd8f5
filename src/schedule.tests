pub const pack = Recovery { wash_hours: 2, dry_hours: 1, chill_hours: 4, freezer_slots: 1 }
const plate = Recovery { wash_hours: 1, dry_hours: 0, chill_hours: 2, freezer_slots: 2 }

pub fn hour(n: Int) -> Moment { Moment.epoch() + 1h * n }

pub fn always() -> Calendar { Calendar.always_open() }

pub fn packs(loan_id: Str, quantity: Quantity, pickup: Int, due: Int) -> Need {
  Need(always(), loan_id, Line { model_id: "pack", quantity }, pack, hour(pickup), hour(due))
}

// It's hour 0, and each pack is free from the hour that's given.
pub fn outlook(free_from: [Int], needs: List<Need>, freezer_slots: Slots = 9) -> Outlook {
  var supplies = List<Supply>()
  for i, from in free_from {
    supplies.push(Supply {
      tag: "G{i}",
      model_id: "pack",
      from: hour(from),
      planned_from: hour(from),
      is_overdue: false,
      last_loan: none,
    })
  }

  Outlook { now: hour(0), calendar: always(), freezer_slots, supplies, needs }
}

test "a warm pack needs its whole chill, and one in the freezer has a head start" {
  expect outlook([0], []).obstacle([packs("a", 1, 4, 6)]) is none
  expect outlook([0], []).obstacle([packs("a", 1, 3, 6)]) == :too_few("pack", 0)
  expect outlook([-1], []).obstacle([packs("a", 1, 3, 6)]) is none
}

test "a loan's recovery has to fit before the next pickup, whichever was booked first" {
  booked = outlook([0], [packs("a", 1, 20, 22)])
  expect booked.obstacle([packs("b", 1, 29, 30)]) is none
  expect booked.obstacle([packs("b", 1, 28, 30)]) == :too_few("pack", 0)
  expect booked.obstacle([packs("b", 1, 10, 13)]) is none
  expect booked.obstacle([packs("b", 1, 10, 14)]) == :too_few("pack", 0)
}

test "two short loans share one pack, which leaves the other for a long loan" {
  booked = outlook([0, 0], [packs("a", 1, 5, 6), packs("b", 1, 30, 31)])
  expect booked.obstacle([packs("c", 1, 5, 40)]) is none
}

test "the freezer can be filled but not overfilled, and a pickup frees its room" {
  booked = outlook([0, 0, 0, 0], [packs("a", 2, 10, 12)], freezer_slots: 3)
  expect booked.obstacle([packs("b", 1, 13, 15)]) is none
  expect booked.obstacle([packs("b", 2, each(7, 13), 15)]) == :no_room(1)
  expect booked.obstacle([packs("b", 2, each(6, 14), 15)]) is none
}

test "gear that hasn't been collected keeps its freezer room" {
  waiting = outlook([-9, -9, 0], [packs("a", 2, -1, 8)], freezer_slots: 2)
  expect waiting.obstacle([packs("b", 1, 11, 15)]) == :no_room(1)
  expect waiting.obstacle([packs("b", 1, 12, 15)]) is none
}

// ## Against a search of every plan

pub type Few = Int where 0 <= it <= 2
pub type Soon = Int where 0 <= it <= 15
pub data Ask { packs: Few, plates: Few, pickup: Soon, length: Few }

pub fn Ask.needs(self, loan_id: Str) -> List<Need> {
  (pickup, due) = (hour(@pickup + 1), hour(@pickup + 2 + @length))
  var needs = List<Need>()
  for (model_id, count, recovery) in [("pack", @packs, pack), ("plate", @plates, plate)] {
    quantity = Quantity.of(count) else continue
    needs.push(Need(always(), loan_id, Line { model_id, quantity }, recovery, pickup, due))
  }

  needs
}

// Three packs and two plates, some of which may be in the freezer already.
pub fn small_stock(free_from: [Soon; 5], freezer_slots: Slots) -> Outlook {
  var stock = outlook(free_from.map(n => n - 4), [], freezer_slots)
  for i in 3..5 { stock.supplies[i].model_id = "plate" }
  stock
}

// Tries every piece for each of `units`, which are for one piece each, and follows the clock an
// hour at a time. `given` has the pieces of the first few.
fn has_plan(stock: Outlook, units: [Need], given: List<Size>) -> Bool {
  unit = units.get(given.size) else return every n in 0..20 {
    units.sum(it => if is_freezing(it, n) { it.recovery.freezer_slots } else { 0 })
      <= stock.freezer_slots
  }

  for piece, supply in stock.supplies {
    if supply.model_id != unit.model_id { continue }
    if supply.from + 1h * unit.recovery.chill_hours > unit.pickup { continue }
    is_taken = any i in 0..given.size {
      given[i] == piece and not recovers_for(units[i], unit) and not recovers_for(unit, units[i])
    }

    if not is_taken and has_plan(stock, units, given + [piece]) { return true }
  }

  false
}

fn is_freezing(unit: Need, n: Int) -> Bool {
  hour(n) < unit.pickup and unit.pickup <= hour(n + unit.recovery.chill_hours)
}

fn recovers_for(first: Need, second: Need) -> Bool {
  Recovery { wash_hours, dry_hours, chill_hours, .. } = first.recovery
  first.due + 1h * (wash_hours + dry_hours + chill_hours) <= second.pickup
}

test "a booking is accepted exactly when some plan serves it and all the earlier ones" (
  free_from: [Soon; 5],
  room: Few,
  asks: [Ask; 5],
) {
  var stock = small_stock(free_from, 2 + 2 * room)
  for i, ask in asks {
    wanted = ask.needs("{i}")
    units = (stock.needs + wanted).flat_map(need => List.filled(need.quantity, need))
    is_accepted = stock.obstacle(wanted) is none
    expect is_accepted == has_plan(stock, units, [])
    if is_accepted { stock.needs += wanted }
  }
}
