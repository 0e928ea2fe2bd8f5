import ./outlook_helpers { Few, Soon, Wish, hour, outlook, packs, small_stock }

test "a warm pack needs its whole chill, and one in the freezer has a head start" {
  expect outlook([0], []).obstacle([packs("a", 1, 4, 6)]) is none
  expect outlook([0], []).obstacle([packs("a", 1, 3, 6)]) == :too_few("pack", 0)
  expect outlook([-1], []).obstacle([packs("a", 1, 3, 6)]) is none
}

test "a loan's recovery has to fit before the next pickup, whichever was booked first" {
  booked = outlook([0], [packs("a", 1, 20, 22)])
  expect booked.obstacle([packs("b", 1, 29, 30)]) is none
  expect booked.obstacle([packs("b", 1, 28, 30)]) == :too_few("pack", 0)
  expect booked.obstacle([packs("b", 1, 10, 13)]) is none
  expect booked.obstacle([packs("b", 1, 10, 14)]) == :too_few("pack", 0)
}

test "two short loans share one pack, which leaves the other for a long loan" {
  booked = outlook([0, 0], [packs("a", 1, 5, 6), packs("b", 1, 30, 31)])
  expect booked.obstacle([packs("c", 1, 5, 40)]) is none
}

test "the freezer can be filled but not overfilled, and a pickup frees its room" {
  booked = outlook([0, 0, 0, 0], [packs("a", 2, 10, 12)], freezer_slots: 3)
  expect booked.obstacle([packs("b", 1, 13, 15)]) is none
  expect booked.obstacle([packs("b", 2, each(7, 13), 15)]) == :no_room(1)
  expect booked.obstacle([packs("b", 2, each(6, 14), 15)]) is none
}

test "gear that hasn't been collected keeps its freezer room" {
  waiting = outlook([-9, -9, 0], [packs("a", 2, -1, 8)], freezer_slots: 2)
  expect waiting.obstacle([packs("b", 1, 11, 15)]) == :no_room(1)
  expect waiting.obstacle([packs("b", 1, 12, 15)]) is none
}

// ## Against a search of every plan

// Tries every piece for each of `units`, which are for one piece each, and follows the clock an
// hour at a time. `given` has the pieces of the first few.
fn has_plan(stock: Outlook, units: [Need], given: List<Size>) -> Bool {
  unit = units.get(given.size) else return every n in 0..20 {
    units.sum(it => if is_freezing(it, n) { it.recovery.freezer_slots } else { 0 })
      <= stock.freezer_slots
  }

  for piece, supply in stock.supplies {
    if supply.model_id != unit.model_id { continue }
    if supply.from + 1h * unit.recovery.chill_hours > unit.pickup { continue }
    is_taken = any i in 0..given.size {
      given[i] == piece and not recovers_for(units[i], unit) and not recovers_for(unit, units[i])
    }

    if not is_taken and has_plan(stock, units, given + [piece]) { return true }
  }

  false
}

fn is_freezing(unit: Need, n: Int) -> Bool {
  hour(n) < unit.pickup and unit.pickup <= hour(n + unit.recovery.chill_hours)
}

fn recovers_for(first: Need, second: Need) -> Bool {
  Recovery { wash_hours, dry_hours, chill_hours, .. } = first.recovery
  first.due + 1h * (wash_hours + dry_hours + chill_hours) <= second.pickup
}

test "a booking is accepted exactly when some plan serves it and all the earlier ones" (
  free_from: [Soon; 5],
  room: Few,
  wishes: [Wish; 5],
) {
  var stock = small_stock(free_from, 2 + 2 * room)
  for i, wish in wishes {
    wanted = wish.needs("{i}")
    units = (stock.needs + wanted).flat_map(need => List.filled(need.quantity, need))
    is_accepted = stock.obstacle(wanted) is none
    expect is_accepted == has_plan(stock, units, [])
    if is_accepted { stock.needs += wanted }
  }
}
