// Outlooks that are written out by hand or generated, for tests that need no saved rows.
import ../share/gear { Line, Quantity, Recovery, Slots }
import ./calendar { Calendar }
import ./schedule { Need, Outlook, Supply }

pub const pack = Recovery { wash_hours: 2, dry_hours: 1, chill_hours: 4, freezer_slots: 1 }
const plate = Recovery { wash_hours: 1, dry_hours: 0, chill_hours: 2, freezer_slots: 2 }

pub fn hour(n: Int) -> Moment { Moment.epoch() + 1h * n }

pub fn always() -> Calendar { Calendar.always_open() }

pub fn packs(loan_id: Str, quantity: Quantity, pickup: Int, due: Int) -> Need {
  Need(always(), loan_id, Line { model_id: "pack", quantity }, pack, hour(pickup), hour(due))
}

// It's hour 0, and each pack is free from the hour that's given.
pub fn outlook(free_from: [Int], needs: List<Need>, freezer_slots: Slots = 9) -> Outlook {
  var supplies = List<Supply>()
  for i, from in free_from {
    supplies.push(Supply {
      tag: "G{i}",
      model_id: "pack",
      from: hour(from),
      planned_from: hour(from),
      is_overdue: false,
      last_loan: none,
    })
  }

  Outlook { now: hour(0), calendar: always(), freezer_slots, supplies, needs }
}

pub type Few = Int where 0 <= it <= 2
pub type Soon = Int where 0 <= it <= 15

// A booking, which may be for nothing at all.
pub data Wish { packs: Few, plates: Few, pickup: Soon, length: Few }

pub fn Wish.needs(self, loan_id: Str) -> List<Need> {
  (pickup, due) = (hour(@pickup + 1), hour(@pickup + 2 + @length))
  var needs = List<Need>()
  for (model_id, count, recovery) in [("pack", @packs, pack), ("plate", @plates, plate)] {
    quantity = Quantity.of(count) else continue
    needs.push(Need(always(), loan_id, Line { model_id, quantity }, recovery, pickup, due))
  }

  needs
}

// Three packs and two plates, some of which may be in the freezer already.
pub fn small_stock(free_from: [Soon; 5], freezer_slots: Slots) -> Outlook {
  var stock = outlook(free_from.map(n => n - 4), [], freezer_slots)
  for i in 3..5 { stock.supplies[i].model_id = "plate" }
  stock
}
