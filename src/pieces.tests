import ./outlook_helpers { always, hour }

const pack = Recovery { wash_hours: 2, dry_hours: 1, chill_hours: 24, freezer_slots: 1 }
const cooler = Recovery { wash_hours: 2, dry_hours: 6, chill_hours: 0, freezer_slots: 0 }

test "a pack dries, waits warm, and is ready only after its whole chill" {
  expect Place.washed(hour(10)).condition(pack, hour(11) - 1s) is :drying
  expect Place.washed(hour(10)).condition(pack, hour(each(11, 500))) is :warm
  expect Place.chilling(hour(10)).condition(pack, hour(34) - 1s) is :chilling
  expect Place.chilling(hour(10)).condition(pack, hour(34)) is :ready
}

test "a cooler is ready once it's dry, and never while it's dirty" {
  expect Place.washed(hour(10)).condition(cooler, hour(15)) is :drying
  expect Place.washed(hour(10)).condition(cooler, hour(16)) is :ready
  expect Place.dirty(hour(10)).condition(cooler, hour(500)) is :dirty
}

test "a piece that's out is counted on from when it's expected, or if it's overdue, from a week off" {
  place = Place.out("loan", hour(10))
  expect place.condition(pack, hour(10)) is :out
    and place.free_from(always(), pack, hour(10)) == hour(13)
  n = each(11, 500)
  expect place.condition(pack, hour(n)) is :overdue
  expect place.free_from(always(), pack, hour(n)) == hour(n + 168 + 3)
}

test "a wash that's put off puts off the chill" {
  expect Place.dirty(hour(10)).planned_from(always(), pack, hour(11)) == hour(13)
  expect Place.dirty(hour(10)).planned_from(always(), pack, hour(20)) == hour(21)
}

test "a new promise leaves the whole wash, however long a pack has been dirty" {
  expect Place.dirty(hour(each(0, 19, 20))).free_from(always(), pack, hour(20)) == hour(23)
}

test "hours on the shelf don't count as chill, but hours in the freezer do" {
  expect Place.washed(hour(10)).free_from(always(), pack, hour(50)) == hour(50)
  expect Place.chilling(hour(10)).free_from(always(), pack, hour(50)) == hour(10)
}
