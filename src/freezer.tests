import calls { Edit }
import test_tabs { css }
import server/scenarios { TestClient, kill, start, wait }
import ../share/gear { Quantity, Slots }
import ../share/moves { Move }
import ../share/terms { Terms }
import ./bookings
import ./counter
import ./desk
import ./helpers {
  Depot, Week, at, book_for, desk_piece, hand_out, lead_of, lent_out, line, make_move, make_ready,
  refusal_for, sample_week, seen_booking, shown_free, status_of, stocked, terms_for, wait_until,
  warnings,
}
import ./loans
import ./main { play }
import ./stock

with scenarios, test_tabs

test "the freezer's screen shows the booked room, what goes in next and what's spare" {
  set_time_limit(3m)
  play(() => {
    (depot, ann) = (stocked(), lead_of("Eastside", "ann").client)
    _ = book_for(ann, terms_for(at(1, 18), at(1, 20), [line(depot.gel, 1)]))
    _ = book_for(ann, terms_for(at(3, 12), at(3, 17), [line(depot.gel, 1)]))
    _ = book_for(ann, terms_for(at(3, 18), at(3, 20), [line(depot.plate, 2)]))
    make_move(depot.washer, :wash, ["P-01"])
    make_ready(depot, ["G-01", "G-02", "G-03"])

    tab = depot.washer.open_tab("/freezer")
    expect tab.texts(css(".stats dd")) == ["3 of 6", "2", "5 of 6"]
    expect tab.texts(css(".chart p"))[..4]
      == ["Tue up to 1", "Wed up to 1", "Thu up to 5", "Fri up to 0"]
    expect tab.attribute(css(".level[data-tip^='5 slots']"), "style")
      == "left: 25%; width: 25%; height: 83%;"
    expect tab.texts(css(".inside small"))
      == ["Has to stay in, for Eastside", "Spare until Wed 12:00 PM, for Eastside", "Spare"]
    expect tab.texts(css(".waiting small"))
      == List.filled(2, Text("In by Thu 6:00 AM, for Eastside"))
    expect tab.is_disabled("Chill P-02")

    tab.click("Chill P-01")
    tab.click("Take out G-03")
    tab.click("Yes")
    expect tab.texts(css(".stats dd")) == ["4 of 6", "3", "5 of 6"]
  })
}

test "packs that are late for their chill are still wanted, and aren't planned for the next pantry" {
  set_time_limit(3m)
  play(() => {
    (depot, ann, bo) = (stocked(), lead_of("Eastside", "ann"), lead_of("Westside", "bo"))
    _ = book_for(ann.client, terms_for(at(1, 13), at(1, 20), [line(depot.gel, 2)]))
    _ = book_for(bo.client, terms_for(at(1, 15), at(1, 20), [line(depot.gel, 1)]))
    make_move(depot.washer, :wash, ["G-01", "G-02", "G-03"])
    wait(4h + 5m)
    tab = depot.washer.open_tab("/freezer")
    (late, next) = ("In by Mon 1:05 PM, for Eastside", "In by Mon 3:00 PM, for Westside")
    expect tab.texts(css(".waiting small")) == [late, late, next]
    tab.click("Chill G-01")
    tab.click("Chill G-02")
    expect tab.texts(css(".inside small")) == List.filled(2, Text("Has to stay in, for Eastside"))
    expect tab.texts(css(".waiting small")) == [next]
  })
}

test "the sample's van freezer isn't listed as going into the freezer" {
  set_time_limit(3m)
  play(() => {
    tags = sample_week().0.open_tab("/freezer").texts(css(".waiting .tag"))
    expect tags.has("GP-05") and not tags.has("VF-01")
  })
}

test "whatever is said to go in next is in the freezer, and takes room, once it's chilling" {
  set_time_limit(3m)
  play(() => {
    (_, wes, _) = sample_week()
    tab = wes.open_tab("/freezer")
    warm = tab.texts(css(".waiting li:has(.is-warm) .tag"))
    expect not warm.is_empty()
    for tag in warm {
      used = wes.send(Server.desk.show()).slots_in_use
      tab.press_in("Chill {tag}", "enter")
      expect tab.texts(css(".inside .tag")).has(tag)
      expect wes.send(Server.desk.show()).slots_in_use > used
      tab.press_in("Take out {tag}", "enter")
      tab.click("Yes")
    }
  })
}

test "an unused freezer's screen says so" {
  play(() => {
    tab = stocked().washer.open_tab("/freezer")
    expect tab.texts(css(".stats dd")) == ["0 of 6", "0", "0 of 6"]
      and tab.is_visible("It's empty.")
  })
}

// ## Who has the room

// The tags and the words of one of the Freezer screen's two lists.
fn listed(staff: TestClient, list: Str) -> (List<Text>, List<Text>) {
  tab = staff.open_tab("/freezer")
  found = (tab.texts(css(".{list} .tag")), tab.texts(css(".{list} small")))
  tab.close()
  found
}

fn chill(staff: TestClient, tags: [Text]) { make_move(staff, :chill, tags.map(tag => tag[..])) }

fn collect(staff: TestClient, id: Str, tags: [Text]) {
  hand_out(staff, id, tags.map(tag => tag[..]))
}

fn shrink_freezer(depot: Depot, slots: Slots) {
  _ = depot.coordinator.send(Server.stock.resize_freezer(Edit.of(6, slots)))
}

// East books two packs for Thursday at 12:00, and then West two for 09:00. Returns their ids.
fn book_east_and_west(depot: Depot, west_due: Moment = at(3, 17)) -> (Text, Text) {
  (east, west, two) = (lead_of("East", "eve"), lead_of("West", "wyn"), [line(depot.gel, 2)])
  (
    book_for(east.client, terms_for(at(3, 12), at(3, 17), two)),
    book_for(west.client, terms_for(at(3, 9), west_due, two)),
  )
}

const packs = ["G-01", "G-02", "G-03", "G-04"]

test "the booking that's on track has the room, and keeps the packs in it" {
  set_time_limit(3m)
  is_shrunk = each(true, false)
  play(() => {
    depot = stocked()
    wes = depot.washer
    make_move(wes, :wash, packs + ["P-01", "P-02"])
    if not is_shrunk {
      north = lead_of("North", "ned").client
      _ = book_for(north, terms_for(at(2, 8), at(4, 17), [line(depot.plate, 2)]))
    }

    (east, west) = book_east_and_west(depot)
    if is_shrunk {
      shrink_freezer(depot, 2)
    } else {
      wait_until(at(1, 19) + 55m)
      make_move(wes, :chill, ["P-01", "P-02"])
      wait_until(at(2, 8) + 5m)
    }

    expect warnings(wes) == [(west, 2, :no_room)]
    (tags, words) = listed(wes, "waiting")
    expect words == List.filled(2, Text("In by Wed 12:00 PM, for East"))
    wait_until(at(2, 11) + 55m)
    chill(wes, tags)
    for moment in [at(2, 11) + 56m, at(3, 9) + 5m, at(3, 11) + 58m] {
      wait_until(moment)
      expect warnings(wes) == [(west, 2, :no_room)]
      expect tags.all(tag => desk_piece(wes, tag).next?.id == east)
      expect listed(wes, "waiting").0.is_empty()
    }

    expect collect(wes, west, tags) fails e and e.message.starts_with("Another booking needs")
    wait_until(at(3, 12))
    collect(wes, east, tags)
  })
}

test "staff chill as many of the flagged booking's packs as fit" {
  set_time_limit(3m)
  has_west_come = each(true, false)
  play(() => {
    depot = stocked()
    wes = depot.washer
    make_move(wes, :wash, packs)
    (east, west) = book_east_and_west(depot)
    shrink_freezer(depot, 3)
    expect warnings(wes) == [(west, 1, :no_room)]
    (tags, words) = listed(wes, "waiting")
    expect words
      == ["In by Wed 9:00 AM, for West"] + List.filled(2, Text("In by Wed 12:00 PM, for East"))
    wait_until(at(2, 8) + 55m)
    chill(wes, tags[..1])
    wait_until(at(2, 11) + 55m)
    expect listed(wes, "waiting").0 == tags[1..]
    chill(wes, tags[1..])
    wait_until(at(3, 9))
    expect warnings(wes) == [(west, 1, :no_room)]
    if has_west_come { collect(wes, west, tags[..1]) }
    wait_until(at(3, 12))
    expect warnings(wes).all(it => it.0 == west)
    collect(wes, east, tags[1..])
  })
}

test "packs that don't fit are still listed for washing, and for chilling once room comes free" {
  play(() => {
    depot = stocked()
    wes = depot.washer
    _ = book_east_and_west(depot)
    shrink_freezer(depot, 2)
    shown = packs.map(tag => desk_piece(wes, tag))
    expect shown
        .map(it => (it.next?.pantry else "", it.step, it.chill_from is not none))
        .sorted_by(it => it.0[..])
      == [
        ("East", :wash_by(at(2, 11)), true),
        ("East", :wash_by(at(2, 11)), true),
        ("West", :wash_by(at(2, 8)), false),
        ("West", :wash_by(at(2, 8)), false),
      ]

    make_move(wes, :wash, packs)
    expect packs.count(tag => desk_piece(wes, tag).step is not none) == 2
    _ = depot.coordinator.send(Server.stock.resize_freezer(Edit.of(2, 4)))
    expect packs.count(tag => desk_piece(wes, tag).step == :chill_by(at(2, 9))) == 2
  })
}

test "a pack is washed on standby for one booking, and chilled for a later one that has room" {
  play(() => {
    depot = stocked()
    wes = depot.washer
    (_, west) = book_east_and_west(depot)
    south =
      book_for(lead_of("South", "sue").client, terms_for(at(9, 9), at(9, 17), [line(depot.gel, 2)]))
    shrink_freezer(depot, 2)
    shown = desk_piece(wes, "G-03")
    expect (shown.next?.id, shown.step) == (west, :wash_by(at(2, 8)))
    expect (shown.chill_for, shown.chill_from) == ("South", at(8, 9))
    make_move(wes, :wash, packs)
    expect desk_piece(wes, "G-03").next?.id == south
  })
}

// The freezer has shrunk to two slots, so West lacked room, and East has just collected. South may
// have booked a plate for Friday at 01:00, whose chill starts within the hour. Returns West's id,
// and South's if it has booked.
fn after_east_has_collected(depot: Depot, west_due: Moment, has_south: Bool) -> (Text, Text?) {
  wes = depot.washer
  make_move(wes, :wash, packs + ["P-01"])
  (east, west) = book_east_and_west(depot, west_due)
  plate = terms_for(at(4, 1), at(4, 9), [line(depot.plate, 1)])
  south = if has_south { some(book_for(lead_of("South", "sue").client, plate)) } else { none }
  shrink_freezer(depot, 2)
  wait_until(at(2, 11) + 55m)
  make_move(wes, :chill, packs[..2])
  wait_until(at(3, 12))
  hand_out(wes, east, packs[..2])
  (west, south)
}

test "a booking that missed its chill for lack of room doesn't then take the next one's" {
  west_due = each(at(3, 17), at(5, 17))
  play(() => {
    depot = stocked()
    wes = depot.washer
    (west, some(south)) = after_east_has_collected(depot, west_due, has_south: true) else never
    kill()
    start([])
    expect warnings(wes) == [(west, 2, :no_room)]
    expect desk_piece(wes, "P-01").step == :chill_by(at(3, 13))
    wait_until(at(3, 12) + 55m)
    make_move(wes, :chill, ["P-01"])
    wait_until(at(4, 1))
    hand_out(wes, south, ["P-01"])
  })
}

test "a booking that missed its chill is chilled late, in room that nobody else needs" {
  play(() => {
    depot = stocked()
    wes = depot.washer
    (west, south) = after_east_has_collected(depot, at(5, 17), has_south: each(false, true))
    if south is some(id) { wes.send(Server.bookings.cancel(seen_booking(wes, id))) }
    expect warnings(wes) is [(_, 2, :not_in_time(some(ready)))]
      and ready.round_down(1m) == at(4, 12)
    expect packs[2..].all(tag => desk_piece(wes, tag).step is some(:chill_by(_)))
    make_move(wes, :chill, packs[2..])
    wait(24h)
    hand_out(wes, west, packs[2..])
  })
}

// ## A booking that's waiting for late pieces

// It's Tuesday. Eastside has the only three packs, and Westside is next. Returns North's lead too.
fn three_packs_out() -> (Week, TestClient) {
  week = lent_out()
  make_move(week.depot.washer, :set_aside, ["G-04"])
  make_move(week.depot.washer, :wash, ["P-01", "P-02"])
  (week, lead_of("North", "ned").client)
}

fn plates(depot: Depot, count: Quantity, pickup: Moment = at(3, 22)) -> Terms {
  terms_for(pickup, at(4, 9), [line(depot.plate, count)])
}

const north_is_refused =
  "The freezer would be 1 slot short before that pickup. Try less ice or another day."

test "a late return flags at once the booking that loses its room to the wait" {
  set_time_limit(3m)
  play(() => {
    (week, north) = three_packs_out()
    wes = week.depot.washer
    id = book_for(north, plates(week.depot, 2))
    wes.send(Server.counter.expect_back(week.out, at(2, 12)))
    expect warnings(wes) == [(week.next, 3, :not_in_time(at(3, 15))), (id, 1, :no_room)]
    expect wes.open_tab("/freezer").texts(css(".stats dd"))[2] == "7 of 6"
    expect listed(wes, "waiting") == (["P-01"], ["In by Thu 10:00 AM, for North"])
    wes.send(Server.counter.expect_back(week.out, at(1, 20)))
    expect warnings(wes).is_empty()
  })
}

test "the room that's kept for the wait can't be booked" {
  play(() => {
    (week, north) = three_packs_out()
    depot = week.depot
    depot.washer.send(Server.counter.expect_back(week.out, at(2, 12)))
    expect shown_free(north, plates(depot, 2)) == 1
    expect refusal_for(north, plates(depot, 2)) == north_is_refused
    expect north.send(Server.bookings.preview(plates(depot, 1), none)) is :fits
    expect refusal_for(north, plates(depot, 2, at(4, 3) - 1m)) == north_is_refused
    expect refusal_for(north, plates(depot, 2, at(4, 3))) == "accepted"
  })
}

test "packs that are overdue, set aside or too late for the return add no time" {
  way = each("overdue", "set aside", "too late")
  play(() => {
    (week, north) = three_packs_out()
    wes = week.depot.washer
    match way {
      "overdue" => wait(8h)
      "set aside" => make_move(wes, :set_aside, ["G-01", "G-02", "G-03"])
      else => wes.send(Server.counter.expect_back(week.out, at(2, 14)))
    }

    expect wes.send(Server.freezer.levels())
      == [Level { from: at(2, 9), until: at(3, 9), slots: 3 }]
    expect refusal_for(north, plates(week.depot, 2)) == "accepted"
    expect warnings(wes).map(it => it.0) == [week.next]
  })
}

test "packs keep their room while a cooler is late, and until the return once the pickup has passed" {
  play(() => {
    (week, _) = three_packs_out()
    wes = week.depot.washer
    make_move(wes, :set_aside, ["C-02"])
    make_move(wes, :check_in, ["G-01", "G-02", "G-03"])
    wes.send(Server.counter.expect_back(week.out, at(3, 6)))
    expect wes.send(Server.freezer.levels()).map(it => (it.slots, it.until)).last()
      == (3, at(3, 12))
    wait_until(at(3, 9) + 5m)
    expect wes.send(Server.freezer.levels()).map(it => (it.slots, it.until)) == [(3, at(3, 17))]
  })
}

test "a booking that's still waiting at its pickup time flags the next, until it's collected" {
  play(() => {
    (week, north) = three_packs_out()
    (wes, late) = (week.depot.washer, packs[..3])
    make_move(wes, :wash, ["C-02"])
    wes.send(Server.counter.expect_back(week.out, at(2, 12)))
    id = book_for(north, plates(week.depot, 2, at(4, 4)))
    for (hour, move) in [(12, Move.check_in), (14, :wash), (15, :chill)] {
      wait_until(at(2, hour))
      make_move(wes, move, late)
    }

    wait_until(at(3, 8) + 55m)
    expect status_of(north, id) is :booked
    wait_until(at(3, 9) + 5m)
    [warning] = north.send(Server.loans.one(id)).warnings else panic("it's flagged")
    expect (warning.missing, warning.item.quantity, warning.cause) == (1, 2, :no_room)
    expect warning.remedies.any(it => it.fix == :pick_up_later(at(4, 5)))

    wait_until(at(3, 15) + 5m)
    hand_out(wes, week.next, ["C-02"] + late)
    expect status_of(north, id) is :booked
    expect ["P-01", "P-02"].all(tag => desk_piece(wes, tag).chill_from == at(3, 16))
  })
}

test "a booking's own wait doesn't block its change, and another's does" {
  play(() => {
    (week, north) = three_packs_out()
    Week { depot, bo, next, .. } = week
    one_plate = book_for(north, plates(depot, 1))
    depot.washer.send(Server.counter.expect_back(week.out, at(2, 12)))
    expect north.send(Server.bookings.preview(plates(depot, 2), one_plate))
      == :refused(north_is_refused)
    later = Terms { ..seen_booking(bo, next).value.terms, pickup: at(3, 15) }
    expect bo.send(Server.loans.one(next)).warnings[0].remedies.any(it => it.terms == later)
    bo.send(Server.bookings.change(seen_booking(bo, next), later))
    expect warnings(depot.washer).is_empty()
  })
}

test "a booking that's waiting may add ice, unless keeping that in takes another's room" {
  has_north = each(false, true)
  play(() => {
    (week, north) = three_packs_out()
    Week { depot, bo, next, .. } = week
    if has_north { _ = book_for(north, plates(depot, 1)) }
    depot.washer.send(Server.counter.expect_back(week.out, at(2, 12)))
    booked = seen_booking(bo, next).value.terms
    more = Terms { ..booked, lines: booked.lines + [line(depot.plate, 1)] }
    if has_north {
      expect bo.send(Server.bookings.change(seen_booking(bo, next), more)) fails e
        and e.message.contains("would leave another booking without room")
    } else {
      bo.send(Server.bookings.change(seen_booking(bo, next), more))
    }

    expect warnings(depot.washer).map(it => it.0) == [week.next]
  })
}
