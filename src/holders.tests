// The loans that are named under a warning.
import test_tabs { css }
import server/scenarios { TestClient, wait }
import ../share/gear { Quantity }
import ./counter
import ./helpers {
  Depot, Lead, at, book_for, hand_out, lead_of, line, make_move, office_hours, seen_booking,
  set_hours, stocked, terms_for, wait_until,
}
import ./loans { Holder, Progress, Warning }
import ./main { play }
import ./stock
import ./bookings

with scenarios

// `booking` is West's, for Wednesday from 09:00 to 17:00.
data Town { depot: Depot, wes: TestClient, east: Lead, north: Lead, west: Lead, booking: Text }

// There are up to three coolers (C-01…), which have just been washed.
fn town_with(coolers: Int, booked: Quantity) -> Town {
  depot = stocked()
  _ = depot.coordinator.send(Server.stock.add_pieces(depot.cooler, "C", 1))
  tags = ["C-01", "C-02", "C-03"]
  make_move(depot.washer, :wash, tags[..coolers])
  make_move(depot.washer, :set_aside, tags[coolers..])
  north = lead_of("North", "ned", contact: "Ned, 555-0102")
  east = lead_of("East", "eve", contact: "Eve, 555-0101")
  west = lead_of("West", "wyn", contact: "Wyn, 555-0103")
  booking = book_for(west.client, terms_for(at(2, 9), at(2, 17), [line(depot.cooler, booked)]))
  Town { depot, wes: copy depot.washer, east, north, west, booking }
}

fn Town.book_tuesday(self, lead: Lead, coolers: Quantity, due: Int = 15) -> Text {
  book_for(lead.client, terms_for(at(1, 9), at(1, due), [line(@depot.cooler, coolers)]))
}

// Each lead has their coolers on Tuesday, from 09:00 to 15:00. Returns the loans' ids.
fn Town.lend(self, loans: [(Lead, List<Str>)]) -> List<Text> {
  ids = loans.map(((lead, tags)) => @book_tuesday(lead, Quantity.of(tags.size) else never))
  wait_until(at(1, 9))
  for i, (_, tags) in loans { hand_out(@wes, ids[i], tags) }
  ids
}

fn Town.expect_back(self, id: Text, back: Moment) {
  @wes.send(Server.counter.expect_back(id, back))
}

// West's one warning, which has to be the same on the booking's screen and among those at risk.
fn Town.warning_for(self, reader: TestClient) -> Warning {
  shown = reader.send(Server.loans.one(@booking))
  expect reader.send(Server.loans.at_risk()).has(shown)
  [warning] = shown.warnings else panic("there's one warning")
  warning
}

fn Town.warning(self) -> Warning { @warning_for(@wes) }

fn named(warning: Warning) -> List<(Text, Int, Progress, Moment)> {
  warning.holders.map(it => (it.pantry, it.quantity, it.progress, it.back))
}

test "a loan that's running late is named, until its cooler is checked in" {
  play(() => {
    town = town_with(1, 1)
    lent = copy town.lend([(town.east, ["C-01"])])[0]
    town.expect_back(lent, at(2, 7))
    expect town.warning().cause == :not_in_time(at(2, 13))
    expect town.warning().holders == [
      Holder {
        loan_id: lent,
        pantry: "East",
        contact: "Eve, 555-0101",
        quantity: 1,
        progress: :running_late,
        back: at(2, 7),
      },
    ]

    wait_until(at(2, 7))
    make_move(town.wes, :check_in, ["C-01"])
    expect town.warning().cause is :not_in_time(some(ready)) and ready.round_down(1m) == at(2, 13)
    expect town.warning().holders.is_empty()
  })
}

test "an overdue loan is named, with the time when it was last expected" {
  play(() => {
    town = town_with(1, 1)
    lent = copy town.lend([(town.east, ["C-01"])])[0]
    wait_until(at(1, 15) + 5m)
    expect town.warning().cause == :not_in_time(none)
    expect named(town.warning()) == [("East", 1, :overdue, at(1, 15))]

    town.expect_back(lent, at(1, 18))
    wait_until(at(1, 18) + 5m)
    expect named(town.warning()) == [("East", 1, :overdue, at(1, 18))]
  })
}

test "each loan is named once, earliest first, and only while its coolers are late" {
  play(() => {
    town = town_with(3, 3)
    ids = town.lend([(town.east, ["C-01", "C-02"]), (town.north, ["C-03"])])
    town.expect_back(ids[0], at(2, 7))
    town.expect_back(ids[1], at(2, 5))
    east = (Text("East"), 2, Progress.running_late, at(2, 7))
    expect town.warning().missing == 3
    expect named(town.warning()) == [("North", 1, :running_late, at(2, 5)), east]

    town.expect_back(ids[1], at(1, 20))
    expect town.warning().missing == 2 and named(town.warning()) == [east]

    make_move(town.wes, :check_in, ["C-01"])
    expect named(town.warning()) == [("East", 1, :running_late, at(2, 7))]
  })
}

test "only the loan whose cooler could be ready soonest is named" {
  play(() => {
    town = town_with(2, 1)
    ids = town.lend([(town.east, ["C-01"]), (town.north, ["C-02"])])
    town.expect_back(ids[0], at(2, 7))
    town.expect_back(ids[1], at(2, 5))
    expect town.warning().cause == :not_in_time(at(2, 11))
    expect named(town.warning()) == [("North", 1, :running_late, at(2, 5))]
  })
}

test "an earlier booking is named, until it's canceled" {
  play(() => {
    town = town_with(1, 1)
    earlier = town.book_tuesday(town.east, 1, due: 17)
    set_hours(town.depot.coordinator, office_hours())
    expect town.warning().cause == :not_in_time(at(2, 14))
    expect named(town.warning()) == [("East", 1, :to_collect, at(1, 17))]
    expect town.warning().holders[0].loan_id == earlier

    town.east.client.send(Server.bookings.cancel(seen_booking(town.east.client, earlier)))
    expect town.wes.send(Server.loans.one(town.booking)).summary.status is :booked
  })
}

test "nobody is named for a cooler that's set aside, even if it was out" {
  play(() => {
    town = town_with(1, 1)
    if each(false, true) {
      town.expect_back(town.lend([(town.east, ["C-01"])])[0], at(2, 7))
    }

    make_move(town.wes, :set_aside, ["C-01"])
    expect town.wes.send(Server.loans.one(town.booking)).summary.status is :at_risk
    expect town.warning().holders.is_empty()
  })
}

test "an earlier booking is named as it's changed, and once it has been collected" {
  play(() => {
    town = town_with(1, 1)
    earlier = town.book_tuesday(town.east, 1, due: 17)
    set_hours(town.depot.coordinator, office_hours())
    shorter = terms_for(at(1, 9), at(1, 16), [line(town.depot.cooler, 1)])
    town.wes.send(Server.bookings.change(seen_booking(town.wes, earlier), shorter))
    expect named(town.warning()) == [("East", 1, :to_collect, at(1, 16))]
    wait_until(at(1, 9))
    hand_out(town.wes, earlier, ["C-01"])
    expect named(town.warning()) == [("East", 1, :out, at(1, 16))]
  })
}

test "loans that are back together go by their pantries' names, and a pantry's two stay apart" {
  play(() => {
    town = town_with(3, 3)
    downtown = lead_of("downtown", "dot")
    ids = town.lend([(town.north, ["C-01"]), (downtown, ["C-02"]), (town.north, ["C-03"])])
    for id in ids { town.expect_back(id, at(2, 7)) }
    expect town.warning().holders.map(it => it.loan_id) == [ids[1], ids[0], ids[2]]
  })
}

test "a lead is told of their own pantry's loans and of no other, in the same warning" {
  play(() => {
    town = town_with(3, 3)
    ids = town.lend([(town.east, ["C-01", "C-02"]), (town.west, ["C-03"])])
    for id in ids { town.expect_back(id, at(2, 7)) }
    for_staff = town.warning()
    expect for_staff.holders.map(it => it.pantry) == ["East", "West"]
    expect town.warning_for(town.depot.coordinator) == for_staff
    expect town.warning_for(town.west.client)
      == Warning { ..for_staff, holders: for_staff.holders[1..] }
  })
}

// ## Through the page

test "the desk and the booking's screen say whom to ring, and link to the loan" with test_tabs {
  set_time_limit(3m)
  play(() => {
    town = town_with(3, 3)
    ids = town.lend([(town.east, ["C-01", "C-02"]), (town.north, ["C-03"])])
    town.expect_back(ids[0], at(2, 7))
    town.expect_back(ids[1], at(2, 5))
    tab = if each(true, false) {
      town.wes.open_tab("/desk")
    } else {
      town.wes.open_tab("/loans/{town.booking}")
    }

    east = Text("East has 2 pieces, now expected Wed, Mar 3, 7:00 AM. Eve, 555-0101")
    expect tab.texts(css(".shortfall p"))
      == ["3 of 3 × Cooler won't be ready until Wed, Mar 3, 1:00 PM."]
    expect tab.texts(css(".holders li"))
      == ["North has 1 piece, now expected Wed, Mar 3, 5:00 AM. Ned, 555-0102", east]

    town.expect_back(ids[1], at(1, 20))
    wait(5s)
    expect tab.texts(css(".holders li")) == [east]
    tab.click(css(".holders a"))
    expect tab.address() == "/loans/{ids[0]}" and tab.texts(css("hgroup p")) == ["East"]
  })
}

test "the list follows a loan from its booking until it's checked in" with test_tabs {
  play(() => {
    town = town_with(1, 1)
    earlier = town.book_tuesday(town.east, 1, due: 17)
    set_hours(town.depot.coordinator, office_hours())
    wait_until(at(1, 16) + 55m)
    tab = town.wes.open_tab("/loans/{town.booking}")
    expect tab.texts(css(".holders li"))
      == ["East will have 1 piece first, due back Tue, Mar 2, 5:00 PM. Eve, 555-0101"]

    hand_out(town.wes, earlier, ["C-01"])
    wait(5s)
    expect tab.texts(css(".holders li"))
      == ["East has 1 piece, due back Tue, Mar 2, 5:00 PM. Eve, 555-0101"]

    wait(10m)
    expect tab.texts(css(".holders li"))
      == ["East has 1 piece, overdue since Tue, Mar 2, 5:00 PM. Eve, 555-0101"]

    make_move(town.wes, :check_in, ["C-01"])
    wait(5s)
    expect tab.count(css(".shortfall")) == 1 and tab.count(css(".holders")) == 0
  })
}

test "a lead's screen has the warning, and nothing of the other pantry" with test_tabs {
  play(() => {
    town = town_with(1, 1)
    town.expect_back(town.lend([(town.east, ["C-01"])])[0], at(2, 7))
    tab = town.west.client.open_tab("/loans/{town.booking}")
    expect tab.texts(css(".shortfall p"))
      == ["1 of 1 × Cooler won't be ready until Wed, Mar 3, 1:00 PM."]
    expect tab.count(css(".holders")) == 0 and not tab.screen().contains("East")
  })
}
