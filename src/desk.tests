import calls { Edit }
import test_server { NetworkMode }
import test_tabs { BrowserTab, css }
import server/scenarios { TestClient, becomes_true, wait }
import ../share/gear { TagPrefix }
import ../share/moves { Move }
import ./account { signed_in }
import ./bookings
import ./counter
import ./helpers {
  at, book_for, desk_piece, hand_out, lead_of, lent_out, line, make_move, make_ready, seen_booking,
  stocked, terms_for,
}
import ./main { play }
import ./people { invited }
import ./stock

with scenarios, test_tabs

fn rows(tab: BrowserTab) -> List<Text> { tab.texts(css("tbody tr:has(.tag)")) }
fn counts(tab: BrowserTab) -> Text { tab.texts(css(".views button")).join(", ") }

fn press_each(tab: BrowserTab, keys: [Str]) {
  for key in keys { tab.press(key) }
}

test "the grid shows where each piece is, and what it needs next" {
  set_time_limit(3m)
  play(() => {
    week = lent_out()
    make_move(week.depot.washer, :wash, ["P-01"])
    tab = week.depot.coordinator.open_tab("/")
    expect rows(tab) == [
      "C-01 Cooler Out Due Tue 5:00 PM Eastside",
      "C-02 Cooler Dirty Wash by Thu 5:00 AM Westside",
      "G-01 Gel pack Out Due Tue 5:00 PM Eastside",
      "G-02 Gel pack Out Due Tue 5:00 PM Eastside",
      "G-03 Gel pack Out Due Tue 5:00 PM Eastside",
      "G-04 Gel pack Dirty Wash by Wed 8:00 AM Westside",
      "P-01 Ice plate Drying Dry at Tue 11:00 AM",
      "P-02 Ice plate Dirty",
    ]
    expect counts(tab)
      == "8 All, 4 Out, 3 Dirty, 1 Drying, 0 Warm, 0 Chilling, 0 Ready, 0 Set aside"
    expect tab.texts(css(".pickups li"))
      == ["Westside Thu 9:00 AM 1 × Cooler, 3 × Gel pack Hand over"]

    expect tab.count(css(".shade")) == 0

    // G-04 chills from 09:00 on Wednesday, which is the second day, and is out on the third.
    day = "tbody tr:has(.bar-chilling):has(.is-dirty) .day:nth-last-child"
    expect tab.attribute(css("{day}(6) .bar-chilling"), "style") == "left: 37%; width: 63%;"
    expect tab.attribute(css("{day}(5) .bar-out"), "style") == "left: 37%; width: 33%;"
  })
}

test "the grid keeps up as gear dries or falls overdue, though nothing is saved" {
  set_time_limit(3m)
  play(() => {
    week = lent_out()
    wait(5h + 59m)
    make_move(week.depot.washer, :wash, ["P-01"])
    wait(59m)
    tab = week.depot.coordinator.open_tab("/desk")
    expect rows(tab)[0].contains("Out Due") and counts(tab).contains("1 Drying")
    wait(3m)
    expect rows(tab)[0] == "C-01 Cooler Overdue Was due Tue 5:00 PM Eastside"
    expect counts(tab).starts_with("8 All, 4 Out, 3 Dirty, 0 Drying, 1 Warm")
    expect tab.texts(css(".overdue a")) == ["Eastside"]
    expect tab.count(css(".bar[data-tip='Overdue, and not counted on this week']")) == 4 * 7
    expect tab.texts(css(".risk p"))
      == ["2 of 3 × Gel pack can't be counted on, with gear overdue or set aside."]
  })
}

test "warehouse staff wash and chill with the keys alone" {
  set_time_limit(3m)
  play(() => {
    wes = stocked().washer
    first = wes.open_tab("/desk")
    press_each(first, ["2", "down", "down", "shift+down", "w"])
    expect first.is_visible("G-01, G-02 signed off as washed.")
    expect rows(first).map(row => Text(row[..4]))
      == ["C-01", "C-02", "G-03", "G-04", "P-01", "P-02"]
    first.close()
    wait(1h)
    tab = wes.open_tab("/desk")
    press_each(tab, ["4", "space", "down", "space", "c"])
    expect counts(tab).contains("0 Warm, 2 Chilling")
    expect tab.has_text(css(".views"), "Freezer: 2 of 6 slots")
    press_each(tab, ["0", "/"])
    tab.type("Find", "p-02")
    press_each(tab, ["enter", "c"])
    expect rows(tab) == ["P-02 Ice plate Dirty"]
    expect tab.has_text(css("body"), "P-02 is dirty, so it can't be put in to chill.")
  })
}

test "holding W down signs off just one piece" {
  set_time_limit(3m)
  play(() => {
    tab = stocked().washer.open_tab("/desk?show=dirty")
    tab.key_down("w")
    tab.key_repeat("w")
    expect counts(tab).contains("7 Dirty")
  })
}

test "W doesn't sign off the next cooler when a colleague has just signed off the ticked one" {
  set_time_limit(3m)
  play(() => {
    wes = stocked().washer
    tab = invited("val", :warehouse).0.open_tab("/desk?show=dirty")
    tab.press("space")
    make_move(wes, :wash, ["C-01"])
    wait(5s)
    tab.press("w")
    expect desk_piece(wes, "C-02").condition is :dirty
    expect tab.is_visible("Washed: C-02?")
    tab.press("enter")
    expect desk_piece(wes, "C-02").condition is :drying
  })
}

test "unless it asks first, a key moves just the pieces that were chosen, whichever row has left" {
  set_time_limit(5m)
  tags = ["G-01", "G-02", "G-03"]
  (move, list) = each((Move.wash, "dirty"), (Move.chill, "warm"))
  (keys, chosen) = each(("down", "G-02"), ("space down", "G-01"), ("shift+down", "G-01 G-02"))
  gone = each("G-01", "G-02")
  play(() => {
    wes = stocked().washer
    make_move(wes, :set_aside, ["C-01", "C-02"])
    if move is :chill { make_move(wes, :wash, tags) }
    wait(1h)
    tab = wes.open_tab("/desk?show={list}")
    press_each(tab, keys.words().list())
    make_move(wes, move, [gone])
    wait(5s)
    tab.press(move.key)
    is_asking = tab.is_visible(css("dialog"))
    expect chosen.contains(gone) or not is_asking
    for tag in tags.filter(it => it != gone) {
      is_moved = desk_piece(wes, tag).condition.name != list
      expect is_moved == (chosen.contains(tag) and not is_asking)
    }
  })
}

test "W works down the dirty list with no questions, and asks none once a row is chosen afresh" {
  set_time_limit(3m)
  play(() => {
    wes = stocked().washer
    tab = wes.open_tab("/desk?show=dirty")
    press_each(tab, each("w w", "space w w").words().list())
    wait(2m)
    tab.press("w")
    expect counts(tab).contains("5 Dirty")
    make_move(wes, :wash, ["G-02"])
    wait(5s)
    press_each(tab, ["down", "w"])
    expect rows(tab).map(row => Text(row[..4])) == ["G-03", "P-01", "P-02"]
  })
}

type Mishap = outage | beaten_to_it | reply_lost

// Presses a key for the piece `tag`, and has that reported as failed. The colleague does the same
// job, unless it was saved after all. Returns once the page has caught up.
fn press_in_vain(tab: BrowserTab, move: Move, mishap: Mishap, colleague: TestClient, tag: Str) {
  tab.set_network(match mishap {
    :outage => :offline
    :beaten_to_it => :late_request(1s)
    :reply_lost => :lost_reply(test_server.every_time)
  })

  tab.press(move.key)
  if mishap is not :reply_lost { make_move(colleague, move, [tag]) }
  wait(if mishap is :beaten_to_it { 5s } else { 2m })
  expect tab.has_text(css("body"), match mishap {
    :outage => "The server can't be reached."
    :beaten_to_it => "{tag} has changed since you saw it"
    :reply_lost => "may not have been saved"
  })

  tab.set_network(:ok)
  wait(1m)
}

test "after a W that fails, the next W asks before it signs off the next cooler" {
  set_time_limit(3m)
  mishap = each(Mishap.all)
  play(() => {
    wes = stocked().washer
    tab = invited("val", :warehouse).0.open_tab("/desk?show=dirty")
    press_in_vain(tab, :wash, mishap, wes, "C-01")
    expect rows(tab)[0].starts_with("C-02")
    tab.press("w")
    expect desk_piece(wes, "C-02").condition is :dirty
    expect tab.is_visible("Washed: C-02?")
    tab.press("enter")
    expect desk_piece(wes, "C-02").condition is :drying
  })
}

test "after a W that fails, the next W asks nothing if that cooler is still dirty" {
  set_time_limit(3m)
  play(() => {
    wes = stocked().washer
    tab = invited("val", :warehouse).0.open_tab("/desk?show=dirty")
    tab.set_network(:offline)
    tab.press("w")
    wait(2m)
    tab.set_network(:ok)
    wait(1m)
    expect desk_piece(wes, "C-01").condition is :dirty
    tab.press("w")
    expect ["C-01", "C-02"].map(tag => desk_piece(wes, tag).condition) == [:drying, :dirty]
  })
}

test "after a W that fails, a click on the row that the cursor fell on chooses it" {
  set_time_limit(3m)
  play(() => {
    wes = stocked().washer
    tab = invited("val", :warehouse).0.open_tab("/desk?show=dirty")
    press_in_vain(tab, :wash, :beaten_to_it, wes, "C-01")
    tab.click(css(".tag", text: "C-02"))
    tab.press("w")
    expect desk_piece(wes, "C-02").condition is :drying
  })
}

test "W asks if a colleague signed off the next cooler while the last W was being saved" {
  set_time_limit(3m)
  play(() => {
    wes = stocked().washer
    tab = invited("val", :warehouse).0.open_tab("/desk?show=dirty")
    tab.set_network(:late_request(1s))
    tab.press("w")
    make_move(wes, :wash, ["C-02"])
    wait(5s)
    tab.press("w")
    expect tab.is_visible("Washed: G-01?")
  })
}

fn listed_tags(tab: BrowserTab) -> List<Text> { tab.texts(css("tbody .tag")) }

test "whatever went wrong before, a key that doesn't ask moves only what this person chose" {
  set_time_limit(5m)
  (move, list) = each((Move.wash, "dirty"), (Move.chill, "warm"))
  mishap = each(Mishap.all)
  play(() => {
    depot = stocked()
    (wes, packs) =
      (depot.washer, depot.coordinator.send(Server.stock.add_pieces(depot.gel, "A", 14)))
    _ = depot.coordinator.send(Server.stock.resize_freezer(Edit.of(6, 20)))
    if move is :chill { make_move(wes, :wash, packs.map(tag => tag[..])) }
    wait(1h)
    tab = invited("val", :warehouse).0.open_tab("/desk?show={list}")

    // She chooses the second row before the failure, and afterward she may choose afresh.
    for (before, after, row) in [
      ("down", "", none),
      ("down space up", "", none),
      ("down", "down", some(2)),
      ("down", "space", some(1)),
    ] {
      press_each(tab, ["ctrl+home"] + before.words().list())
      press_in_vain(tab, move, mishap, wes, listed_tags(tab)[1])
      press_each(tab, after.words().list())
      listed = listed_tags(tab)
      tab.press(move.key)
      expect tab.is_visible(css("dialog")) == (row is none)
      expect listed_tags(tab) == listed.filter(tag => tag != row.map(i => listed[i]))
      if row is none { tab.press("escape") }
    }
  })
}

test "the coordinator's W is refused, with the reason" {
  set_time_limit(3m)
  play(() => {
    coordinator = stocked().coordinator
    tab = coordinator.open_tab("/desk")
    expect tab.is_disabled("Washed")
    tab.press("w")
    expect tab.has_text(css("body"), "Only warehouse staff can sign a piece off as washed.")
    expect desk_piece(coordinator, "C-01").condition is :dirty
  })
}

test "a late return is recorded from the grid, and a substitute is chosen beside it" {
  set_time_limit(3m)
  play(() => {
    week = lent_out()
    (tab, other) = (week.depot.coordinator.open_tab("/desk"), week.depot.washer.open_tab("/desk"))
    expect tab.is_visible("Every booking is on track.")
    press_each(tab, ["l", "enter"])
    expect tab.texts(css(".risk p"))
      == ["2 of 3 × Gel pack won't be ready until Thu, Mar 4, 12:00 PM."]
    wait(5s)
    expect other.texts(css(".risk h3")) == ["Westside Thu, Mar 4, 9:00 AM"]
    tab.click("Substitute 1 × Ice plate")
    expect tab.is_visible("Every booking is on track.")
    expect rows(tab).has("P-01 Ice plate Dirty Wash by Wed 8:00 PM Westside")
  })
}

test "on a phone, the top of the desk says how many bookings will be short" {
  set_time_limit(3m)
  play(() => {
    week = lent_out()
    week.depot.washer.send(Server.counter.expect_back(week.out, at(2, 8)))
    tab = week.depot.washer.open_tab("/desk")
    tab.resize(390, 800)
    expect tab.is_visible("1 booking will be short")
    expect tab.bounding_box("1 booking will be short").y < tab.bounding_box(css(".views")).y
  })
}

test "a click is dropped if another booking's warning has just moved under the pointer" {
  set_time_limit(3m)
  delay = each(0ms, 800ms)
  play(() => {
    (depot, east, west) = (stocked(), lead_of("East", "eve").client, lead_of("West", "wyn").client)
    both = [line(depot.cooler, 2)]
    first = book_for(east, terms_for(at(3, 9), at(3, 17), both))
    second = book_for(west, terms_for(at(4, 9), at(4, 17), both))
    make_move(depot.washer, :set_aside, ["C-02"])
    tab = depot.washer.open_tab("/desk")
    expect tab.texts(css(".risk button")) == ["Go with 1 fewer", "Go with 1 fewer"]
    tab.hover(css(".risk:first-of-type button"))
    wait(1s)

    tab.set_network(:late_reply(delay), only: "loans/at_risk")
    fewer = terms_for(at(3, 9), at(3, 17), [line(depot.cooler, 1)])
    east.send(Server.bookings.change(seen_booking(east, first), fewer))
    expect becomes_true(3s, () => tab.texts(css(".risk h3 a")) == ["West"])
    wait(100ms)
    tab.pointer_down()
    tab.pointer_up()
    expect tab.has_text(css("body"), "That changed just as you pressed it, so nothing was done.")
    expect seen_booking(west, second).value.terms.lines == both
  })
}

test "checking in a late pack asks first, and then says who'll be short" {
  set_time_limit(3m)
  play(() => {
    week = lent_out()
    wait(23h)
    tab = week.depot.washer.open_tab("/desk")
    press_each(tab, ["down", "down", "i", "escape"])
    expect desk_piece(week.depot.washer, "G-01").condition is :overdue
    press_each(tab, ["i", "enter"])
    expect tab.is_visible("G-01 checked in. 1 booking will be short.")
    expect desk_piece(week.depot.washer, "G-01").condition is :dirty
  })
}

test "after a check-in by its button, Down and W sign off the next row" {
  set_time_limit(3m)
  play(() => {
    wes = lent_out().depot.washer
    tab = wes.open_tab("/desk")
    tab.click("Check in")
    press_each(tab, ["enter", "down", "w"])
    expect ["C-01", "C-02"].map(tag => desk_piece(wes, tag).condition) == [:dirty, :drying]
  })
}

test "the grid has the keys again after any of its buttons, whether it's answered yes or no" {
  set_time_limit(5m)
  answer = each("enter", "escape")
  play(() => {
    week = lent_out()
    make_ready(week.depot, ["C-02", "G-04"])
    tab = week.depot.washer.open_tab("/desk")
    uses = [
      ("Take out", "G-04"),
      ("Hand over", "C-02"),
      ("Running late", "C-01"),
      ("Check in", "C-01"),
      ("Needs a wash", "G-04"),
      ("Set aside", "P-01"),
      ("Washed", "P-02"),
    ]
    for (button, tag) in uses {
      tab.click(css(".tag", text: tag))
      tab.click(button)
      if tab.is_visible(css("dialog")) { tab.press(answer) }
      expect tab.is_focused(css("[role=grid]"))
    }
  })
}

test "H hands over the booking that a piece is meant for" {
  set_time_limit(3m)
  play(() => {
    week = lent_out()
    make_ready(week.depot, ["C-02"])
    tab = week.depot.washer.open_tab("/desk")
    press_each(tab, ["down", "h"])
    expect tab.texts(css("legend")) == ["Cooler: 1 of 1", "Gel pack: 0 of 3"]
    expect tab.is_visible("This isn't due to be collected until Thu, Mar 4, 9:00 AM.")
    tab.click("Hand over 1 piece")
    expect rows(tab)[1] == "C-02 Cooler Out Due Thu 5:00 PM Westside"
    tab.press("enter")
    expect tab.address() == "/loans/{week.next}"
  })
}

test "of two people who hand over the same booking, the second is told" {
  set_time_limit(3m)
  play(() => {
    week = lent_out()
    make_ready(week.depot, ["C-02"])
    tab = week.depot.coordinator.open_tab("/desk")
    tab.click("Hand over for Westside")
    tab.set_network(:late_request(1s))
    tab.click("Hand over 1 piece")
    hand_out(week.depot.washer, week.next, ["C-02"])
    wait(5s)
    expect tab.has_text(css("dialog"), "That booking has already been collected.")
  })
}

test "an empty desk offers the coordinator the sample, and a lead can't open it" {
  set_time_limit(3m)
  play(() => {
    expect not invited("wes", :warehouse).0.open_tab("/desk").is_visible("Load sample data")
    tab = signed_in("admin").open_tab("/desk")
    tab.click("Load sample data")
    expect counts(tab)
      == "38 All, 9 Out, 4 Dirty, 2 Drying, 10 Warm, 4 Chilling, 8 Ready, 1 Set aside"
    expect lead_of("Hill", "ann").client
      .open_tab("/desk")
      .is_visible("You don't have permission to do that.")
  })
}

// ## When the warnings don't come

const missing_warnings = "The warnings haven't loaded, so some bookings may be at risk."

test "the grid works while the warnings are slow or failing, and the desk says that they're missing" {
  set_time_limit(3m)
  trouble = each(NetworkMode.late_reply(20s), NetworkMode.lost_request(test_server.every_time))
  play(() => {
    week = lent_out()
    wes = week.depot.washer
    wes.send(Server.counter.expect_back(week.out, at(2, 8)))
    tab = wes.open_tab("/stock")
    tab.set_network(trouble, only: "loans/at_risk")
    tab.click("Desk")
    expect rows(tab).size == 8 and tab.is_visible(missing_warnings)
    press_each(tab, ["2", "w", "w"])
    expect ["C-02", "G-04"].all(tag => desk_piece(wes, tag).condition is :drying)
    expect not tab.is_visible("Every booking is on track.")
    tab.set_network(:ok)
    wait(1m)
    expect tab.count(css(".risk")) == 1 and not tab.is_visible(missing_warnings)
  })
}

test "warnings that turn slow hold up no key, and don't leave every booking shown as on track" {
  set_time_limit(3m)
  play(() => {
    tab = lent_out().depot.washer.open_tab("/desk?show=dirty")
    expect tab.is_visible("Every booking is on track.")

    // A late reply is for one request, so it's set again for each that may follow.
    for step in 0..10 {
      tab.set_network(:late_reply(20s), only: "loans/at_risk", optional: true)
      if step < 2 { tab.press("w") }
      wait(500ms)
      if step == 1 { expect listed_tags(tab) == ["P-01", "P-02"] }
    }

    expect tab.is_visible(missing_warnings) and not tab.is_visible("Every booking is on track.")
  })
}

test "on a phone, the top of the desk says so once the warnings have taken 3 seconds" {
  set_time_limit(3m)
  play(() => {
    tab = lent_out().depot.washer.open_tab("/stock")
    tab.resize(390, 800)
    tab.set_network(:lost_request(test_server.every_time), only: "loans/at_risk")
    tab.click("Desk")
    expect tab.is_visible(missing_warnings) and not tab.is_visible("The warnings are missing")
    wait(4s)
    expect tab.is_visible("The warnings are missing")
  })
}

test "a move that's saved as the warnings start to fail says so, and holds up no other" {
  set_time_limit(3m)
  play(() => {
    tab = lent_out().depot.washer.open_tab("/desk?show=dirty")
    tab.set_network(:lost_request(test_server.every_time), only: "loans/at_risk")
    press_each(tab, ["x", "enter", "w"])
    expect listed_tags(tab) == ["P-01", "P-02"]
    wait(8s)
    expect tab.is_visible("C-02 set aside. The warnings couldn't be checked.")
    expect tab.is_visible(missing_warnings) and not tab.is_visible("Every booking is on track.")
  })
}

// ## Tags

// Whether the piece's row can be found, with its tag inside its cell and inside the window.
fn shows_whole(tab: BrowserTab, tag: Str, width: Int) -> Bool {
  tab.type("Find", tag)
  cell = "tbody tr:nth-child(1 of :has(.tag)) td:has(.tag)"
  box = tab.bounding_box(css("{cell} .tag"))
  tab.texts(css(cell)) == [tag]
    and not tab.overflows_horizontally(css(cell))
    and 0.0 <= box.x
    and box.x + box.width <= F64(width)
}

test "a tag with four letters can be read whole, in a wide window and on a phone" {
  set_time_limit(3m)
  width = each(1400, 390)
  play(() => {
    depot = stocked()
    _ = depot.coordinator.send(Server.stock.add_pieces(depot.cooler, "COOL", 4))
    for _ in 0..2 {
      _ = depot.coordinator.send(Server.stock.add_pieces(depot.cooler, "WWWW", 51))
    }

    tab = depot.washer.open_tab("/desk")
    tab.resize(width, 800)
    for tag in ["COOL-01", "COOL-02", "COOL-03", "COOL-04", "WWWW-102"] {
      expect shows_whole(tab, tag, width)
    }
  })
}

test "a tag of any length is whole, and so are the shorter ones beside it" {
  set_time_limit(5m)
  (prefix, batches) = (TagPrefix.of("W".repeat(each(1..=4))) else never, each(1, 2))
  play(() => {
    depot = stocked()
    var tags = List<Text>()
    for _ in 0..batches {
      tags += depot.coordinator.send(Server.stock.add_pieces(depot.cooler, prefix, 50))
    }

    tab = depot.washer.open_tab("/desk")
    for width in [1400, 390] {
      tab.resize(width, 800)
      expect shows_whole(tab, "C-01", width) and shows_whole(tab, tags.last() else never, width)
    }
  })
}
