import calls { Edit }
import test_tabs { BrowserTab, css, open_blank_tab }
import server/scenarios { wait }
import ./account { joined, sign_in_by_form }
import ./bookings
import ./helpers { at, book_for, gel_pack, lead_of, line, make_move, stocked, terms_for }
import ./loans
import ./main { play }
import ./outlook_helpers { Few, Soon, Wish, small_stock }
import ./stock
import ./forecast

with scenarios, test_tabs

fn names(tab: BrowserTab) -> List<Text> { tab.texts(css(".offer h2")) }
fn stock_shown(tab: BrowserTab) -> List<Text> { tab.texts(css(".offer .status")) }

test "the catalog shows as free the most that would be accepted" (
  free_from: [Soon; 5],
  room: Few,
  earlier: [Wish; 3],
  wish: Wish,
) {
  var outlook = small_stock(free_from, 2 + 2 * room)
  for i, other in earlier { outlook.needs += other.needs("{i}") }
  outlook.waits = forecast.waits(outlook)
  for need in wish.needs("new") {
    model = Model { ..gel_pack(), recovery: need.recovery }
    shown =
      availability(outlook, need.model_id, model, Period { pickup: need.pickup, due: need.due })
    for quantity in 1..=4 {
      expect (outlook.obstacle([Need { ..need, quantity }]) is none) == (quantity <= shown.free)
    }
  }
}

test "a lead searches by capacity, hours of cold, kind and name" {
  play(() => {
    _ = stocked()
    tab = lead_of("Eastside", "ann").client.open_tab("/")
    expect tab.address() == "/catalog" and names(tab) == ["Cooler", "Gel pack", "Ice plate"]
    expect tab.texts(css(".offer dd"))[..6] == ["45 L", "12 h", "6 h", "20 L", "8 h", "27 h"]
    tab.type("Liters, at least", "40")
    expect names(tab) == ["Cooler", "Ice plate"]
    tab.type("Hours cold, at least", "18")
    expect names(tab) == ["Ice plate"]
    tab.type("Kind", "cooler")
    expect names(tab).is_empty() and tab.has_text(css("main"), "Nothing matches.")
    tab.type("Hours cold, at least", "")
    tab.type("Liters, at least", "")
    tab.type("Kind", "")
    tab.type("Search", "gel")
    expect names(tab) == ["Gel pack"]
  })
}

test "the catalog counts what's free on the chosen day, and says why something isn't" {
  play(() => {
    (depot, bo) = (stocked(), lead_of("Westside", "bo").client)
    tab = lead_of("Eastside", "ann").client.open_tab("/catalog")
    expect stock_shown(tab) == ["2 kits free", "4 free", "2 free"]
    _ = book_for(bo, terms_for(at(3, 9), at(3, 17), [line(depot.gel, 1), line(depot.plate, 2)]))
    wait(5s)
    expect stock_shown(tab) == ["2 free, no ice", "1 free", "All booked"]
    _ = depot.coordinator.send(Server.stock.resize_freezer(Edit.of(6, 5)))
    wait(5s)
    expect stock_shown(tab)[1] == "No freezer room"
    tab.type("Pickup day", "2027-03-02")
    expect stock_shown(tab) == ["2 free, no ice", "Not ready in time", "2 free"]
    tab.type("Pickup day", "2027-02-28")
    expect stock_shown(tab).is_empty() and tab.is_visible("That pickup time has already passed.")
    expect tab.is_disabled("Add Ice plate")
  })
}

test "a cooler whose packs have all been set aside is shown as having no ice" {
  play(() => {
    make_move(stocked().washer, :set_aside, ["G-01", "G-02", "G-03", "G-04"])
    tab = lead_of("Eastside", "ann").client.open_tab("/catalog")
    expect names(tab) == ["Cooler", "Ice plate"]
    expect stock_shown(tab) == ["2 free, no ice", "2 free"]
  })
}

test "a cooler's card counts the kits that could be booked, however many packs are left" {
  play(() => {
    (depot, ann) = (stocked(), lead_of("Eastside", "ann").client)
    tab = ann.open_tab("/catalog")
    is_lost = each(false, true)
    for tag in ["G-01", "G-02", "G-03", "G-04"] {
      if is_lost {
        make_move(depot.washer, :set_aside, [tag])
      } else {
        _ = book_for(ann, terms_for(at(3, 9), at(3, 17), [line(depot.gel, 1)]))
      }

      wait(5s)
      kits = [1, 2].count(n => {
        wanted = terms_for(at(3, 9), at(3, 17), [line(depot.cooler, n), line(depot.gel, 2 * n)])
        ann.send(Server.bookings.preview(wanted, none)) is :fits
      })

      expect stock_shown(tab)[0] == ["2 free, no ice", "1 kit free", "2 kits free"][kits]
    }
  })
}

test "a lead books two kits overnight, in their own time zone, once, though the reply is lost" {
  play(() => {
    (depot, ann) = (stocked(), lead_of("Eastside", "ann").client)
    tab = open_blank_tab()
    tab.set_time_zone("America/Chicago")
    tab.visit("/catalog")
    sign_in_by_form(tab, "ann", "a-password")
    tab.type("Bring back", "1")
    tab.click("Add Cooler kit")
    tab.click("Add Cooler kit")
    expect tab.is_disabled("Add Cooler kit")
    tab.click("One fewer Gel pack")
    expect stock_shown(tab) == ["All in your booking", "1 free", "2 free"]
    expect tab.texts(css(".lines li")) == ["2 × Cooler", "3 × Gel pack"]
    expect tab.is_visible("All of this can be clean and cold by pickup.")
    tab.set_network(each(:ok, :lost_reply(1)))
    tab.click("Book")
    wait(10s)
    expect ann.send(Server.loans.list()).map(it => it.booking.terms)
      == [terms_for(at(3, 15), at(4, 23), [line(depot.cooler, 2), line(depot.gel, 3)])]
  })
}

test "a booking that's being changed doesn't count against itself" {
  play(() => {
    (depot, ann) = (stocked(), lead_of("Eastside", "ann").client)
    id = book_for(ann, terms_for(at(3, 9), at(3, 17), [line(depot.gel, 3)]))
    tab = ann.open_tab("/loans/{id}/change")
    expect stock_shown(tab) == ["2 free, no ice", "1 free", "2 free"]
    expect tab.is_visible("All of this can be clean and cold by pickup.")
  })
}

test "the basket warns when its gear would overfill the freezer together" {
  play(() => {
    _ = stocked()
    tab = lead_of("Eastside", "ann").client.open_tab("/catalog")
    for name in ["Gel pack", "Gel pack", "Gel pack", "Ice plate", "Ice plate"] {
      tab.click("Add {name}")
    }

    expect tab.has_text(css(".verdict"), "The freezer would be 1 slot short")
  })
}

test "the pantry that loses the last kit is told, and keeps what it had chosen" {
  play(() => {
    (depot, ann, bo) =
      (stocked(), lead_of("Eastside", "ann").client, lead_of("Westside", "bo").client)
    _ = book_for(ann, terms_for(at(3, 9), at(3, 17), [line(depot.cooler, 1)]))
    (slow, quick) = (ann.open_tab("/catalog"), bo.open_tab("/catalog"))
    slow.click("Add Cooler kit")
    quick.click("Add Cooler kit")
    slow.set_network(:late_request(1s))
    slow.click("Book")
    quick.click("Book")
    wait(5s)
    expect slow.has_text(css("#basket"), "No Cooler can be clean and dry for those times.")
    expect slow.texts(css(".lines li")) == ["1 × Cooler", "2 × Gel pack"]
    expect ann.send(Server.loans.list()).size == 1 and bo.send(Server.loans.list()).size == 1
  })
}

test "staff book for a pantry that phones, and a stranger sees no catalog" {
  play(() => {
    (depot, ann) = (stocked(), lead_of("Eastside", "ann"))
    tab = depot.coordinator.open_tab("/catalog")
    tab.click("Add Cooler, cooler only")
    tab.type("For pantry", ann.pantry_id)
    tab.click("Book")
    expect ann.client.send(Server.loans.list()).size == 1

    stranger = joined("mal").open_tab("/")
    expect stranger.has_text(css("main"), "Ask the equipment coordinator")
    stranger.visit("/catalog")
    expect names(stranger).is_empty()
    expect stranger.is_visible("The coordinator hasn't added you to a pantry yet.")
  })
}
