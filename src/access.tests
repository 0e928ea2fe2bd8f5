import calls { Edit }
import server/access_test { Customer }
import server/scenarios { Reply, TestClient, anonymous, wait }
import server/two_worlds
import ../share/gear { Model, Name, Note }
import ./account { joined, signed_in }
import ./bookings
import ./catalog { Period }
import ./counter
import ./helpers {
  Depot, at, book_for, cooler_with, date, hand_out, lead_of, line, make_move, make_ready,
  office_hours, seen_booking, set_hours, stocked, terms_for,
}
import ./loans
import ./main { play }
import ./pantries
import ./people { invited }
import ./remedies { Remedy }
import ./stock
import ./hours

// This fails if a user can see or change what's another's, or use what's only for staff. It finds
// each export by itself.
test "each route keeps users apart" with scenarios {
  set_time_limit(5m)
  access_test.run(play, set_up_users, [
    :shared("/_calls/account/join"),
    :shared("/_calls/reset/*"),

    // The catalog is everyone's. The last two tests show that it doesn't tell who has booked.
    :shared_reply("/_calls/catalog/search"),
    :shared_input("/_calls/bookings/*", "model_id"),
    :shared_reply("/_calls/hours/show"),
  ])
}

// The test above lets a `:shared` route send anything. This one plays a scene twice, changing only
// a secret, and fails if any route then sends an outsider something different.
test "only staff can tell what a member's email address is" with scenarios {
  set_time_limit(5m)
  two_worlds.run(play, worlds => {
    (admin, (bo, _)) = (signed_in("admin"), invited("bo"))
    _ = worlds.secretly_either(
      owner: admin,
      outsiders: [bo, anonymous()],
      () => admin.post_call(Server.people.invite("Ann", "ann@example.com", :lead)),
      () => admin.post_call(Server.people.invite("Ann", "amy@example.com", :lead)),
    )
  })
}

test "a pantry can't tell who else has booked something, or what they wrote" with scenarios {
  set_time_limit(5m)
  two_worlds.run(play, worlds => {
    depot = stocked()
    (ann, bo, cy) = (lead_of("Eastside", "ann"), lead_of("Westside", "bo"), lead_of("Hill", "cy"))
    terms = terms_for(at(3, 9), at(3, 17), [line(depot.cooler, 1), line(depot.gel, 2)])
    own = book_for(cy.client, terms)
    _ = worlds.secretly_either(
      owner: depot.coordinator,
      outsiders: [cy.client, anonymous()],
      () => depot.coordinator.post_call(Server.bookings.book(terms, "Turkeys", ann.pantry_id)),
      () => depot.coordinator.post_call(Server.bookings.book(terms, "Milk", bo.pantry_id)),
    )
    _ = cy.client.send(Server.catalog.search(Period { pickup: terms.pickup, due: terms.due }, own))
    expect book_for(cy.client, terms) fails _
    more = terms_for(at(3, 9), at(3, 17), [line(depot.cooler, 2)])
    expect cy.client.send(Server.bookings.change(seen_booking(cy.client, own), more)) fails _
    cy.client.send(Server.bookings.change(seen_booking(cy.client, own), terms))
  })
}

// A lead takes three packs on Tuesday, and has three more booked for Thursday evening.
fn borrow_twice(depot: Depot, lead: TestClient, note: Note) -> Reply {
  packs = [line(depot.gel, 3)]
  _ = lead.send(Server.bookings.book(terms_for(at(1, 13), at(1, 17), packs), note, none))
  lead.post_call(Server.bookings.book(terms_for(at(4, 21), at(4, 23), packs), note, none))
}

// Reads every screen that a lead has, and returns what's offered for their booking, if it's short.
fn look_around(lead: TestClient, own: Text, others: [Text]) -> List<Remedy> {
  shown = lead.send(Server.loans.one(own))
  booked = shown.summary.booking.terms
  _ = lead.send(Server.catalog.search(Period { pickup: booked.pickup, due: booked.due }, own))
  _ = lead.send(Server.bookings.preview(booked, none))
  expect lead.send(Server.loans.list()).size == 1
  expect lead.send(Server.loans.at_risk()).size == shown.warnings.size
  for id in others {
    expect lead.send(Server.loans.one(id)) fails e and e.kind is :not_found
    expect lead.send(Server.counter.expect_back(id, at(9, 9))) fails e and e.kind is :forbidden
  }

  shown.warnings.flat_map(it => it.remedies)
}

test "a pantry can't tell whose loan is out, late or at risk, even as it's warned" with scenarios {
  set_time_limit(5m)
  two_worlds.run(play, worlds => {
    depot = stocked()
    (ann, bo, cy) = (lead_of("Eastside", "ann"), lead_of("Westside", "bo"), lead_of("Hill", "cy"))
    (wes, tags) = (depot.washer, ["G-01", "G-02", "G-03"])
    own = book_for(cy.client, terms_for(at(3, 9), at(3, 17), [line(depot.gel, 3)]))
    _ = worlds.secretly_either(
      owner: depot.coordinator,
      outsiders: [cy.client],
      () => borrow_twice(depot, ann.client, "Turkeys"),
      () => borrow_twice(depot, bo.client, "Milk"),
    )
    [later, lent, _] =
      wes.send(Server.loans.list()).map(it => it.booking.id) else panic("there are three")
    make_ready(depot, tags)
    hand_out(wes, lent, tags)
    expect look_around(cy.client, own, [lent, later]).is_empty()

    wait(8h)
    expect wes.send(Server.loans.list()).map(it => it.status) == [:at_risk, :overdue, :at_risk]
    expect look_around(cy.client, own, [lent, later]).size == 2

    wes.send(Server.counter.expect_back(lent, at(2, 8)))
    offered = look_around(cy.client, own, [lent, later])
    expect offered.map(it => it.fix)
      == [:substitute("Ice plate", 1), :pick_up_later(at(3, 11)), :go_without]
    cy.client.send(Server.bookings.change(seen_booking(cy.client, own), offered[0].terms))

    // The scene ends with both pantries short, which is when every route is tried.
    make_move(wes, :set_aside, ["G-03", "G-04", "P-01", "P-02"])
    expect wes.send(Server.loans.at_risk()).map(it => it.summary.booking.id) == [own, later]
  })
}

// List what a lower role may use after `except`, so that a route that's added later is refused too.
const only_for_admins = """
  /_calls/people/* /_calls/pantries/* /_calls/stock/* /_calls/sample/* /_calls/hours/*
  except /_calls/hours/show /_calls/people/list
  /_calls/people/invite /_calls/people/withdraw /_calls/people/set_disabled /_calls/pantries/list
  /_calls/stock/list
  """

// This is called for each of two pantries, on one server. If the test can't make an export work, it
// prints a line to add here.
fn set_up_users(name: Str) -> Customer {
  (admin, signed_out) = (signed_in("admin"), joined("old-{name}"))
  expect signed_out.post("/_calls/sign_out", "").status() == 204
  lead = lead_of(Name.of("{name} pantry") else never, name)
  ((clerk, _), (leaver, leaver_id)) = (invited("clerk-{name}", :warehouse), invited("left-{name}"))
  _ = admin.send(Server.pantries.set_lead(leaver_id, Edit.of(none, some(lead.pantry_id))))
  use_the_desk(name, lead.client, admin)
  Customer {
    people: [lead.client],
    staff: [copy admin, copy clerk],  // They may see every pantry's data.
    staff_only: [
      "/_calls/people/*",
      "/_calls/pantries/*",
      "/_calls/stock/*",
      "/_calls/desk/*",
      "/_calls/freezer/*",
      "/_calls/sample/*",
      "/_calls/counter/*",
      "/_calls/handling/*",
      "/_calls/hours/* except /_calls/hours/show",
    ],
    refused: [(signed_out, "/_calls/account/me"), (clerk, only_for_admins)],
    leavers: [(leaver, admin.new_call(Server.people.set_disabled(leaver_id, true)))],
  }
}

// Gives the test a working example of each call whose arguments it couldn't guess.
fn use_the_desk(name: Str, lead: TestClient, admin: TestClient) {
  set_hours(admin, office_hours())
  _ = admin.send(Server.hours.preview(office_hours(closed: [date(40), date(41)])))
  model = Model { ..cooler_with(none), name: Name.of("{name} cooler") else never }
  cooler = admin.send(Server.stock.add_model(model))
  _ = admin.send(Server.stock.add_pieces(cooler, "C", 20))
  terms = terms_for(at(3, 9), at(3, 17), [line(cooler, 1)])
  _ = lead.send(Server.bookings.book(terms, Note.of("For {name}") else never, none))
  id = book_for(lead, terms)
  _ = lead.send(Server.bookings.preview(terms, id))
  _ = lead.send(Server.catalog.search(Period { pickup: terms.pickup, due: terms.due }, id))
  longer = terms_for(at(3, 9), at(4, 9), [line(cooler, 1)])
  lead.send(Server.bookings.change(seen_booking(lead, book_for(lead, terms)), longer))
  lead.send(Server.bookings.cancel(seen_booking(lead, book_for(lead, terms))))
}
