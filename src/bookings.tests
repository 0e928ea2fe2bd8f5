import tasks
import server/scenarios { anonymous, kill, start, wait }
import ../share/gear { Name }
import ./account { joined }
import ./helpers { at, book_for, lead_of, line, refusal_for, seen_booking, stocked, terms_for }
import ./loans
import ./main { play }

with scenarios

test "dirty packs can't be booked until there's time to wash, dry and freeze them" {
  play(() => {
    (depot, ann) = (stocked(), lead_of("Eastside", "ann").client)
    packs = [line(depot.gel, 2)]
    expect refusal_for(ann, terms_for(at(1, 12), at(1, 17), packs))
      == "No Gel pack can be clean and cold for those times. Try fewer, other gear or another day."
    expect refusal_for(ann, terms_for(at(1, 13), at(1, 17), packs)) == "accepted"
    expect refusal_for(ann, terms_for(at(2, 19), at(2, 22), [line(depot.gel, 3)]))
      .starts_with("Only 2 × Gel pack can be clean and cold")
    expect refusal_for(ann, terms_for(at(2, 20), at(2, 22), [line(depot.gel, 4)])) == "accepted"
  })
}

test "free gear is refused if the freezer has no room to chill it" {
  play(() => {
    (depot, ann) = (stocked(), lead_of("Eastside", "ann").client)
    _ = book_for(ann, terms_for(at(3, 9), at(3, 17), [line(depot.gel, 3)]))
    plates = [line(depot.plate, 2)]
    expect refusal_for(ann, terms_for(at(3, 20), at(3, 22), plates))
      == "The freezer would be 1 slot short before that pickup. Try less ice or another day."
    expect refusal_for(ann, terms_for(at(3, 21), at(3, 22), plates)) == "accepted"
  })
}

test "of several pantries that ask for the last kit together, exactly one gets it" {
  play(() => {
    depot = stocked()
    kit = [line(depot.cooler, 1), line(depot.gel, 2)]
    leads = ["ann", "bo", "cy"].map(name => lead_of(Name.of("{name}'s") else never, name).client)
    thursday = terms_for(at(3, 9), at(3, 17), kit)
    earlier = [
      book_for(leads[0], thursday),
      book_for(leads[1], terms_for(at(9, 9), at(9, 17), kit)),
    ]
    as_booked = earlier.map(id => seen_booking(depot.coordinator, id).value)
    simulate(only: [], () => {
      asking = Server.bookings.book(thursday, "", none)
      replies = tasks.map_index(leads.size, i => leads[i].post_call(asking))
      expect replies.count(reply => reply.status() == 200) == 1
      expect replies.count(reply => reply.contains("No Cooler can be clean and dry")) == 2
      expect earlier.map(id => seen_booking(depot.coordinator, id).value) == as_booked
    })
  })
}

test "a booking can move over its own times, and stays as it was if a change is refused" {
  play(() => {
    (depot, ann) = (stocked(), lead_of("Eastside", "ann").client)
    coolers = [line(depot.cooler, 2)]
    id = book_for(ann, terms_for(at(3, 9), at(3, 17), coolers))
    _ = book_for(lead_of("Westside", "bo").client, terms_for(at(4, 9), at(4, 17), coolers))
    (first_seen, longer) = (seen_booking(ann, id), terms_for(at(3, 10), at(4, 3), coolers))
    ann.send(Server.bookings.change(first_seen, longer))
    too_long = terms_for(at(3, 10), at(4, 4), coolers)
    expect ann.send(Server.bookings.change(seen_booking(ann, id), too_long)) fails e
      and e.kind is :invalid
    expect ann.send(Server.bookings.cancel(first_seen)) fails e and e.code == "changed_elsewhere"
    expect seen_booking(ann, id).value == Booking { id, terms: longer, stage: :booked }
  })
}

test "an earlier pickup is checked like a new booking" {
  play(() => {
    (depot, ann) = (stocked(), lead_of("Eastside", "ann").client)
    packs = [line(depot.gel, 1)]
    id = book_for(ann, terms_for(at(1, 13), at(1, 17), packs))
    sooner = terms_for(at(1, 12), at(1, 17), packs)
    expect ann.send(Server.bookings.change(seen_booking(ann, id), sooner)) fails e
      and e.message.starts_with("No Gel pack can be clean and cold")
  })
}

test "only its own pantry or staff can cancel a booking, which frees its gear" {
  play(() => {
    (depot, ann, bo) = (stocked(), lead_of("Eastside", "ann"), lead_of("Westside", "bo").client)
    terms = terms_for(at(3, 9), at(3, 17), [line(depot.cooler, 2)])
    id = depot.washer.send(Server.bookings.book(terms, "", ann.pantry_id))
    seen = seen_booking(ann.client, id)
    expect bo.send(Server.bookings.cancel(seen)) fails e and e.kind is :not_found
    expect bo.send(Server.bookings.change(seen, terms)) fails e and e.kind is :not_found
    expect bo.send(Server.bookings.preview(terms, id)) fails e and e.kind is :not_found
    expect refusal_for(bo, terms) != "accepted"
    ann.client.send(Server.bookings.cancel(seen))
    expect refusal_for(bo, terms) == "accepted"
    expect ann.client.send(Server.bookings.change(seen, terms)) fails e
      and e.message == "That booking has been canceled."
  })
}

test "nobody books without a pantry, or for someone else's" {
  play(() => {
    (depot, ann, bo) = (stocked(), lead_of("Eastside", "ann"), lead_of("Westside", "bo"))
    terms = terms_for(at(3, 9), at(3, 17), [line(depot.cooler, 1)])
    expect refusal_for(joined("mal"), terms) == "The coordinator hasn't added you to a pantry yet."
    expect refusal_for(depot.washer, terms) == "Choose the pantry that this is for."
    expect book_for(anonymous(), terms) fails e and e.kind is :signed_out
    expect bo.client.send(Server.bookings.book(terms, "", ann.pantry_id)) fails e
      and e.kind is :forbidden
  })
}

test "odd times and unknown gear are refused, and an uncollected booking lapses" {
  play(() => {
    (depot, ann) = (stocked(), lead_of("Eastside", "ann").client)
    one = [line(depot.cooler, 1)]
    expect refusal_for(ann, terms_for(at(0, 8), at(3, 9), one))
      == "That pickup time has already passed."
    expect refusal_for(ann, terms_for(at(1, 9), at(15, 10), one))
      == "A loan can last up to 14 days."
    expect refusal_for(ann, terms_for(at(400, 9), at(400, 10), one))
      == "You can book up to a year ahead."
    expect refusal_for(ann, terms_for(at(1, 9), at(1, 10), [line("x", 1)]))
      == "That isn't in the catalog."
    id = book_for(ann, terms_for(at(0, 16), at(0, 18), one))
    wait(9h)
    expect ann.send(Server.bookings.cancel(seen_booking(ann, id))) fails e
      and e.message == "That booking has lapsed."
    expect ann.send(Server.loans.one(id)).summary.status is :lapsed
  })
}

test "a booking is made once, even if it's sent again after the server is killed" {
  play(() => {
    (depot, ann) = (stocked(), lead_of("Eastside", "ann").client)
    terms = terms_for(at(3, 9), at(3, 17), [line(depot.cooler, 1)])
    same_call = ann.with_header("idempotency-key", "first")
    id = book_for(same_call, terms)
    kill()
    start([])
    expect book_for(same_call, terms) == id
    expect refusal_for(ann, terms) == "accepted" and refusal_for(ann, terms) != "accepted"
  })
}

test "a booking is saved whole and once, even if the server crashes or its disk fails" {
  set_time_limit(3m)
  play(() => {
    (depot, ann) = (stocked(), lead_of("Eastside", "ann").client)
    terms = terms_for(at(3, 9), at(3, 17), [line(depot.cooler, 1), line(depot.gel, 2)])
    same_call = ann.with_header("idempotency-key", "first")
    _ = simulate(() => same_call.post_call(Server.bookings.book(terms, "", none)))
    _ = book_for(same_call, terms)
    expect ann.send(Server.loans.list()).map(it => it.booking.terms) == [terms]
  })
}
