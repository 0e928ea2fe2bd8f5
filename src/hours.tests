// Setting the hours, and what they do to bookings. The numbered cases are the owner's.
import json
import server/scenarios { TestClient, kill, start }
import ./account { joined, signed_in }
import ./helpers { at, date, lead_of, office_hours, set_hours, stocked }
import ./main { play }
import ./sample

with scenarios

fn saved_hours(client: TestClient) -> OpeningHours? { client.send(Server.hours.show())?.hours }

// ## Setting them

// Sends a week that's closed from Tuesday on. It's in JSON, since no OpeningHours can be invalid.
fn refusal_of_monday(client: TestClient, monday: Str) -> Text {
  week = "[{monday}, null, null, null, null, null, null]"
  wanted = "\{\"zone\": \"UTC\", \"week\": {week}, \"closed_dates\": []}"
  change = "\{\"was\": {json.encode(office_hours())}, \"now\": {wanted}}"
  reply = client.post("/_calls/hours/change", "\{\"change\": {change}}")
  expect reply.status() == 400
  reply.body
}

test "case 7: only the coordinator sets the hours, in a known zone, and they outlast a restart" {
  play(() => {
    (depot, ann) = (stocked(), lead_of("Eastside", "ann").client)
    expect saved_hours(ann) is none
    set_hours(depot.coordinator, office_hours())
    for client in [copy depot.washer, copy ann] {
      expect set_hours(client, office_hours("Europe/Berlin")) fails e and e.kind is :forbidden
    }

    expect set_hours(depot.coordinator, office_hours(each("Mars/Olympus", ""))) fails e
      and e.message.starts_with("That time zone isn't known.")
    backward = `{"opens": "17:00", "closes": "08:00"}`
    expect refusal_of_monday(depot.coordinator, backward).contains("has to be after the opening")
    expect refusal_of_monday(depot.coordinator, "null").contains("at least one of the seven days")
    expect saved_hours(ann) == office_hours()
    kill()
    start([])
    expect saved_hours(ann) == office_hours()
    expect saved_hours(joined("mal")) fails e and e.kind is :forbidden
  })
}

test "closed dates are kept once each and in order, and a stale edit is refused" {
  play(() => {
    coordinator = signed_in("admin")
    set_hours(coordinator, office_hours(closed: [date(9), date(2), date(9)]))
    stale = Edit.of(some(office_hours()), some(office_hours("Europe/Berlin")))
    expect coordinator.send(Server.hours.change(stale)) fails e and e.code == "changed_elsewhere"
    expect saved_hours(coordinator) == office_hours(closed: [date(2), date(9)])
  })
}

test "the sample still loads once hours are set, and leaves them alone" {
  play(() => {
    coordinator = signed_in("admin")
    set_hours(coordinator, office_hours("America/Chicago"))
    coordinator.send(Server.sample.load(at(0, 0)))
    expect saved_hours(coordinator) == office_hours("America/Chicago")
  })
}
