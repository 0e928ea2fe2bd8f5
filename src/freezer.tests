import test_tabs { css }
import server/scenarios { wait }
import ./desk
import ./helpers {
  at, book_for, lead_of, line, make_move, make_ready, sample_week, stocked, terms_for,
}
import ./main { play }

with scenarios, test_tabs

test "the freezer's screen shows the booked room, what goes in next and what's spare" {
  set_time_limit(3m)
  play(() => {
    (depot, ann) = (stocked(), lead_of("Eastside", "ann").client)
    _ = book_for(ann, terms_for(at(1, 18), at(1, 20), [line(depot.gel, 1)]))
    _ = book_for(ann, terms_for(at(3, 12), at(3, 17), [line(depot.gel, 1)]))
    _ = book_for(ann, terms_for(at(3, 18), at(3, 20), [line(depot.plate, 2)]))
    make_move(depot.washer, :wash, ["P-01"])
    make_ready(depot, ["G-01", "G-02", "G-03"])

    tab = depot.washer.open_tab("/freezer")
    expect tab.texts(css(".stats dd")) == ["3 of 6", "2", "5 of 6"]
    expect tab.texts(css(".chart p"))[..4]
      == ["Tue up to 1", "Wed up to 1", "Thu up to 5", "Fri up to 0"]
    expect tab.attribute(css(".level[data-tip^='5 slots']"), "style")
      == "left: 25%; width: 25%; height: 83%;"
    expect tab.texts(css(".inside small"))
      == ["Has to stay in, for Eastside", "Spare until Wed 12:00 PM, for Eastside", "Spare"]
    expect tab.texts(css(".waiting small"))
      == List.filled(2, Text("In by Thu 6:00 AM, for Eastside"))
    expect tab.is_disabled("Chill P-02")

    tab.click("Chill P-01")
    tab.click("Take out G-03")
    tab.click("Yes")
    expect tab.texts(css(".stats dd")) == ["4 of 6", "3", "5 of 6"]
  })
}

test "packs that are late for their chill are still wanted, and aren't planned for the next pantry" {
  set_time_limit(3m)
  play(() => {
    (depot, ann, bo) = (stocked(), lead_of("Eastside", "ann"), lead_of("Westside", "bo"))
    _ = book_for(ann.client, terms_for(at(1, 13), at(1, 20), [line(depot.gel, 2)]))
    _ = book_for(bo.client, terms_for(at(1, 15), at(1, 20), [line(depot.gel, 1)]))
    make_move(depot.washer, :wash, ["G-01", "G-02", "G-03"])
    wait(4h + 5m)
    tab = depot.washer.open_tab("/freezer")
    (late, next) = ("In by Mon 1:05 PM, for Eastside", "In by Mon 3:00 PM, for Westside")
    expect tab.texts(css(".waiting small")) == [late, late, next]
    tab.click("Chill G-01")
    tab.click("Chill G-02")
    expect tab.texts(css(".inside small")) == List.filled(2, Text("Has to stay in, for Eastside"))
    expect tab.texts(css(".waiting small")) == [next]
  })
}

test "the sample's van freezer isn't listed as going into the freezer" {
  set_time_limit(3m)
  play(() => {
    tags = sample_week().0.open_tab("/freezer").texts(css(".waiting .tag"))
    expect tags.has("GP-05") and not tags.has("VF-01")
  })
}

test "whatever is said to go in next is in the freezer, and takes room, once it's chilling" {
  set_time_limit(3m)
  play(() => {
    (_, wes, _) = sample_week()
    tab = wes.open_tab("/freezer")
    warm = tab.texts(css(".waiting li:has(.is-warm) .tag"))
    expect not warm.is_empty()
    for tag in warm {
      used = wes.send(Server.desk.show()).slots_in_use
      tab.press_in("Chill {tag}", "enter")
      expect tab.texts(css(".inside .tag")).has(tag)
      expect wes.send(Server.desk.show()).slots_in_use > used
      tab.press_in("Take out {tag}", "enter")
      tab.click("Yes")
    }
  })
}

test "an unused freezer's screen says so" {
  play(() => {
    tab = stocked().washer.open_tab("/freezer")
    expect tab.texts(css(".stats dd")) == ["0 of 6", "0", "0 of 6"]
      and tab.is_visible("It's empty.")
  })
}
