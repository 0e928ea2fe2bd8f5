import test_tabs { css, open_tab }
import time
import server/scenarios { wait }
import ./account { sign_in_by_form, signed_in }
import ./helpers { at, stocked }
import ./loans
import ./main { play }
import ./people { invited }

with scenarios

test "whenever the sample is loaded, one loan is overdue and one booking needs a substitute" {
  play(() => {
    wait(each(0h, 14h + 55m, 15h + 5m))
    coordinator = signed_in("admin")
    coordinator.send(Server.sample.load(Clock.now().round_down(24h)))
    expect coordinator.send(Server.loans.list()).count(it => it.status is :overdue) == 1
    [short] = coordinator.send(Server.loans.at_risk()) else panic("just one is at risk")
    expect short.summary.pantry == "Despensa del Valle"
    expect short.warnings[0].remedies.any(it => it.fix == :substitute("Ice brick", 2))
  })
}

test "only the coordinator can load the sample, and only into an empty desk" {
  play(() => {
    loading = Server.sample.load(at(0, 0))
    expect invited("val", :warehouse).0.send(loading) fails e and e.kind is :forbidden
    expect signed_in("admin").send(Server.sample.load(at(9, 0))) fails e
      and e.message.contains("date")
    expect stocked().coordinator.send(loading) fails e
      and e.message == "Sample data can only go into an empty desk."
  })
}

test "the example in README.md runs as it's shown, at any time of day" with test_tabs {
  set_time_limit(3m)
  hours_on = each(0h, 14h + 55m, 15h + 5m)
  play(() => {
    wait(hours_on)
    tab = open_tab("/")
    sign_in_by_form(tab, "admin", "a-password")
    tab.click("Load sample data")

    tab.click("Catalog")
    tab.click("Add Chest cooler kit")
    expect tab.texts(css(".lines li")) == ["1 × Chest cooler", "2 × Gel pack"]
    expect tab.is_visible("All of this can be clean and cold by pickup.")
    tab.type("For pantry", "eastside")
    tab.click("Book")
    expect tab.texts(css("h1 .badge")) == ["Booked"]

    tab.click("Desk")
    expect tab.texts(css(".risk h3 a")) == ["Despensa del Valle"]
    tab.press("/")
    tab.type("Find", "WC-01")
    tab.press("enter")
    tab.press("l")
    expect tab.is_visible("Harbor Street Mission is running late")
    tab.type("Day", "{time.date(Clock.now() + 24h * 3)}")
    tab.click("Record")
    expect tab.texts(css(".risk h3 a")) == ["Despensa del Valle", "St. Brigid's Table"]
    card = css(".risk", showing: "Eutectic plate")
    expect tab.has_text(card, "2 of 4 × Eutectic plate won't be ready until")
    expect tab.has_text(card, "Harbor Street Mission has 2 pieces")

    tab.click("Substitute 4 × Ice brick")
    expect tab.texts(css(".risk h3 a")) == ["Despensa del Valle"]
  })
}
