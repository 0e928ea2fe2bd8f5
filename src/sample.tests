import server/scenarios { wait }
import ./account { signed_in }
import ./helpers { at, stocked }
import ./loans
import ./main { play }
import ./people { invited }

with scenarios

test "whenever the sample is loaded, one loan is overdue and one booking needs a substitute" {
  play(() => {
    wait(each(0h, 14h + 55m, 15h + 5m))
    coordinator = signed_in("admin")
    coordinator.send(Server.sample.load(Clock.now().round_down(24h)))
    expect coordinator.send(Server.loans.list()).count(it => it.status is :overdue) == 1
    [short] = coordinator.send(Server.loans.at_risk()) else panic("just one is at risk")
    expect short.summary.pantry == "Despensa del Valle"
    expect short.warnings[0].remedies.any(it => it.fix == :substitute("Ice brick", 2))
  })
}

test "only the coordinator can load the sample, and only into an empty desk" {
  play(() => {
    loading = Server.sample.load(at(0, 0))
    expect invited("val", :warehouse).0.send(loading) fails e and e.kind is :forbidden
    expect signed_in("admin").send(Server.sample.load(at(9, 0))) fails e
      and e.message.contains("date")
    expect stocked().coordinator.send(loading) fails e
      and e.message == "Sample data can only go into an empty desk."
  })
}
