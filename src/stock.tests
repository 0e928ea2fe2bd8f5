import server/scenarios { anonymous }
import ./account { joined, signed_in }
import ./main { play }

test "a new desk has no stock, and only staff can look" with scenarios {
  play(() => {
    expect signed_in("admin").send(Server.stock.list()).is_empty()
    expect joined("ann").send(Server.stock.list()) fails e and e.kind is :forbidden
    expect anonymous().send(Server.stock.list()) fails e and e.kind is :signed_out
  })
}
