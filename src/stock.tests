import server/scenarios { anonymous }
import ../share/gear { Line }
import ./account { joined, signed_in }
import ./helpers { Depot, cooler_with, gel_pack, stocked }
import ./main { play }

test "a new desk has no stock, and only staff can look" with scenarios {
  play(() => {
    expect signed_in("admin").send(Server.stock.list()).models.is_empty()
    expect joined("ann").send(Server.stock.list()) fails e and e.kind is :forbidden
    expect anonymous().send(Server.stock.list()) fails e and e.kind is :signed_out
  })
}

test "new pieces get the next free tags" with scenarios {
  play(() => {
    depot = stocked()
    expect depot.coordinator.send(Server.stock.add_pieces(depot.gel, "g", 2)) == ["G-05", "G-06"]
    counts = depot.washer.send(Server.stock.list()).models.map(it => "{it.model.name} {it.pieces}")
    expect counts == ["Cooler 2", "Gel pack 6", "Ice plate 2"]
  })
}

test "warehouse staff can't change the stock" with scenarios {
  play(() => {
    Depot { washer, gel, .. } = stocked()
    expect washer.send(Server.stock.add_pieces(gel, "G", 1)) fails e and e.kind is :forbidden
    expect washer.send(Server.stock.resize_freezer(Edit.of(6, 9))) fails e and e.kind is :forbidden
    expect washer.send(Server.stock.add_model(gel_pack())) fails e
      and e.message == "Only the coordinator can do that."
  })
}

test "a model needs a name of its own, and a cooler's ice has to be ice" with scenarios {
  play(() => {
    Depot { coordinator, cooler, .. } = stocked()
    expect coordinator.send(Server.stock.add_model(Model {
      ..gel_pack(),
      name: "GEL PACK",
    })) fails e and e.message == "The catalog already has something by that name."

    nested = Model { ..cooler_with(Line { model_id: cooler, quantity: 1 }), name: "Big cooler" }
    expect coordinator.send(Server.stock.add_model(nested)) fails e
      and e.message == "Choose an ice pack."
  })
}
