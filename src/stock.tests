import test_tabs { css, role }
import server/scenarios { anonymous }
import ../share/gear { Line }
import ./account { joined, signed_in }
import ./helpers { Depot, cooler_with, gel_pack, make_move, stocked }
import ./main { play }

test "a new desk has no stock, and only staff can look" with scenarios {
  play(() => {
    expect signed_in("admin").send(Server.stock.list()).models.is_empty()
    expect joined("ann").send(Server.stock.list()) fails e and e.kind is :forbidden
    expect anonymous().send(Server.stock.list()) fails e and e.kind is :signed_out
  })
}

test "new pieces get the next free tags, and those set aside aren't counted" with scenarios {
  play(() => {
    depot = stocked()
    expect depot.coordinator.send(Server.stock.add_pieces(depot.gel, "g", 2)) == ["G-05", "G-06"]
    make_move(depot.washer, :set_aside, ["P-01"])
    counts = depot.washer.send(Server.stock.list()).models.map(it => "{it.model.name} {it.pieces}")
    expect counts == ["Cooler 2", "Gel pack 6", "Ice plate 1"]
  })
}

test "warehouse staff can't change the stock" with scenarios {
  play(() => {
    Depot { washer, gel, .. } = stocked()
    expect washer.send(Server.stock.add_pieces(gel, "G", 1)) fails e and e.kind is :forbidden
    expect washer.send(Server.stock.resize_freezer(Edit.of(6, 9))) fails e and e.kind is :forbidden
    expect washer.send(Server.stock.add_model(gel_pack())) fails e
      and e.message == "Only the coordinator can do that."
  })
}

test "a model needs a name of its own, and a cooler's ice has to be ice" with scenarios {
  play(() => {
    Depot { coordinator, cooler, .. } = stocked()
    expect coordinator.send(Server.stock.add_model(Model {
      ..gel_pack(),
      name: "GEL PACK",
    })) fails e and e.message == "The catalog already has something by that name."

    nested = Model { ..cooler_with(Line { model_id: cooler, quantity: 1 }), name: "Big cooler" }
    expect coordinator.send(Server.stock.add_model(nested)) fails e
      and e.message == "Choose an ice pack."
  })
}

test "a model keeps its kind, and only a cooler is packed with ice" with scenarios {
  play(() => {
    Depot { coordinator, gel, .. } = stocked()
    to_cooler = Edit.of(gel_pack(), Model { ..gel_pack(), kind: :cooler })
    expect coordinator.send(Server.stock.change_model(gel, to_cooler)) fails e
      and e.message == "A model can't become another kind of gear."
    packed = Model { ..gel_pack(), name: "Ice sheet", ice: Line { model_id: gel, quantity: 1 } }
    expect coordinator.send(Server.stock.add_model(packed)) fails e
      and e.message == "Only a cooler is packed with ice."
  })
}

test "the coordinator adds a kit and its pieces, and edits it" with scenarios, test_tabs {
  set_time_limit(3m)
  play(() => {
    depot = stocked()
    tab = depot.coordinator.open_tab("/stock")
    tab.click("Add a model")
    tab.type(css("dialog select"), "cooler")
    tab.type(role(:field, "Name"), "Tote")
    for (label, number) in [
      ("Liters", 25),
      ("Hours of cold", 6),
      ("Freezer slots", 1),
      ("Hours to wash", 2),
      ("Hours to dry", 8),
      ("Hours to chill", 0),
    ] {
      tab.type(role(:field, label), "{number}")
    }

    tab.click("Offer it as a kit, with ice")
    tab.type("Ice pack", depot.plate)
    tab.type("Packs in a kit", "1")
    tab.click("Save")
    expect tab.has_text(css("dialog"), "Gear that isn't chilled takes no freezer slots.")
    tab.type("Freezer slots", "0")
    tab.click("Save")
    tab.type("Letters on the tag", "t")
    tab.type("How many", "3")
    tab.click("Add")
    expect tab.is_visible("Added T-01, T-02, T-03.")

    tab.click("Edit Tote")
    tab.type("Hours to dry", "9")
    tab.click("Save")
    expect tab.texts(css("tbody tr", showing: "Tote"))
      == ["Tote Cooler 3 25 6 2 9 0 0 Edit Add pieces"]
    tab.type("Slots in the freezer", "12")
    tab.click("Save size")
    saved = depot.washer.send(Server.stock.list())
    expect saved.freezer_slots == 12
      and saved.models[0].model.ice == Line { model_id: depot.plate, quantity: 1 }
    expect not depot.washer.open_tab("/stock").is_visible("Edit Tote")
  })
}
