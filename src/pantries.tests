import test_tabs { css }
import server/scenarios
import ./account { joined, signed_in }
import ./helpers { lead_of }
import ./main { play }
import ./people { invited }

test "the coordinator gives a lead their pantry, and can take it away" with scenarios {
  play(() => {
    (coordinator, ann) = (signed_in("admin"), lead_of("Eastside", "ann"))
    expect ann.client.send(Server.account.me()).pantry == "Eastside"
    _ = coordinator.send(Server.pantries.set_lead(ann.user_id, Edit.of(some(ann.pantry_id), none)))
    expect ann.client.send(Server.account.me()).pantry is none
  })
}

test "nobody else can choose a lead's pantry, or list the pantries" with scenarios {
  play(() => {
    (ann, (bo, bo_id)) = (lead_of("Eastside", "ann"), invited("bo"))
    moving = Server.pantries.set_lead(bo_id, Edit.of(none, some(ann.pantry_id)))
    expect bo.send(moving) fails e and e.kind is :forbidden
    expect invited("wes", :warehouse).0.send(moving) fails e and e.kind is :forbidden
    expect joined("cy").send(Server.pantries.list()) fails e and e.kind is :forbidden
  })
}

test "two pantries can't share a name" with scenarios {
  play(() => {
    _ = lead_of("Eastside", "ann")
    expect signed_in("admin").send(Server.pantries.add(Details { name: "eastside" })) fails e
      and e.message == "There's already a pantry by that name."
  })
}

test "a newcomer is marked until the coordinator picks their pantry" with scenarios, test_tabs {
  play(() => {
    (ann, bo) = (lead_of("Eastside", "ann"), joined("bo"))
    tab = signed_in("admin").open_tab("/people")
    expect tab.has_text(css("tbody tr", showing: "bo@"), "Needs a pantry")
    tab.click("Manage bo@example.com")
    tab.type("Pantry", ann.pantry_id)
    tab.click("Save pantry")
    expect tab.has_text(css("tbody tr", showing: "bo@"), "Eastside")
    expect bo.send(Server.account.me()).pantry == "Eastside"
  })
}

test "the coordinator adds a pantry and corrects it" with scenarios, test_tabs {
  play(() => {
    tab = signed_in("admin").open_tab("/people")
    tab.click("Add a pantry")
    tab.type("Pantry's name", "Eastsid")
    tab.type("Who to call", "Andre, 555-0117")
    tab.click("Save")
    tab.click("Edit Eastsid")
    tab.type("Pantry's name", "Eastside")
    tab.click("Save")
    expect tab.texts(css(".pantries li")) == ["Eastside Andre, 555-0117 Edit"]
  })
}
