import test_tabs { css }
import server/backend
import server/scenarios { becomes_true }
import ./account { joined }
import ./boats
import ./main { play }
import ./sails
import ./scenes { blank_draft, drafted, send_sheet, sent, start_sail }
import ./state { state_with_namesakes }

test "an owner sees a sail once its sheet is sent, and nobody else's ever" with scenarios {
  play(() => {
    (order, bo) = (drafted(), joined("Bo"))
    expect order.ann.send(Server.sails.list()).is_empty()
    expect order.ann.send(Server.sails.one(order.id)) fails e and e.kind is :not_found

    send_sheet(order)
    expect order.ann.send(Server.sails.list()).map(it => (it.name, it.status))
      == [("Mainsail", :measuring)]
    expect bo.send(Server.sails.list()).is_empty()
    expect bo.send(Server.sails.one(order.id)) fails e and e.kind is :not_found
    expect send_sheet(order) fails e and e.message.contains("already been sent")
  })
}

test "a sheet that an earlier release let have one name twice isn't copied" {
  (db, reader) = (state_with_namesakes(), backend.fake_user("ann"))
  expect sheet_from(db, reader, :copy_of("main"), :metric) fails e
    and e.message.starts_with("That sheet has two measurements named “Length  2”.")
}

test "an owner can't start, rename or cancel a sail" with scenarios {
  play(() => {
    order = sent()
    renaming = Edit.of(order.shown().details, SailDetails { name: "Mine" })
    expect start_sail(order.ann, order.boat_id, "Jib") fails e and e.kind is :forbidden
    expect order.ann.send(Server.orders.update(order.id, renaming)) fails e and e.kind is :forbidden
    expect order.ann.send(Server.orders.cancel(order.seen())) fails e and e.kind is :forbidden
  })
}

test "an empty sheet can't be sent" with scenarios {
  play(() => {
    order = blank_draft()
    expect send_sheet(order) fails e and e.message.contains("at least one")
  })
}

test "a boat can be removed once its sail is canceled, and not before" with scenarios {
  play(() => {
    order = sent()
    removing = Server.boats.remove(Seen.of(order.ann.send(Server.boats.one(order.boat_id))))
    expect order.ann.send(removing) fails e and e.message.contains("has a sail on record")
    order.sam.send(Server.orders.cancel(order.seen()))
    order.ann.send(removing)
    expect order.sam.send(Server.boats.list()).is_empty()
  })
}

// ## Through the page

test "a sailmaker starts a sail and sends it, and it appears on the owner's screen"
    with scenarios, test_tabs {
  play(() => {
    order = drafted()
    (loft, dock) = (order.sam.open_tab("/"), order.ann.open_tab("/"))
    loft.click("Start a sail")
    loft.type("Sail's name", "Runner")
    loft.type("Due (optional)", "2027-04-15")
    loft.type("Start from", "spinnaker")
    loft.click("Create draft")
    expect loft.is_visible("Ann can't see this yet") and dock.count(css(".sails li")) == 0

    loft.click("Send to Ann")
    expect becomes_true(15s, () => dock.is_visible("Runner"))
    expect dock.texts(css(".sails small")) == ["0 of 7 measured · due Apr 15, 2027"]
    dock.click("Runner")
    expect not dock.is_visible("More")
  })
}

test "a sailmaker redates a sail, which shows as late once its day has passed, and cancels it"
    with scenarios, test_tabs {
  play(() => {
    order = sent()
    tab = order.sam.open_tab("/sails/{order.id}")
    for (day, shown) in [
      ("2027-03-01", "Due Mar 1, 2027"),
      ("2027-02-28", "Due Feb 28, 2027 (late)"),
    ] {
      tab.click("More")
      tab.click("Change name or date")
      tab.type("Due (optional)", day)
      tab.click("Save")
      expect tab.is_visible(shown)
    }

    tab.click("More")
    tab.click("Cancel this sail")
    tab.click("Cancel it")
    expect tab.address() == "/" and tab.is_visible("No sails yet.")
  })
}
