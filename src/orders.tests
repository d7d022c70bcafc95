// The helpers at the top set the scene for the other tests of sails.
import server/scenarios { TestClient }
import ../share/status { Status }
import ./account { joined }
import ./boats { boat_named }
import ./main { play }
import ./people { invited }
import ./sails { ShownSail }

// Sam the sailmaker is making a mainsail for Ann's boat, Tern.
pub data Order { sam: TestClient, ann: TestClient, boat_id: Text, id: Text }

pub fn drafted(units: Units = :metric) -> Order {
  (ann, (sam, _)) = (joined("Ann"), invited("Sam", :sailmaker))
  boat_id = ann.send(Server.boats.add(boat_named("Tern")))
  Order { id: start_sail(sam, boat_id, "Mainsail", units: units), sam, ann, boat_id }
}

pub fn sent(units: Units = :metric) -> Order {
  order = drafted(units)
  order.sam.send(Server.orders.send(order.seen()))
  order
}

pub fn start_sail(
  sam: TestClient,
  boat_id: Str,
  name: Str,
  source: Source = :standard(:mainsail),
  units: Units = :metric,
) -> Text {
  sam.send(Server.orders.start(boat_id, SailDetails { name }, units, source))
}

pub fn Order.shown(self) -> ShownSail { @sam.send(Server.sails.one(@id)) }
pub fn Order.status(self) -> Status { @shown().status }
pub fn Order.seen(self) -> Seen<Snapshot> { Seen.of(@shown().snapshot) }

test "an owner sees a sail once its sheet is sent, and nobody else's ever" with scenarios {
  play(() => {
    (order, bo) = (drafted(), joined("Bo"))
    expect order.ann.send(Server.sails.list()).is_empty()
    expect order.ann.send(Server.sails.one(order.id)) fails e and e.kind is :not_found

    order.sam.send(Server.orders.send(order.seen()))
    expect order.ann.send(Server.sails.list()).map(it => (it.name, it.status))
      == [("Mainsail", :measuring)]
    expect bo.send(Server.sails.list()).is_empty()
    expect bo.send(Server.sails.one(order.id)) fails e and e.kind is :not_found
    expect order.sam.send(Server.orders.send(order.seen())) fails e
      and e.message.contains("already been sent")
  })
}

test "an owner can't start, rename or cancel a sail" with scenarios {
  play(() => {
    order = sent()
    renaming = Edit.of(order.shown().details, SailDetails { name: "Mine" })
    expect start_sail(order.ann, order.boat_id, "Jib") fails e and e.kind is :forbidden
    expect order.ann.send(Server.orders.update(order.id, renaming)) fails e and e.kind is :forbidden
    expect order.ann.send(Server.orders.cancel(order.seen())) fails e and e.kind is :forbidden
  })
}

test "an empty sheet can't be sent" with scenarios {
  play(() => {
    first = drafted()
    order = Order { ..first, id: start_sail(first.sam, first.boat_id, "Jib", :standard(:blank)) }
    expect order.sam.send(Server.orders.send(order.seen())) fails e
      and e.message.contains("at least one")
  })
}

test "a boat can be removed once its sail is canceled, and not before" with scenarios {
  play(() => {
    order = sent()
    removing = Server.boats.remove(Seen.of(order.ann.send(Server.boats.one(order.boat_id))))
    expect order.ann.send(removing) fails e and e.message.contains("has a sail on record")
    order.sam.send(Server.orders.cancel(order.seen()))
    order.ann.send(removing)
    expect order.sam.send(Server.boats.list()).is_empty()
  })
}
