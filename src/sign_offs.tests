import tasks
import server/scenarios { kill, start }
import ./account { joined }
import ./main { play }
import ./measuring { enter, luff, measured, number, reading }
import ./orders { Order }
import ./sail { SailDetails }

pub fn sign(order: Order) { order.ann.send(Server.sign_offs.give(order.seen())) }
pub fn mark_as_cut(order: Order) { order.sam.send(Server.sign_offs.mark_cut(order.seen())) }

pub fn signed_off() -> Order {
  order = measured()
  sign(order)
  order
}

test "nobody signs off with a check failing or a number missing" with scenarios {
  play(() => {
    order = measured()
    enter(order, luff, 10_371)
    expect sign(order) fails e and e.message.contains("every check passes")
    order.ann.send(Server.measuring.clear(reading(order, luff)))
    expect sign(order) fails e and e.message.contains("every measurement is in")
    enter(order, luff, 10_370)
    sign(order)
    expect order.status() is :signed
  })
}

test "only the owner signs off or takes it back, and only a sailmaker cuts" with scenarios {
  play(() => {
    (order, bo) = (measured(), joined("Bo"))
    expect order.sam.send(Server.sign_offs.give(order.seen())) fails e and e.kind is :forbidden
    expect bo.send(Server.sign_offs.give(order.seen())) fails e and e.kind is :not_found
    expect mark_as_cut(order) fails e and e.message.contains("aren't signed off")
    sign(order)
    expect order.sam.send(Server.sign_offs.take_back(order.seen())) fails e and e.kind is :forbidden
    expect order.ann.send(Server.sign_offs.mark_cut(order.seen())) fails e and e.kind is :forbidden
    order.ann.send(Server.sign_offs.take_back(order.seen()))
    expect mark_as_cut(order) fails e and e.message.contains("aren't signed off")
  })
}

test "a change of one millimeter withdraws the sign-off, and changing it back doesn't restore it"
    with scenarios {
  play(() => {
    order = signed_off()
    enter(order, luff, 10_350)
    expect order.status() is :signed
    for length in [10_351, 10_350] {
      enter(order, luff, length)
      expect order.status() is :agreed and mark_as_cut(order) fails _
    }
  })
}

test "clearing a number withdraws the sign-off, but renaming the sail doesn't" with scenarios {
  play(() => {
    order = signed_off()
    renaming = calls.Edit.of(order.shown().details, SailDetails { name: "Racing main" })
    _ = order.sam.send(Server.orders.update(order.id, renaming))
    expect order.status() is :signed
    order.ann.send(Server.measuring.clear(reading(order, luff)))
    expect order.status() is :measuring
  })
}

test "nobody signs off or cuts from a screen that's out of date" with scenarios {
  play(() => {
    order = measured()
    before_change = order.seen()
    enter(order, luff, 10_351)
    expect order.ann.send(Server.sign_offs.give(before_change)) fails e
      and e.code == "changed_elsewhere"

    sign(order)
    first_sign_off = order.seen()
    enter(order, luff, 10_352)
    sign(order)
    expect order.sam.send(Server.sign_offs.mark_cut(first_sign_off)) fails e
      and e.message.starts_with("Don't cut yet")
    mark_as_cut(order)
  })
}

test "once a sail is cut, every change is refused, even after a restart" with scenarios {
  play(() => {
    order = signed_off()
    mark_as_cut(order)
    kill()
    start([])
    refusal = "This sail has been cut, so nothing about it can change."
    expect enter(order, luff, 10_351) fails e and e.message == refusal
    expect order.ann.send(Server.sign_offs.take_back(order.seen())) fails e and e.message == refusal
    expect order.sam.send(Server.orders.cancel(order.seen())) fails e and e.message == refusal
    expect mark_as_cut(order) fails e and e.message == refusal
  })
}

test "if the owner changes a number as the sailmaker cuts, just one of them succeeds"
    with scenarios {
  play(() => {
    order = signed_off()
    racers = [
      order.ann.new_call(Server.measuring.record(reading(order, luff), 10_351)),
      order.sam.new_call(Server.sign_offs.mark_cut(order.seen())),
    ]
    simulate(only: [], () => {
      worked = tasks.map_index(2, i => racers[i].send().status() < 300)
      outcome = (order.status(), number(order, luff))
      expect worked[0] != worked[1]
      expect outcome == if worked[0] { (:agreed, some(10_351)) } else { (:cut, some(10_350)) }
    })
  })
}

test "a cut that's sent again is saved once, even if the server crashes or its disk fails"
    with scenarios {
  play(() => {
    order = signed_off()
    (loft, cutting) =
      (order.sam.with_header("idempotency-key", "k1"), Server.sign_offs.mark_cut(order.seen()))
    _ = simulate(() => loft.post_call(cutting))
    loft.send(cutting)
    expect order.status() is :cut and number(order, luff) == 10_350
  })
}
