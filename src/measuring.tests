import tasks
import server/scenarios { anonymous, kill, start }
import ../share/asking { next_request, Request }
import ./account { joined }
import ./main { play }
import ./orders { drafted, Order, sent, start_sail }
import ./standard_sheets { true_mainsail }

// The ids of two of the mainsail's measurements.
pub const luff = 2
pub const foot = 5

pub fn reading(order: Order, id: Int) -> Seen<Reading> {
  survey = copy order.shown().snapshot.survey
  measurement = survey.sheet.measurement(id) else panic("not on the sheet")
  Seen.of(Reading { sail_id: order.id, measurement, length: survey.numbers.get(id) })
}

pub fn enter(order: Order, id: Int, length: Length) {
  order.ann.send(Server.measuring.record(reading(order, id), length))
}

// An order whose numbers are all in, and agree.
pub fn measured() -> Order {
  order = sent()
  for at, length in true_mainsail { enter(order, at + 1, length) }
  order
}

pub fn number(order: Order, id: Int) -> Length? { order.shown().snapshot.survey.numbers.get(id) }

fn request(order: Order) -> Request? {
  sail = order.shown()
  next_request(sail.snapshot.survey, sail.confirmed)
}

test "a sail's status follows its numbers" with scenarios {
  play(() => {
    order = measured()
    expect order.status() is :agreed
    enter(order, luff, 10_530)
    expect order.status() is :failing
    order.ann.send(Server.measuring.clear(reading(order, luff)))
    expect order.status() is :measuring and number(order, luff) is none
  })
}

test "a number is confirmed only while it's in doubt, and only until it changes" with scenarios {
  play(() => {
    order = measured()
    enter(order, foot, 3_280)
    enter(order, luff, 10_530)
    expect order.shown().confirmed.is_empty() and request(order) == :measure_again(luff)
    enter(order, luff, 10_530)
    expect order.shown().confirmed == [luff] and request(order) == :measure_again(1)
    enter(order, luff, 10_540)
    expect order.shown().confirmed.is_empty() and request(order) == :measure_again(luff)
  })
}

test "only the owner enters or clears a number" with scenarios {
  play(() => {
    order = measured()
    seen = reading(order, luff)
    for call in [Server.measuring.record(seen, 9_000), Server.measuring.clear(seen)] {
      expect order.sam.send(call) fails e and e.message.contains("Only the boat's owner")
      expect anonymous().send(call) fails e and e.kind is :signed_out
    }

    expect joined("Bo").send(Server.measuring.record(seen, 9_000)) fails e and e.kind is :not_found
    expect number(order, luff) == 10_350
  })
}

test "a draft takes no numbers" with scenarios {
  play(() => {
    expect enter(drafted(), luff, 10_350) fails e and e.kind is :not_found
  })
}

test "of several devices that save one measurement at once, one wins and the rest are told"
    with scenarios {
  play(() => {
    order = sent()
    seen = reading(order, luff)
    replies =
      tasks.map_index(4, i => order.ann.post_call(Server.measuring.record(seen, 10_350 + i)))
    expect replies.count(it => it.contains("changed_elsewhere")) == 3
    winner = replies.find_where(it => it.status() < 300) else panic("none was saved")
    expect number(order, luff) == 10_350 + winner
  })
}

test "a number that's sent again after a restart doesn't count as measured twice" with scenarios {
  play(() => {
    order = measured()
    (phone, call) = (
      order.ann.with_header("idempotency-key", "k1"),
      Server.measuring.record(reading(order, luff), 10_530),
    )
    phone.send(call)
    kill()
    start([])
    phone.send(call)
    expect number(order, luff) == 10_530 and order.shown().confirmed.is_empty()
  })
}

test "a copied sheet comes without its numbers" with scenarios {
  play(() => {
    first = measured()
    second = Order {
      ..first,
      id: start_sail(first.sam, first.boat_id, "Spare", :copy_of(first.id)),
    }

    expect second.shown().snapshot.survey.sheet == first.shown().snapshot.survey.sheet
    expect second.shown().snapshot.survey.numbers.is_empty()
  })
}
