import calls { Edit, Seen }
import server/access_test { Customer }
import server/scenarios { anonymous, TestClient }
import server/two_worlds
import ../share/rig { Span }
import ../share/sheet { CheckDetails, MeasurementDetails, Sheet }
import ../share/survey { Finding }
import ./acceptances
import ./account { joined, signed_in }
import ./boats { boat_named }
import ./history
import ./main { play }
import ./measuring
import ./orders
import ./people { invited }
import ./sail { SailDetails }
import ./scenes {
  accept, add_named, clear_number, drafted, enter, give_range, mark_as_cut, Order, reading,
  send_sheet, sent, sign, start_sail, take_back_sign_off, unaccept,
}
import ./sheets { Expectation }
import ./sign_offs
import ./standard_sheets

// This fails if a user can see or change what's another's, or use what's only for staff. It finds
// each export by itself.
test "each route keeps users apart" with scenarios {
  set_time_limit(5m)
  access_test.run(play, set_up_users, [
    :shared("/_calls/account/join"),
    :shared("/_calls/reset/*"),
  ])
}

// The test above lets a `:shared` route send anything. This one plays a scene twice, changing only
// a secret, and fails if any route then sends an outsider something different.
test "only staff can tell what a member's email address is" with scenarios {
  set_time_limit(5m)
  two_worlds.run(play, worlds => {
    (admin, (bo, _)) = (signed_in("admin"), invited("bo"))
    _ = worlds.secretly_either(
      owner: admin,
      outsiders: [bo, anonymous()],
      () => admin.post_call(Server.people.invite("Ann", "ann@example.com", :owner)),
      () => admin.post_call(Server.people.invite("Ann", "amy@example.com", :owner)),
    )

    sheet = standard_sheets.build(:mainsail, :metric)
    for outsider in [bo, anonymous()] { try_editing_a_sheet(outsider, "no-such-sail", sheet) }
  })
}

test "nothing that Bo reads or does tells him about Ann's boat" with scenarios {
  set_time_limit(5m)
  two_worlds.run(play, worlds => {
    (order, bo) = (sent(), joined("Bo"))
    (own_boat, seen, luff_reading) =
      (order.ann.send(Server.boats.one(order.boat_id)), order.seen(), reading(order, 2))
    _ = worlds.secretly_either(
      owner: order.ann,
      outsiders: [bo, anonymous()],
      () => order.ann.post_call(Server.measuring.record(luff_reading, 10_350)),
      () => order.ann.post_call(Server.history.write(order.id, "The key is under the hatch.")),
    )

    // A right guess at what's saved mustn't be refused any differently from a wrong one.
    _ = bo.post_call(Server.measuring.record(luff_reading, 9_000))
    _ = bo.post_call(Server.measuring.clear(luff_reading))
    _ = bo.post_call(Server.sign_offs.give(seen))
    _ = bo.post_call(Server.sign_offs.take_back(seen))
    _ = bo.post_call(Server.boats.remove(Seen.of(own_boat)))
    for outsider in [bo, anonymous()] {
      try_editing_a_sheet(outsider, order.id, seen.value.survey.sheet)
    }
  })
}

test "Bo can't tell whether Ann has a boat, or her boat a sail" with scenarios {
  set_time_limit(5m)
  is_sail = each(false, true)
  two_worlds.run(play, worlds => {
    (order, bo) = (drafted(), joined("Bo"))
    _ = bo.send(Server.boats.add(boat_named("Auk")))
    starting = Server.orders.start(order.boat_id, SailDetails { name: "Jib" }, :standard(:blank))
    _ = worlds.secretly(owner: order.sam, outsiders: [bo, anonymous()], () => if is_sail {
      order.sam.post_call(starting)
    } else {
      order.ann.post_call(Server.boats.add(boat_named("Petrel")))
    })

    seen = order.seen()
    for outsider in [bo, anonymous()] {
      try_editing_a_sheet(outsider, order.id, seen.value.survey.sheet)
      _ = outsider.post_call(Server.sign_offs.mark_cut(seen))
    }
  })
}

// `two_worlds` can't make up the arguments of these calls.
fn try_editing_a_sheet(outsider: TestClient, sail_id: Str, sheet: Sheet) {
  (measurement, check) = (sheet.measurements[0], sheet.checks[0])
  rewording = Edit.of(measurement.details, MeasurementDetails { name: "Mast" })
  loosening = Edit.of(check.details, CheckDetails { ..check.details, tolerance: 99 })
  finding = Seen.of(Finding { measurement, length: none, range: none, acceptance: none })
  replies = [
    outsider.post_call(Server.sheets.update_measurement(sail_id, measurement.id, rewording)),
    outsider.post_call(Server.sheets.remove_measurement(sail_id, Seen.of(measurement))),
    outsider.post_call(
      Server.sheets.set_range(sail_id, Seen.of(Expectation { measurement, range: none }), none)
    ),
    outsider.post_call(Server.sheets.add_check(sail_id, check.details)),
    outsider.post_call(Server.sheets.update_check(sail_id, check.id, loosening)),
    outsider.post_call(Server.acceptances.give(sail_id, finding, "Altered.")),
    outsider.post_call(Server.acceptances.take_back(sail_id, finding)),
  ]

  expect replies.all(it => it.status() is 401 | 403)
}

// List what a lower role may use after `except`, so that a route that's added later is refused too.
const only_for_admins = """
  /_calls/people/* except /_calls/people/list /_calls/people/invite /_calls/people/withdraw
  /_calls/people/set_disabled
  """

// This is called for each of two users, on one server. If the test can't make an export work, it
// prints a line to add here, and a release waits for that.
fn set_up_users(name: Str) -> Customer {
  (user, signed_out, admin) = (joined(name), joined("old-{name}"), signed_in("admin"))
  expect signed_out.post("/_calls/sign_out", "").status() == 204
  ((clerk, _), (leaver, leaver_id)) =
    (invited("clerk-{name}", :sailmaker), invited("left-{name}", :sailmaker))
  make_sails(name, user, clerk)
  Customer {
    people: [user],
    staff: [copy admin, copy clerk],  // They may see every user's data.
    staff_only: [
      "/_calls/people/*", "/_calls/boats/add_for", "/_calls/orders/*", "/_calls/sheets/*",
      "/_calls/sign_offs/mark_cut", "/_calls/acceptances/*",
    ],
    refused: [(signed_out, "/_calls/account/my_name"), (clerk, only_for_admins)],
    leavers: [(leaver, admin.new_call(Server.people.set_disabled(leaver_id, true)))],
  }
}

// The test can't make up what a `Seen` holds, so this sends each call that takes one.
fn make_sails(name: Str, owner: TestClient, sailmaker: TestClient) {
  spare_id = owner.send(Server.boats.add(boat_named("{name}'s dinghy")))
  owner.send(Server.boats.remove(Seen.of(owner.send(Server.boats.one(spare_id)))))
  boat_id = owner.send(Server.boats.add(boat_named("{name}'s boat")))
  for is_finished in [true, false] {
    order = Order {
      sam: sailmaker,
      ann: owner,
      boat_id,
      id: start_sail(sailmaker, boat_id, "{name}'s sail", :standard(:blank)),
    }

    luff = add_named(order, "{name}'s luff")
    span = Span { start: :mast_foot, end: :stemhead }
    sailmaker.send(Server.sheets.add_measurement(order.id, MeasurementDetails {
      name: "{name}'s foot",
      span,
    }))

    _ = sailmaker.send(
      Server.sheets.update_measurement(
        order.id,
        luff,
        Edit.of(
          MeasurementDetails { name: "{name}'s luff" },
          MeasurementDetails { name: "{name}'s luff", span },
        ),
      )
    )

    sailmaker.send(Server.sheets.move_measurement(order.id, luff + 1, luff))
    give_range(order, luff, 10_250, 10_300)
    send_sheet(order)
    for id in [luff, luff, luff + 1] { enter(order, id, 10_350) }
    accept(order, luff, "{name}'s mast is new.")
    sign(order)
    if is_finished {
      mark_as_cut(order)
    } else {
      take_back_sign_off(order)
      unaccept(order, luff)
      clear_number(order, luff)
    }
  }
}
