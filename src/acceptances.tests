import tasks
import test_tabs { css }
import server/scenarios { wait }
import ../share/length { Length }
import ../share/survey { Survey }
import ./account { signed_in }
import ./main { play }
import ./measuring
import ./people { id_of, invited }
import ./scenes {
  accept, accepted_and_signed, add_named, another_sail, asked_for, backstay, clear_number, enter,
  enter_all, finding, fits, give_range, luff, mark_as_cut, masthead, measured_short, number, Order,
  reading, remove_range, rename, rename_everything, request, reword, sent, sheet_of, short_in_feet,
  short_twice, shortened, sign, unaccept,
}
import ./sign_offs

fn acceptance(order: Order, id: Int) -> Acceptance? {
  order.shown().snapshot.survey.acceptances.get(id)
}

test "only a sailmaker accepts a number, and only one that's unexpected and the same twice"
    with scenarios {
  play(() => {
    order = measured_short()
    expect accept(order, luff) fails e and e.message.contains("same twice")
    expect accept(order, each(masthead, backstay)) fails e and e.message.contains("doesn't need")
    enter(order, luff, 10_050)
    expect request(order) is none and sign(order) fails e and e.kind is :invalid
    giving = Server.acceptances.give(order.id, finding(order, luff), shortened)
    expect order.ann.send(giving) fails e and e.kind is :forbidden

    numbers = copy order.shown().snapshot.survey.numbers
    order.sam.send(giving)
    expect order.status() is :agreed and order.shown().snapshot.survey.numbers == numbers
    expect accept(order, luff, "Again.") fails e and e.message.contains("doesn't need")
    taking_back = Server.acceptances.take_back(order.id, finding(order, luff))
    expect order.ann.send(taking_back) fails e and e.kind is :forbidden

    sign(order)
    mark_as_cut(order)
    expect order.sam.send(taking_back) fails e and e.message.contains("has been cut")
  })
}

expect Reason.of("🌊".repeat(200)) is not none
expect Reason.of(each("", " \n", "\u{a0}", "x".repeat(201))) is none

test "a sailmaker may accept a number on their own boat" with scenarios {
  play(() => {
    (order, admin) = (short_twice(), signed_in("admin"))
    admin.send(Server.people.set_role(id_of(admin, "ann"), :sailmaker))
    accept(Order { ..order, sam: order.ann }, luff)
    expect acceptance(order, luff)?.by == "Ann" and order.status() is :agreed
  })
}

test "taking an acceptance back, or changing its range, leaves the number the same twice"
    with scenarios {
  play(() => {
    order = accepted_and_signed()
    if each(true, false) {
      unaccept(order, luff)
    } else {
      for shortest in [10_200, 10_250] { give_range(order, luff, shortest, 10_450) }
    }

    shown = order.shown()
    expect acceptance(order, luff) is none and shown.snapshot.signed_at is none
    expect number(order, luff) == 10_050 and shown.same_twice == [luff]
    expect shown.status is :deciding
  })
}

test "new instructions, or another number, end an acceptance for good" with scenarios {
  play(() => {
    order = accepted_and_signed()
    if each(true, false) {
      reword(order, luff, "Measure to the tack pin.")
    } else {
      for length in [10_060, 10_050] { enter(order, luff, length) }
    }

    expect acceptance(order, luff) is none and order.shown().same_twice.is_empty()
    expect order.status() is :failing and request(order) == :measure_again(luff)
  })
}

test "a close reading is still the same twice, but ends the acceptance and the sign-off"
    with scenarios {
  play(() => {
    order = accepted_and_signed()
    for length in [10_051, 10_050] {
      enter(order, luff, length)
      expect acceptance(order, luff) is none and order.shown().snapshot.signed_at is none
      expect order.shown().same_twice == [luff] and order.status() is :deciding
    }
  })
}

test "an acceptance goes with its number or its range" with scenarios {
  play(() => {
    order = accepted_and_signed()
    match each(0..3) {
      0 => clear_number(order, luff)
      1 => rename(order, luff, "Hoist")
      else => remove_range(order, luff)
    }

    expect acceptance(order, luff) is none and order.shown().snapshot.signed_at is none
  })
}

test "an acceptance outlasts the same reading again, and a change to another range" with scenarios {
  play(() => {
    order = accepted_and_signed()
    before = order.shown()
    enter(order, luff, 10_050)
    unaccept(order, backstay)
    expect order.shown() == before

    remove_range(order, backstay)
    expect order.status() is :agreed
    expect order.shown().snapshot.survey.acceptances == before.snapshot.survey.acceptances
    sign(order)
  })
}

test "an acceptance is for what the sailmaker saw, and makes no check pass" with scenarios {
  play(() => {
    order = short_twice()
    stale = Server.acceptances.give(order.id, finding(order, luff), shortened)
    give_range(order, luff, 10_200, 10_450)
    expect order.sam.send(stale) fails e and e.code == "changed_elsewhere"
    give_range(order, luff, 10_250, 10_450)
    for _ in 0..2 { enter(order, luff, 10_000) }
    expect order.sam.send(stale) fails e and e.code == "changed_elsewhere"
    expect acceptance(order, luff) is none

    accept(order, luff)
    expect acceptance(order, luff)?.length == 10_000
    expect order.status() is :failing and request(order) == :measure_again(masthead)
    expect sign(order) fails e and e.kind is :invalid
  })
}

test "an owner signs off, and a sailmaker takes back, just the acceptance that they saw"
    with scenarios {
  play(() => {
    order = short_twice()
    accept(order, luff)
    (snapshot, seen_luff) = (order.seen(), finding(order, luff))
    unaccept(order, luff)
    accept(order, luff, "The boom was raised.")
    expect order.ann.send(Server.sign_offs.give(snapshot)) fails e and e.code == "changed_elsewhere"
    expect order.sam.send(Server.acceptances.take_back(order.id, seen_luff)) fails e
      and e.code == "changed_elsewhere"
  })
}

test "an acceptance is never copied" with scenarios {
  play(() => {
    first = accepted_and_signed()
    mark_as_cut(first)
    second = another_sail(first, "Spare", :copy_of(first.id))

    expect second.shown().snapshot.survey == Survey { sheet: sheet_of(first) }
  })
}

test "of two sailmakers who accept as the owner measures again, nobody accepts the new number"
    with scenarios {
  set_time_limit(5m)
  length: Length = each(10_060, 10_053)
  play(() => {
    (order, (kim, _)) = (short_twice(), invited("Kim", :sailmaker))
    giving = Server.acceptances.give(order.id, finding(order, luff), shortened)
    racers = [
      order.sam.new_call(giving),
      kim.new_call(giving),
      order.ann.new_call(Server.measuring.record(reading(order, luff), length)),
    ]
    simulate(only: [], () => {
      replies = tasks.map_index(3, i => racers[i].send())
      expect replies[..2].any(it => it.contains("changed_elsewhere")) and replies[2].status() == 200
      expect number(order, luff) == length and acceptance(order, luff) is none
    })
  })
}

test "if an acceptance is taken back as the sail is cut, just one of them succeeds" with scenarios {
  set_time_limit(5m)
  play(() => {
    (order, (kim, _)) = (accepted_and_signed(), invited("Kim", :sailmaker))
    racers = [
      kim.new_call(Server.acceptances.take_back(order.id, finding(order, luff))),
      order.sam.new_call(Server.sign_offs.mark_cut(order.seen())),
    ]
    simulate(only: [], () => {
      worked = tasks.map_index(2, i => racers[i].send().status() == 200)
      expect worked[0] != worked[1] and (acceptance(order, luff) is none) == worked[0]
      expect order.status() == if worked[0] { :deciding } else { :cut }
    })
  })
}

// ## Through the page

const accepted_luff: List<Text> = [
  "Luff is 10.050 m. The loft expects 10.250 m to 10.450 m. It's 200 mm under.",
  "Accepted by Sam: “Mast was shortened in 2019.”",
]

test "a sailmaker accepts a number, which both reviews and the ticket then show"
    with scenarios, test_tabs {
  play(() => {
    order = measured_short()
    (dock, loft) =
      (order.ann.open_tab("/sails/{order.id}"), order.sam.open_tab("/sails/{order.id}"))
    expect not loft.is_visible("Review and accept Luff")
    enter(order, luff, 10_050)
    wait(15s)
    expect not dock.is_visible("Review and accept Luff")

    loft.click("Review and accept Luff")
    loft.type("Reason", " ")
    loft.click("Accept this number")
    expect loft.count(css(".field-error")) == 1 and order.status() is :deciding
    loft.type("Reason", shortened)
    loft.click("Accept this number")
    wait(15s)
    expect dock.texts(css(".measurements .badge")) == ["Same twice", "Accepted"]
    dock.click(css(".name", text: "Luff"))
    expect dock.texts(css(".reason")) == accepted_luff[1..]
    expect not dock.is_visible("Take back the acceptance")

    dock.click("Review and sign off")
    expect dock.texts(css("dialog .accepted p")) == accepted_luff
    dock.click("Sign off these numbers")
    rename_everything(order)
    wait(15s)
    loft.click("Review and cut")
    expect loft.texts(css("dialog .accepted p")) == accepted_luff
    loft.click("Mark as cut")
    expect loft.texts(css(".ticket .accepted p")) == accepted_luff
    loft.click("Numbers")
    loft.click(css(".name", text: "Luff"))
    expect loft.is_visible("Accepted") and not loft.is_visible("Take back the acceptance")
  })
}

test "a sailmaker is told how close the readings were, and the newer one is what's cut"
    with scenarios, test_tabs {
  play(() => {
    order = measured_short()
    enter(order, luff, 10_053)
    loft = order.sam.open_tab("/sails/{order.id}")
    told = "Its last two readings were within 5 mm."
    expect loft.texts(css(".banner p"))[0].starts_with(told)
    loft.click("Review and accept Luff")
    expect loft.texts(css(".finding, .closeness"))
      == ["It stands at 10.053 m. The loft expects 10.250 m to 10.450 m. It's 197 mm under.", told]
    loft.type("Reason", shortened)
    loft.click("Accept this number")

    dock = order.ann.open_tab("/sails/{order.id}")
    dock.click("Review and sign off")
    expect dock.texts(css("dialog tbody tr"))[1] == "Luff 10.053 m"
    dock.click("Sign off these numbers")
    wait(15s)
    loft.click("Review and cut")
    expect loft.texts(css("dialog tbody tr"))[1] == "Luff 10.053 m"
    loft.click("Mark as cut")
    expect loft.texts(css(".ticket tbody tr"))[1] == "Luff 10.053 m"
    expect loft.texts(css(".ticket .accepted strong")) == ["Luff is 10.053 m."]
  })
}

test "that's told in the sail's units, and only while it's true" with scenarios, test_tabs {
  play(() => {
    order = short_in_feet()
    enter(order, 1, 6_243)
    tab = order.sam.open_tab("/sails/{order.id}")
    tab.click("Review and accept Luff")
    expect tab.texts(css(".closeness")) == ["Its last two readings were within 3/16 in."]
    enter(order, 1, 6_247)
    wait(15s)
    expect tab.has_text(css(".finding"), "7/16") and not tab.screen().contains("last two readings")
  })
}

test "with two numbers to decide on, a sailmaker is told that of each" with scenarios, test_tabs {
  play(() => {
    order = short_twice()
    for length in [4_400, 4_404] { enter(order, backstay, length) }
    expect order.sam.open_tab("/sails/{order.id}")
      .texts(css(".banner p"))[0]
      .starts_with("The last two readings of each were within 5 mm. Accept a number")
  })
}

test "a sailmaker is asked before taking an acceptance back" with scenarios, test_tabs {
  play(() => {
    order = accepted_and_signed()
    tab = order.sam.open_tab("/sails/{order.id}")
    tab.click(css(".name", text: "Luff"))
    tab.click("Take back the acceptance")
    expect tab.is_visible("That withdraws Ann's sign-off.")
    tab.click("Take it back")
    expect tab.is_visible("The loft has to decide on Luff") and tab.is_visible("Unexpected")
  })
}

test "a number that changes while the reason is being written isn't accepted unseen"
    with scenarios, test_tabs {
  play(() => {
    (order, pause) = (short_twice(), each(0s, 15s))
    tab = order.sam.open_tab("/sails/{order.id}")
    tab.click("Review and accept Luff")
    tab.type("Reason", shortened)
    for _ in 0..2 {
      enter(order, luff, 10_000)
      wait(pause)
    }

    tab.click("Accept this number")
    expect acceptance(order, luff) is none and tab.has_text(css("dialog .form-error"), "changed")
    expect tab.texts(css(".finding"))
      == ["It stands at 10.000 m. The loft expects 10.250 m to 10.450 m. It's 250 mm under."]
    tab.click("Accept this number")
    expect acceptance(order, luff)?.length == 10_000 and tab.is_visible("Checks failing")
    expect tab.texts(css(".verdict"))[0] == "Fails: 11.100 m against 11.150 m, 50 mm under."
    expect asked_for(order.ann.open_tab("/sails/{order.id}"))
      == ["To measure again", "Masthead to deck"]
  })
}

test "an owner is stopped once if an acceptance changes during their review"
    with scenarios, test_tabs {
  play(() => {
    order = short_twice()
    accept(order, luff)
    tab = order.ann.open_tab("/sails/{order.id}")
    tab.click("Review and sign off")
    tab.hide()
    unaccept(order, luff)
    accept(order, luff, "The boom was raised.")
    tab.show()
    wait(5s)
    tab.click("Sign off these numbers")
    expect order.status() is :agreed and tab.has_text(css("dialog"), "The boom was raised.")
  })
}

test "the widest name and reason fit a phone, from deciding to the printed ticket"
    with scenarios, test_tabs {
  set_time_limit(2m)
  play(() => {
    order = sent(:imperial)
    enter_all(order)
    long = add_named(order, "W".repeat(80))
    give_range(order, long, 1, 100_031)
    for _ in 0..2 { enter(order, long, 199_999) }
    tab = order.sam.open_tab("/sails/{order.id}")
    tab.resize(360, 800)
    expect not tab.overflows_horizontally(css("html"))
    accept(order, long, "W".repeat(200))
    sign(order)
    wait(15s)
    expect not tab.overflows_horizontally(css("html"))
    tab.click("Review and cut")
    expect fits(tab, css("dialog .accepted *"), 360)
    tab.click("Mark as cut")
    tab.set_printing(true)
    expect tab.count(css(".ticket .accepted")) == 1 and fits(tab, css(".accepted *"), 360)
  })
}
