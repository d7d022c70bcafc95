import tasks
import test_tabs { css }
import server/scenarios { anonymous, becomes_true, kill, start, wait }
import ./account { joined }
import ./main { play }
import ./scenes {
  another_sail, answer, asked_for, clear_number, drafted, enter, foot, luff, measured, number,
  reading, request, sent,
}

test "a sail's status follows its numbers" with scenarios {
  play(() => {
    order = measured()
    expect order.status() is :agreed
    enter(order, luff, 10_530)
    expect order.status() is :failing
    clear_number(order, luff)
    expect order.status() is :measuring and number(order, luff) is none
  })
}

test "a number is the same twice only while it's in doubt, and only until a reading isn't close"
    with scenarios {
  play(() => {
    order = measured()
    enter(order, foot, 3_280)
    enter(order, luff, 10_530)
    expect order.shown().same_twice.is_empty() and request(order) == :measure_again(luff)
    enter(order, luff, 10_530)
    expect order.shown().same_twice == [luff] and request(order) == :measure_again(1)
    enter(order, luff, 10_540)
    expect order.shown().same_twice.is_empty() and request(order) == :measure_again(luff)
  })
}

test "only the owner enters or clears a number" with scenarios {
  play(() => {
    order = measured()
    seen = reading(order, luff)
    for call in [Server.measuring.record(seen, 9_000), Server.measuring.clear(seen)] {
      expect order.sam.send(call) fails e and e.message.contains("Only the boat's owner")
      expect anonymous().send(call) fails e and e.kind is :signed_out
    }

    expect joined("Bo").send(Server.measuring.record(seen, 9_000)) fails e and e.kind is :not_found
    expect number(order, luff) == 10_350
  })
}

test "a draft takes no numbers" with scenarios {
  play(() => {
    expect enter(drafted(), luff, 10_350) fails e and e.kind is :not_found
  })
}

test "of several devices that save one measurement at once, one wins and the rest are told"
    with scenarios {
  play(() => {
    order = sent()
    seen = reading(order, luff)
    replies =
      tasks.map_index(4, i => order.ann.post_call(Server.measuring.record(seen, 10_350 + i)))
    expect replies.count(it => it.contains("changed_elsewhere")) == 3
    winner = replies.find_where(it => it.status() < 300) else panic("none was saved")
    expect number(order, luff) == 10_350 + winner
  })
}

test "a number that's sent again after a restart doesn't count as measured twice" with scenarios {
  play(() => {
    order = measured()
    (phone, call) = (
      order.ann.with_header("idempotency-key", "k1"),
      Server.measuring.record(reading(order, luff), 10_530),
    )
    phone.send(call)
    kill()
    start([])
    phone.send(call)
    expect number(order, luff) == 10_530 and order.shown().same_twice.is_empty()
  })
}

test "a copied sheet comes without its numbers" with scenarios {
  play(() => {
    first = measured()
    second = another_sail(first, "Spare", :copy_of(first.id))

    expect second.shown().snapshot.survey.sheet == first.shown().snapshot.survey.sheet
    expect second.shown().snapshot.survey.numbers.is_empty()
  })
}

// ## Through the page

test "an owner is led through the sheet, and back to a slip" with scenarios, test_tabs {
  play(() => {
    order = sent()
    tab = order.ann.open_tab("/sails/{order.id}")
    expect asked_for(tab) == ["To measure", "Masthead to deck"]
    for meters in ["11.45", "10,53", "10.86"] { answer(tab, meters) }
    expect asked_for(tab) == ["To measure", "Boom height"]
    expect tab.texts(css(".verdict")) == [
      "Waiting for Boom height.",
      "Waiting for Foot, Band to boom end, Boom length.",
      "Waiting for Foot.",
      "Waiting for Boom length, Mast to backstay.",
    ]

    answer(tab, "1.1")
    expect asked_for(tab) == ["To measure again", "Masthead to deck"]
    expect tab.texts(css(".verdict"))[0] == "Fails: 11.630 m against 11.450 m, 180 mm over."
    answer(tab, "11.45")
    expect asked_for(tab) == ["To measure again", "Luff"] and tab.is_visible("Same twice")
    answer(tab, "10.35")
    expect asked_for(tab) == ["To measure", "Foot"] and tab.value("Meters") == ""
    expect tab.texts(css(".verdict")).map(it => Text(it.cut(' ').0))
      == ["Waiting", "Waiting", "Waiting", "Passes:"]
    expect tab.texts(css(".tally")) == ["4 of 8 in", "1 of 4 passing"]
    expect tab.texts(css(".length"))
      == ["11.450 m", "10.350 m", "10.860 m", "1.100 m", "Missing", "Missing", "Missing", "Missing"]
  })
}

test "failing checks come first with their working, on both screens" with scenarios, test_tabs {
  play(() => {
    order = measured()
    tab = each(order.ann, order.sam).open_tab("/sails/{order.id}")
    enter(order, luff, 10_130)
    expect becomes_true(15s, () => asked_for(tab) == ["To measure again", "Luff"])
    expect tab.has_text(css(".so-far"), "It stands at 10.130\u{a0}m, and is in 2 failing checks.")
    expect tab.texts(css(".formula")) == [
      "Luff + Boom height = Masthead to deck, within 20 mm",
      "Diagonal of Luff and Foot = Leech, within 60 mm",
      "Foot + Band to boom end = Boom length, within 10 mm",
      "Boom length ≤ Mast to backstay",
    ]
    expect tab.screen().contains("within 20\u{a0}mm")
    expect tab.texts(css(".verdict")) == [
      "Fails: 11.230 m against 11.450 m, 220 mm under.",
      "Fails: 10.648 m against 10.860 m, 212 mm under.",
      "Passes: 3.450 m against 3.450 m, exactly the same.",
      "Passes: 3.450 m against 4.020 m, 570 mm to spare.",
    ]
    expect tab.texts(css(".measurement .badge"))
      == ["1 failing", "2 failing", "1 failing", "1 failing", "1 failing"]
  })
}

test "an owner picks a measurement out of turn, mistypes it, and clears it"
    with scenarios, test_tabs {
  play(() => {
    order = sent()
    tab = order.ann.open_tab("/sails/{order.id}")
    tab.click(css(".name", text: "Foot"))
    answer(tab, "3280")
    expect tab.has_text(css(".field-error"), "Enter meters") and tab.value("Meters") == "3280"
    answer(tab, "3.28")
    expect number(order, foot) == 3_280 and asked_for(tab) == ["To measure", "Masthead to deck"]
    tab.click(css(".name", text: "Foot"))
    tab.click("Clear the number")
    expect number(order, foot) is none
  })
}

test "an owner with a tape in feet enters feet, inches and a fraction" with scenarios, test_tabs {
  play(() => {
    order = sent(:imperial)
    tab = order.ann.open_tab("/sails/{order.id}")
    tab.type("Feet", "37")
    tab.type("Inches", "6")
    tab.type("Fraction of an inch", "12")
    tab.click("Save")
    expect number(order, 1) == 7_212 and tab.texts(css(".length"))[0] == "37 ft 6 3/4 in"
    expect tab.texts(css(".formula"))[0].ends_with("within 13/16 in")
    expect tab.value("Fraction of an inch") == "0"
  })
}

test "a number is saved once, whatever the network at the dock does" with scenarios, test_tabs {
  play(() => {
    order = measured()
    tab = order.ann.open_tab("/sails/{order.id}")
    tab.click(css(".name", text: "Luff"))
    tab.set_network(each(:lost_request(1), :lost_reply(1), :repeat(5s)))
    answer(tab, "10.53")
    wait(45s)
    expect number(order, luff) == 10_530 and order.shown().same_twice.is_empty()
    expect tab.value("Meters") == "" and tab.count(css(".form-error")) == 0
  })
}

test "a number that was saved as an outage began leads on to the next" with scenarios, test_tabs {
  play(() => {
    order = sent()
    tab = order.ann.open_tab("/sails/{order.id}")
    tab.set_network(:lost_reply(1))
    answer(tab, "11.45")
    tab.set_network(:offline)
    wait(each(10s, 2m))
    tab.set_network(:ok)
    wait(1m)
    expect number(order, 1) == 11_450 and asked_for(tab) == ["To measure", "Luff"]
  })
}

test "the drawing stretches the tape between the measurement's ends" with scenarios, test_tabs {
  play(() => {
    order = sent()
    tab = order.ann.open_tab("/sails/{order.id}")
    expect tab.texts(css(".rig text")) == ["Masthead", "Mast at deck"]
    tab.click(css(".name", text: "Foot"))
    expect tab.texts(css(".rig text")) == ["Gooseneck", "Black band"]
    ends = ["x1", "y1", "x2", "y2"].map(name => tab.attribute(css(".tape"), name) else "")
    expect ends == ["205", "246", "115", "246"]
  })
}
