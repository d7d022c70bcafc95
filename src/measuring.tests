import tasks
import test_tabs { BrowserTab, css }
import server/scenarios { anonymous, becomes_true, checkpoint, kill, start, wait }
import ../share/length { Units }
import ../share/rig { Span }
import ../share/sheet { MeasurementDetails }
import ./account { joined }
import ./main { play }
import ./scenes {
  add_named, add_terms, another_sail, answer, asked_for, backstay, band_to_end, blank_draft,
  boom_height, boom_length, clear_number, details_of, drafted, edit_sheet, enter, fits, foot,
  give_range, is_marked, leech, luff, masthead, measured, measured_short, number, Order, reading,
  remove, rename, request, revise, reword, send_sheet, sent, sheet_of, short_in_feet, short_twice,
  sign, swap_luff_and_leech, with_ranges,
}
import ./sheets

test "a sail's status follows its numbers" with scenarios {
  play(() => {
    order = measured()
    expect order.status() is :agreed
    enter(order, luff, 10_530)
    expect order.status() is :failing
    clear_number(order, luff)
    expect order.status() is :measuring and number(order, luff) is none
  })
}

test "a number is confirmed only while it's in doubt, and only until a reading isn't close"
    with scenarios {
  play(() => {
    order = measured()
    enter(order, foot, 3_280)
    enter(order, luff, 10_530)
    expect order.shown().confirmed.is_empty() and request(order) == :measure_again(luff)
    enter(order, luff, 10_530)
    expect order.shown().confirmed == [luff] and request(order) == :measure_again(1)
    enter(order, luff, 10_540)
    expect order.shown().confirmed.is_empty() and request(order) == :measure_again(luff)
  })
}

test "only the owner enters or clears a number" with scenarios {
  play(() => {
    order = measured()
    seen = reading(order, luff)
    for call in [Server.measuring.record(seen, 9_000), Server.measuring.clear(seen)] {
      expect order.sam.send(call) fails e and e.message.contains("Only the boat's owner")
      expect anonymous().send(call) fails e and e.kind is :signed_out
    }

    expect joined("Bo").send(Server.measuring.record(seen, 9_000)) fails e and e.kind is :not_found
    expect number(order, luff) == 10_350
  })
}

test "a draft takes no numbers" with scenarios {
  play(() => {
    expect enter(drafted(), luff, 10_350) fails e and e.kind is :not_found
  })
}

test "of several devices that save one measurement at once, one wins and the rest are told"
    with scenarios {
  play(() => {
    order = sent()
    seen = reading(order, luff)
    replies =
      tasks.map_index(4, i => order.ann.post_call(Server.measuring.record(seen, 10_350 + i)))
    expect replies.count(it => it.contains("changed_elsewhere")) == 3
    winner = replies.find_where(it => it.status() < 300) else panic("none was saved")
    expect number(order, luff) == 10_350 + winner
  })
}

test "a number that's sent again after a restart doesn't count as measured twice" with scenarios {
  play(() => {
    order = measured()
    (phone, call) = (
      order.ann.with_header("idempotency-key", "k1"),
      Server.measuring.record(reading(order, luff), 10_530),
    )
    phone.send(call)
    kill()
    start([])
    phone.send(call)
    expect number(order, luff) == 10_530 and order.shown().confirmed.is_empty()
  })
}

test "a copied sheet comes without its numbers" with scenarios {
  play(() => {
    first = measured()
    second = another_sail(first, "Spare", :copy_of(first.id))

    expect second.shown().snapshot.survey.sheet == first.shown().snapshot.survey.sheet
    expect second.shown().snapshot.survey.numbers.is_empty()
  })
}

// ## Through the page

test "an owner is led through the sheet, and back to a slip" with scenarios, test_tabs {
  play(() => {
    order = sent()
    tab = order.ann.open_tab("/sails/{order.id}")
    expect asked_for(tab) == ["To measure", "Masthead to deck"]
    for meters in ["11.45", "10,53", "10.86"] { answer(tab, meters) }
    expect asked_for(tab) == ["To measure", "Boom height"]
    expect tab.texts(css(".verdict")) == [
      "Waiting for Boom height.",
      "Waiting for Foot, Band to boom end, Boom length.",
      "Waiting for Foot.",
      "Waiting for Boom length, Mast to backstay.",
    ]

    answer(tab, "1.1")
    expect asked_for(tab) == ["To measure again", "Masthead to deck"]
    expect tab.texts(css(".verdict"))[0] == "Fails: 11.630 m against 11.450 m, 180 mm over."
    answer(tab, "11.45")
    expect asked_for(tab) == ["To measure again", "Luff"] and tab.is_visible("Same twice")
    answer(tab, "10.35")
    expect asked_for(tab) == ["To measure", "Foot"] and tab.value("Meters") == ""
    expect tab.texts(css(".verdict")).map(it => Text(it.cut(' ').0))
      == ["Waiting", "Waiting", "Waiting", "Passes:"]
    expect tab.texts(css(".tally")) == ["4 of 8 in", "1 of 4 passing"]
    expect tab.texts(css(".length"))
      == ["11.450 m", "10.350 m", "10.860 m", "1.100 m", "Missing", "Missing", "Missing", "Missing"]
  })
}

test "failing checks come first with their working, on both screens" with scenarios, test_tabs {
  play(() => {
    order = measured()
    tab = each(order.ann, order.sam).open_tab("/sails/{order.id}")
    enter(order, luff, 10_130)
    expect becomes_true(15s, () => asked_for(tab) == ["To measure again", "Luff"])
    expect tab.has_text(css(".so-far"), "It stands at 10.130\u{a0}m, and is in 2 failing checks.")
    expect tab.texts(css(".formula")) == [
      "Luff + Boom height = Masthead to deck, within 20 mm",
      "Diagonal of Luff and Foot = Leech, within 60 mm",
      "Foot + Band to boom end = Boom length, within 10 mm",
      "Boom length ≤ Mast to backstay",
    ]
    expect tab.screen().contains("within 20\u{a0}mm")
    expect tab.texts(css(".verdict")) == [
      "Fails: 11.230 m against 11.450 m, 220 mm under.",
      "Fails: 10.648 m against 10.860 m, 212 mm under.",
      "Passes: 3.450 m against 3.450 m, exactly the same.",
      "Passes: 3.450 m against 4.020 m, 570 mm to spare.",
    ]
    expect tab.texts(css(".measurement .badge"))
      == ["1 failing", "2 failing", "1 failing", "1 failing", "1 failing"]
  })
}

test "an owner picks a measurement out of turn, mistypes it, and clears it"
    with scenarios, test_tabs {
  play(() => {
    order = sent()
    tab = order.ann.open_tab("/sails/{order.id}")
    tab.click(css(".name", text: "Foot"))
    answer(tab, "3280")
    expect tab.has_text(css(".field-error"), "Enter meters") and tab.value("Meters") == "3280"
    answer(tab, "3.28")
    expect number(order, foot) == 3_280 and asked_for(tab) == ["To measure", "Masthead to deck"]
    tab.click(css(".name", text: "Foot"))
    tab.click("Clear the number")
    expect number(order, foot) is none
  })
}

test "an owner with a tape in feet enters feet, inches and a fraction" with scenarios, test_tabs {
  play(() => {
    order = sent(:imperial)
    tab = order.ann.open_tab("/sails/{order.id}")
    tab.type("Feet", "37")
    tab.type("Inches", "6")
    tab.type("Fraction of an inch", "12")
    tab.click("Save")
    expect number(order, 1) == 7_212 and tab.texts(css(".length"))[0] == "37 ft 6 3/4 in"
    expect tab.texts(css(".formula"))[0].ends_with("within 13/16 in")
    expect tab.value("Fraction of an inch") == "0"
  })
}

test "a number is saved once, whatever the network at the dock does" with scenarios, test_tabs {
  play(() => {
    order = measured()
    tab = order.ann.open_tab("/sails/{order.id}")
    tab.click(css(".name", text: "Luff"))
    tab.set_network(each(:lost_request(1), :lost_reply(1), :repeat(5s)))
    answer(tab, "10.53")
    wait(45s)
    expect number(order, luff) == 10_530 and order.shown().confirmed.is_empty()
    expect tab.value("Meters") == "" and tab.count(css(".form-error")) == 0
  })
}

test "a number that was saved as an outage began leads on to the next" with scenarios, test_tabs {
  play(() => {
    order = sent()
    tab = order.ann.open_tab("/sails/{order.id}")
    tab.set_network(:lost_reply(1))
    answer(tab, "11.45")
    tab.set_network(:offline)
    wait(each(10s, 2m))
    tab.set_network(:ok)
    wait(1m)
    expect number(order, 1) == 11_450 and asked_for(tab) == ["To measure", "Luff"]
  })
}

test "the drawing stretches the tape between the measurement's ends" with scenarios, test_tabs {
  play(() => {
    order = sent()
    tab = order.ann.open_tab("/sails/{order.id}")
    expect tab.texts(css(".rig text")) == ["Masthead", "Mast at deck"]
    tab.click(css(".name", text: "Foot"))
    expect tab.texts(css(".rig text")) == ["Gooseneck", "Black band"]
    ends = ["x1", "y1", "x2", "y2"].map(name => tab.attribute(css(".tape"), name) else "")
    expect ends == ["205", "246", "115", "246"]
  })
}

// ## Reading a length before it's saved

// A select that cuts its text short doesn't overflow, so its width is tested instead. This is what
// "+ 15/16" takes, with the padding and the arrow.
const fraction_width = 128.0

fn expect_whole_lengths(tab: BrowserTab, width: Int) {
  tab.resize(width, 800)
  expect not tab.overflows_horizontally(css("html, dialog, .tape-fields, .tape-fields input"))
  expect fits(tab, css(".tape-fields > *"), width)
  if tab.count(css(".tape-fields select")) > 0 {
    expect tab.bounding_boxes(css(".tape-fields select")).all(it => it.width >= fraction_width)
  }
}

test "feet, inches and a fraction can be read before they're saved" with scenarios, test_tabs {
  set_time_limit(2m)
  play(() => {
    order = sent(:imperial)
    tab = order.ann.open_tab("/sails/{order.id}")
    tab.type("Feet", "37")
    tab.type("Inches", "10")
    tab.type("Fraction of an inch", "13")
    for width in [360, 390, 1_280] { expect_whole_lengths(tab, width) }
  })
}

test "the widest lengths show whole wherever they're entered, on any screen from 360 px up"
    with scenarios, test_tabs {
  set_time_limit(5m)
  units = each(Units.all)

  // Some tapes count only inches, so each field gets the most digits that it can take.
  widest: List<(Text, Text)> = if units is :metric {
    [("Meters", "200.000")]
  } else {
    [("Feet", "1041"), ("Inches", "12499"), ("Fraction of an inch", "15")]
  }

  play(() => {
    order = sent(units)
    (dock, loft) =
      (order.ann.open_tab("/sails/{order.id}"), order.sam.open_tab("/sails/{order.id}?tab=sheet"))
    loft.click("Range of Luff")
    for (field, text) in widest {
      dock.type(field, text)
      for end in ["Shortest", "Longest"] { loft.type("{end}: {field}", text) }
    }

    for width in List.filled_by(24, at => 360 + 30 * at) + [1_280, 1_920] {
      for tab in [dock, loft] { expect_whole_lengths(tab, width) }
    }
  })
}

// ## Numbers outside their ranges

test "a range shows once there's a number, and one outside it is asked for again"
    with scenarios, test_tabs {
  play(() => {
    order = with_ranges()
    clear_number(order, backstay)
    tab = order.ann.open_tab("/sails/{order.id}")
    expect asked_for(tab) == ["To measure", "Mast to backstay"]
    expect tab.texts(css(".range")) == ["The loft expects 10.250 m to 10.450 m."]
    expect not tab.screen().contains("3.800") and not tab.screen().contains("4.300")

    for (meters, gap) in [
      ("40.200", "35.900 m over"), ("4.301", "1 mm over"), ("3.799", "1 mm under"),
    ] {
      answer(tab, meters)
      working = "Unexpected The loft expects 3.800 m to 4.300 m. It's {gap}."
      expect tab.texts(css(".range"))[1] == working
      expect tab.texts(css(".so-far"))[0].starts_with("It stands at {meters} m. {working} Take it")
      expect tab.is_visible("4 of 4 passing") and tab.is_visible("Checks failing")
      expect asked_for(tab) == ["To measure again", "Mast to backstay"]
      expect not tab.is_visible("Review and sign off")
      expect sign(order) fails e and e.message.contains("no number is unexpected")
    }

    expect order.ann.open_tab("/").texts(css(".sails small")) == ["8 of 8 measured, 1 unexpected"]
    for meters in ["4.300", "3.800"] {
      tab.click(css(".name", text: "Mast to backstay"))
      answer(tab, meters)
      expect tab.is_visible("Everything agrees") and not tab.is_visible("Unexpected")
    }
  })
}

test "a tape that was hoisted short is found out, and the loft isn't troubled"
    with scenarios, test_tabs {
  play(() => {
    (order, since) = (measured_short(), checkpoint())
    tab = order.ann.open_tab("/sails/{order.id}")
    expect tab.texts(css(".range"))[0].ends_with("It's 200 mm under.")
    for (name, passing, meters) in [
      ("Luff", 4, "10.350"),
      ("Luff", 2, "10.350"),
      ("Masthead to deck", 2, "11.450"),
      ("Leech", 3, "10.860"),
    ] {
      expect asked_for(tab) == ["To measure again", name] and order.status() is :failing
      expect tab.is_visible("{passing} of 4 passing")
      answer(tab, meters)
    }

    wait(30s)
    expect tab.is_visible("Everything agrees") and since.outgoing_calls("MAIL sam@").is_empty()
  })
}

test "a number outside its range has one more failure, and one inside it breaks no tie"
    with scenarios {
  play(() => {
    order = with_ranges()
    enter(order, boom_length, 3_540)
    expect request(order) == :measure_again(6)
    give_range(order, boom_length, 3_400, 3_500)
    expect request(order) == :measure_again(boom_length)
    expect failures(order.shown().snapshot.survey, boom_length) == 2

    enter(order, boom_length, 3_450)
    enter(order, boom_height, 1_200)
    give_range(order, masthead, 11_300, 11_600)
    expect request(order) == :measure_again(masthead)
  })
}

test "an owner is told what the loft has to decide on, and can go on measuring"
    with scenarios, test_tabs {
  play(() => {
    order = short_twice()
    tab = order.ann.open_tab("/sails/{order.id}")
    expect tab.is_visible("The loft has to decide on Luff") and asked_for(tab).is_empty()
    expect not tab.is_visible("Review and sign off")
    tab.click(css(".name", text: "Luff"))
    expect asked_for(tab) == ["For the loft to decide", "Luff"]

    // It's the loft's turn whatever else is failing or missing.
    clear_number(order, foot)
    enter(order, backstay, 3_000)
    tab.visit("/")
    expect tab.texts(css(".sails .badge")) == ["Loft to decide"]
    tab.click("Go on measuring: Mainsail")
    tab.click("Go on to what's needed next")
    expect asked_for(tab) == ["To measure again", "Mast to backstay"]
    answer(tab, "3")
    expect tab.is_visible("The loft has to decide on Luff, Mast to backstay")
  })
}

test "a new range doesn't interrupt an owner who is typing, or show itself"
    with scenarios, test_tabs {
  play(() => {
    order = sent()
    tab = order.ann.open_tab("/sails/{order.id}")
    tab.type("Meters", "11.45")
    before = tab.screen()
    give_range(order, masthead, 11_300, 11_600)
    wait(15s)
    expect tab.screen() == before
    tab.click("Save")
    expect number(order, masthead) == 11_450
  })
}

// ## Readings that are close

test "close readings move the asking on to the slip" with scenarios, test_tabs {
  play(() => {
    order = with_ranges()
    enter(order, boom_length, 3_540)
    tab = order.ann.open_tab("/sails/{order.id}")
    for (name, meters) in [
      ("Band to boom end", "0.173"), ("Foot", "3.278"), ("Boom length", "3.452"),
    ] {
      expect asked_for(tab) == ["To measure again", name]
      answer(tab, meters)
    }

    expect tab.texts(css(".length"))[4..7] == ["3.278 m", "0.173 m", "3.452 m"]
    expect tab.texts(css(".measurement .badge")) == ["Same twice", "Same twice"]
    expect order.shown().confirmed == [band_to_end, foot] and tab.is_visible("Everything agrees")
  })
}

test "5 mm either way is close, and 6 mm isn't" with scenarios {
  (length, is_close): (Length, Bool) =
    each((10_055, true), (10_045, true), (10_056, false), (10_044, false))
  play(() => {
    order = measured_short()
    expect request(order) == :measure_again(luff)
    enter(order, luff, length)
    expect number(order, luff) == length and is_marked(order, luff) == is_close
    expect request(order) == if is_close { none } else { some(:measure_again(luff)) }
  })
}

test "a reading is compared with the one just before it" with scenarios {
  (length, is_close): (Length, Bool) = each((10_052, true), (10_061, true), (10_050, false))
  play(() => {
    order = measured_short()
    enter(order, luff, 10_056)
    enter(order, luff, length)
    expect number(order, luff) == length and is_marked(order, luff) == is_close
  })
}

test "a close reading gets no mark if there was no failure before it" with scenarios {
  play(() => {
    order = with_ranges()
    enter(order, boom_length, 3_460)
    for length in [3_458, 3_462] {
      expect order.status() is :agreed
      enter(order, boom_length, length)
      expect number(order, boom_length) == length and order.shown().confirmed.is_empty()
    }

    expect order.status() is :failing and request(order) == :measure_again(band_to_end)
  })
}

test "a cleared number is close to nothing, and a reworded one can be marked again" with scenarios {
  play(() => {
    order = measured_short()
    clear_number(order, luff)
    enter(order, luff, 10_052)
    expect not is_marked(order, luff) and request(order) == :measure_again(luff)
    enter(order, luff, 10_050)
    expect is_marked(order, luff)
    reword(order, luff, "Hoist it fully.")
    expect not is_marked(order, luff)
    enter(order, luff, 10_051)
    expect is_marked(order, luff)
  })
}

test "in feet and inches, 3/16 in is close, and 1/4 in isn't" with scenarios, test_tabs {
  (sixteenths, shown, is_close) =
    each(("3", "32 ft 6 3/16 in", true), ("4", "32 ft 6 1/4 in", false))
  play(() => {
    order = short_in_feet()
    tab = order.ann.open_tab("/sails/{order.id}")
    tab.type("Feet", "32")
    tab.type("Inches", "6")
    tab.type("Fraction of an inch", sixteenths)
    tab.click("Save")
    expect tab.texts(css(".length")) == [shown] and tab.is_visible("Same twice") == is_close
    expect tab.is_visible(if is_close { "Loft to decide" } else { "Checks failing" })
    expect asked_for(tab) == if is_close { [] } else { ["To measure again", "Luff"] }
  })
}

test "a shortened mast's three long lengths take three more trips with the tape" with scenarios {
  play(() => {
    order = measured_short()
    give_range(order, masthead, 11_350, 11_550)
    give_range(order, leech, 10_760, 10_960)
    for wobble in [3, -3, 2] {
      id = request(order)?.id() else panic("nothing was asked for")
      enter(order, id, (number(order, id) else never) + wobble)
    }

    expect order.shown().confirmed.sorted() == [masthead, luff, leech] and request(order) is none
  })
}

test "close readings that are sent at once aren't taken for one after the other" with scenarios {
  play(() => {
    order = measured_short()
    seen = reading(order, luff)
    replies =
      tasks.map_index(4, i => order.ann.post_call(Server.measuring.record(seen, 10_060 + i)))
    expect replies.count(it => it.contains("changed_elsewhere")) == 3 and not is_marked(order, luff)
  })
}

// ## While the owner's eyes are on the tape

test "a number goes to the measurement that was asked for, though the next one has changed"
    with scenarios, test_tabs {
  play(() => {
    order = sent()
    tab = order.ann.open_tab("/sails/{order.id}")
    expect asked_for(tab) == ["To measure", "Masthead to deck"]
    order.sam.send(Server.sheets.move_measurement(order.id, foot, 1))
    wait(15s)
    answer(tab, "11.45")
    expect number(order, 1) == 11_450 and number(order, foot) is none
    expect asked_for(tab) == ["To measure", "Foot"]
  })
}

test "a slow save doesn't take away the measurement that the owner has gone on to"
    with scenarios, test_tabs {
  play(() => {
    order = sent()
    tab = order.ann.open_tab("/sails/{order.id}")
    tab.set_network(:late_request(4s))
    answer(tab, "11.45")
    tab.click(css(".name", text: "Foot"))
    wait(15s)
    answer(tab, "3.28")
    expect [1, luff, foot].map(id => number(order, id)) == [some(11_450), none, some(3_280)]
  })
}

test "an owner is told what has become of their measurement, and goes on when they choose"
    with scenarios, test_tabs {
  play(() => {
    order = measured()
    (reef, _) = (add_named(order, "Reef"), add_named(order, "Batten"))
    (dock, loft) =
      (order.ann.open_tab("/sails/{order.id}"), order.sam.open_tab("/sails/{order.id}"))
    enter(order, reef, 1_500)
    wait(15s)
    expect asked_for(dock) == ["Measured", "Reef"] and asked_for(loft) == ["To measure", "Batten"]

    remove(order, reef)
    wait(15s)
    expect dock.is_visible("That measurement has been removed from the sheet.")
    dock.click("Go on to what's needed next")
    expect asked_for(dock) == ["To measure", "Batten"] and dock.is_focused("Meters")
  })
}

test "a length that's on its way from the tape isn't saved under a name that was swapped in"
    with scenarios, test_tabs {
  play(() => {
    order = sent()
    tab = order.ann.open_tab("/sails/{order.id}")
    tab.click(css(".name", text: "Luff"))
    tab.type("Meters", "10.35")
    swap_luff_and_leech(order)
    wait(15s)
    for _ in 0..2 {
      if tab.is_visible("Save") { tab.click("Save") }
    }

    expect order.shown().snapshot.survey.numbers.is_empty()
    expect asked_for(tab) == ["To measure", "Leech"]
    expect tab.has_text(css(".in-hand .alert"), "since you were asked for “Luff”")

    tab.click("Measure it as it is now")
    expect tab.value("Meters") == "" and tab.is_focused("Meters")
    answer(tab, "10.86")
    expect number(order, luff) == 10_860
  })
}

test "a name in other capitals leaves what the owner has typed" with scenarios, test_tabs {
  play(() => {
    order = sent()
    tab = order.ann.open_tab("/sails/{order.id}")
    tab.type("Meters", "11.45")
    rename(order, 1, "MASTHEAD TO DECK")
    wait(15s)
    expect asked_for(tab) == ["To measure", "MASTHEAD TO DECK"] and tab.value("Meters") == "11.45"
  })
}

type Errand = to_messages | reload | to_my_boats

// The owner leaves the sail's numbers, and comes back to them in the same tab. Given none, they
// stay.
fn run_errand(tab: BrowserTab, errand: Errand?, meanwhile: fn()) {
  going = errand else return meanwhile()
  match going {
    :to_messages => {
      tab.click("Messages and history")
      tab.type("Message", "Which band?")
      tab.click("Send message")
      meanwhile()
      wait(2s)
      tab.click("Numbers")
    }
    :reload => {
      meanwhile()
      tab.reload()
    }
    :to_my_boats => {
      sail_name = copy tab.texts(css("h1"))[0]
      tab.click("My boats")
      meanwhile()
      wait(2s)
      tab.click(css(".sail-name", text: sail_name))
    }
  }
}

test "the measurement that the owner picked is still in hand when they come back"
    with scenarios, test_tabs {
  errand = each(Errand.all)
  play(() => {
    order = sent()
    tab = order.ann.open_tab("/sails/{order.id}")
    tab.click(css(".name", text: "Foot"))
    run_errand(tab, errand, () => {})
    expect asked_for(tab) == ["To measure", "Foot"]
    expect tab.is_visible("Go on to what's needed next")
    expect asked_for(order.ann.open_tab("/sails/{order.id}")) == ["To measure", "Masthead to deck"]

    answer(tab, "3.280")
    expect number(order, foot) == 3_280 and asked_for(tab) == ["To measure", "Masthead to deck"]
  })
}

test "an owner is warned of a new name that their measurement got while they were away"
    with scenarios, test_tabs {
  errand = each(Errand.all)
  play(() => {
    order = sent()
    tab = order.ann.open_tab("/sails/{order.id}")
    tab.click(css(".name", text: "Foot"))
    run_errand(tab, errand, () => rename(order, foot, "Reef height"))
    expect asked_for(tab) == ["To measure", "Reef height"] and not tab.is_visible("Meters")
    expect tab.has_text(css(".in-hand .alert"), "since you were asked for “Foot”")

    tab.click("Measure it as it is now")
    run_errand(tab, errand, () => {})
    answer(tab, "1.5")
    expect number(order, foot) == 1_500
  })
}

test "each sail has its own measurement in hand, and a sailmaker's look isn't kept"
    with scenarios, test_tabs {
  play(() => {
    order = sent()
    spare = another_sail(order, "Spare")
    send_sheet(spare)
    for (client, kept) in [(order.ann, "Foot"), (order.sam, "Masthead to deck")] {
      tab = client.open_tab("/sails/{order.id}")
      tab.click(css(".name", text: "Foot"))
      expect asked_for(tab)[1] == "Foot"
      tab.visit("/sails/{spare.id}")
      expect asked_for(tab)[1] == "Masthead to deck"
      tab.back()
      expect asked_for(tab)[1] == kept
    }
  })
}

test "an owner can measure in a browser that has no room to keep anything"
    with scenarios, test_tabs {
  play(() => {
    order = sent()
    tab = order.ann.open_tab("/")
    tab.set_storage_full(true)
    tab.click("Measure: Mainsail")
    tab.click(css(".name", text: "Foot"))
    for meters in ["3.28", "11.45"] { answer(tab, meters) }
    expect [foot, masthead].map(id => number(order, id)) == [some(3_280), some(11_450)]
    expect asked_for(tab) == ["To measure", "Luff"]
  })
}

// The first two should add up to the third, and no check uses the fourth.
table Row | id: Int | truth: Length {
  fore    | 1       | 300
  aft     | 2       | 400
  whole   | 3       | 700
  width   | 4       | 150
}

// What the loft, or someone with the owner's other phone, may do at any time.
type Elsewhere =
  | enter(Row)
  | slip(Row)
  | clear(Row)
  | move_last(Row)
  | remove(Row)
  | rename(Row)
  | draw(Row)
  | loosen

type Meanwhile = List<Elsewhere> where it.size <= 3

fn do_elsewhere(order: Order, change: Elsewhere) {
  is_there = match change {
    :enter(row)
      | :slip(row)
      | :clear(row)
      | :move_last(row)
      | :remove(row)
      | :rename(row)
      | :draw(row) => sheet_of(order).has_measurement(row.id)
    :loosen => not sheet_of(order).checks.is_empty()
  }

  if not is_there { return }
  match change {
    :enter(row) => enter(order, row.id, row.truth)
    :slip(row) => enter(order, row.id, row.truth + 50)
    :clear(row) => clear_number(order, row.id)
    :move_last(row) => order.sam.send(Server.sheets.move_measurement(order.id, row.id, none))
    :remove(row) => {
      for check in sheet_of(order).checks_on(row.id) {
        order.sam.send(Server.sheets.remove_check(order.id, Seen.of(check)))
      }

      remove(order, row.id)
    }
    :rename(row) => rename(order, row.id, "new {details_of(order, row.id).name}")
    :draw(row) =>
      revise(order, row.id, MeasurementDetails { ..details_of(order, row.id), span: Span {} })
    :loosen => edit_sheet(order, :loosen)
  }
}

test "wherever the owner goes and whatever happens, a number is saved for what they went to measure" (
  earlier: Meanwhile,
  picked: Row?,
  meanwhile: Meanwhile,
  errand: Errand?,
) with scenarios, test_tabs {
  set_time_limit(5m)
  play(() => {
    order = blank_draft()
    for row in Row.all { _ = add_named(order, row.name) }
    _ = add_named(order, "spare")  // It stays missing, so there's always something to ask for.
    add_terms(order, [1, 2], 3)
    send_sheet(order)
    for change in earlier { do_elsewhere(order, change) }

    tab = order.ann.open_tab("/sails/{order.id}")
    var taken = request(order)?.id() else never
    if picked is some(row) and sheet_of(order).has_measurement(row.id) {
      tab.click(css(".name", text: details_of(order, row.id).name))
      taken = row.id
    }

    asked = details_of(order, taken)
    run_errand(tab, errand, () => for change in meanwhile { do_elsewhere(order, change) })
    wait(15s)

    // If what they went to measure is no longer on the sheet, there's nowhere to put their number.
    if sheet_of(order).measurement(taken)?.details != asked {
      expect not tab.is_visible("Meters")
      return
    }

    var expected = copy order.shown().snapshot.survey.numbers
    expected[taken] = 999
    answer(tab, "0.999")

    // If that very measurement has changed, the owner is told, and presses again.
    if tab.count(css(".form-error")) > 0 { tab.click("Save") }
    now = copy order.shown().snapshot.survey
    expect now.numbers == expected
    next = request(order).map(it => now.sheet.measurement(it.id()) else never)
    for _ in 0..2 {
      expect tab.texts(css(".in-hand h2")).first() == next.map(it => Text(it.details.name))
      run_errand(tab, errand, () => {})
    }
  })
}

// ## While a save is slow

fn press_keys(tab: BrowserTab, keys: Str) {
  for key in keys.chars { tab.press("{key}") }
}

fn is_told_of_lost_typing(tab: BrowserTab) -> Bool {
  screen = tab.screen()
  screen.contains("didn't take what you") or screen.contains("may not have been saved")
}

test "a correction that's typed during a slow save doesn't turn up under the next measurement"
    with scenarios, test_tabs {
  play(() => {
    order = sent()
    tab = order.ann.open_tab("/sails/{order.id}")
    tab.set_network(each(:late_request(3s), :late_reply(3s)))
    answer(tab, "11.54")
    tab.click("Meters")
    press_keys(tab, "11.45")
    expect asked_for(tab)[1] == "Masthead to deck"
    wait(5s)
    expect asked_for(tab) == ["To measure", "Luff"] and tab.value("Meters") == ""
    expect is_told_of_lost_typing(tab) and tab.is_focused("Meters")
    tab.click("Save")
    expect number(order, masthead) == 11_540 and number(order, luff) is none
    answer(tab, "10.35")
    expect number(order, luff) == 10_350
  })
}

test "inches that are typed during a slow save don't turn up as the next measurement's feet"
    with scenarios, test_tabs {
  play(() => {
    order = sent(:imperial)
    tab = order.ann.open_tab("/sails/{order.id}")
    tab.set_network(:late_reply(3s))
    for key in ["3", "7", "enter", "tab", "6"] { tab.press(key) }
    wait(5s)
    expect tab.texts(css(".length"))[0] == "37 ft 0 in" and asked_for(tab)[1] == "Luff"
    expect ["Feet", "Inches", "Fraction of an inch"].map(it => tab.value(it)) == ["", "", "0"]
    expect is_told_of_lost_typing(tab)
  })
}

test "a measurement that's picked during a slow save takes its own number at once"
    with scenarios, test_tabs {
  play(() => {
    order = sent()
    tab = order.ann.open_tab("/sails/{order.id}")
    tab.set_network(:late_reply(3s))
    answer(tab, "11.54")
    tab.click(css(".name", text: "Foot"))
    press_keys(tab, "3.28")
    wait(each(0s, 5s))
    tab.click("Save")
    wait(5s)
    expect [masthead, luff, foot].map(id => number(order, id)) == [some(11_540), none, some(3_280)]
    expect not is_told_of_lost_typing(tab)
  })
}

test "a slow save doesn't take away a measurement that the owner has come back to"
    with scenarios, test_tabs {
  clicks: List<Text> = each(
    [css(".name", text: "Foot"), css(".name", text: "Masthead to deck")],
    ["Messages and history", "Numbers"],
  )
  play(() => {
    order = sent()
    tab = order.ann.open_tab("/sails/{order.id}")
    tab.set_network(:late_reply(3s))
    answer(tab, "11.54")
    for target in clicks { tab.click(target) }
    press_keys(tab, "11.45")
    wait(5s)
    expect asked_for(tab) == ["Measured", "Masthead to deck"] and tab.value("Meters") == "11.45"
  })
}

// What an owner may put in the form that's waiting, and what they may do after that.
type LateEntry = keys | keys_and_enter | keys_in_next_field | pasted | fraction
type LateEntries = List<LateEntry> where 1 <= it.size <= 3
type Afterward = waits | types_through_the_reply | picks_another | looks_at_messages

fn enter_late(tab: BrowserTab, units: Units, entry: LateEntry) {
  (first, last) = if units is :metric { ("Meters", "Meters") } else { ("Feet", "Inches") }
  if entry is :fraction and units is :imperial { return tab.type("Fraction of an inch", "8") }
  if entry is :pasted { return tab.paste(first, "9") }
  tab.press_in(if entry is :keys_in_next_field { last } else { first }, "9")
  if entry is :keys_and_enter { tab.press("enter") }
}

test "whatever is entered while a save waits, the next form opens empty and the owner is told" (
  units: Units,
  entries: LateEntries,
  afterward: Afterward,
  is_asked_again: Bool,
) with scenarios, test_tabs {
  set_time_limit(5m)
  play(() => {
    order = sent(units)
    if is_asked_again { give_range(order, masthead, 10, 20) }
    tab = order.ann.open_tab("/sails/{order.id}")
    tab.set_network(:late_reply(1500ms))
    for key in ["3", "7", "enter"] { tab.press(key) }
    for entry in entries { enter_late(tab, units, entry) }
    match afterward {
      :waits => {}
      :types_through_the_reply => for _ in 0..6 {
        tab.press("9")
        wait(400ms)
      }
      :picks_another => tab.click(css(".name", text: "Foot"))
      :looks_at_messages => {
        tab.click("Messages and history")
        wait(3s)
        expect tab.value("Message") == ""
        tab.click("Numbers")
      }
    }

    wait(3s)
    expect is_told_of_lost_typing(tab)
    next = if is_asked_again { "Masthead to deck" } else { "Luff" }
    expect asked_for(tab)[1] == if afterward is :picks_another { "Foot" } else { next }
    if units is :metric {
      expect tab.value("Meters") == ""
    } else {
      expect ["Feet", "Inches", "Fraction of an inch"].map(it => tab.value(it)) == ["", "", "0"]
    }

    saved = if units is :metric { "37.000 m" } else { "37 ft 0 in" }
    expect tab.texts(css(".length")).filter(it => it != "Missing") == [saved]
  })
}

test "a quick typist goes straight on to the next measurement" with scenarios, test_tabs {
  play(() => {
    order = sent()
    tab = order.ann.open_tab("/sails/{order.id}")
    tab.set_network(:late_reply(200ms))
    press_keys(tab, "11.4")
    tab.key_down("5")
    tab.press("enter")
    tab.key_up("5")
    wait(300ms)
    expect number(order, masthead) == 11_450 and asked_for(tab) == ["To measure", "Luff"]
    expect not is_told_of_lost_typing(tab)
  })
}

test "a length that's begun during a slow clearing doesn't end under the next measurement"
    with scenarios, test_tabs {
  play(() => {
    order = sent()
    enter(order, foot, 3_000)
    tab = order.ann.open_tab("/sails/{order.id}")
    tab.click(css(".name", text: "Foot"))
    tab.set_network(:late_reply(1s))
    tab.click("Clear the number")
    tab.click("Meters")
    for key in ["3", ".", "2", "8"] {
      tab.press(key)
      wait(400ms)
    }

    wait(3s)
    expect asked_for(tab) == ["To measure", "Masthead to deck"] and tab.value("Meters") == ""
    expect is_told_of_lost_typing(tab) and number(order, foot) is none
  })
}
