// The measurement in hand stays there while the owner's eyes are on the tape.
import calls { Seen }
import test_tabs { BrowserTab, css, open_tab }
import server/scenarios { wait }
import ../share/length { Length }
import ../share/rig { Span }
import ../share/sheet { MeasurementDetails }
import ./account { sign_in_by_form }
import ./main { play }
import ./scenes {
  add_named, add_terms, another_sail, answer, asked_for, blank_draft, clear_number, details_of,
  edit_sheet, enter, foot, luff, masthead, measured, number, Order, remove, rename, request, revise,
  send_sheet, sent, sheet_of, swap_luff_and_leech,
}
import ./sheets

test "a number goes to the measurement that was asked for, though the next one has changed"
    with scenarios, test_tabs {
  play(() => {
    order = sent()
    tab = order.ann.open_tab("/sails/{order.id}")
    expect asked_for(tab) == ["To measure", "Masthead to deck"]
    order.sam.send(Server.sheets.move_measurement(order.id, foot, 1))
    wait(15s)
    answer(tab, "11.45")
    expect number(order, 1) == 11_450 and number(order, foot) is none
    expect asked_for(tab) == ["To measure", "Foot"]
  })
}

test "an owner is told what has become of their measurement, and goes on when they choose"
    with scenarios, test_tabs {
  play(() => {
    order = measured()
    (reef, _) = (add_named(order, "Reef"), add_named(order, "Batten"))
    (dock, loft) =
      (order.ann.open_tab("/sails/{order.id}"), order.sam.open_tab("/sails/{order.id}"))
    enter(order, reef, 1_500)
    wait(15s)
    expect asked_for(dock) == ["Measured", "Reef"] and asked_for(loft) == ["To measure", "Batten"]

    remove(order, reef)
    wait(15s)
    expect dock.is_visible("That measurement has been removed from the sheet.")
    dock.click("Go on to what's needed next")
    expect asked_for(dock) == ["To measure", "Batten"] and dock.is_focused("Meters")
  })
}

test "a length that's on its way from the tape isn't saved under a name that was swapped in"
    with scenarios, test_tabs {
  play(() => {
    order = sent()
    tab = order.ann.open_tab("/sails/{order.id}")
    tab.click(css(".name", text: "Luff"))
    tab.type("Meters", "10.35")
    swap_luff_and_leech(order)
    wait(15s)
    for _ in 0..2 {
      if tab.is_visible("Save") { tab.click("Save") }
    }

    expect order.shown().snapshot.survey.numbers.is_empty()
    expect asked_for(tab) == ["To measure", "Leech"]
    expect tab.has_text(css(".in-hand .alert"), "since you were asked for “Luff”")

    tab.click("Measure it as it is now")
    expect tab.value("Meters") == "" and tab.is_focused("Meters")
    answer(tab, "10.86")
    expect number(order, luff) == 10_860
  })
}

test "a name in other capitals leaves what the owner has typed" with scenarios, test_tabs {
  play(() => {
    order = sent()
    tab = order.ann.open_tab("/sails/{order.id}")
    tab.type("Meters", "11.45")
    rename(order, 1, "MASTHEAD TO DECK")
    wait(15s)
    expect asked_for(tab) == ["To measure", "MASTHEAD TO DECK"] and tab.value("Meters") == "11.45"
  })
}

type Errand = to_messages | reload | to_my_boats

// The owner leaves the sail's numbers, and comes back to them in the same tab. Given none, they
// stay.
fn run_errand(tab: BrowserTab, errand: Errand?, meanwhile: fn()) {
  going = errand else return meanwhile()
  match going {
    :to_messages => {
      tab.click("Messages and history")
      tab.type("Message", "Which band?")
      tab.click("Send message")
      meanwhile()
      wait(2s)
      tab.click("Numbers")
    }
    :reload => {
      meanwhile()
      tab.reload()
    }
    :to_my_boats => {
      sail_name = copy tab.texts(css("h1"))[0]
      tab.click("My boats")
      meanwhile()
      wait(2s)
      tab.click(css(".sail-name", text: sail_name))
    }
  }
}

test "the measurement that the owner picked is still in hand when they come back"
    with scenarios, test_tabs {
  errand = each(Errand.all)
  play(() => {
    order = sent()
    tab = order.ann.open_tab("/sails/{order.id}")
    tab.click(css(".name", text: "Foot"))
    run_errand(tab, errand, () => {})
    expect asked_for(tab) == ["To measure", "Foot"]
    expect tab.is_visible("Go on to what's needed next")
    expect asked_for(order.ann.open_tab("/sails/{order.id}")) == ["To measure", "Masthead to deck"]

    answer(tab, "3.280")
    expect number(order, foot) == 3_280 and asked_for(tab) == ["To measure", "Masthead to deck"]
  })
}

test "an owner is warned of a new name that their measurement got while they were away"
    with scenarios, test_tabs {
  errand = each(Errand.all)
  play(() => {
    order = sent()
    tab = order.ann.open_tab("/sails/{order.id}")
    tab.click(css(".name", text: "Foot"))
    run_errand(tab, errand, () => rename(order, foot, "Reef height"))
    expect asked_for(tab) == ["To measure", "Reef height"] and not tab.is_visible("Meters")
    expect tab.has_text(css(".in-hand .alert"), "since you were asked for “Foot”")

    tab.click("Measure it as it is now")
    run_errand(tab, errand, () => {})
    answer(tab, "1.5")
    expect number(order, foot) == 1_500
  })
}

test "each sail has its own measurement in hand, and a sailmaker's look isn't kept"
    with scenarios, test_tabs {
  play(() => {
    order = sent()
    spare = another_sail(order, "Spare")
    send_sheet(spare)
    for (client, kept) in [(order.ann, "Foot"), (order.sam, "Masthead to deck")] {
      tab = client.open_tab("/sails/{order.id}")
      tab.click(css(".name", text: "Foot"))
      expect asked_for(tab)[1] == "Foot"
      tab.visit("/sails/{spare.id}")
      expect asked_for(tab)[1] == "Masthead to deck"
      tab.back()
      expect asked_for(tab)[1] == kept
    }
  })
}

test "an owner who signs out and in again starts with what's needed first"
    with scenarios, test_tabs {
  play(() => {
    order = sent()
    tab = open_tab("/sails/{order.id}")
    sign_in_by_form(tab, "ann", "a-password")
    tab.click(css(".name", text: "Foot"))
    expect asked_for(tab) == ["To measure", "Foot"]
    tab.click("Sign out")
    sign_in_by_form(tab, "ann", "a-password")
    tab.click("Measure: Mainsail")
    expect asked_for(tab) == ["To measure", "Masthead to deck"]
  })
}

test "a sailmaker's screen follows the owner until he picks a measurement"
    with scenarios, test_tabs {
  play(() => {
    order = sent()
    reef = add_named(order, "Reef")
    tab = order.sam.open_tab("/sails/{order.id}")
    enter(order, masthead, 11_450)
    wait(15s)
    expect asked_for(tab) == ["To measure", "Luff"]
    tab.click(css(".name", text: "Reef"))
    enter(order, luff, 10_350)
    wait(15s)
    expect asked_for(tab) == ["To measure", "Reef"]

    remove(order, reef)
    wait(15s)
    expect tab.is_visible("That measurement has been removed from the sheet.")
    tab.click("Go on to what's needed next")
    expect asked_for(tab) == ["To measure", "Leech"] and not tab.is_visible("Meters")
  })
}

test "an owner can measure in a browser that has no room to keep anything"
    with scenarios, test_tabs {
  play(() => {
    order = sent()
    tab = order.ann.open_tab("/")
    tab.set_storage_full(true)
    tab.click("Measure: Mainsail")
    tab.click(css(".name", text: "Foot"))
    for meters in ["3.28", "11.45"] { answer(tab, meters) }
    expect [foot, masthead].map(id => number(order, id)) == [some(3_280), some(11_450)]
    expect asked_for(tab) == ["To measure", "Luff"]
  })
}

// The first two should add up to the third, and no check uses the fourth.
table Row | id: Int | truth: Length {
  fore    | 1       | 300
  aft     | 2       | 400
  whole   | 3       | 700
  width   | 4       | 150
}

// What the loft, or someone with the owner's other phone, may do at any time.
type Elsewhere =
  | enter(Row)
  | slip(Row)
  | clear(Row)
  | move_last(Row)
  | remove(Row)
  | rename(Row)
  | draw(Row)
  | loosen

type Meanwhile = List<Elsewhere> where it.size <= 3

fn do_elsewhere(order: Order, change: Elsewhere) {
  is_there = match change {
    :enter(row)
      | :slip(row)
      | :clear(row)
      | :move_last(row)
      | :remove(row)
      | :rename(row)
      | :draw(row) => sheet_of(order).has_measurement(row.id)
    :loosen => not sheet_of(order).checks.is_empty()
  }

  if not is_there { return }
  match change {
    :enter(row) => enter(order, row.id, row.truth)
    :slip(row) => enter(order, row.id, row.truth + 50)
    :clear(row) => clear_number(order, row.id)
    :move_last(row) => order.sam.send(Server.sheets.move_measurement(order.id, row.id, none))
    :remove(row) => {
      for check in sheet_of(order).checks_on(row.id) {
        order.sam.send(Server.sheets.remove_check(order.id, Seen.of(check)))
      }

      remove(order, row.id)
    }
    :rename(row) => rename(order, row.id, "new {details_of(order, row.id).name}")
    :draw(row) =>
      revise(order, row.id, MeasurementDetails { ..details_of(order, row.id), span: Span {} })
    :loosen => edit_sheet(order, :loosen)
  }
}

test "wherever the owner goes and whatever happens, a number is saved for what they went to measure" (
  earlier: Meanwhile,
  picked: Row?,
  meanwhile: Meanwhile,
  errand: Errand?,
) with scenarios, test_tabs {
  set_time_limit(5m)
  play(() => {
    order = blank_draft()
    for row in Row.all { _ = add_named(order, row.name) }
    _ = add_named(order, "spare")  // It stays missing, so there's always something to ask for.
    add_terms(order, [1, 2], 3)
    send_sheet(order)
    for change in earlier { do_elsewhere(order, change) }

    tab = order.ann.open_tab("/sails/{order.id}")
    var taken = request(order)?.id() else never
    if picked is some(row) and sheet_of(order).has_measurement(row.id) {
      tab.click(css(".name", text: details_of(order, row.id).name))
      taken = row.id
    }

    asked = details_of(order, taken)
    run_errand(tab, errand, () => for change in meanwhile { do_elsewhere(order, change) })
    wait(15s)

    // If what they went to measure is no longer on the sheet, there's nowhere to put their number.
    if sheet_of(order).measurement(taken)?.details != asked {
      expect not tab.is_visible("Meters")
      return
    }

    var expected = copy order.shown().snapshot.survey.numbers
    expected[taken] = 999
    answer(tab, "0.999")

    // If that very measurement has changed, the owner is told, and presses again.
    if tab.count(css(".form-error")) > 0 { tab.click("Save") }
    now = copy order.shown().snapshot.survey
    expect now.numbers == expected
    next = request(order).map(it => now.sheet.measurement(it.id()) else never)
    for _ in 0..2 {
      expect tab.texts(css(".in-hand h2")).first() == next.map(it => Text(it.details.name))
      run_errand(tab, errand, () => {})
    }
  })
}
