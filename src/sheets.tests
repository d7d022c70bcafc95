import tasks
import test_tabs { BrowserTab, css }
import unicode
import server/backend
import server/saved_state
import server/scenarios { wait }
import ../share/length { Length, Units }
import ../share/survey { Finding }
import ./acceptances
import ./account { joined }
import ./boats { BoatDetails, boat_named }
import ./history
import ./main { play }
import ./measuring { Reading }
import ./sails
import ./scenes {
  add_named, add_terms, another_sail, asked_for, blank_draft, boom_height, details_of, drafted,
  edit_sheet, enter, expectation, foot, give_range, luff, mark_as_cut, measured, number, Order,
  reading, remove, remove_range, rename, reword, send_sheet, sent, set_first_tolerance, sheet_of,
  SheetEdit, sign, signed_off, start_sail, swap_luff_and_leech,
}
import ./sign_offs
import ./state { state_with_namesakes }

test "every change to the sheet withdraws the sign-off, and keeps the numbers" with scenarios {
  play(() => {
    order = signed_off()
    edit_sheet(order, each(SheetEdit.all))
    expect mark_as_cut(order) fails e and e.message.contains("aren't signed off")
    expect number(order, luff) == 10_350
  })
}

test "saving a check as it was keeps the sign-off, and a cut sail's sheet is locked"
    with scenarios {
  play(() => {
    order = signed_off()
    set_first_tolerance(order, 20)
    mark_as_cut(order)
    for change in SheetEdit.all {
      expect edit_sheet(order, change) fails e and e.message.contains("has been cut")
    }
  })
}

test "an owner can't change their own sheet" with scenarios {
  play(() => {
    order = sent()
    for change in SheetEdit.all {
      expect edit_sheet(Order { ..order, sam: order.ann }, change) fails e and e.kind is :forbidden
    }
  })
}

test "only a sailmaker removes a measurement, and not from a sail that's been cut" with scenarios {
  play(() => {
    // No check uses these, so only who is asking, and when, can stand in the way.
    order = measured()
    (reef, batten) = (add_named(order, "Reef height"), add_named(order, "Top batten"))
    enter(order, batten, 900)
    sheet = sheet_of(order)
    removing =
      Server.sheets.remove_measurement(order.id, Seen.of(sheet.measurement(reef) else never))
    for owner in [order.ann, joined("Bo")] {
      expect owner.send(removing) fails e and e.kind is :forbidden
    }

    expect sheet_of(order) == sheet
    order.sam.send(removing)
    sign(order)
    mark_as_cut(order)
    expect remove(order, batten) fails e and e.message.contains("has been cut")
  })
}

test "an owner can't sign or measure from a sheet that has since changed" with scenarios {
  play(() => {
    order = measured()
    (snapshot, seen_luff) = (order.seen(), reading(order, luff))
    edit_sheet(order, :reword)
    expect order.ann.send(Server.sign_offs.give(snapshot)) fails e and e.code == "changed_elsewhere"
    expect order.ann.send(Server.measuring.record(seen_luff, 10_351)) fails e
      and e.code == "changed_elsewhere"
  })
}

test "a measurement takes its number with it, and can't go while a check uses it" with scenarios {
  play(() => {
    order = measured()
    expect remove(order, luff) fails e
      and e.message.starts_with("The check “Up the mast” uses Luff.")
    reef = add_named(order, "Reef height")
    enter(order, reef, 1_500)
    sign(order)
    seen = reading(order, reef)
    remove(order, reef)
    expect order.status() is :agreed and number(order, reef) is none
    expect order.ann.send(Server.measuring.record(seen, 1_400)) fails e
      and e.message.contains("no longer needs")
    expect number(order, add_named(order, "Reef height")) is none
  })
}

test "a sheet that has been sent keeps at least one measurement" with scenarios {
  play(() => {
    order = blank_draft()
    remove(order, add_named(order, "Luff"))
    id = add_named(order, "Foot")
    send_sheet(order)
    expect remove(order, id) fails e and e.message.contains("at least one")
  })
}

test "a name that's taken, or a check that makes no sense, is refused" with scenarios {
  play(() => {
    order = drafted()
    expect add_named(order, " luff ") fails e and e.field == "name"
    expect add_terms(order, [], 1) fails e and e.field == "parts"
    expect add_terms(order, [2, 2], 1) fails e and e.field == "parts"
    expect add_terms(order, [2, 3, 4], 1, :right_angle) fails e and e.field == "parts"
    expect add_terms(order, [1, 2], 1) fails e and e.field == "whole"
    expect add_terms(order, [99], 1) fails e and e.message.contains("has been removed")
    expect add_terms(order, [1], 99) fails e and e.message.contains("has been removed")
  })
}

test "a name that differs only in spacing, or in what shows nothing, is the same name"
    with scenarios, test_tabs {
  play(() => {
    order = signed_off()
    tab = order.sam.open_tab("/sails/{order.id}?tab=sheet")
    taken = "Another measurement has that name."
    for name in ["Boom  height", "Boom\u{a0}height", "Boom height\u{200b}"] {
      tab.click("Add a measurement")
      tab.type("Name", name)
      tab.click("Add")
      expect tab.is_visible(taken)
      tab.click("Cancel")
      expect rename(order, foot, name) fails e and e.message == taken
    }

    expect order.status() is :signed
    rename(order, boom_height, "Boom  height")
    expect number(order, boom_height) == 1_100
    expect number(order, add_named(order, "Boomheight")) is none
  })
}

table Gap        | text: Str {
  space          | " "
  tab            | "\t"
  line_break     | "\n"
  no_break_space | "\u{a0}"
  thin_space     | "\u{2009}"
  wide_space     | "\u{3000}"
  braille_blank  | "\u{2800}"
}

table Unseen         | text: Str {
  zero_width_space   | "\u{200b}"
  joiner             | "\u{200d}"
  soft_hyphen        | "\u{ad}"
  direction_mark     | "\u{202a}"
  byte_order_mark    | "\u{feff}"
  variation_selector | "\u{fe0f}"
  filler             | "\u{3164}"
  tag                | "\u{e0041}"
  control            | "\u{1}"
  object_mark        | "\u{fffc}"
}

// Each changes how a name is typed, and not how it reads.
type Tweak = capitals | other_gap(Gap) | longer_gap(Gap) | gap_at_ends(Gap) | hide(Unseen, u8)
type Tweaks = List<Tweak> where it.size <= 4

fn tweaked(name: Str, tweaks: [Tweak]) -> Text {
  var typed = Text(name)
  for tweak in tweaks {
    typed = match tweak {
      :capitals => unicode.upper(typed)
      :other_gap(gap) => typed.replace(" ", gap.text)
      :longer_gap(gap) => typed.replace(" ", " {gap.text}")
      :gap_at_ends(gap) => "{gap.text}{typed}{gap.text}"
      :hide(unseen, at) => {
        start = typed.first_bytes(Int(at) % (typed.size + 1))
        "{start}{unseen.text}{typed.strip_prefix(start) else never}"
      }
    }
  }

  typed
}

test "however a name is retyped, it's refused for another measurement and keeps its own number" (
  saved: Tweaks,
  typed: Tweaks,
) with scenarios {
  set_time_limit(5m)
  play(() => {
    order = sent()
    id = add_named(order, tweaked("Bo\u{302}me haute", saved))
    enter(order, id, 1_100)
    name = tweaked("Bôme haute", typed)
    expect add_named(order, name) fails e and e.field == "name"
    expect rename(order, foot, name) fails e and e.field == "name"
    rename(order, id, name)
    expect number(order, id) == 1_100 and details_of(order, id).name == name
    for other in ["Bômehaute", "Bôme haut", "Bome haute"] {
      _ = add_named(order, tweaked(other, typed))
    }
  })
}

test "a sail that already has one name twice opens, and keeps its numbers through an edit" {
  var db = state_with_namesakes(), tx = saved_state.fake_tx("sam", Moment.epoch())
  ann = backend.fake_user("ann")
  saved = access.sail(db, ann, "main", :read)
  var edited = copy saved.survey.sheet
  edited.measurements[0].details.instructions = "Pull hard."
  save(edit db, edit tx, "main", saved, edited)
  shown = sails.one(ann, db, "main").snapshot.survey
  expect shown.sheet == edited and shown.numbers == saved.survey.numbers

  edited.measurements[0].details.name = each("LENGTH  2", "Length 2")
  expect save(edit db, edit tx, "main", saved, edited) fails e and e.field == "name"
}

test "additions that arrive at once are all kept, up to the sheet's limit" with scenarios {
  play(() => {
    order = drafted()
    for round in 0..10 {
      _ = tasks.map_index(
        10,
        i => order.sam.post_call(Server.sheets.add_measurement(order.id, MeasurementDetails {
          name: "Batten {round}{i}",
        })),
      )
    }

    ids = sheet_of(order).measurements.map(it => it.id)
    expect ids.size == 100 and Set.of(ids).size == 100
    expect add_named(order, "One more") fails e
      and e.message == "A sheet has room for 100 measurements."
  })
}

test "the largest sheet can be measured, signed off and cut, and its ticket has every row"
    with scenarios, test_tabs {
  set_time_limit(5m)
  play(() => {
    order = blank_draft()

    wide = "🌊"
    measurements = List.filled_by(100, at => Measurement {
      id: at + 1,
      details: MeasurementDetails { name: "{wide.repeat(77)}{at}", instructions: wide.repeat(600) },
    })

    for it in measurements {
      order.sam.send(Server.sheets.add_measurement(order.id, it.details))
    }

    for _ in 0..100 { add_terms(order, List.filled_by(99, at => at + 1), 100) }
    expect add_terms(order, [1], 2) fails e and e.message == "A sheet has room for 100 checks."

    send_sheet(order)
    _ = order.sam.send(Server.account.rename(Edit.of("Sam", wide.repeat(100))))

    // Every number is outside its range, and is accepted with the longest reason.
    range = LengthRange { shortest: 199_999, longest: 200_000 }
    for measurement in measurements {
      unset = Seen.of(Expectation { measurement, range: none })
      order.sam.send(Server.sheets.set_range(order.id, unset, range))
      length: Length = if measurement.id == 100 { 198_000 } else { 2_000 }
      close: Length = length + measurement.id % 6
      readings: List<(Length?, Length)> = [(none, close), (close, length)]
      for (was, now) in readings {
        seen = Seen.of(Reading { sail_id: order.id, measurement, length: was })
        order.ann.send(Server.measuring.record(seen, now))
      }

      finding = Seen.of(Finding { measurement, length, range, acceptance: none })
      order.sam.send(Server.acceptances.give(order.id, finding, wide.repeat(200)))
    }

    sign(order)
    mark_as_cut(order)
    tab = order.sam.open_tab("/sails/{order.id}")
    expect tab.count(css(".ticket tbody tr")) == 100 and tab.count(css(".ticket .accepted")) == 100
  })
}

// ## Through the page

test "a sailmaker writes a sheet from nothing" with scenarios, test_tabs {
  play(() => {
    order = blank_draft()
    tab = order.sam.open_tab("/sails/{order.id}")
    expect tab.is_disabled("Add a check")
    for name in ["Fore", "Aft", "Whole", "Width"] {
      tab.click("Add a measurement")
      tab.type("Name", name)
      tab.click("Add")
    }

    tab.click("Add a check")
    tab.type("Name", "Halves")
    tab.type("Compare them with", "3")
    tab.type("Tolerance, in millimeters", "15")
    tab.click("Add")
    expect tab.has_text(css("dialog"), "Choose one or more different measurements.")
    for name in ["Fore", "Aft"] {
      tab.type("Take these measurements", name)
      tab.click(css("[role=option]", text: name))
    }

    expect tab.texts(css(".preview")) == ["Fore + Aft = Whole, within 15 mm"]
    tab.click("Add")

    expect tab.texts(css(".formula")) == ["Fore + Aft = Whole, within 15 mm"]
    expect tab.texts(css(".coverage"))
      == ["In 1 check", "In 1 check", "In 1 check", "No check would catch a slip in this"]
  })
}

test "a sailmaker is warned of the sign-off, and edits and removes rows" with scenarios, test_tabs {
  play(() => {
    order = signed_off()
    tab = order.sam.open_tab("/sails/{order.id}?tab=sheet")
    expect tab.is_visible("Any change here withdraws Ann's sign-off.")
    tab.click("Edit Up the mast")
    tab.type("Tolerance, in millimeters", "25")
    tab.click("Save")
    expect tab.texts(css(".formula"))[0].ends_with("within 25 mm") and order.status() is :agreed

    tab.click("Edit Luff")
    tab.type("To", "masthead")
    tab.click("Save")
    expect tab.has_text(css("dialog"), "Choose two different places.")
    tab.type("To", "mast_foot")
    tab.click("Save")
    expect sheet_of(order).measurement(luff)?.details.span?.end == :mast_foot

    for name in ["Boom clears the backstay", "Mast to backstay"] {
      tab.click("Remove {name}")
      tab.click("Remove")
    }

    expect sheet_of(order).measurements.size == 7 and sheet_of(order).checks.size == 3
  })
}

test "a sailmaker changes the order in which measurements are asked for" with scenarios, test_tabs {
  play(() => {
    order = sent()
    tab = order.sam.open_tab("/sails/{order.id}?tab=sheet")
    tab.click("Move Leech")
    for key in ["up", "up", "enter"] { tab.press(key) }
    expect sheet_of(order).measurements[..4].map(it => it.id) == [3, 1, 2, 4]
    dock = order.ann.open_tab("/sails/{order.id}?tab=sheet")
    expect dock.texts(css(".in-hand h2")) == ["Leech"] and not dock.is_visible("Edit the sheet")
  })
}

// ## A measurement that's edited after it was taken

test "swapping two names clears both numbers, and no others" with scenarios, test_tabs {
  play(() => {
    order = signed_off()
    swap_luff_and_leech(order)
    tab = order.ann.open_tab("/sails/{order.id}")
    expect tab.texts(css(".length"))
      == ["11.450 m", "Missing", "Missing", "1.100 m", "3.280 m", "0.170 m", "3.450 m", "4.020 m"]
    expect tab.texts(css(".verdict")) == [
      "Waiting for Leech.",
      "Waiting for Leech, Luff.",
      "Passes: 3.450 m against 3.450 m, exactly the same.",
      "Passes: 3.450 m against 4.020 m, 570 mm to spare.",
    ]
    expect asked_for(tab) == ["To measure", "Leech"] and tab.texts(css(".name"))[1] == "Leech"
    expect order.status() is :measuring
    expect sign(order) fails e and e.message.contains("every measurement is in")
  })
}

test "a name in other capitals, or with spaces at its ends, keeps its number" with scenarios {
  play(() => {
    order = signed_off()
    rename(order, foot, each("FOOT", " Foot\u{a0}"))
    expect number(order, foot) == 3_280 and order.status() is :agreed
    sign(order)
  })
}

test "the dialog that edits a measurement shows any number, and what would clear it"
    with scenarios, test_tabs {
  play(() => {
    order = sent()
    tab = order.sam.open_tab("/sails/{order.id}?tab=sheet")
    enter(order, luff, 10_350)
    tab.click("Edit Foot")
    wait(15s)
    expect tab.count(css("dialog .alert")) == 0

    enter(order, foot, 3_280)
    wait(15s)
    expect tab.texts(css("dialog .alert")) == [
      "It has been measured as 3.280 m. Changing its name or its place on the drawing clears that number. New instructions or capitals don't.",
    ]
  })
}

test "moving a measurement on the drawing clears its number, and moving it back restores nothing"
    with scenarios, test_tabs {
  play(() => {
    order = measured()
    tab = order.sam.open_tab("/sails/{order.id}?tab=sheet")
    for far_end in ["boom_end", "boom_band"] {
      tab.click("Edit Foot")
      expect tab.has_text(css("dialog"), "3.280\u{a0}m") == (far_end == "boom_end")
      tab.type("To", far_end)
      tab.click("Save")
      expect details_of(order, foot).span?.end.name == far_end and number(order, foot) is none
    }

    enter(order, foot, 3_280)
    expect order.status() is :agreed
  })
}

test "new instructions keep the number, and clear that measurement's same twice alone"
    with scenarios, test_tabs {
  play(() => {
    order = measured()
    for _ in 0..2 { enter(order, luff, 10_530) }
    (dock, loft) =
      (order.ann.open_tab("/sails/{order.id}"), order.sam.open_tab("/sails/{order.id}?tab=sheet"))
    expect dock.is_visible("Same twice")
      and asked_for(dock) == ["To measure again", "Masthead to deck"]

    loft.click("Edit Luff")
    loft.click("Save")
    expect order.shown().same_twice == [luff]
    reword(order, foot, "Pull the tape tight.")
    expect order.shown().same_twice == [luff]

    reword(order, luff, "Read it at the top of the boom.")
    dock.reload()
    expect number(order, luff) == 10_530 and not dock.is_visible("Same twice")
    dock.click("Go on to what's needed next")
    expect asked_for(dock) == ["To measure again", "Luff"]
  })
}

// ## Ranges

fn shown_range(order: Order, id: Int) -> Text? {
  sheet = sheet_of(order)
  sheet.ranges.get(id).map(it => sheet.units.show_range(it).replace("\u{a0}", " "))
}

test "a range withdraws the sign-off only if it changes, and is told as an edit" with scenarios {
  play(() => {
    order = measured()
    expect sheet_of(order).ranges.is_empty()
    give_range(order, luff, 10_250, 10_450)
    sign(order)
    give_range(order, luff, 10_250, 10_450)
    remove_range(order, foot)
    expect order.status() is :signed

    if each(true, false) {
      give_range(order, luff, 10_250, 10_451)
    } else {
      remove_range(order, luff)
    }

    expect order.status() is :agreed and number(order, luff) == 10_350
    expect order.ann.send(Server.history.latest(order.id, 4)).events.map(it => it.what)
      == [:withdrawn, :edited("Luff"), :signed, :edited("Luff")]
  })
}

test "a range stays through an edit of its measurement, and goes when that's removed"
    with scenarios {
  play(() => {
    order = sent()
    reef = add_named(order, "Reef")
    give_range(order, reef, 1_400, 1_600)
    rename(order, reef, "First reef")
    expect shown_range(order, reef) == "1.400 m to 1.600 m"
    remove(order, reef)
    expect sheet_of(order).ranges.is_empty()
  })
}

test "a range isn't saved over another's change, or under another name" with scenarios {
  play(() => {
    order = sent()
    seen = expectation(order, luff)
    if each(true, false) { edit_sheet(order, :give_range) } else { swap_luff_and_leech(order) }
    range = LengthRange { shortest: 10_000, longest: 11_000 }
    expect order.sam.send(Server.sheets.set_range(order.id, seen, range)) fails e
      and e.code == "changed_elsewhere"
  })
}

test "a copied sheet keeps its ranges, at the nearest steps that are lengths" with scenarios {
  play(() => {
    tern = sent()
    edit_sheet(tern, :give_range)
    boat_id = tern.ann.send(Server.boats.add(BoatDetails { ..boat_named("Auk"), tape: :imperial }))
    auk = Order { ..tern, boat_id, id: start_sail(tern.sam, boat_id, "Main", :copy_of(tern.id)) }
    expect shown_range(auk, luff) == "33 ft 7 9/16 in to 34 ft 3 7/16 in"

    give_range(auk, luff, 30 * 192, 700 * 192)
    back = another_sail(tern, "Spare", :copy_of(auk.id))
    expect shown_range(back, luff) == "9.144 m to 200.000 m" and sheet_of(back).ranges.size == 1
  })
}

fn type_range(tab: BrowserTab, shortest: Str, longest: Str) {
  tab.type("Shortest: Meters", shortest)
  tab.type("Longest: Meters", longest)
  tab.click("Save")
}

test "a range needs two lengths in order, which may be equal" with scenarios, test_tabs {
  play(() => {
    order = drafted()
    tab = order.sam.open_tab("/sails/{order.id}?tab=sheet")
    tab.click("Range of Mast to backstay")
    for (shortest, longest, field, refusal) in [
      ("3.800", "", "longest", "Enter meters"),
      ("", "4.300", "shortest", "Enter meters"),
      ("0", "4.300", "shortest", "Enter meters"),
      ("4.300", "3.800", "longest", "can't be less than the shortest"),
    ] {
      type_range(tab, shortest, longest)
      expect tab.has_text(css("[name={field}] .field-error"), refusal)
      expect sheet_of(order).ranges.is_empty()
    }

    type_range(tab, "4.020", "4.02")
    expect tab.texts(css(".range")) == ["Expected 4.020 m to 4.020 m"]
    tab.click("Range of Luff")
    expect tab.value("Shortest: Meters") == "" and not tab.is_visible("Remove the range")
    type_range(tab, "10.25", "10.45")
    tab.click("Range of Mast to backstay")
    expect tab.value("Shortest: Meters") == "4.020"
    tab.click("Remove the range")
    expect tab.texts(css(".range")) == ["Expected 10.250 m to 10.450 m"]
  })
}

test "a range in feet and inches starts from what's saved" with scenarios, test_tabs {
  play(() => {
    order = drafted(:imperial)
    give_range(order, luff, 6_457, 6_583)
    tab = order.sam.open_tab("/sails/{order.id}?tab=sheet")
    tab.click("Range of Luff")
    tab.type("Longest: Feet", "35")
    tab.type("Longest: Fraction of an inch", "8")
    tab.click("Save")
    expect tab.texts(css(".range")) == ["Expected 33 ft 7 9/16 in to 35 ft 3 1/2 in"]
  })
}

test "a range that's typed in inches alone comes back in feet and inches"
    with scenarios, test_tabs {
  play(() => {
    order = sent(:imperial)
    tab = order.sam.open_tab("/sails/{order.id}?tab=sheet")
    tab.click("Range of Luff")
    tab.type("Shortest: Inches", "11")
    tab.type("Shortest: Fraction of an inch", "15")
    tab.type("Longest: Inches", "450")
    tab.click("Save")
    expect tab.texts(css(".range")) == ["Expected 11 15/16 in to 37 ft 6 in"]

    tab.click("Range of Luff")
    fields = ["Feet", "Inches", "Fraction of an inch"]
    expect fields.map(it => tab.value("Shortest: {it}")) == ["0", "11", "15"]
    expect fields.map(it => tab.value("Longest: {it}")) == ["37", "6", "0"]
  })
}

test "a range in meters comes back with a point and three decimals" with scenarios, test_tabs {
  play(() => {
    order = sent()
    tab = order.sam.open_tab("/sails/{order.id}?tab=sheet")
    tab.click("Range of Luff")
    type_range(tab, ",045", "200")
    expect tab.texts(css(".range")) == ["Expected 0.045 m to 200.000 m"]
    tab.click("Range of Luff")
    expect tab.value("Shortest: Meters") == "0.045" and tab.value("Longest: Meters") == "200.000"
  })
}

test "a sailmaker is stopped once if the range changes while they type" with scenarios, test_tabs {
  play(() => {
    order = sent()
    tab = order.sam.open_tab("/sails/{order.id}?tab=sheet")
    tab.click("Range of Luff")
    edit_sheet(order, :give_range)
    wait(each(0s, 15s))
    type_range(tab, "10", "11")
    expect shown_range(order, luff) == "10.250 m to 10.450 m"
    expect tab.texts(css("dialog p"))[0].starts_with("It's now 10.250 m to 10.450 m.")
    tab.click("Save")
    expect shown_range(order, luff) == "10.000 m to 11.000 m"
  })
}

test "each of the editor's dialogs has Save in view on a laptop" with scenarios, test_tabs {
  set_time_limit(2m)
  play(() => {
    order = sent(each(Units.all))
    enter(order, luff, 10_350)
    edit_sheet(order, :give_range)
    tab = order.sam.open_tab("/sails/{order.id}?tab=sheet")
    tab.resize(1_280, 600)  // what a browser leaves of a small laptop's screen
    for opener in [
      "Range of Luff", "Edit Luff", "Edit Up the mast", "Add a measurement", "Add a check",
    ] {
      tab.click(opener)
      wait(1s)
      (frame, save) = (tab.bounding_box(css("dialog")), tab.bounding_box(css("dialog .primary")))
      expect save.y + save.height <= min(frame.y + frame.height, 600.0)
      tab.click("Cancel")
    }
  })
}
