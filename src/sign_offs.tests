import tasks
import test_tabs { css }
import server/scenarios { becomes_true, kill, move_clock, start, wait }
import ./account { joined }
import ./boats { BoatDetails }
import ./main { play }
import ./measuring
import ./orders
import ./people { invited }
import ./sail { SailDetails }
import ./scenes {
  add_named, add_terms, asked_for, clear_number, drafted, enter, enter_all, fits, luff, mailed_by,
  mark_as_cut, measured, number, Order, reading, rename_everything, reword, send_sheet, sign,
  signed_off, swap_luff_and_leech, take_back_sign_off, write_to_loft, write_to_owner,
}

test "nobody signs off with a check failing or a number missing" with scenarios {
  play(() => {
    order = measured()
    enter(order, luff, 10_371)
    expect sign(order) fails e and e.message.contains("every check passes")
    clear_number(order, luff)
    expect sign(order) fails e and e.message.contains("every measurement is in")
    enter(order, luff, 10_370)
    sign(order)
    expect order.status() is :signed
  })
}

test "only the owner signs off or takes it back, and only a sailmaker cuts" with scenarios {
  play(() => {
    (order, bo) = (measured(), joined("Bo"))
    expect order.sam.send(Server.sign_offs.give(order.seen())) fails e and e.kind is :forbidden
    expect bo.send(Server.sign_offs.give(order.seen())) fails e and e.kind is :not_found
    expect mark_as_cut(order) fails e and e.message.contains("aren't signed off")
    sign(order)
    expect order.sam.send(Server.sign_offs.take_back(order.seen())) fails e and e.kind is :forbidden
    expect order.ann.send(Server.sign_offs.mark_cut(order.seen())) fails e and e.kind is :forbidden
    take_back_sign_off(order)
    expect mark_as_cut(order) fails e and e.message.contains("aren't signed off")
  })
}

test "a change of one millimeter withdraws the sign-off, and changing it back doesn't restore it"
    with scenarios {
  play(() => {
    order = signed_off()
    enter(order, luff, 10_350)
    expect order.status() is :signed
    for length in [10_351, 10_350] {
      enter(order, luff, length)
      expect order.status() is :agreed and mark_as_cut(order) fails _
    }
  })
}

test "clearing a number withdraws the sign-off, but renaming the sail doesn't" with scenarios {
  play(() => {
    order = signed_off()
    renaming = calls.Edit.of(order.shown().details, SailDetails { name: "Racing main" })
    _ = order.sam.send(Server.orders.update(order.id, renaming))
    expect order.status() is :signed
    clear_number(order, luff)
    expect order.status() is :measuring
  })
}

test "nobody signs off or cuts from a screen that's out of date" with scenarios {
  play(() => {
    order = measured()
    before_change = order.seen()
    enter(order, luff, 10_351)
    expect order.ann.send(Server.sign_offs.give(before_change)) fails e
      and e.code == "changed_elsewhere"

    sign(order)
    first_sign_off = order.seen()
    enter(order, luff, 10_352)
    sign(order)
    expect order.sam.send(Server.sign_offs.mark_cut(first_sign_off)) fails e
      and e.message.starts_with("Don't cut yet")
    mark_as_cut(order)
  })
}

test "once a sail is cut, every change is refused, even after a restart" with scenarios {
  play(() => {
    order = signed_off()
    mark_as_cut(order)
    kill()
    start([])
    refusal = "This sail has been cut, so nothing about it can change."
    expect enter(order, luff, 10_351) fails e and e.message == refusal
    expect take_back_sign_off(order) fails e and e.message == refusal
    expect order.sam.send(Server.orders.cancel(order.seen())) fails e and e.message == refusal
    expect mark_as_cut(order) fails e and e.message == refusal
  })
}

test "if the owner changes a number as the sailmaker cuts, just one of them succeeds"
    with scenarios {
  play(() => {
    order = signed_off()
    racers = [
      order.ann.new_call(Server.measuring.record(reading(order, luff), 10_351)),
      order.sam.new_call(Server.sign_offs.mark_cut(order.seen())),
    ]
    simulate(only: [], () => {
      worked = tasks.map_index(2, i => racers[i].send().status() < 300)
      outcome = (order.status(), number(order, luff))
      expect worked[0] != worked[1]
      expect outcome == if worked[0] { (:agreed, some(10_351)) } else { (:cut, some(10_350)) }
    })
  })
}

test "a cut that's sent again is saved once, even if the server crashes or its disk fails"
    with scenarios {
  play(() => {
    order = signed_off()
    (loft, cutting) =
      (order.sam.with_header("idempotency-key", "k1"), Server.sign_offs.mark_cut(order.seen()))
    _ = simulate(() => loft.post_call(cutting))
    loft.send(cutting)
    expect order.status() is :cut and number(order, luff) == 10_350
  })
}

// ## Through the page

const true_rows: List<Text> = [
  "Masthead to deck", "11.450 m", "Luff", "10.350 m", "Leech", "10.860 m", "Boom height", "1.100 m",
  "Foot", "3.280 m", "Band to boom end", "0.170 m", "Boom length", "3.450 m", "Mast to backstay",
  "4.020 m",
]

test "an owner signs off, and the sailmaker cuts and gets a ticket" with scenarios, test_tabs {
  play(() => {
    order = measured()
    (dock, loft) =
      (order.ann.open_tab("/sails/{order.id}"), order.sam.open_tab("/sails/{order.id}"))
    expect loft.is_visible("It can be cut once Ann has signed off.")
      and not loft.is_visible("Review and sign off")
    dock.click("Review and sign off")
    expect dock.texts(css("dialog td")) == true_rows
    dock.click("Sign off these numbers")
    expect dock.is_visible("You signed off on Mar 1, 2027")
      and not dock.is_visible("Review and cut")

    wait(24h)
    expect loft.is_visible("Ann signed off on Mar 1, 2027")
      and not loft.is_visible("Cutting ticket")
    loft.click("Review and cut")
    expect loft.texts(css("dialog td")) == true_rows
    loft.click("Mark as cut")
    expect loft.texts(css(".ticket td")) == true_rows
    expect loft.has_text(css(".ticket"), "Ann, Mar 1, 2027")
      and loft.has_text(css(".ticket"), "Sam, Mar 2, 2027")

    expect becomes_true(15s, () => dock.is_visible("Sam cut this sail on Mar 2, 2027"))
    dock.click("Numbers")
    dock.click(css(".name", text: "Luff"))
    expect not dock.is_visible("Save")
  })
}

test "a cutting ticket keeps the names that it was cut under" with scenarios, test_tabs {
  play(() => {
    (order, (kim, _)) = (signed_off(), invited("Kim", :sailmaker))
    mark_as_cut(Order { ..order, sam: kim })
    as_cut = order.shown()
    rename_everything(order)
    _ = kim.send(Server.account.rename(calls.Edit.of("Kim", "Lee")))
    kill()
    start([])
    expect order.shown() == as_cut

    tab = each(order.ann, order.sam).open_tab("/sails/{order.id}")
    expect tab.texts(css(".ticket dd")).map(it => Text(it.cut(',').0))
      == ["Mainsail", "Tern Contessa 32", "Ann", "Kim"]
    expect tab.has_text(css("hgroup"), "Tern · Owner: Ann · Sailmaker: Sam")

    // The lists go by today's names, which are the ones that someone would search for.
    expect order.sam.send(Server.sails.list()).map(it => "{it.boat}, {it.owner}") == ["Petrel, Bo"]
  })
}

test "until the cut, a sail follows new names and keeps its sign-off" with scenarios {
  play(() => {
    order = signed_off()
    rename_everything(order)
    before_cut = order.shown()
    mark_as_cut(order)
    for it in [before_cut, order.shown()] {
      expect "{it.boat.name}, {it.owner}, {it.sailmaker}" == "Petrel, Bo, Max"
    }

    expect order.shown().cut?.by == "Max"
  })
}

test "an owner is asked before a new number withdraws their sign-off" with scenarios, test_tabs {
  play(() => {
    order = signed_off()
    tab = order.ann.open_tab("/sails/{order.id}")
    tab.click(css(".name", text: "Luff"))
    tab.type("Meters", "10.355")
    tab.click("Save")
    tab.click("Cancel")
    expect order.status() is :signed
    tab.click("Save")
    tab.click("Change the number")
    expect tab.is_visible("Everything agrees") and number(order, luff) == 10_355

    tab.click("Review and sign off")
    tab.click("Sign off these numbers")
    tab.click("Take back my sign-off")
    expect order.status() is :agreed
  })
}

test "an owner is asked before clearing a number withdraws it too" with scenarios, test_tabs {
  play(() => {
    order = signed_off()
    wait(30s)
    tab = order.ann.open_tab("/sails/{order.id}")
    tab.click(css(".name", text: "Foot"))
    tab.click("Clear the number")
    expect tab.is_visible("Withdraw your sign-off?")
    tab.click("Cancel")
    expect tab.texts(css(".length"))[4] == "3.280 m" and order.status() is :signed

    tab.click("Clear the number")
    expect mailed_by(() => tab.click("Change the number")) == ["sam"]
    expect tab.is_visible("Being measured") and asked_for(tab) == ["To measure", "Foot"]
    tab.click("Messages and history")
    expect tab.texts(css(".event"))[..2] == ["Ann withdrew the sign-off.", "Ann cleared Foot."]
  })
}

test "a number that's waiting on that question isn't saved under a new name"
    with scenarios, test_tabs {
  play(() => {
    order = signed_off()
    tab = order.ann.open_tab("/sails/{order.id}")
    tab.click(css(".name", text: "Luff"))
    tab.type("Meters", "10.355")
    tab.click("Save")
    swap_luff_and_leech(order)
    wait(each(0s, 15s))
    if tab.is_visible("Change the number") { tab.click("Change the number") }
    wait(15s)
    expect number(order, luff) is none and tab.is_visible("Measure it as it is now")
  })
}

test "a sailmaker who looked away while the numbers changed is stopped once"
    with scenarios, test_tabs {
  play(() => {
    order = signed_off()
    tab = order.sam.open_tab("/sails/{order.id}")
    tab.click("Review and cut")
    tab.hide()
    enter(order, luff, 10_355)
    sign(order)
    tab.show()
    wait(5s)
    tab.click("Mark as cut")
    expect order.status() is :signed and tab.has_text(css("dialog"), "changed")
    expect tab.texts(css("dialog td"))[3] == "10.355 m"
    tab.click("Mark as cut")
    expect order.status() is :cut
  })
}

test "a cut that's overtaken by a change is refused, and says why" with scenarios, test_tabs {
  play(() => {
    order = signed_off()
    tab = order.sam.open_tab("/sails/{order.id}")
    tab.click("Review and cut")
    tab.set_network(:late_request(2s))
    tab.click("Mark as cut")
    enter(order, luff, 10_355)
    expect becomes_true(10s, () => tab.is_visible("Don't cut: these numbers aren't signed off."))
    expect order.status() is :agreed
  })
}

test "the review before cutting shows what the owner has written, and doesn't stop the cut"
    with scenarios, test_tabs {
  play(() => {
    order = signed_off()
    write_to_loft(order, "Thanks")
    wait(50m)
    write_to_loft(order, "Don't cut yet")
    tab = order.sam.open_tab("/sails/{order.id}")
    tab.click("Review and cut")
    expect tab.texts(css("dialog blockquote")) == ["Don't cut yet", "Thanks"]

    write_to_loft(order, "Go ahead after all")
    wait(5s)
    expect tab.texts(css("dialog blockquote")) == ["Go ahead after all", "Don't cut yet", "Thanks"]
    expect tab.is_visible("Read the owner's 3 messages above before you cut.")
    tab.click("Mark as cut")
    expect order.status() is :cut
  })
}

test "the review leaves out the loft's messages, and those from before the sign-off that stands"
    with scenarios, test_tabs {
  play(() => {
    order = signed_off()
    write_to_loft(order, "Wait")
    take_back_sign_off(order)
    wait(30s)
    expect mailed_by(
      () => for text in ["New boom?", "No, the old one."] { write_to_loft(order, text) }
    ) == ["sam"]
    sign(order)
    write_to_owner(order, "Cutting tomorrow")
    tab = order.sam.open_tab("/sails/{order.id}")
    tab.click("Review and cut")
    expect tab.count(css("dialog blockquote")) == 0
    expect tab.is_visible("The owner hasn't written since signing off.")
  })
}

test "the review is up to date when it opens, even if the screen was behind"
    with scenarios, test_tabs {
  play(() => {
    order = signed_off()
    tab = order.sam.open_tab("/sails/{order.id}")
    tab.set_network(:late_reply(20s), only: "/_calls/live")
    for text in ["Thanks", "Don't cut yet"] {
      write_to_loft(order, text)
      wait(2s)
    }

    tab.click("Review and cut")
    expect tab.texts(css("dialog blockquote")) == ["Don't cut yet", "Thanks"]
  })
}

type Burst = Int where 1 <= it <= 7

// The clock may be put back, so a message's time doesn't say which side of a sign-off it's on.
type Exchange =
  | ann_writes(Burst)
  | sam_writes(Burst)
  | sign
  | take_back
  | sam_edits
  | an_hour_passes
  | clock_goes_back

type Exchanges = List<Exchange> where it.size <= 7

test "whatever has passed between them, the loft is mailed and shown all since the sign-off" (
  exchanges: Exchanges,
) with scenarios, test_tabs {
  set_time_limit(5m)
  play(() => {
    order = signed_off()
    wait(30s)
    var is_signed = true, unheard = List<Text>(), last_writer = ""
    for at, exchange in exchanges {
      match exchange {
        :ann_writes(count) => {
          texts = List.filled_by(count, n => "Note {at}.{n}")
          mails = if is_signed { count } else if last_writer == "ann" { 0 } else { 1 }
          expect mailed_by(() => for text in texts { write_to_loft(order, text) }).size == mails
          unheard = texts.reversed() + unheard
          last_writer = "ann"
        }
        :sam_writes(count) => {
          mailed = mailed_by(() => for _ in 0..count { write_to_owner(order, "From the loft") })

          expect mailed.size == if last_writer == "sam" { 0 } else { 1 }
          last_writer = "sam"
        }
        :sign if not is_signed => {
          sign(order)
          (is_signed, unheard, last_writer) = (true, [], "")
        }
        :take_back if is_signed => {
          take_back_sign_off(order)
          (is_signed, last_writer) = (false, "")
        }
        :sam_edits => {
          reword(order, luff, "Wording {at}")
          (is_signed, last_writer) = (false, "")
        }
        :an_hour_passes => {
          wait(70m)
          last_writer = ""
        }
        :clock_goes_back => move_clock(-1m)
        :sign | :take_back => {}
      }

      wait(30s)
    }

    if not is_signed {
      sign(order)
      unheard = []
    }

    tab = order.sam.open_tab("/sails/{order.id}")
    tab.click("Review and cut")
    expect tab.texts(css("dialog blockquote")) == unheard[..min(5, unheard.size)]
    expect tab.has_text(css("dialog"), "There are more") == (unheard.size > 5)
    expect tab.has_text(css("dialog"), "hasn't written") == unheard.is_empty()
    tab.click("Mark as cut")
    expect order.status() is :cut
  })
}

test "if every suspect is the same twice, the owner is told to talk to the loft"
    with scenarios, test_tabs {
  play(() => {
    order = measured()
    for (id, length) in [(8, 3_000), (8, 3_000), (7, 3_450)] { enter(order, id, length) }
    tab = order.ann.open_tab("/sails/{order.id}")
    expect tab.is_visible("Measuring again hasn't settled it")
      and not tab.is_visible("Review and sign off")
  })
}

test "a long name doesn't push the numbers out of a phone's sign-off" with scenarios, test_tabs {
  play(() => {
    order = measured()
    enter(order, add_named(order, "Masthead/gooseneck/halyard_hauled_tight_at_the_winch"), 1_500)
    tab = order.ann.open_tab("/sails/{order.id}")
    tab.resize(390, 800)
    tab.click("Review and sign off")
    expect fits(tab, css("dialog td"), 390)
  })
}

test "the widest names leave every length in view, from measuring to the printed ticket"
    with scenarios, test_tabs {
  set_time_limit(2m)
  (name, width) = (each("W".repeat(80), "Wide word ".repeat(8)), each(360, 720))
  play(() => {
    order = drafted(:imperial)
    (boat, sail) = (order.shown().boat, order.shown().details)
    boat_edit = calls.Edit.of(boat, BoatDetails { ..boat, name, design: name })
    _ = order.ann.send(Server.boats.update(order.boat_id, boat_edit))
    _ = order.sam.send(Server.orders.update(order.id, calls.Edit.of(sail, SailDetails { name })))
    _ = order.ann.send(Server.account.rename(calls.Edit.of("Ann", name)))
    send_sheet(order)
    enter_all(order)
    long = add_named(order, name)
    add_terms(order, [luff], long, :fits_within)

    dock = order.ann.open_tab("/sails/{order.id}")
    dock.resize(width, 800)
    dock.click(css(".name", text: "Luff"))
    expect not dock.overflows_horizontally(css("html"))
    enter(order, long, 199_999)
    wait(15s)
    expect fits(dock, css(".length"), width) and not dock.overflows_horizontally(css("html"))
    dock.click("Review and sign off")
    expect fits(dock, css("dialog td"), width)
    dock.click("Sign off these numbers")

    loft = order.sam.open_tab("/sails/{order.id}")
    loft.resize(width, 800)
    loft.click("Review and cut")
    expect fits(loft, css("dialog td"), width)
    loft.click("Mark as cut")
    for is_printing in [false, true] {
      loft.set_printing(is_printing)
      expect fits(loft, css(".ticket td"), width) and not loft.overflows_horizontally(css("html"))
    }
  })
}
