import calls { Edit }
import test_tabs { css }
import server/scenarios { TestClient, becomes_true, move_clock }
import ../share/length { Length }
import ./account { joined, signed_in }
import ./main { play }
import ./people { id_of }
import ./roles { Role }
import ./scenes {
  accept, accepted_and_signed, add_named, boom_length, clear_number, drafted, edit_sheet, enter,
  give_range, luff, mark_as_cut, measured_short, Order, remove, rename, rename_everything, reword,
  send_sheet, sent, short_twice, shortened, sign, signed_off, swap_luff_and_leech, unaccept,
  with_ranges, write_to_loft, write_to_owner,
}

test "the history tells who did what, newest first" with scenarios, test_tabs {
  play(() => {
    order = signed_off()
    for length in [10_530, 10_530, 10_350] { enter(order, luff, length) }
    sign(order)
    edit_sheet(order, :loosen)
    edit_sheet(order, :move)
    reef = add_named(order, "Reef")
    enter(order, reef, 1_500)
    clear_number(order, reef)
    remove(order, reef)
    sign(order)
    mark_as_cut(order)

    told = order.ann.open_tab("/sails/{order.id}?tab=history").texts(css(".event"))
    expect told.size == 24 and told[23] == "Sam sent the sheet."
    expect told[..15].reversed() == [
      "Ann signed off.",
      "Ann changed Luff from 10.350 m to 10.530 m.",
      "Ann withdrew the sign-off.",
      "Ann measured Luff again, and got the same.",
      "Ann changed Luff from 10.530 m to 10.350 m.",
      "Ann signed off.",
      "Sam edited “Up the mast” on the sheet.",
      "Sam withdrew the sign-off.",
      "Sam changed the order of the measurements.",
      "Sam added “Reef” to the sheet.",
      "Ann measured Reef as 1.500 m.",
      "Ann cleared Reef.",
      "Sam removed “Reef” from the sheet.",
      "Ann signed off.",
      "Sam marked the sail as cut.",
    ]
  })
}

// The entries that some readings add to the history, oldest first.
fn told_of(order: Order, id: Int, lengths: [Length]) -> List<Text> {
  tab = order.ann.open_tab("/sails/{order.id}?tab=history")
  earlier = tab.count(css(".event"))
  for length in lengths { enter(order, id, length) }
  tab.reload()
  tab.texts(css(".event")).reversed()[earlier..]
}

test "a close reading that leaves a new number the same twice is one entry, with both lengths"
    with scenarios, test_tabs {
  play(() => {
    expect told_of(measured_short(), luff, [10_053, 10_057, 10_057, 10_063, 10_063]) == [
      "Ann measured Luff again as 10.053 m, which counts as the same as 10.050 m.",
      "Ann measured Luff again as 10.057 m, which counts as the same as 10.053 m.",
      "Ann changed Luff from 10.057 m to 10.063 m.",
      "Ann measured Luff again, and got the same.",
    ]
  })
}

test "a close reading that isn't the same twice is told as a change" with scenarios, test_tabs {
  play(() => {
    order = with_ranges()
    enter(order, boom_length, 3_460)
    expect told_of(order, boom_length, [3_458, 3_462]) == [
      "Ann changed Boom length from 3.460 m to 3.458 m.",
      "Ann changed Boom length from 3.458 m to 3.462 m.",
    ]
    expect order.ann.open_tab("/sails/{order.id}").texts(css(".verdict"))[0]
      == "Fails: 3.450 m against 3.462 m, 12 mm under."
  })
}

test "what a close reading ends has entries of its own" with scenarios, test_tabs {
  play(() => {
    expect told_of(accepted_and_signed(), luff, [10_049]) == [
      "Ann measured Luff again as 10.049 m, which counts as the same as 10.050 m.",
      "Ann ended the acceptance of 10.050 m for Luff.",
      "Ann withdrew the sign-off.",
    ]
  })
}

test "the history gives a number that an edit cleared, and the name that it was taken for"
    with scenarios, test_tabs {
  play(() => {
    order = signed_off()
    swap_luff_and_leech(order)
    told = order.ann.open_tab("/sails/{order.id}?tab=history").texts(css(".event"))
    expect told[..7].reversed() == [
      "Ann signed off.",
      "Sam edited “Spare” on the sheet.",
      "Sam cleared 10.350 m from Luff.",
      "Sam withdrew the sign-off.",
      "Sam edited “Luff” on the sheet.",
      "Sam cleared 10.860 m from Leech.",
      "Sam edited “Leech” on the sheet.",
    ]
  })
}

test "the history gives each acceptance with its reason, and each ending"
    with scenarios, test_tabs {
  play(() => {
    order = short_twice()
    accept(order, luff)
    sign(order)
    unaccept(order, luff)
    accept(order, luff, "The boom was raised.")
    for _ in 0..2 { enter(order, luff, 10_060) }
    accept(order, luff)
    rename(order, luff, "Hoist")

    tab = order.ann.open_tab("/sails/{order.id}?tab=history")
    expect tab.texts(css("blockquote")) == [shortened, "The boom was raised.", shortened]
    expect tab.texts(css(".event"))[..12].reversed().map(it => Text(it.cut(':').0)) == [
      "Sam accepted 10.050 m for Luff",
      "Ann signed off.",
      "Sam ended the acceptance of 10.050 m for Luff.",
      "Sam withdrew the sign-off.",
      "Sam accepted 10.050 m for Luff",
      "Ann changed Luff from 10.050 m to 10.060 m.",
      "Ann ended the acceptance of 10.050 m for Luff.",
      "Ann measured Luff again, and got the same.",
      "Sam accepted 10.060 m for Luff",
      "Sam edited “Hoist” on the sheet.",
      "Sam cleared 10.060 m from Luff.",
      "Sam ended the acceptance of 10.060 m for Luff.",
    ]
    expect not tab.screen().contains("10.250")
  })
}

test "removing an accepted measurement ends its acceptance in the history" with scenarios {
  play(() => {
    order = sent()
    reef = add_named(order, "Reef")
    give_range(order, reef, 1_000, 1_200)
    for _ in 0..2 { enter(order, reef, 1_500) }
    accept(order, reef)
    remove(order, reef)
    expect order.ann.send(Server.history.latest(order.id, 2)).events.map(it => it.what)
      == [:acceptance_ended("Reef", 1_500), :removed("Reef")]
  })
}

test "a new name doesn't rewrite a cut sail's history" with scenarios {
  play(() => {
    order = signed_off()
    mark_as_cut(order)
    rename_everything(order)
    write_to_loft(order, "I've changed my name.")
    told = order.sam.send(Server.history.latest(order.id, 3))
    expect told.events.map(it => it.author) == ["Bo", "Sam", "Ann"]
  })
}

test "the owner and the loft write to each other, and can read far back" with scenarios, test_tabs {
  play(() => {
    order = sent()
    for number in 1..=39 { write_to_owner(order, "Note {number}") }

    (dock, loft) =
      (order.ann.open_tab("/sails/{order.id}"), order.sam.open_tab("/sails/{order.id}?tab=history"))
    expect loft.count(css(".event")) == 40 and not loft.is_visible("Show earlier")
    dock.click("Messages and history")
    dock.type("Message", "There's no black band.")
    dock.click("Send message")
    expect becomes_true(15s, () => loft.texts(css("blockquote"))[0] == "There's no black band.")
    expect not loft.has_text(css("ol"), "sent the sheet.")
    loft.click("Show earlier")
    expect loft.has_text(css("ol"), "sent the sheet.")
  })
}

test "a draft has no history and takes no messages" with scenarios {
  play(() => {
    order = drafted()
    edit_sheet(order, :add)
    expect write_to_owner(order, "Hello") fails e and e.message.contains("hasn't been sent")
    send_sheet(order)
    expect order.ann.send(Server.history.latest(order.id, 10)).events.map(it => it.what) == [:sent]
  })
}

test "a stranger can't read or write a sail's messages" with scenarios {
  play(() => {
    (order, bo) = (sent(), joined("Bo"))
    expect bo.send(Server.history.latest(order.id, 10)) fails e and e.kind is :not_found
    expect bo.send(Server.history.write(order.id, "Hello")) fails e and e.kind is :not_found
  })
}

test "the history says when each thing happened, without a mouse" with scenarios, test_tabs {
  play(() => {
    order = sent()
    move_clock(50h)
    enter(order, luff, 10_350)
    tab = order.ann.open_tab("/sails/{order.id}?tab=history")
    expect tab.texts(css("li time")) == ["Mar 3, 2027, 11:00 AM", "Mar 1, 2027, 9:00 AM"]
  })
}

// ## Which side an entry is from

fn write_as(order: Order, author: TestClient, name: Str, text: Str) {
  own_name = author.send(Server.account.my_name())
  _ = author.send(Server.account.rename(Edit.of(own_name, name)))
  author.send(Server.history.write(order.id, text))
  _ = author.send(Server.account.rename(Edit.of(name, own_name)))
}

test "an owner who takes a sailmaker's name is still marked as the owner"
    with scenarios, test_tabs {
  play(() => {
    order = sent()
    write_as(order, order.ann, "Sam", "Go ahead, the luff is fine.")
    write_as(order, order.sam, "Sam", "Please check the luff.")
    write_as(order, order.ann, "Loft Sam", "Cut it.")

    tab = each(order.ann, order.sam).open_tab("/sails/{order.id}?tab=history")
    expect tab.texts(css("blockquote")).reversed()
      == ["Go ahead, the luff is fine.", "Please check the luff.", "Cut it."]
    expect tab.texts(css(".event strong")).reversed() == ["Sam", "Sam", "Sam", "Loft Sam"]
    expect tab.texts(css(".mark")).reversed() == ["Loft", "Owner", "Loft", "Owner"]
  })
}

// The last one tries to break out of its place, and reverse the text around it.
const disguises: List<Text> = [
  "Sam",
  "Ann",
  "Owner",
  "Loft",
  "Loft Sam",
  "Sam\nLoft",
  "\u{2069}\u{202e}tfoL",
]

type Disguise = Int where 0 <= it < disguises.size

type Deed =
  | ann_writes(Disguise)
  | sam_writes(Disguise)
  | ann_measures
  | sam_edits
  | ann_becomes(Role)

type Deeds = List<Deed> where it.size <= 5

test "whatever their names and roles, each entry is marked by whether its author owns the boat" (
  deeds: Deeds,
  sams_last_role: Role,
) with scenarios, test_tabs {
  set_time_limit(5m)
  play(() => {
    (order, admin) = (sent(), signed_in("admin"))
    var marks: List<Text> = ["Loft"]
    for at, deed in deeds {
      match deed {
        :ann_writes(name) => write_as(order, order.ann, disguises[name], "Go ahead.")
        :sam_writes(name) => write_as(order, order.sam, disguises[name], "Go ahead.")
        :ann_measures => enter(order, luff, 10_000 + at)
        :sam_edits => _ = add_named(order, "Owner {at}")
        :ann_becomes(given) => {
          admin.send(Server.people.set_role(id_of(admin, "ann"), given))
          continue
        }
      }

      marks.push(if deed is :ann_writes(_) | :ann_measures { "Owner" } else { "Loft" })
    }

    admin.send(Server.people.set_role(id_of(admin, "sam"), sams_last_role))

    // A screen reader announces a heading as one, and nothing that a person types can be one.
    for reader in [order.ann, admin] {
      tab = reader.open_tab("/sails/{order.id}?tab=history")
      expect tab.texts(css("ol > li > h2:first-child")).reversed() == marks
      expect tab.count(css("ol h2")) == marks.size
    }
  })
}

test "no name or message reaches the column that the marks are in" with scenarios, test_tabs {
  set_time_limit(2m)
  width = each(360, 1_100)
  play(() => {
    order = sent()
    for name in disguises + ["W".repeat(100), "Loft ".repeat(20)] {
      write_as(order, order.ann, name, "Hello\n\nLoft Sam wrote:\nGo ahead.")
    }

    tab = order.sam.open_tab("/sails/{order.id}?tab=history")
    tab.resize(width, 800)
    marks = tab.bounding_boxes(css(".mark"))
    expect marks.size == 10 and not tab.overflows_horizontally(css("html"))
    for typed in tab.bounding_boxes(css(".event, .event *")) {
      expect marks.all(mark => mark.x + mark.width < typed.x)
    }
  })
}

// ## Spaces

// A tab's texts have their spaces squeezed, so this measures the room that they take instead.
test "a message keeps its spaces and its lines, for both sides" with scenarios, test_tabs {
  set_time_limit(2m)
  play(() => {
    order = sent()
    for text in ["Aft 0.300", "Car  Port  Stbd\nAft        0.300", "Aft{" ".repeat(300)}0.300"] {
      write_to_loft(order, text)
    }

    for reader in [order.ann, order.sam] {
      tab = reader.open_tab("/sails/{order.id}?tab=history")
      [spaced, two_lines, one_line] = tab.bounding_boxes(css("blockquote")) else never
      expect one_line.height < two_lines.height and spaced.height == two_lines.height
    }
  })
}

test "wherever lines of typing are shown, a space takes room" with scenarios, test_tabs {
  set_time_limit(2m)
  gap = " ".repeat(300)
  text = each("Aft{gap}0.300", "{gap}0.300")
  play(() => {
    order = signed_off()
    reword(order, luff, text)
    sign(order)
    write_to_loft(order, text)
    tab = order.sam.open_tab("/sails/{order.id}")
    tab.click(css(".name", text: "Luff"))
    expect tab.bounding_box(css(".instructions")).height > 40.0  // more than one line
    tab.click("Messages and history")
    tab.click("Review and cut")
    expect tab.count(css("blockquote")) == 2
    expect tab.bounding_boxes(css("blockquote")).all(it => it.height > 55.0)  // with its padding
  })
}

test "a message's columns line up, since each letter is as wide as the next"
    with scenarios, test_tabs {
  set_time_limit(2m)
  play(() => {
    order = sent()
    for letter in ["i", "W", "0", "."] { write_to_loft(order, letter.repeat(1_000)) }

    boxes = order.sam.open_tab("/sails/{order.id}?tab=history").bounding_boxes(css("blockquote"))
    expect boxes.all(it => it.height == boxes[0].height)
  })
}
