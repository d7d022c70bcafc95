// When a second reading makes a number "Same twice".
import tasks
import test_tabs { css }
import server/scenarios
import ../share/length { Length }
import ./main { play }
import ./measuring
import ./scenes {
  answer, asked_for, band_to_end, boom_length, clear_number, enter, foot, give_range, is_same_twice,
  leech, luff, masthead, measured_short, number, reading, request, reword, short_in_feet,
  with_ranges,
}

test "close readings move the asking on to the slip" with scenarios, test_tabs {
  play(() => {
    order = with_ranges()
    enter(order, boom_length, 3_540)
    tab = order.ann.open_tab("/sails/{order.id}")
    for (name, meters) in [
      ("Band to boom end", "0.173"), ("Foot", "3.278"), ("Boom length", "3.452"),
    ] {
      expect asked_for(tab) == ["To measure again", name]
      answer(tab, meters)
    }

    expect tab.texts(css(".length"))[4..7] == ["3.278 m", "0.173 m", "3.452 m"]
    expect tab.texts(css(".measurement .badge")) == ["Same twice", "Same twice"]
    expect order.shown().same_twice == [band_to_end, foot] and tab.is_visible("Everything agrees")
  })
}

test "5 mm either way is close, and 6 mm isn't" with scenarios {
  (length, is_close): (Length, Bool) =
    each((10_055, true), (10_045, true), (10_056, false), (10_044, false))
  play(() => {
    order = measured_short()
    expect request(order) == :measure_again(luff)
    enter(order, luff, length)
    expect number(order, luff) == length and is_same_twice(order, luff) == is_close
    expect request(order) == if is_close { none } else { some(:measure_again(luff)) }
  })
}

test "a reading is compared with the one just before it" with scenarios {
  (length, is_close): (Length, Bool) = each((10_052, true), (10_061, true), (10_050, false))
  play(() => {
    order = measured_short()
    enter(order, luff, 10_056)
    enter(order, luff, length)
    expect number(order, luff) == length and is_same_twice(order, luff) == is_close
  })
}

test "a close reading isn't the same twice if there was no failure before it" with scenarios {
  play(() => {
    order = with_ranges()
    enter(order, boom_length, 3_460)
    for length in [3_458, 3_462] {
      expect order.status() is :agreed
      enter(order, boom_length, length)
      expect number(order, boom_length) == length and order.shown().same_twice.is_empty()
    }

    expect order.status() is :failing and request(order) == :measure_again(band_to_end)
  })
}

test "a cleared number is close to nothing, and a reworded one can be the same twice again"
    with scenarios {
  play(() => {
    order = measured_short()
    clear_number(order, luff)
    enter(order, luff, 10_052)
    expect not is_same_twice(order, luff) and request(order) == :measure_again(luff)
    enter(order, luff, 10_050)
    expect is_same_twice(order, luff)
    reword(order, luff, "Hoist it fully.")
    expect not is_same_twice(order, luff)
    enter(order, luff, 10_051)
    expect is_same_twice(order, luff)
  })
}

test "in feet and inches, 3/16 in is close, and 1/4 in isn't" with scenarios, test_tabs {
  (sixteenths, shown, is_close) =
    each(("3", "32 ft 6 3/16 in", true), ("4", "32 ft 6 1/4 in", false))
  play(() => {
    order = short_in_feet()
    tab = order.ann.open_tab("/sails/{order.id}")
    tab.type("Feet", "32")
    tab.type("Inches", "6")
    tab.type("Fraction of an inch", sixteenths)
    tab.click("Save")
    expect tab.texts(css(".length")) == [shown] and tab.is_visible("Same twice") == is_close
    expect tab.is_visible(if is_close { "Loft to decide" } else { "Checks failing" })
    expect asked_for(tab) == if is_close { [] } else { ["To measure again", "Luff"] }
  })
}

test "a shortened mast's three long lengths take three more trips with the tape" with scenarios {
  play(() => {
    order = measured_short()
    give_range(order, masthead, 11_350, 11_550)
    give_range(order, leech, 10_760, 10_960)
    for wobble in [3, -3, 2] {
      id = request(order)?.id() else panic("nothing was asked for")
      enter(order, id, (number(order, id) else never) + wobble)
    }

    expect order.shown().same_twice.sorted() == [masthead, luff, leech] and request(order) is none
  })
}

test "close readings that are sent at once aren't taken for one after the other" with scenarios {
  play(() => {
    order = measured_short()
    seen = reading(order, luff)
    replies =
      tasks.map_index(4, i => order.ann.post_call(Server.measuring.record(seen, 10_060 + i)))
    expect replies.count(it => it.contains("changed_elsewhere")) == 3
      and not is_same_twice(order, luff)
  })
}
