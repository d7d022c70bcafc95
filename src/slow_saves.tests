// What's typed while a save waits for its reply doesn't end up under another measurement.
import test_tabs { BrowserTab, css }
import server/scenarios { wait }
import ../share/length { Units }
import ./main { play }
import ./scenes { answer, asked_for, enter, foot, give_range, luff, masthead, number, sent }

fn press_keys(tab: BrowserTab, keys: Str) {
  for key in keys.chars { tab.press("{key}") }
}

fn is_told_of_lost_typing(tab: BrowserTab) -> Bool {
  screen = tab.screen()
  screen.contains("didn't take what you") or screen.contains("may not have been saved")
}

test "a correction that's typed during a slow save doesn't turn up under the next measurement"
    with scenarios, test_tabs {
  play(() => {
    order = sent()
    tab = order.ann.open_tab("/sails/{order.id}")
    tab.set_network(each(:late_request(3s), :late_reply(3s)))
    answer(tab, "11.54")
    tab.click("Meters")
    press_keys(tab, "11.45")
    expect asked_for(tab)[1] == "Masthead to deck"
    wait(5s)
    expect asked_for(tab) == ["To measure", "Luff"] and tab.value("Meters") == ""
    expect is_told_of_lost_typing(tab) and tab.is_focused("Meters")
    tab.click("Save")
    expect number(order, masthead) == 11_540 and number(order, luff) is none
    answer(tab, "10.35")
    expect number(order, luff) == 10_350
  })
}

test "inches that are typed during a slow save don't turn up as the next measurement's feet"
    with scenarios, test_tabs {
  play(() => {
    order = sent(:imperial)
    tab = order.ann.open_tab("/sails/{order.id}")
    tab.set_network(:late_reply(3s))
    for key in ["3", "7", "enter", "tab", "6"] { tab.press(key) }
    wait(5s)
    expect tab.texts(css(".length"))[0] == "37 ft 0 in" and asked_for(tab)[1] == "Luff"
    expect ["Feet", "Inches", "Fraction of an inch"].map(it => tab.value(it)) == ["", "", "0"]
    expect is_told_of_lost_typing(tab)
  })
}

test "a measurement that's picked during a slow save takes its own number at once"
    with scenarios, test_tabs {
  play(() => {
    order = sent()
    tab = order.ann.open_tab("/sails/{order.id}")
    tab.set_network(:late_reply(3s))
    answer(tab, "11.54")
    tab.click(css(".name", text: "Foot"))
    press_keys(tab, "3.28")
    wait(each(0s, 5s))
    tab.click("Save")
    wait(5s)
    expect [masthead, luff, foot].map(id => number(order, id)) == [some(11_540), none, some(3_280)]
    expect not is_told_of_lost_typing(tab)
  })
}

test "a slow save doesn't take away the measurement that the owner has gone on to"
    with scenarios, test_tabs {
  play(() => {
    order = sent()
    tab = order.ann.open_tab("/sails/{order.id}")
    tab.set_network(:late_request(4s))
    answer(tab, "11.45")
    tab.click(css(".name", text: "Foot"))
    wait(15s)
    answer(tab, "3.28")
    expect [1, luff, foot].map(id => number(order, id)) == [some(11_450), none, some(3_280)]
  })
}

test "a slow save doesn't take away a measurement that the owner has come back to"
    with scenarios, test_tabs {
  clicks: List<Text> = each(
    [css(".name", text: "Foot"), css(".name", text: "Masthead to deck")],
    ["Messages and history", "Numbers"],
  )
  play(() => {
    order = sent()
    tab = order.ann.open_tab("/sails/{order.id}")
    tab.set_network(:late_reply(3s))
    answer(tab, "11.54")
    for target in clicks { tab.click(target) }
    press_keys(tab, "11.45")
    wait(5s)
    expect asked_for(tab) == ["Measured", "Masthead to deck"] and tab.value("Meters") == "11.45"
  })
}

test "a reload during a slow save leaves that measurement in hand" with scenarios, test_tabs {
  play(() => {
    order = sent()
    tab = order.ann.open_tab("/sails/{order.id}")
    tab.set_network(:late_reply(3s))
    answer(tab, "11.45")
    tab.reload()
    wait(15s)
    expect asked_for(tab) == ["Measured", "Masthead to deck"] and tab.value("Meters") == ""
    expect tab.texts(css(".so-far")) == ["It stands at 11.450 m."]
    tab.click("Go on to what's needed next")
    expect asked_for(tab) == ["To measure", "Luff"]
  })
}

// What an owner may put in the form that's waiting, and what they may do after that.
type Intrusion = keys | keys_and_enter | keys_in_next_field | pasted | fraction
type Intrusions = List<Intrusion> where 1 <= it.size <= 3
type Afterward = waits | types_through_the_reply | picks_another | looks_at_messages

fn intrude(tab: BrowserTab, units: Units, entry: Intrusion) {
  (first, last) = if units is :metric { ("Meters", "Meters") } else { ("Feet", "Inches") }
  if entry is :fraction and units is :imperial { return tab.type("Fraction of an inch", "8") }
  if entry is :pasted { return tab.paste(first, "9") }
  tab.press_in(if entry is :keys_in_next_field { last } else { first }, "9")
  if entry is :keys_and_enter { tab.press("enter") }
}

test "whatever is entered while a save waits, the next form opens empty and the owner is told" (
  units: Units,
  entries: Intrusions,
  afterward: Afterward,
  is_asked_again: Bool,
) with scenarios, test_tabs {
  set_time_limit(5m)
  play(() => {
    order = sent(units)
    if is_asked_again { give_range(order, masthead, 10, 20) }
    tab = order.ann.open_tab("/sails/{order.id}")
    tab.set_network(:late_reply(1500ms))
    for key in ["3", "7", "enter"] { tab.press(key) }
    for entry in entries { intrude(tab, units, entry) }
    match afterward {
      :waits => {}
      :types_through_the_reply => for _ in 0..6 {
        tab.press("9")
        wait(400ms)
      }
      :picks_another => tab.click(css(".name", text: "Foot"))
      :looks_at_messages => {
        tab.click("Messages and history")
        wait(3s)
        expect tab.value("Message") == ""
        tab.click("Numbers")
      }
    }

    wait(3s)
    expect is_told_of_lost_typing(tab)
    next = if is_asked_again { "Masthead to deck" } else { "Luff" }
    expect asked_for(tab)[1] == if afterward is :picks_another { "Foot" } else { next }
    if units is :metric {
      expect tab.value("Meters") == ""
    } else {
      expect ["Feet", "Inches", "Fraction of an inch"].map(it => tab.value(it)) == ["", "", "0"]
    }

    saved = if units is :metric { "37.000 m" } else { "37 ft 0 in" }
    expect tab.texts(css(".length")).filter(it => it != "Missing") == [saved]
  })
}

test "a quick typist goes straight on to the next measurement" with scenarios, test_tabs {
  play(() => {
    order = sent()
    tab = order.ann.open_tab("/sails/{order.id}")
    tab.set_network(:late_reply(200ms))
    press_keys(tab, "11.4")
    tab.key_down("5")
    tab.press("enter")
    tab.key_up("5")
    wait(300ms)
    expect number(order, masthead) == 11_450 and asked_for(tab) == ["To measure", "Luff"]
    expect not is_told_of_lost_typing(tab)
  })
}

test "a length that's begun during a slow clearing doesn't end under the next measurement"
    with scenarios, test_tabs {
  play(() => {
    order = sent()
    enter(order, foot, 3_000)
    tab = order.ann.open_tab("/sails/{order.id}")
    tab.click(css(".name", text: "Foot"))
    tab.set_network(:late_reply(1s))
    tab.click("Clear the number")
    tab.click("Meters")
    for key in ["3", ".", "2", "8"] {
      tab.press(key)
      wait(400ms)
    }

    wait(3s)
    expect asked_for(tab) == ["To measure", "Masthead to deck"] and tab.value("Meters") == ""
    expect is_told_of_lost_typing(tab) and number(order, foot) is none
  })
}
