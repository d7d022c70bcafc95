// What an owner is shown, and asked for, when a number is outside its range.
import test_tabs { css }
import server/scenarios { checkpoint, wait }
import ../share/asking { failures }
import ./main { play }
import ./scenes {
  answer, asked_for, backstay, boom_height, boom_length, clear_number, enter, foot, give_range,
  masthead, measured_short, number, request, sent, short_twice, sign, with_ranges,
}

test "a range shows once there's a number, and one outside it is asked for again"
    with scenarios, test_tabs {
  play(() => {
    order = with_ranges()
    clear_number(order, backstay)
    tab = order.ann.open_tab("/sails/{order.id}")
    expect asked_for(tab) == ["To measure", "Mast to backstay"]
    expect tab.texts(css(".range")) == ["The loft expects 10.250 m to 10.450 m."]
    expect not tab.screen().contains("3.800") and not tab.screen().contains("4.300")

    for (meters, gap) in [
      ("40.200", "35.900 m over"), ("4.301", "1 mm over"), ("3.799", "1 mm under"),
    ] {
      answer(tab, meters)
      working = "Unexpected The loft expects 3.800 m to 4.300 m. It's {gap}."
      expect tab.texts(css(".range"))[1] == working
      expect tab.texts(css(".so-far"))[0].starts_with("It stands at {meters} m. {working} Take it")
      expect tab.is_visible("4 of 4 passing") and tab.is_visible("Checks failing")
      expect asked_for(tab) == ["To measure again", "Mast to backstay"]
      expect not tab.is_visible("Review and sign off")
      expect sign(order) fails e and e.message.contains("no number is unexpected")
    }

    expect order.ann.open_tab("/").texts(css(".sails small")) == ["8 of 8 measured, 1 unexpected"]
    for meters in ["4.300", "3.800"] {
      tab.click(css(".name", text: "Mast to backstay"))
      answer(tab, meters)
      expect tab.is_visible("Everything agrees") and not tab.is_visible("Unexpected")
    }
  })
}

test "a tape that was hoisted short is found out, and the loft isn't troubled"
    with scenarios, test_tabs {
  play(() => {
    (order, since) = (measured_short(), checkpoint())
    tab = order.ann.open_tab("/sails/{order.id}")
    expect tab.texts(css(".range"))[0].ends_with("It's 200 mm under.")
    for (name, passing, meters) in [
      ("Luff", 4, "10.350"),
      ("Luff", 2, "10.350"),
      ("Masthead to deck", 2, "11.450"),
      ("Leech", 3, "10.860"),
    ] {
      expect asked_for(tab) == ["To measure again", name] and order.status() is :failing
      expect tab.is_visible("{passing} of 4 passing")
      answer(tab, meters)
    }

    wait(30s)
    expect tab.is_visible("Everything agrees") and since.outgoing_calls("MAIL sam@").is_empty()
  })
}

test "a number outside its range has one more failure, and one inside it breaks no tie"
    with scenarios {
  play(() => {
    order = with_ranges()
    enter(order, boom_length, 3_540)
    expect request(order) == :measure_again(6)
    give_range(order, boom_length, 3_400, 3_500)
    expect request(order) == :measure_again(boom_length)
    expect failures(order.shown().snapshot.survey, boom_length) == 2

    enter(order, boom_length, 3_450)
    enter(order, boom_height, 1_200)
    give_range(order, masthead, 11_300, 11_600)
    expect request(order) == :measure_again(masthead)
  })
}

test "an owner is told what the loft has to decide on, and can go on measuring"
    with scenarios, test_tabs {
  play(() => {
    order = short_twice()
    tab = order.ann.open_tab("/sails/{order.id}")
    expect tab.is_visible("The loft has to decide on Luff") and asked_for(tab).is_empty()
    expect not tab.is_visible("Review and sign off")
    tab.click(css(".name", text: "Luff"))
    expect asked_for(tab) == ["For the loft to decide", "Luff"]

    // It's the loft's turn whatever else is failing or missing.
    clear_number(order, foot)
    enter(order, backstay, 3_000)
    tab.visit("/")
    expect tab.texts(css(".sails .badge")) == ["Loft to decide"]
    tab.click("Go on measuring: Mainsail")
    tab.click("Go on to what's needed next")
    expect asked_for(tab) == ["To measure again", "Mast to backstay"]
    answer(tab, "3")
    expect tab.is_visible("The loft has to decide on Luff, Mast to backstay")
  })
}

test "a new range doesn't interrupt an owner who is typing, or show itself"
    with scenarios, test_tabs {
  play(() => {
    order = sent()
    tab = order.ann.open_tab("/sails/{order.id}")
    tab.type("Meters", "11.45")
    before = tab.screen()
    give_range(order, masthead, 11_300, 11_600)
    wait(15s)
    expect tab.screen() == before
    tab.click("Save")
    expect number(order, masthead) == 11_450
  })
}
