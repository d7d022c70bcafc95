import calls
import test_tabs { css }
import time
import server/scenarios { move_clock, wait }
import ./account { joined }
import ./boats { boat_named }
import ./main { play }
import ./orders
import ./scenes {
  drafted, enter, enter_all, give_range, luff, mark_as_cut, Order, send_sheet, sent, sign,
}

// Starts a sail, and takes it as far as `status`.
fn add_sail(like: Order, name: Str, due: Str, status: Status) {
  details = SailDetails { name, due: time.Date.parse(due) }
  order = Order {
    ..like,
    id: like.sam.send(Server.orders.start(like.boat_id, details, :standard(:mainsail))),
  }

  send_sheet(order)
  if status is :measuring { return enter(order, luff, 10_350) }
  enter_all(order)
  if status is :failing { enter(order, luff, 10_530) }
  if status is :deciding {
    give_range(order, luff, 10_400, 10_500)
    enter(order, luff, 10_350)
  }

  if status is :signed | :cut { sign(order) }
  if status is :cut { mark_as_cut(order) }
}

// Ann's Tern has a draft and three other sails, and Bo's Petrel has four. Returns Ann's draft.
fn busy_loft() -> Order {
  (tern, bo) = (drafted(), joined("Bo"))
  petrel = Order { ..tern, ann: bo, boat_id: bo.send(Server.boats.add(boat_named("Petrel"))) }
  add_sail(tern, "Old main", "2027-01-10", :cut)
  add_sail(tern, "Trysail", "", :measuring)
  add_sail(tern, "Racing main", "2027-04-01", :failing)
  add_sail(petrel, "Cruising main", "2027-02-20", :agreed)
  add_sail(petrel, "Tall main", "2027-01-20", :deciding)
  add_sail(petrel, "Mizzen", "2027-05-01", :signed)
  add_sail(petrel, "Spare main", "2027-03-15", :signed)
  tern
}

test "the loft's board counts its sails, and lists those that wait for it first"
    with scenarios, test_tabs {
  play(() => {
    tab = busy_loft().sam.open_tab("/")
    expect tab.texts(css(".stats dd")) == ["2", "1", "1", "3", "1"]
    rows = tab.texts(css("tbody td")).chunks(6).map(cells => cells.join(" | "))
    expect rows == [
      "Spare main | Petrel | Bo | Signed off | 8 of 8 measured | Mar 15, 2027",
      "Mizzen | Petrel | Bo | Signed off | 8 of 8 measured | May 1, 2027",
      "Tall main | Petrel | Bo | Loft to decide | 8 of 8 measured, 1 unexpected | Jan 20, 2027 (late)",
      "Mainsail | Tern | Ann | Draft | 0 of 8 measured | ",
      "Cruising main | Petrel | Bo | Ready to sign off | 8 of 8 measured | Feb 20, 2027 (late)",
      "Racing main | Tern | Ann | Checks failing | 8 of 8 measured, 2 checks failing | Apr 1, 2027",
      "Trysail | Tern | Ann | Being measured | 1 of 8 measured | ",
      "Old main | Tern | Ann | Cut | 8 of 8 measured | Jan 10, 2027",
    ]
    tab.type("Search", "petrel")
    expect tab.texts(css("tbody a")) == ["Spare main", "Mizzen", "Tall main", "Cruising main"]
  })
}

test "each boat lists just its own sails, without drafts for the owner" with scenarios, test_tabs {
  play(() => {
    order = busy_loft()
    _ = order.ann.send(Server.boats.add(boat_named("Dinghy")))
    dock = order.ann.open_tab("/")
    expect dock.texts(css(".boat h2")) == ["Tern", "Dinghy"]
    expect dock.texts(css(".sail-name")) == ["Trysail", "Racing main", "Old main"]
    expect dock.texts(css(".sails .button")) == ["Measure", "Measure again"]
    expect dock.texts(css(".sails .badge")) == ["Being measured", "Checks failing", "Cut"]
    loft = order.sam.open_tab("/boats/{order.boat_id}")
    expect loft.texts(css(".sail-name")) == ["Mainsail", "Trysail", "Racing main", "Old main"]
    expect loft.count(css(".sails .button")) == 0
  })
}

test "a sailmaker starts from the sheet of another boat's sail" with scenarios, test_tabs {
  play(() => {
    order = drafted(:imperial)
    boat_id = order.ann.send(Server.boats.add(boat_named("Petrel")))
    tab = order.sam.open_tab("/boats/{boat_id}")
    tab.click("Start a sail")
    tab.type("Sail's name", "Twin")
    tab.click("Copy the sheet of an earlier sail")
    expect tab.value("Earlier sail") == "Mainsail for Tern"
    tab.click("Create draft")
    expect tab.texts(css(".formula"))[0] == "Luff + Boom height = Masthead to deck, within 21 mm"
  })
}

test "of two boats with the same name, a sail is started for the one that was picked"
    with scenarios, test_tabs {
  play(() => {
    order = drafted()
    second_id = order.ann.send(Server.boats.add(boat_named("Tern")))
    tab = order.sam.open_tab("/")
    tab.click("Start a sail")
    tab.type("Boat", "Ter")
    for key in ["down", "down", "enter"] { tab.press(key) }
    tab.type("Sail's name", "Jib")
    tab.click("Create draft")
    expect order.sam.send(Server.sails.list()).first_where(it => it.name == "Jib")?.boat_id
      == second_id
  })
}

test "someone who follows a link to another's sail is told that it can't be found"
    with scenarios, test_tabs {
  play(() => {
    order = sent()
    tab = joined("Bo").open_tab("/sails/{order.id}")
    expect tab.is_visible("We can't find that sail. It may have been canceled.")
    expect not tab.received_text().contains("Tern")
  })
}

test "each status counts toward its own figures, and gives the owner its own button"
    with scenarios, test_tabs {
  play(() => {
    (status, figures, buttons): (Status, Str, Str) = each(
      (Status.measuring, "0 0 1 1 0", "Measure"),
      (Status.failing, "0 0 1 1 1", "Measure again"),
      (Status.deciding, "0 1 1 0 0", ""),
      (Status.agreed, "0 0 1 1 0", "Sign off"),
      (Status.signed, "1 0 1 0 0", ""),
      (Status.cut, "0 0 1 0 0", ""),
    )
    order = drafted()
    add_sail(order, "Trysail", "", status)
    expect order.sam.open_tab("/").texts(css(".stats dd")).join(" ") == figures
    expect order.ann.open_tab("/").texts(css(".sails .button")).join(" ") == buttons
  })
}

test "a board that's left open overnight shows what has become late" with scenarios, test_tabs {
  play(() => {
    order = drafted()
    add_sail(order, "Trysail", "2027-03-01", :measuring)
    tab = order.sam.open_tab("/")
    wait(24h)
    expect tab.has_text(css("tbody"), "Mar 1, 2027 (late)")
  })
}

type Hours = Int where 0 <= it <= 30

test "on every open screen, a sail is late from the next day" (hours: Hours)
    with scenarios, test_tabs {
  set_time_limit(5m)
  play(() => {
    // A scene starts just after 09:00 on March 1.
    order = sent()
    due_today = SailDetails { name: "Mainsail", due: time.Date.parse("2027-03-01") }
    redating = calls.Edit.of(order.shown().details, due_today)
    _ = order.sam.send(Server.orders.update(order.id, redating))
    tabs = [
      order.sam.open_tab("/"),
      order.ann.open_tab("/"),
      order.ann.open_tab("/sails/{order.id}"),
    ]

    move_clock(1h * hours)
    wait(2m)
    for tab in tabs { expect tab.screen().contains("(late)") == (hours >= 15) }
  })
}
