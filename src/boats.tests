import test_tabs { css, open_tab }
import server/scenarios { anonymous }
import ./account { join_by_form, joined }
import ./main { play }

pub fn boat_named(name: Str) -> BoatDetails {
  BoatDetails { name, design: "Contessa 32", berth: "Pontoon C", tape: :metric }
}

test "an owner joins and adds a boat" with scenarios, test_tabs {
  play(() => {
    tab = open_tab("/")
    join_by_form(tab, "ann")
    expect tab.is_visible("No boats yet")
    tab.click("Add a boat")
    tab.type("Boat's name", " ")
    tab.click("Add boat")
    expect tab.is_visible("Enter the boat's name, in up to 80 characters.")
    tab.type("Boat's name", "Tern")
    tab.type("Make and model", "Contessa 32")
    tab.click("Add boat")
    expect tab.texts(css(".boat hgroup > *")) == ["Tern", "Contessa 32"]
  })
}

test "each owner's list has only their own boats" with scenarios {
  play(() => {
    (ann, bo) = (joined("ann"), joined("bo"))
    _ = ann.send(Server.boats.add(boat_named("Tern")))
    _ = bo.send(Server.boats.add(boat_named("Petrel")))
    expect ann.send(Server.boats.mine()).map(it => Text(it.details.name)) == ["Tern"]
    expect anonymous().send(Server.boats.mine()) fails e and e.kind is :signed_out
  })
}
