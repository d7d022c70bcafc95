import tasks
import test_tabs { css, open_tab }
import server/scenarios { anonymous }
import ./account { join_by_form, joined, signed_in }
import ./main { play }
import ./people { id_of, invited }

pub fn boat_named(name: Str) -> BoatDetails {
  BoatDetails { name, design: "Contessa 32", berth: "Pontoon C", tape: :metric }
}

test "an owner joins, and adds, edits and removes a boat" with scenarios, test_tabs {
  play(() => {
    tab = open_tab("/")
    join_by_form(tab, "ann")
    expect tab.is_visible("No boats yet")
    tab.click("Add a boat")
    tab.type("Boat's name", " ")
    tab.click("Add boat")
    expect tab.is_visible("Enter the boat's name, in up to 80 characters.")
    tab.type("Boat's name", "Tern")
    tab.type("Make and model", "Contessa 32")
    tab.click("Add boat")
    expect tab.texts(css("hgroup > *")) == ["Tern", "Contessa 32"]

    tab.click("Edit boat")
    tab.type("Where it's kept", "Pontoon C")
    tab.click("Save")
    tab.click("My boats")
    expect tab.texts(css(".boat hgroup > *")) == ["Tern", "Contessa 32 · Pontoon C"]

    tab.click("Tern")
    tab.click("Remove boat")
    tab.click("Remove")
    expect tab.is_visible("No boats yet")
  })
}

test "each owner's list has only their own boats" with scenarios {
  play(() => {
    (ann, bo) = (joined("ann"), joined("bo"))
    _ = ann.send(Server.boats.add(boat_named("Tern")))
    _ = bo.send(Server.boats.add(boat_named("Petrel")))
    expect ann.send(Server.boats.list()).map(it => Text(it.details.name)) == ["Tern"]
    expect anonymous().send(Server.boats.list()) fails e and e.kind is :signed_out
  })
}

test "a sailmaker adds a boat for an owner, and sees every boat" with scenarios, test_tabs {
  play(() => {
    (ann, bo, (sam, _)) = (joined("ann"), joined("bo"), invited("sam", :sailmaker))
    _ = bo.send(Server.boats.add(boat_named("Petrel")))
    tab = sam.open_tab("/boats")
    tab.click("Add a boat")
    tab.type("Owner", "ann")
    tab.click("ann (ann@example.com)")
    tab.type("Boat's name", "Auk")
    tab.click("Add boat")
    expect ann.send(Server.boats.list()).map(it => Text(it.details.name)) == ["Auk"]

    tab.click("Boats")
    expect tab.texts(css("tbody td:nth-child(1)")) == ["Auk", "Petrel"]
    expect tab.texts(css("tbody td:nth-child(3)")) == ["ann", "bo"]
  })
}

test "an invitation isn't withdrawn from under a boat" with scenarios {
  play(() => {
    admin = signed_in("admin")
    admin.send(Server.people.invite("Ann", "ann@example.com", :owner))
    ann_id = id_of(admin, "ann")
    _ = admin.send(Server.boats.add_for(ann_id, boat_named("Tern")))
    expect admin.send(Server.people.withdraw(ann_id)) fails e and e.message.contains("have a boat")
    expect admin.send(Server.boats.add_for("nobody", boat_named("Auk"))) fails e
      and e.kind is :invalid
  })
}

test "a stranger can't bury the loft in boats, but the loft can add a whole fleet" with scenarios {
  play(() => {
    (eve, admin) = (joined("eve"), signed_in("admin"))
    for _ in 0..4 {
      replies = tasks.map_index(10, _ => eve.post_call(Server.boats.add(boat_named("Spam"))))
      expect replies.all(it => it.status() == 200 or it.contains("Ask the loft to add"))
    }

    expect admin.send(Server.boats.list()).size == 25
    _ = joined("ann").send(Server.boats.add(boat_named("Tern")))

    // She turns out to run a sailing school.
    eve_id = id_of(admin, "eve")
    for _ in 0..100 {
      _ = admin.send(Server.boats.add_for(eve_id, boat_named("Dinghy")))
    }

    fleet = eve.send(Server.boats.list())
    expect fleet.size == 125
    renaming = calls.Edit.of(fleet[0].details, boat_named("Flagship"))
    expect eve.send(Server.boats.update(fleet[0].id, renaming)).name == "Flagship"
    eve.send(Server.boats.remove(calls.Seen.of(fleet[1])))
  })
}
