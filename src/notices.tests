import server/scenarios { Checkpoint, checkpoint, wait }
import ./account { signed_in }
import ./main { play }
import ./measuring { enter, enter_all, luff, measured }
import ./orders { drafted, sent }
import ./people { id_of }
import ./sheets { make }
import ./sign_offs { mark_as_cut, sign }
import ./history

// The first line of each mail that someone has been sent.
fn mail_to(name: Str, since: Checkpoint) -> List<Text> {
  wait(30s)
  since.outgoing_calls("MAIL {name}@example.com").map(it => Text(it.body.lines()[0]))
}

test "each side is mailed when it's their turn" with scenarios {
  play(() => {
    (order, since) = (drafted(), checkpoint())
    order.sam.send(Server.orders.send(order.seen()))
    enter_all(order)
    sign(order)
    make(order, :loosen)
    sign(order)
    enter(order, luff, 10_351)
    sign(order)
    mark_as_cut(order)
    expect mail_to("ann", since).sorted() == [
      "Sam has cut “Mainsail”, for Tern.",
      "Sam has made a change that withdraws the sign-off of “Mainsail”, for Tern.",
      "Sam has sent you what to measure for “Mainsail”, for Tern.",
    ]
    to_sam = mail_to("sam", since)
    expect to_sam.size == 4
      and to_sam.count(it => it == "Ann has signed off “Mainsail”, for Tern.") == 3
    expect since.outgoing_calls("MAIL ann@example.com")
      .all(it => it.body.contains("https://app.example/sails/{order.id}"))
  })
}

test "a run of messages sends one mail, and another after an hour" with scenarios {
  play(() => {
    (order, since) = (sent(), checkpoint())
    for _ in 0..3 { order.ann.send(Server.history.write(order.id, "Hello?")) }
    expect mail_to("sam", since) == ["Ann has written to you about “Mainsail”, for Tern."]
    expect since.outgoing_calls("MAIL sam@example.com")[0].body
      .contains("/sails/{order.id}?tab=history")
    wait(1h)
    order.ann.send(Server.history.write(order.id, "Anyone?"))
    expect mail_to("sam", since).size == 2
  })
}

test "an owner is told of a cancellation only if they had the sheet" with scenarios {
  play(() => {
    was_sent = each(true, false)
    order = if was_sent { sent() } else { drafted() }
    wait(30s)
    since = checkpoint()
    order.sam.send(Server.orders.cancel(order.seen()))
    expect mail_to("ann", since)
      == if was_sent { ["Sam has canceled “Mainsail”, for Tern."] } else { [] }
  })
}

test "someone who is no longer a sailmaker isn't mailed" with scenarios {
  play(() => {
    (order, admin) = (measured(), signed_in("admin"))
    (seen, since) = (order.seen(), checkpoint())
    admin.send(Server.people.set_role(id_of(admin, "sam"), :owner))
    order.ann.send(Server.sign_offs.give(seen))
    expect mail_to("sam", since).is_empty()
  })
}
