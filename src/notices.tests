import test_tabs { css }
import server/scenarios { checkpoint, kill, set_peer, start, wait }
import ./account { signed_in }
import ./main { play }
import ./orders
import ./people { id_of, invited }
import ./scenes {
  accept, accepted_and_signed, backstay, drafted, edit_sheet, enter, enter_all, give_range,
  is_same_twice, leech, luff, mail_to, mailed_by, mark_as_cut, masthead, measured, measured_short,
  number, Order, remove_range, rename, request, reword, send_sheet, sent, sign, start_sail,
  take_back_sign_off, unaccept, with_ranges, write_to_loft, write_to_owner,
}
import ./sign_offs
import ./state { state_with_namesakes }

test "each side is mailed when it's their turn" with scenarios {
  play(() => {
    (order, since) = (drafted(), checkpoint())
    send_sheet(order)
    enter_all(order)
    sign(order)
    edit_sheet(order, :loosen)
    sign(order)
    enter(order, luff, 10_351)
    sign(order)
    mark_as_cut(order)
    expect mail_to("ann", since).sorted() == [
      "Sam has cut “Mainsail”, for Tern.",
      "Sam has made a change that withdraws the sign-off of “Mainsail”, for Tern.",
      "Sam has sent you what to measure for “Mainsail”, for Tern.",
    ]
    to_sam = mail_to("sam", since)
    expect to_sam.size == 4
      and to_sam.count(it => it == "Ann has signed off “Mainsail”, for Tern.") == 3
    expect since.outgoing_calls("MAIL ann@example.com")
      .all(it => it.body.contains("https://app.example/sails/{order.id}"))
  })
}

test "a run of messages sends one mail, and another after an hour" with scenarios {
  play(() => {
    (order, since) = (sent(), checkpoint())
    for _ in 0..3 { write_to_loft(order, "Hello?") }
    expect mail_to("sam", since) == ["Ann has written to you about “Mainsail”, for Tern."]
    expect since.outgoing_calls("MAIL sam@example.com")[0].body
      .contains("/sails/{order.id}?tab=history")
    wait(1h)
    write_to_loft(order, "Anyone?")
    expect mail_to("sam", since).size == 2
  })
}

test "anything else that happens between two messages starts a new run" with scenarios {
  play(() => {
    order = sent()
    wait(30s)

    // Each `mailed_by` takes half a minute.
    expect mailed_by(() => write_to_loft(order, "One")) == ["sam"]
    wait(30s)
    expect mailed_by(() => write_to_loft(order, "Two")).is_empty()
    expect mailed_by(() => enter(order, masthead, 11_450)).is_empty()
    expect mailed_by(() => write_to_loft(order, "Three")) == ["sam"]
    expect mailed_by(() => write_to_loft(order, "Four")).is_empty()
  })
}

test "an owner is told of a cancellation only if they had the sheet" with scenarios {
  play(() => {
    was_sent = each(true, false)
    order = if was_sent { sent() } else { drafted() }
    wait(30s)
    since = checkpoint()
    order.sam.send(Server.orders.cancel(order.seen()))
    expect mail_to("ann", since)
      == if was_sent { ["Sam has canceled “Mainsail”, for Tern."] } else { [] }
  })
}

test "someone who is no longer a sailmaker isn't mailed" with scenarios {
  play(() => {
    (order, admin) = (measured(), signed_in("admin"))
    (seen, since) = (order.seen(), checkpoint())
    admin.send(Server.people.set_role(id_of(admin, "sam"), :owner))
    order.ann.send(Server.sign_offs.give(seen))
    expect mail_to("sam", since).is_empty()
  })
}

// ## Once the sailmaker who started a sail has left

// Kim has started this one. Sam and Lee are the only admins who can sign in.
fn started_by_kim() -> Order {
  (first, (kim, _), _) = (drafted(), invited("Kim", :sailmaker), invited("Lee", :admin))
  order = Order { ..first, id: start_sail(kim, first.boat_id, "Mainsail") }
  signed_in("admin").send(Server.people.set_role(id_of(order.sam, "sam"), :admin))
  disable(order, "admin")
  send_sheet(Order { ..order, sam: kim })
  enter_all(order)
  wait(30s)
  order
}

fn disable(order: Order, name: Str) {
  order.sam.send(Server.people.set_disabled(id_of(order.sam, name), true))
}

fn give_role(order: Order, name: Str, role: Role) {
  order.sam.send(Server.people.set_role(id_of(order.sam, name), role))
}

test "an owner's message goes to the admins once their sailmaker is disabled" with scenarios {
  play(() => {
    order = started_by_kim()
    expect mailed_by(() => write_to_loft(order, "Hello.")) == ["kim"]
    disable(order, "kim")
    wait(2h)
    since = checkpoint()
    expect mailed_by(() => write_to_loft(order, "Don't cut yet, I have a new boom."))
      == ["lee", "sam"]
    expect mail_to("lee", since) == ["Ann has written to you about “Mainsail”, for Tern."]
    expect mailed_by(() => write_to_loft(order, "It's longer.")).is_empty()
  })
}

test "the admins who can sign in stand in for a sailmaker only while she isn't one" with scenarios {
  play(() => {
    order = started_by_kim()
    give_role(order, "kim", :owner)
    disable(order, "lee")
    expect mailed_by(() => sign(order)) == ["sam"]
    give_role(order, "kim", :sailmaker)
    expect mailed_by(() => take_back_sign_off(order)) == ["kim"]
  })
}

test "each of an owner's messages is mailed from the sign-off until the cut" with scenarios {
  has_left = each(false, true)
  play(() => {
    order = started_by_kim()
    sign(order)
    wait(30s)
    expect mailed_by(() => write_to_loft(order, "Thanks")) == ["kim"]
    if has_left { disable(order, "kim") }
    wait(50m)
    loft: List<Text> = if has_left { ["lee", "sam"] } else { ["kim"] }
    expect mailed_by(() => write_to_loft(order, "Don't cut yet")) == loft
      and order.status() is :signed

    mark_as_cut(order)
    wait(2h)
    expect mailed_by(() => write_to_loft(order, "When is it ready?")) == loft
    expect mailed_by(() => write_to_loft(order, "No hurry.")).is_empty()
  })
}

data Standing { role: Role, is_disabled: Bool }
type Deed = write | sign | take_back | change_a_signed_number | repeat_an_unexpected_number

test "whoever has left, and whenever, the loft hears once of what an owner does" (
  kim: Standing,
  lee: Standing,
  anns_role: Role,
  deed: Deed,
  is_mail_held_up: Bool,
) with scenarios {
  set_time_limit(5m)
  play(() => {
    order = started_by_kim()
    order.sam.send(Server.people.invite("Max", "max@example.com", :admin))  // He never accepts.
    give_role(order, "ann", anns_role)
    if deed is :take_back | :change_a_signed_number { sign(order) }
    if deed is :repeat_an_unexpected_number { give_range(order, luff, 10_400, 10_500) }
    wait(30s)

    mailed = mailed_by(() => {
      if is_mail_held_up {
        set_peer("smtp", :down)
        do_as_owner(order, deed)
      }

      for (name, standing) in [("kim", kim), ("lee", lee)] {
        give_role(order, name, standing.role)
        if standing.is_disabled { disable(order, name) }
      }

      if is_mail_held_up {
        kill()
        start([])
        set_peer("smtp", :ok)
        wait(15m)
      } else {
        do_as_owner(order, deed)
      }
    })

    if kim.role is not :owner and not kim.is_disabled {
      expect mailed == ["kim"]
    } else if lee.role is :admin and not lee.is_disabled {
      expect mailed == ["lee", "sam"]
    } else {
      expect mailed == ["sam"]
    }
  })
}

fn do_as_owner(order: Order, deed: Deed) {
  match deed {
    :write => write_to_loft(order, "Hello.")
    :sign => sign(order)
    :take_back => take_back_sign_off(order)
    :change_a_signed_number => enter(order, luff, 10_351)
    :repeat_an_unexpected_number => enter(order, luff, 10_350)
  }
}

test "an admin who leaves while a mail waits doesn't get it, and the others get it once"
    with scenarios {
  play(() => {
    order = started_by_kim()
    disable(order, "kim")
    mailed = mailed_by(() => {
      set_peer("smtp", :down)
      sign(order)
      wait(30s)
      if each(true, false) { disable(order, "lee") } else { give_role(order, "lee", :sailmaker) }
      set_peer("smtp", :ok)
      wait(15m)
    })

    expect mailed == ["sam"]
  })
}

test "someone who started their own sail isn't mailed, and is heard once they've left the loft"
    with scenarios {
  play(() => {
    first = started_by_kim()
    give_role(first, "ann", :sailmaker)
    order = Order { ..first, id: start_sail(first.ann, first.boat_id, "Jib") }
    expect mailed_by(() => send_sheet(Order { ..order, sam: order.ann })).is_empty()
    give_role(order, "ann", :owner)
    expect mailed_by(() => write_to_loft(order, "Who has this now?")) == ["lee", "sam"]
  })
}

test "mail for an owner who is disabled goes to nobody else" with scenarios {
  play(() => {
    order = started_by_kim()
    disable(order, "ann")
    expect mailed_by(() => write_to_owner(order, "Hello?")).is_empty()
  })
}

test "a waiting mail that doesn't say whose action it reports is taken for the owner's" {
  db = state_with_namesakes()
  waiting = Notice {
    recipient_id: "sam",
    is_for_loft: true,
    news: :signed,
    text: "",
    sail_id: "main",
  }

  expect actor_of(db, waiting) == "ann"
  expect actor_of(db, Notice { ..waiting, sail_id: "canceled" }) is none
  expect actor_of(db, Notice { ..waiting, sail_id: "canceled", actor_id: "ann" }) == "ann"
}

// ## When it's the loft's turn to decide

test "the sailmaker is mailed of a number to decide on, and the owner of the decision"
    with scenarios {
  play(() => {
    order = measured_short()
    wait(30s)
    since = checkpoint()
    for _ in 0..2 { enter(order, luff, 10_050) }
    match each(0..4) {
      0 => accept(order, luff)
      1 => remove_range(order, luff)
      2 => reword(order, luff, "Hoist it fully.")
      else => rename(order, luff, "Hoist")
    }

    expect mail_to("sam", since)
      == ["Ann has got the same unexpected number twice for “Mainsail”, for Tern."]
    expect mail_to("ann", since) == ["Sam has made the loft's decision on “Mainsail”, for Tern."]
  })
}

test "with two numbers to decide on, each side is mailed once" with scenarios {
  play(() => {
    order = measured_short()
    give_range(order, leech, 10_750, 10_950)
    wait(30s)
    expect request(order) == :measure_again(leech)
    expect mailed_by(() => enter(order, leech, 10_560)) == ["sam"]
    expect order.status() is :deciding and request(order) == :measure_again(luff)
    expect mailed_by(() => enter(order, luff, 10_050)).is_empty()
    expect mailed_by(() => accept(order, luff)).is_empty()
    expect mailed_by(() => give_range(order, leech, 10_500, 10_950)) == ["ann"]
    expect order.status() is :agreed
  })
}

test "a run of close readings mails the sailmaker once" with scenarios {
  play(() => {
    order = measured_short()
    wait(30s)
    expect mailed_by(() => enter(order, luff, 10_053)) == ["sam"] and order.status() is :deciding
    expect mailed_by(() => enter(order, luff, 10_057)).is_empty()
    expect number(order, luff) == 10_057 and is_same_twice(order, luff)
    expect mailed_by(() => enter(order, luff, 10_063)).is_empty() and not is_same_twice(order, luff)
    expect order.status() is :failing and request(order) == :measure_again(luff)
  })
}

test "the sailmaker is mailed when a number that's the same twice drifts out of its range"
    with scenarios, test_tabs {
  play(() => {
    order = with_ranges()
    enter(order, backstay, 4_301)
    wait(30s)
    expect request(order) == :measure_again(backstay)
    expect mailed_by(() => enter(order, backstay, 4_299)).is_empty()
    expect is_same_twice(order, backstay) and order.status() is :agreed
    expect mailed_by(() => enter(order, backstay, 4_302)) == ["sam"]
    expect is_same_twice(order, backstay) and order.status() is :deciding
    expect order.ann.open_tab("/sails/{order.id}").texts(css(".range"))[1].ends_with("2 mm over.")
  })
}

test "the sailmaker is mailed when a close reading ends an acceptance" with scenarios {
  play(() => {
    order = accepted_and_signed()
    wait(30s)
    expect mailed_by(() => enter(order, luff, 10_050)).is_empty()
    since = checkpoint()
    enter(order, luff, 10_051)
    expect mail_to("sam", since).sorted() == [
      "Ann has got the same unexpected number twice for “Mainsail”, for Tern.",
      "Ann has made a change that withdraws the sign-off of “Mainsail”, for Tern.",
    ]
  })
}

test "a range that makes it the loft's turn mails nobody, and its removal mails the owner"
    with scenarios {
  play(() => {
    order = measured()
    for _ in 0..2 { enter(order, luff, 10_530) }
    expect is_same_twice(order, luff)
    wait(30s)
    expect mailed_by(() => give_range(order, luff, 10_250, 10_450)).is_empty()
    expect order.status() is :deciding
    expect mailed_by(() => enter(order, luff, 10_528)).is_empty()
    expect mailed_by(() => remove_range(order, luff)) == ["ann"]
    expect is_same_twice(order, luff) and order.status() is :failing
  })
}

test "nobody is mailed that a side has taken the turn for itself" with scenarios {
  play(() => {
    order = accepted_and_signed()
    wait(30s)
    since = checkpoint()
    expect mailed_by(() => unaccept(order, luff)) == ["ann"] and order.status() is :deciding
    expect mail_to("ann", since)[0].contains("withdraws the sign-off")
    expect mailed_by(() => enter(order, luff, 10_350)).is_empty() and order.status() is :failing
  })
}

test "a sailmaker's decisions on their own boat mail nobody, though their reading does"
    with scenarios {
  play(() => {
    order = measured_short()
    signed_in("admin").send(Server.people.set_role(id_of(order.sam, "ann"), :sailmaker))
    own = Order { ..order, sam: order.ann }
    wait(30s)
    expect mailed_by(() => enter(own, luff, 10_050)) == ["sam"]
    expect mailed_by(() => accept(own, luff)).is_empty()
    expect mailed_by(() => unaccept(own, luff)).is_empty() and own.status() is :deciding
  })
}
