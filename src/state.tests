// These tests break each rule in `State.rules` on purpose. The mutations never do, so nothing else
// would notice if a rule were weakened or removed.
import ./boat { BoatDetails }

fn boat_of(owner_id: Str, name: Str = "Tern") -> Boat {
  Boat { owner_id, details: BoatDetails { name, design: "", berth: "", tape: :metric } }
}

// Ann owns the boat "tern".
fn sample_state() -> State {
  var sample = State {}
  sample.boats.insert("tern", boat_of("ann"))
  sample
}

// Returns the name of the rule that this edit breaks, if any. Sam is the only sailmaker.
fn broken_rule(before: State, user_id: Str, make_edit: fn(edit State)) -> Text? {
  role = if user_id == "sam" { Role.sailmaker } else { Role.owner }
  var after = copy before, tx = saved_state.fake_tx(user_id, Moment.epoch(), role.rank())
  make_edit(edit after)
  saved_state.run_rules(before, after, edit tx)
  tx.broken_rule.map(rule => "{rule.text()}")
}

fn is_allowed(user_id: Str, make_edit: fn(edit State)) -> Bool {
  broken_rule(sample_state(), user_id, make_edit) is none
}

test "only a sailmaker can set someone else's name" {
  expect is_allowed(each("ann", "sam"), db => db.names.put("ann", "Ann"))
  expect not is_allowed("bo", db => db.names.put("ann", "Ann"))
}

test "an owner changes only their own boats" {
  id = each("tern", "new")
  expect is_allowed(each("ann", "sam"), db => db.boats.put(id, boat_of("ann", "Petrel")))
  expect not is_allowed("bo", db => db.boats.put(id, boat_of("ann", "Petrel")))
  expect not is_allowed("bo", db => db.boats.remove("tern"))
}

test "a boat never changes hands" {
  expect not is_allowed(each("ann", "bo", "sam"), db => db.boats.put("tern", boat_of("bo")))
}
