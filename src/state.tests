// These tests break each rule in `State.rules` on purpose. The mutations never do, so nothing else
// would notice if a rule were weakened or removed.
import server/backend
import ../share/checking { check_of, survey_of }
import ../share/length { Length, LengthRange, Units }
import ../share/rig { Span }
import ../share/sheet { Measurement, MeasurementDetails }
import ../share/survey { Acceptance, Survey }
import ./boat { BoatDetails }
import ./history
import ./sail { CutNames, Cutting, SailDetails, SignOff, Stage }
import ./sails

fn boat_of(owner_id: Str, name: Str = "Tern") -> Boat {
  Boat { owner_id, details: BoatDetails { name, design: "", berth: "", tape: :metric } }
}

// Ann owns the boat "tern".
fn sample_state() -> State {
  var sample = State {}
  sample.boats.insert("tern", boat_of("ann"))
  for (id, name) in [("ann", "Ann"), ("sam", "Sam")] { sample.names.insert(id, name) }
  sample
}

// Returns the name of the rule that this edit breaks, if any. Sam is the only sailmaker.
fn broken_rule(before: State, user_id: Str, make_edit: fn(edit State)) -> Text? {
  role = if user_id == "sam" { Role.sailmaker } else { Role.owner }
  var after = copy before, tx = saved_state.fake_tx(user_id, Moment.epoch(), role.rank())
  make_edit(edit after)
  saved_state.run_rules(before, after, edit tx)
  tx.broken_rule.map(rule => "{rule.text()}")
}

fn is_allowed(user_id: Str, make_edit: fn(edit State)) -> Bool {
  broken_rule(sample_state(), user_id, make_edit) is none
}

test "only a sailmaker can set someone else's name" {
  expect is_allowed(each("ann", "sam"), db => db.names.put("ann", "Anne"))
  expect not is_allowed("bo", db => db.names.put("ann", "Anne"))
}

test "an owner changes only their own boats" {
  id = each("tern", "new")
  expect is_allowed(each("ann", "sam"), db => db.boats.put(id, boat_of("ann", "Petrel")))
  expect not is_allowed("bo", db => db.boats.put(id, boat_of("ann", "Petrel")))
  expect not is_allowed("bo", db => db.boats.remove("tern"))
}

test "a boat never changes hands" {
  expect not is_allowed(each("ann", "bo", "sam"), db => db.boats.put("tern", boat_of("bo")))
}

test "an owner adds only so many boats" {
  var before = sample_state()
  for at in 0..23 { before.boats.insert("dinghy {at}", boat_of("ann")) }
  expect broken_rule(before, "ann", db => db.boats.put("new", boat_of("ann"))) is none

  before.boats.insert("last", boat_of("ann"))
  expect broken_rule(before, "sam", db => db.boats.put("new", boat_of("ann"))) is none
  expect broken_rule(before, "ann", db => db.boats.put("new", boat_of("ann")))
    == "an owner adds only so many boats"
}

// ## Sails

// The first two lengths should add up to the third.
fn measured(lengths: [Int]) -> Survey { survey_of(lengths, [check_of([1, 2], 3)]) }

fn good() -> Survey { measured([300, 400, 700]) }
fn also_good() -> Survey { measured([301, 400, 700]) }
fn sign_off_of(survey: Survey) -> SignOff { SignOff { at: Moment.epoch(), survey } }
fn signed(survey: Survey) -> Stage { :signed(sign_off_of(survey)) }

fn cut(survey: Survey) -> Stage { :cut(cutting_of(survey)) }

fn cutting_of(survey: Survey) -> Cutting {
  names = CutNames { boat: boat_of("ann").details, owner: "Ann", sailmaker: "Sam", cut_by: "Sam" }
  Cutting { at: Moment.epoch(), sailmaker_id: "sam", sign_off: sign_off_of(survey), names }
}

fn sail_of(survey: Survey, stage: Stage = :measuring) -> Sail {
  Sail {
    boat_id: "tern",
    sailmaker_id: "sam",
    details: SailDetails { name: "Main" },
    survey,
    stage,
  }
}

// Returns the first rule that's broken by changing Ann's sail from `was` to `now`.
fn change(user_id: Str, was: Sail?, now: Sail?) -> Text? {
  var before = sample_state()
  before.boats.insert("dinghy", boat_of("ann"))
  if was is some(old_sail) { before.sails.insert("main", Private("ann", old_sail)) }
  broken_rule(before, user_id, db => {
    if now is some(new_sail) {
      db.sails.put("main", Private("ann", new_sail))
    } else {
      db.sails.remove("main")
    }
  })
}

test "an owner changes only their own sails" {
  expect change("ann", sail_of(good()), sail_of(also_good())) is none
  expect change("bo", sail_of(good(), signed(good())), sail_of(good()))
    == "an owner changes only their own sails"
}

test "only a sailmaker writes a sheet or cuts a sail" {
  (was, now): (Sail?, Sail?) = each(
    (none, some(sail_of(measured([0, 0, 0]), :draft))),
    (some(sail_of(good())), none),
    (some(sail_of(good(), :draft)), some(sail_of(good()))),
    (some(sail_of(good())), some(sail_of(survey_of([300, 400, 700], [])))),
    (some(sail_of(good())), some(Sail { ..sail_of(good()), details: SailDetails { name: "Jib" } })),
    (some(sail_of(good(), signed(good()))), some(sail_of(good(), cut(good())))),
  )
  expect change("sam", was, now) is none
  expect change("ann", was, now) == "only a sailmaker writes a sheet or cuts a sail"
}

// The first length should be from 250 to `longest`.
fn ranged(survey: Survey, longest: Length) -> Survey {
  var with_range = copy survey
  with_range.sheet.ranges[1] = LengthRange { shortest: 250, longest }
  with_range
}

test "only a sailmaker sets, changes or removes a range" {
  (narrow, wide) = (ranged(good(), 299), ranged(good(), 300))
  (was, now) = each((good(), narrow), (narrow, wide), (narrow, good()))
  expect change("sam", sail_of(was), sail_of(now)) is none
  expect change("ann", sail_of(was), sail_of(now))
    == "only a sailmaker writes a sheet or cuts a sail"
}

test "a sailmaker can't enter a number by taking the sail over" {
  var before = sample_state()
  before.sails.insert("main", Private("ann", sail_of(good())))
  taken = Private("sam", sail_of(also_good()))
  expect broken_rule(before, "sam", db => db.sails.put("main", taken))
    == "a sail never changes hands"
}

test "only the owner enters numbers or signs off" {
  rule = "only the owner enters numbers or signs off"
  now = each(
    sail_of(also_good()),
    sail_of(measured([300, 0, 700])),
    sail_of(good(), signed(good())),
  )
  expect change("ann", sail_of(good()), now) is none
  expect change("sam", sail_of(good()), now) == rule
  expect change("sam", none, now) == rule
}

test "a sailmaker can't plant a number for a measurement that's yet to be added" {
  (rule, was) = ("only the owner enters numbers or signs off", sail_of(good()))
  var planted = copy was
  planted.survey.numbers[was.survey.sheet.next_id] = 500
  expect change("sam", was, planted) == rule
  expect change("ann", was, planted) == "a number is for a measurement on the sheet"

  // Even if such a number had been saved, no measurement could take it up.
  var adopted = copy planted
  _ = adopted.survey.sheet.add_measurement(MeasurementDetails { name: "Reef" })
  expect change("sam", planted, adopted) == rule
}

test "a number goes with its measurement" {
  was = Sail { ..sail_of(measured([300, 400, 700, 50])), same_twice: [4] }
  expect change("sam", was, sail_of(good())) is none
  var left_behind = sail_of(good())
  left_behind.survey.numbers[4] = 50
  expect change("sam", was, left_behind) == "a number is for a measurement on the sheet"
}

// The sail with its first measurement edited, and all else as it was.
fn edited(was: Sail, details: MeasurementDetails) -> Sail {
  var now = copy was
  now.survey.sheet.measurements[0].details = details
  now
}

fn without_number(was: Sail, id: Int) -> Sail {
  var now = copy was
  now.set_number(id, none)
  now
}

test "a number keeps the name and place that it was taken for" {
  was = sail_of(good())
  now = edited(
    was,
    each(
      MeasurementDetails { name: "Leech" },
      MeasurementDetails { name: "Length 1", span: Span {} },
    ),
  )
  expect change("sam", was, without_number(now, 1)) is none
  expect change("sam", was, now) == "only the owner enters numbers or signs off"

  // Here Sam owns the boat, so he may both enter its numbers and edit its sheet.
  var before = sample_state()
  before.boats.put("tern", boat_of("sam"))
  before.sails.insert("main", Private("sam", was))
  for id in ["main", "new"] {
    expect broken_rule(before, "sam", db => db.sails.put(id, Private("sam", now)))
      == "a number keeps the name and place that it was taken for"
  }
}

test "a sailmaker clears a number only by making its own measurement a different length" {
  (rule, was) = ("only the owner enters numbers or signs off", sail_of(good()))
  same = edited(
    was,
    each(
      MeasurementDetails { name: " LENGTH 1 " },
      MeasurementDetails { name: "Length 1", instructions: "Pull hard." },
    ),
  )
  expect change("sam", was, same) is none
  expect change("sam", was, without_number(same, 1)) == rule

  renamed = without_number(edited(was, MeasurementDetails { name: "Leech" }), 1)
  expect change("sam", was, without_number(renamed, 2)) == rule
}

// Its first two measurements have a pair of names that an earlier release allowed.
fn with_namesakes() -> Sail {
  edited(sail_of(good()), MeasurementDetails { name: "Length  2" })
}

// Ann's sail "main" has that pair.
pub fn state_with_namesakes() -> State {
  var sample = sample_state()
  sample.sails.insert("main", Private("ann", with_namesakes()))
  sample
}

test "a sheet takes no name that it already has" {
  (rule, was) = ("a sheet takes no name that it already has", sail_of(measured([0, 0, 0])))
  details = MeasurementDetails { name: each("Length 2", "LENGTH\u{a0} 2", "Len\u{200b}gth 2") }
  var added = copy was
  _ = added.survey.sheet.add_measurement(details)
  for now in [edited(was, details), added] {
    expect change("sam", was, now) == rule and change("sam", none, now) == rule
  }

  expect change("sam", was, edited(was, MeasurementDetails { name: "Length2" })) is none
  expect change("ann", with_namesakes(), without_number(with_namesakes(), 3)) is none
}

test "only the owner makes a number the same twice, or undoes that" {
  rule = "only the owner enters numbers or signs off"
  plain = sail_of(measured([300, 400, 711]))
  repeated = Sail { ..plain, same_twice: [2] }
  (was, now) = each((plain, repeated), (repeated, plain))
  expect change("ann", was, now) is none
  expect change("sam", was, now) == rule
  expect change("sam", none, Sail { ..sail_of(measured([0, 0, 0]), :draft), same_twice: [2] })
    == rule
}

test "a sailmaker clears a same twice by rewording its own measurement, and can't leave it" {
  rule = "only the owner enters numbers or signs off"
  was = Sail { ..sail_of(measured([300, 400, 711])), same_twice: [1, 2] }
  reworded = edited(was, MeasurementDetails { name: "Length 1", instructions: "Pull hard." })
  expect change("sam", was, Sail { ..reworded, same_twice: [2] }) is none
  expect change("sam", was, Sail { ..reworded, same_twice: [] }) == rule
  expect change("sam", was, reworded) == rule
  expect not sail_rules.only_close_is_same_twice(was, reworded)

  in_capitals = edited(was, MeasurementDetails { name: "LENGTH 1" })
  expect change("sam", was, in_capitals) is none
  expect change("sam", was, Sail { ..in_capitals, same_twice: [2] }) == rule
}

test "only a close reading counts as the same twice" {
  was = Sail { ..sail_of(measured([300, 0, 711])), same_twice: [1] }
  now = each(
    Sail { ..was, survey: measured([306, 0, 711]) },
    Sail { ..was, survey: measured([294, 0, 711]) },
    Sail { ..was, survey: measured([0, 0, 711]) },
    Sail { ..was, survey: measured([300, 0, 717]), same_twice: [1, 3] },
    Sail { ..was, same_twice: [1, 2] },
    Sail { ..was, survey: measured([300, 400, 711]), same_twice: [1, 2] },
  )
  expect change("ann", was, now) == "only a close reading counts as the same twice"
}

test "how close is close goes by the sail's units, and the reading has to be the owner's" {
  (units, allowance) = each((Units.metric, 5), (Units.imperial, 3))
  var was = Sail { ..sail_of(measured([300, 400, 711])), same_twice: each([], [1]) }
  was.survey.sheet.units = units
  var now = Sail { ..was, same_twice: [1] }
  now.survey.numbers[1] = 300 + allowance
  expect change("ann", was, now) is none
  expect change("sam", was, now) == "only the owner enters numbers or signs off"
  now.survey.numbers[1] = 301 + allowance
  expect change("ann", was, now) == "only a close reading counts as the same twice"
}

// Its first number is 1 mm over its range, and has come out the same twice.
fn undecided() -> Sail { Sail { ..sail_of(ranged(good(), 299)), same_twice: [1] } }

fn accepted(was: Sail, by: Str = "Sam") -> Sail {
  var now = copy was
  range = LengthRange { shortest: 250, longest: 299 }
  now.survey.acceptances[1] = Acceptance { length: 300, range, reason: "Altered.", by }
  now
}

fn signed_as_it_is(was: Sail) -> Sail { Sail { ..was, stage: signed(was.survey) } }

test "only a sailmaker accepts a number or takes that back" {
  rule = "only a sailmaker accepts a number or takes that back"
  expect change("sam", undecided(), accepted(undecided())) is none
  expect change("sam", accepted(undecided()), undecided()) is none
  expect change("ann", undecided(), accepted(undecided(), "Ann")) == rule
  expect change("ann", accepted(undecided()), each(undecided(), accepted(undecided(), "Ann")))
    == rule
  expect change("ann", accepted(undecided()), sail_of(ranged(also_good(), 299))) is none
}

test "a sailmaker accepts what was saved, under their own name" {
  rule = "a sailmaker accepts what was saved, under their own name"
  expect change("sam", undecided(), accepted(undecided(), "Kim")) == rule
  expect change("sam", Sail { ..undecided(), survey: good() }, accepted(undecided())) == rule
  expect change("sam", none, accepted(sail_of(measured([0, 0, 0]), :draft))) == rule
  taken_once = Sail { ..undecided(), same_twice: [] }
  expect change("sam", taken_once, accepted(taken_once)) == rule

  // On his own boat, Sam could otherwise change another number as he accepts this one.
  var changed = accepted(undecided())
  changed.set_number(2, 401)
  expect not sail_rules.accepts_what_was_saved(undecided(), changed, "Sam")
}

test "an acceptance ends with its number, its range or its same twice" {
  was = accepted(undecided())
  (user_id, now) = each(
    ("ann", accepted(sail_of(ranged(also_good(), 299)))),
    ("ann", accepted(Sail { ..was, survey: ranged(also_good(), 299) })),
    ("ann", Sail { ..was, same_twice: [] }),
    ("sam", accepted(Sail { ..was, survey: ranged(good(), 298) })),
    ("sam", accepted(Sail { ..was, survey: good() })),
  )
  expect change(user_id, was, now)
    == "an acceptance ends with its number, its range or its same twice"
}

test "an acceptance lets by just its own number and range, and no failing check" {
  was = accepted(undecided())
  expect change("ann", was, signed_as_it_is(was)) is none
  survey =
    each(ranged(good(), 298), ranged(also_good(), 299), ranged(measured([300, 400, 711]), 299))
  other = accepted(Sail { ..was, survey })
  expect change("ann", other, signed_as_it_is(other)) == "nobody signs off until everything agrees"
}

// No change gets this far, so it's for the rows that a release starts with.
test "a signed or cut number is in its range, or accepted" {
  stage = each(signed(good()), cut(good()))
  expect sail_rules.signed_is_in_range_or_accepted(sail_of(ranged(good(), 300), stage))
    and not sail_rules.signed_is_in_range_or_accepted(Sail { ..undecided(), stage })
  expect sail_rules.signed_is_in_range_or_accepted(accepted(Sail { ..undecided(), stage }))
  expect not sail_rules.signed_is_in_range_or_accepted(
    accepted(sail_of(each(ranged(good(), 298), ranged(also_good(), 299)), stage))
  )
}

test "the end of an acceptance withdraws the sign-off" {
  was = signed_as_it_is(accepted(undecided()))
  expect change("sam", was, Sail { ..undecided(), stage: was.stage })
    == "a change withdraws the sign-off"
}

test "nobody signs off until everything agrees" {
  survey = each(
    measured([300, 400, 711]),
    measured([700, 0, 700]),
    measured([300, 400, 700, 0]),
    ranged(good(), 299),
  )
  expect change("ann", sail_of(survey), sail_of(survey, signed(survey)))
    == "nobody signs off until everything agrees"
}

test "a change withdraws the sign-off" {
  (rule, was) = ("a change withdraws the sign-off", sail_of(good(), signed(good())))
  expect change("ann", was, sail_of(also_good())) is none
  expect change("ann", was, sail_of(also_good(), signed(good()))) == rule
  expect change("ann", sail_of(also_good()), sail_of(also_good(), signed(good()))) == rule
  expect change("sam", was, sail_of(survey_of([300, 400, 700], []), signed(good()))) == rule
}

test "a sign-off can't be rewritten to match a change, or given along with one" {
  (rule, resigned) = ("a change withdraws the sign-off", sail_of(also_good(), signed(also_good())))
  expect change("ann", sail_of(good(), each(Stage.measuring, signed(good()))), resigned) == rule
  expect change("ann", sail_of(also_good()), resigned) is none
}

test "a sign-off that stands isn't replaced" {
  later = SignOff { at: Moment.epoch() + 1h, survey: good() }
  expect change("ann", sail_of(good(), signed(good())), sail_of(good(), :signed(later)))
    == "a change withdraws the sign-off"
}

test "a sign-off has the time that it was given" {
  backdated = SignOff { at: Moment.epoch() - 1h, survey: good() }
  expect change("ann", sail_of(good()), sail_of(good(), :signed(backdated)))
    == "a sign-off has the time that it was given"
}

// No change gets this far, so it's for the rows that a release starts with.
test "a sign-off is for its sail's numbers" {
  stage = each(signed(good()), cut(good()))
  expect sail_rules.sign_off_is_for_its_numbers(sail_of(good(), stage))
  expect not sail_rules.sign_off_is_for_its_numbers(sail_of(also_good(), stage))
}

test "a sail is cut only on the numbers that were signed off" {
  rule = "a sail is cut only on the numbers that were signed off"
  expect change("sam", sail_of(also_good(), signed(good())), sail_of(also_good(), cut(good())))
    == rule
  expect change("sam", sail_of(good()), sail_of(good(), cut(good()))) is not none
  expect not sail_rules.cuts_only_what_was_signed(sail_of(good()), sail_of(good(), cut(good())))
}

test "a sail that's been sent never goes back to being a draft" {
  was = sail_of(good(), each(Stage.measuring, signed(good())))
  expect change("sam", was, sail_of(good(), :draft))
    == "a sail that's been sent never goes back to being a draft"
}

test "a sail that's been cut never changes" {
  now: Sail? = each(none, some(sail_of(good())), some(sail_of(good(), signed(good()))))
  expect change("sam", sail_of(good(), cut(good())), now) == "a sail that's been cut never changes"
}

test "a cut records who, when and for which boat" {
  honest = cutting_of(good())
  names = honest.names else never
  forged = each(
    Cutting { ..honest, at: Moment.epoch() + 1h },
    Cutting { ..honest, sailmaker_id: "kim" },
    Cutting { ..honest, names: none },
    Cutting { ..honest, names: CutNames { ..names, boat: boat_of("ann", "Petrel").details } },
    Cutting { ..honest, names: CutNames { ..names, owner: "Bo" } },
    Cutting { ..honest, names: CutNames { ..names, sailmaker: "Kim" } },
    Cutting { ..honest, names: CutNames { ..names, cut_by: "Kim" } },
  )
  expect change("sam", sail_of(good(), signed(good())), sail_of(good(), :cut(forged)))
    == "a cut records who, when and for which boat"
}

test "a sail that was cut before names were saved is shown with today's" {
  var db = sample_state()
  old_cut = sail_of(good(), :cut(Cutting { ..cutting_of(good()), names: none }))
  db.sails.insert("main", Private("ann", old_cut))
  shown = sails.one(backend.fake_user("ann"), db, "main")
  expect "{shown.boat.name}, {shown.owner}, {shown.sailmaker}" == "Tern, Ann, Sam"
  expect shown.cut?.by == "Sam"

  old_event = Event { at: Moment.epoch(), author_id: "sam", what: :cut }
  db.events.insert(("main", "1"), Private("ann", old_event))
  expect history.latest(backend.fake_user("ann"), db, "main", 1).events[0].author == "Sam"
}

test "an entry that was saved without a name is marked too" {
  var db = sample_state()
  db.sails.insert("main", Private("ann", sail_of(good())))
  for (id, author_id) in [("1", "sam"), ("2", "ann")] {
    db.events.insert(("main", id), Private("ann", Event {
      at: Moment.epoch(),
      author_id,
      what: :message("Hello"),
    }))
  }

  told = history.latest(backend.fake_user("ann"), db, "main", 2)
  expect told.events.map(it => it.is_by_owner) == [true, false]
}

test "a sail keeps its boat and its units" {
  var now = sail_of(good())
  if each(true, false) { now.boat_id = "dinghy" } else { now.survey.sheet.units = :imperial }
  expect change("sam", sail_of(good()), now) == "a sail keeps its boat and its units"
}

test "a sail belongs to its boat's owner, and keeps the boat from being removed" {
  blank = sail_of(measured([0, 0, 0]))
  expect not is_allowed("sam", db => db.sails.put("main", Private("bo", blank)))
  expect not is_allowed("sam", db => {
    db.sails.put("main", Private("ann", blank))
    db.boats.remove("tern")
  })

  var before = sample_state()
  before.sails.insert("main", Private("ann", blank))
  expect broken_rule(before, "ann", db => db.boats.remove("tern"))
    == "a boat that has sails isn't removed"
}

test "a check compares only what's on its sheet" {
  expect change("sam", none, sail_of(measured([0, 0])))
    == "a check compares only what's on its sheet"
}

test "each row of a sheet has an id of its own" {
  var now = sail_of(good())
  if each(true, false) {
    now.survey.sheet.measurements.push(Measurement {
      id: 1,
      details: MeasurementDetails { name: "Reef" },
    })
  } else {
    now.survey.sheet.next_id = 101
  }

  expect change("sam", sail_of(good()), now) == "each row of a sheet has an id of its own"
}

test "a sail's history is its owner's, and only grows" {
  event = Event { at: Moment.epoch(), author_id: "ann", what: :signed, author: "Ann" }
  var before = sample_state()
  before.sails.insert("main", Private("ann", sail_of(good())))
  before.events.insert(("main", "1"), Private("ann", event))

  rule = "a sail's history is its owner's, and only grows"
  expect broken_rule(before, "ann", db => db.events.put(("main", "2"), Private("ann", event)))
    is none
  expect broken_rule(before, "sam", db => db.events.put(("main", "2"), Private("bo", event)))
    == rule
  expect broken_rule(before, "sam", db => db.events.remove(("main", "1"))) == rule
  rewritten = Private("ann", Event { ..event, what: :sent })
  expect broken_rule(before, "sam", db => db.events.put(("main", "1"), rewritten)) == rule
}

test "nobody writes history under another name or time" {
  honest = Event { at: Moment.epoch(), author_id: "sam", what: :signed, author: "Sam" }
  forged = each(
    Event { ..honest, at: Moment.epoch() + 1h },
    Event { ..honest, author_id: "ann" },
    Event { ..honest, author: "Ann" },
    Event { ..honest, author: none },
  )
  var before = sample_state()
  before.sails.insert("main", Private("ann", sail_of(good())))
  expect broken_rule(before, "sam", db => db.events.put(("main", "1"), Private("ann", honest)))
    is none
  expect broken_rule(before, "sam", db => db.events.put(("main", "1"), Private("ann", forged)))
    == "nobody writes history under another name or time"
}

test "an owner writes only in their own sails' history" {
  event = Event { at: Moment.epoch(), author_id: "bo", what: :message("Hello"), author: "" }
  var before = sample_state()
  before.sails.insert("main", Private("ann", sail_of(good())))
  expect broken_rule(before, "bo", db => db.events.put(("main", "1"), Private("ann", event)))
    == "an owner writes only in their own sails' history"
}
