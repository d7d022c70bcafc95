// Plays generated steps on the real server and on a plain model, which is written from SPEC.md and
// NOTES.md and shares no code with the server.
import calls { Edit, Seen }
import tasks
import server/scenarios { Call, kill, start }
import ../share/length { LengthRange }
import ../share/rig { Span }
import ../share/sheet { MeasurementDetails }
import ../share/status { Status }
import ./acceptances
import ./main { play }
import ./measuring
import ./sails
import ./scenes {
  accept, add_named, add_terms, blank_draft, clear_number, details_of, enter, expectation,
  give_range, mark_as_cut, Order, reading, remove_range, revise, send_sheet, set_first_tolerance,
  sheet_of, shortened, sign, take_back_sign_off, unaccept,
}
import ./sheets
import ./sign_offs

// The one check is that fore and aft add up to the whole. A small slip is within its tolerance, and
// a larger one only when it has been loosened.
table Side | id: Int | truth: Int {
  fore     | 1       | 300
  aft      | 2       | 400
  whole    | 3       | 700
}

// A small slip is close to both its neighbors, which aren't close to each other.
table Slip | size: Int {
  exact    | 0
  small    | 5
  middling | 6
  large    | 20
}

// How far a range reaches from the true length. Each slip is inside just one of them.
table Band | from: Int | to: Int {
  tight    | -4        | 0
  shifted  | 5         | 19
  long     | 20        | 20
}

// A sailmaker's edit of one measurement. Making it a second time undoes it.
type Revision = name | capitals | spacing | place | wording

fn toggle(edit made: Set<(Side, Revision)>, side: Side, revision: Revision) {
  if made.has((side, revision)) {
    _ = made.swap_remove((side, revision))
  } else {
    _ = made.add((side, revision))
  }
}

// `look` reloads the screen that an old acceptance, sign-off or cut is sent from.
type Step =
  | enter(Side, Slip)
  | clear(Side)
  | revise(Side, Revision)
  | change_tolerance
  | set_range(Side, Band?)
  | accept(Side)
  | accept_from_old_screen(Side)
  | unaccept(Side)
  | look
  | sign
  | sign_from_old_screen
  | take_back
  | cut
  | cut_from_old_screen
  | crash

type Steps = List<Step> where it.size <= 16

data Model {
  numbers: List<Int?> = [300, 400, 700],
  same_twice: List<Bool> = [false, false, false],
  bands: List<Band?> = [none, none, none],
  accepted: List<Bool> = [false, false, false],
  revisions: Set<(Side, Revision)> = Set(),
  tolerance: Int = 5,
  sign_offs: Int = 1,  // how many there have been
  is_signed: Bool = true,
  is_cut: Bool = false,
}

// This is none while a number is missing.
fn Model.gap(self) -> Int? {
  ((try @numbers[0]) + (try @numbers[1]) - (try @numbers[2])).abs()
}

fn Model.is_unexpected(self, side: Side) -> Bool {
  (some(length), some(band)) = (@numbers[Int(side)], @bands[Int(side)]) else return false
  not (band.from <= length - side.truth <= band.to) and not @accepted[Int(side)]
}

fn Model.is_undecided(self, side: Side) -> Bool { @is_unexpected(side) and @same_twice[Int(side)] }

fn Model.status(self) -> Status {
  if @is_cut { return :cut }
  if @is_signed { return :signed }
  if Side.all.any(side => @is_undecided(side)) { return :deciding }
  if Side.all.any(side => @is_unexpected(side)) { return :failing }
  gap = @gap() else return :measuring
  if gap <= @tolerance { :agreed } else { :failing }
}

fn Model.looks_like(self, other: Model) -> Bool {
  (@numbers, @tolerance, @is_signed) == (other.numbers, other.tolerance, other.is_signed)
    and (@revisions, @bands, @accepted) == (other.revisions, other.bands, other.accepted)
    and (not @is_signed or @sign_offs == other.sign_offs)
}

fn Model.side_looks_like(self, other: Model, side: Side) -> Bool {
  at = Int(side)
  (@numbers[at], @bands[at], @accepted[at])
      == (other.numbers[at], other.bands[at], other.accepted[at])
    and Revision.all.all(it => @revisions.has((side, it)) == other.revisions.has((side, it)))
}

fn Model.set(edit self, side: Side, length: Int?) {
  if not (@numbers[Int(side)] is some(was) and length is some(now) and was - 5 <= now <= was + 5) {
    @same_twice[Int(side)] = false
  } else if @is_unexpected(side) or (@gap() is some(gap) and gap > @tolerance) {
    @same_twice[Int(side)] = true
  }

  if @numbers[Int(side)] != length {
    @numbers[Int(side)] = length
    @accepted[Int(side)] = false
    @is_signed = false
  }
}

// Returns false if the step is refused.
fn Model.apply(edit self, step: Step, on_old_screen: Model) -> Bool {
  if step is :look | :crash { return true }
  if @is_cut { return false }
  if step is :sign_from_old_screen | :cut_from_old_screen and not @looks_like(on_old_screen) {
    return false
  }

  if step is :accept_from_old_screen(side) and not @side_looks_like(on_old_screen, side) {
    return false
  }

  match step {
    :enter(side, slip) => @set(side, side.truth + slip.size)
    :clear(side) => @set(side, none)
    :revise(side, revision) => {
      toggle(edit @revisions, side, revision)
      @is_signed = false
      if revision is :name | :place { @numbers[Int(side)] = none }
      if revision is not :capitals | :spacing {
        @same_twice[Int(side)] = false
        @accepted[Int(side)] = false
      }
    }
    :set_range(side, band) => if @bands[Int(side)] != band {
      @bands[Int(side)] = band
      @accepted[Int(side)] = false
      @is_signed = false
    }
    :accept(side) | :accept_from_old_screen(side) => {
      if not @is_undecided(side) { return false }
      @accepted[Int(side)] = true
    }
    :unaccept(side) => if @accepted[Int(side)] {
      @accepted[Int(side)] = false
      @is_signed = false
    }
    :change_tolerance => {
      @tolerance = if @tolerance == 5 { 20 } else { 5 }
      @is_signed = false
    }
    :sign | :sign_from_old_screen => {
      if @status() is not :agreed { return false }
      @is_signed = true
      @sign_offs += 1
    }
    :take_back => @is_signed = false
    :cut | :cut_from_old_screen => {
      if not @is_signed { return false }
      @is_cut = true
    }
    :look | :crash => {}
  }

  true
}

// The sail that a new Model stands for.
pub fn small_signed_sail() -> Order {
  order = blank_draft()
  for side in Side.all { _ = add_named(order, side.name) }
  add_terms(order, [1, 2], 3)
  send_sheet(order)
  for side in Side.all { enter(order, side.id, side.truth) }
  sign(order)
  order
}

fn revised(was: MeasurementDetails, revision: Revision) -> MeasurementDetails {
  var now = copy was
  match revision {
    :name => now.name = was.name.strip_suffix(" 2") else "{was.name} 2"
    :spacing => now.name = was.name.strip_prefix("\u{200b}  ") else "\u{200b}  {was.name}"
    :capitals => now.name = if was.name == was.name.lower_ascii() {
      was.name.upper_ascii()
    } else {
      was.name.lower_ascii()
    }
    :place => now.span = if was.span is none { Span {} } else { none }
    :wording => now.instructions = if was.instructions == "" { "Pull hard." } else { "" }
  }

  now
}

fn take_step(order: Order, step: Step, old_screen: Seen<sails.Snapshot>) {
  match step {
    :enter(side, slip) => enter(order, side.id, side.truth + slip.size)
    :clear(side) => clear_number(order, side.id)
    :revise(side, revision) => revise(order, side.id, revised(details_of(order, side.id), revision))
    :change_tolerance => {
      is_tight = sheet_of(order).checks[0].details.tolerance == 5
      set_first_tolerance(order, if is_tight { 20 } else { 5 })
    }
    :set_range(side, some(band)) =>
      give_range(order, side.id, side.truth + band.from, side.truth + band.to)
    :set_range(side, none) => remove_range(order, side.id)
    :accept(side) => accept(order, side.id)
    :accept_from_old_screen(side) => {
      seen = Seen.of(old_screen.value.survey.finding(side.id) else never)
      order.sam.send(Server.acceptances.give(order.id, seen, shortened))
    }
    :unaccept(side) => unaccept(order, side.id)
    :look => {}
    :sign => sign(order)
    :sign_from_old_screen => order.ann.send(Server.sign_offs.give(old_screen))
    :take_back => take_back_sign_off(order)
    :cut => mark_as_cut(order)
    :cut_from_old_screen => order.sam.send(Server.sign_offs.mark_cut(old_screen))
    :crash => {
      kill()
      start([])
    }
  }
}

fn compare_with_model(steps: [Step]) {
  order = small_signed_sail()
  var model = Model {}, on_old_screen = Model {}, old_screen = order.seen()
  for step in steps {
    if model.apply(step, on_old_screen) {
      take_step(order, step, old_screen)
    } else {
      // A broken rule or a panic would be refused too, but as the server's own error.
      expect take_step(order, step, old_screen) fails e
        and (e.kind is :invalid | :forbidden or e.code == "changed_elsewhere")
    }

    if step is :look {
      on_old_screen = model
      old_screen = order.seen()
    }

    shown = order.shown()
    expect shown.status == model.status()
    for at, side in Side.all {
      expect shown.snapshot.survey.numbers.get(side.id) == model.numbers[at]
      expect shown.same_twice.has(side.id) == model.same_twice[at]
      expect shown.snapshot.survey.acceptances.has(side.id) == model.accepted[at]
    }
  }
}

test "the server agrees with a plain model of a sail" (steps: Steps) with scenarios {
  set_time_limit(5m)
  play(() => compare_with_model(steps))
}

// Generated steps seldom get as far as this by themselves.
const up_to_acceptance: List<Step> = [
  :set_range(:aft, :tight), :enter(:aft, :small), :enter(:aft, :small), :look, :accept(:aft), :sign,
]

test "it agrees from a signed acceptance onward too" (steps: Steps) with scenarios {
  set_time_limit(5m)
  play(() => compare_with_model(up_to_acceptance + steps))
}

test "any two readings of an accepted number leave what the model does" with scenarios {
  readings: List<Step> = [:enter(:aft, each(Slip.all)), :enter(:aft, each(Slip.all))]
  play(() => compare_with_model(up_to_acceptance + readings + [:accept(:aft), :sign]))
}

test "each kind of edit ends an acceptance just when the model does" with scenarios {
  edited = Step.revise(each(Side.fore, Side.aft), each(Revision.all))
  play(
    () => compare_with_model(
      up_to_acceptance + [edited, :accept_from_old_screen(:aft), edited, :sign]
    )
  )
}

// Generated steps are often cut short by a cut, so they seldom get this far.
test "an old screen can't cut, even if the same numbers have been signed off again" with scenarios {
  change: List<Step> = each(
    [:take_back],
    [:enter(:fore, :small), :enter(:fore, :exact)],
    [:change_tolerance, :change_tolerance],
  )
  play(
    () => compare_with_model(change + [:sign, :cut_from_old_screen, :look, :cut_from_old_screen])
  )
}

test "each kind of edit, and its undoing, clears just what the model does" with scenarios {
  edited = Step.revise(:aft, each(Revision.all))
  same_twice: List<Step> = [:enter(:aft, :large), :enter(:aft, :large), :enter(:fore, :exact)]
  play(() => compare_with_model(same_twice + [edited, edited]))
}

// ## People acting at once

// Each of these changes what a sign-off or a cut would be for.
type Rival = new_number | cleared_number | new_measurement | new_name | new_range | removed_check

fn rival_call(order: Order, rival: Rival) -> Call {
  match rival {
    :new_number => order.ann.new_call(Server.measuring.record(reading(order, 1), 301))
    :cleared_number => order.ann.new_call(Server.measuring.clear(reading(order, 1)))
    :new_measurement => order.sam.new_call(
      Server.sheets.add_measurement(order.id, MeasurementDetails { name: "Reef" })
    )
    :new_name => {
      was = details_of(order, 1)
      order.sam.new_call(
        Server.sheets.update_measurement(order.id, 1, Edit.of(was, revised(was, :name)))
      )
    }
    :new_range => {
      range = LengthRange { shortest: 250, longest: 350 }
      order.sam.new_call(Server.sheets.set_range(order.id, expectation(order, 1), range))
    }
    :removed_check =>
      order.sam.new_call(Server.sheets.remove_check(order.id, Seen.of(sheet_of(order).checks[0])))
  }
}

test "a change that races a sign-off always leaves the sail unsigned" with scenarios {
  set_time_limit(5m)
  rival = each(Rival.all)
  play(() => {
    order = small_signed_sail()
    take_back_sign_off(order)
    racers = [rival_call(order, rival), order.ann.new_call(Server.sign_offs.give(order.seen()))]
    simulate(only: [], () => {
      replies = tasks.map_index(2, i => racers[i].send())
      expect replies[0].status() == 200
      expect replies[1].status() == 200 or replies[1].contains("changed_elsewhere")
      expect order.status() is :agreed | :measuring
    })
  })
}

test "of a change, a taking back and a cut at once, the cut either comes first or is refused"
    with scenarios {
  set_time_limit(5m)
  rival = each(Rival.all)
  play(() => {
    order = small_signed_sail()
    signed = order.seen()
    racers = [
      rival_call(order, rival),
      order.ann.new_call(Server.sign_offs.take_back(signed)),
      order.sam.new_call(Server.sign_offs.mark_cut(signed)),
    ]
    simulate(only: [], () => {
      replies = tasks.map_index(3, i => racers[i].send())
      now = order.shown()
      if replies[2].status() == 200 {
        expect replies[..2].all(it => it.contains("has been cut"))
        expect now.status is :cut and now.snapshot == signed.value
      } else {
        expect replies[..2].all(it => it.status() == 200)
          and replies[2].contains("aren't signed off")
        expect now.status is :agreed | :measuring and now.snapshot.survey != signed.value.survey
      }
    })
  })
}
