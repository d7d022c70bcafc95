// What the tests of sails share. Their people come from account.tests and people.tests.
import calls { Edit, Seen }
import test_tabs { BrowserTab, css }
import server/scenarios { Checkpoint, checkpoint, TestClient, wait }
import ../share/asking { next_request, Request }
import ../share/length { Length, LengthRange, Units }
import ../share/sheet { Check, CheckDetails, CheckKind, MeasurementDetails, Sheet }
import ../share/status { Status }
import ../share/survey { Finding }
import ./acceptances
import ./account { joined }
import ./boats { BoatDetails, boat_named }
import ./history
import ./measuring { Reading }
import ./orders { Source }
import ./people { invited }
import ./sail { SailDetails }
import ./sails { ShownSail, Snapshot }
import ./sheets { Expectation }
import ./sign_offs
import ./standard_sheets { true_mainsail }

// Sam the sailmaker is making a mainsail for Ann's boat, Tern.
pub data Order { sam: TestClient, ann: TestClient, boat_id: Text, id: Text }

// The ids of the mainsail's measurements.
pub const masthead = 1
pub const luff = 2
pub const leech = 3
pub const boom_height = 4
pub const foot = 5
pub const band_to_end = 6
pub const boom_length = 7
pub const backstay = 8

// ## A sail at each stage

pub fn drafted(units: Units = :metric) -> Order {
  (ann, (sam, _)) = (joined("Ann"), invited("Sam", :sailmaker))
  boat_id = ann.send(Server.boats.add(BoatDetails { ..boat_named("Tern"), tape: units }))
  Order { id: start_sail(sam, boat_id, "Mainsail"), sam, ann, boat_id }
}

// Its sheet has nothing on it yet.
pub fn blank_draft(units: Units = :metric) -> Order {
  another_sail(drafted(units), "Cover", :standard(:blank))
}

pub fn sent(units: Units = :metric) -> Order {
  order = drafted(units)
  send_sheet(order)
  order
}

// An order whose numbers are all in, and agree.
pub fn measured() -> Order {
  order = sent()
  enter_all(order)
  order
}

pub fn signed_off() -> Order {
  order = measured()
  sign(order)
  order
}

// An order with ranges for Luff and Mast to backstay, and the true numbers.
pub fn with_ranges() -> Order {
  order = drafted()
  give_range(order, luff, 10_250, 10_450)
  give_range(order, backstay, 3_800, 4_300)
  send_sheet(order)
  enter_all(order)
  order
}

// The same, but measured with a tape that was hoisted 300 mm short.
pub fn measured_short() -> Order {
  order = with_ranges()
  for (id, length) in [(masthead, 11_150), (luff, 10_050), (leech, 10_560)] {
    enter(order, id, length)
  }

  order
}

// Luff is 200 mm under its range, and has come out the same twice.
pub fn short_twice() -> Order {
  order = measured_short()
  enter(order, luff, 10_050)
  order
}

pub fn accepted_and_signed() -> Order {
  order = short_twice()
  accept(order, luff)
  sign(order)
  order
}

// Its one measurement, Luff, should be from 33 ft to 34 ft, and stands at 32 ft 6 in.
pub fn short_in_feet() -> Order {
  order = blank_draft(:imperial)
  id = add_named(order, "Luff")
  give_range(order, id, 33 * 192, 34 * 192)
  send_sheet(order)
  enter(order, id, 32 * 192 + 6 * 16)
  order
}

// ## How a sail stands

pub fn Order.shown(self) -> ShownSail { @sam.send(Server.sails.one(@id)) }
pub fn Order.status(self) -> Status { @shown().status }

pub fn sheet_of(order: Order) -> Sheet { copy order.shown().snapshot.survey.sheet }

pub fn details_of(order: Order, id: Int) -> MeasurementDetails {
  copy (sheet_of(order).measurement(id) else never).details
}

pub fn number(order: Order, id: Int) -> Length? { order.shown().snapshot.survey.numbers.get(id) }

pub fn is_same_twice(order: Order, id: Int) -> Bool { order.shown().same_twice.has(id) }

pub fn request(order: Order) -> Request? {
  sail = order.shown()
  next_request(sail.snapshot.survey, sail.same_twice)
}

// ## What a page would send back as seen

pub fn Order.seen(self) -> Seen<Snapshot> { Seen.of(@shown().snapshot) }

pub fn reading(order: Order, id: Int) -> Seen<Reading> {
  survey = copy order.shown().snapshot.survey
  measurement = survey.sheet.measurement(id) else panic("not on the sheet")
  Seen.of(Reading { sail_id: order.id, measurement, length: survey.numbers.get(id) })
}

pub fn expectation(order: Order, id: Int) -> Seen<Expectation> {
  sheet = sheet_of(order)
  Seen.of(Expectation {
    measurement: sheet.measurement(id) else never,
    range: sheet.ranges.get(id),
  })
}

pub fn finding(order: Order, id: Int) -> Seen<Finding> {
  Seen.of(order.shown().snapshot.survey.finding(id) else panic("not on the sheet"))
}

// ## What the owner does

pub fn enter(order: Order, id: Int, length: Length) {
  order.ann.send(Server.measuring.record(reading(order, id), length))
}

pub fn enter_all(order: Order) {
  for at, length in true_mainsail { enter(order, at + 1, length) }
}

pub fn clear_number(order: Order, id: Int) {
  order.ann.send(Server.measuring.clear(reading(order, id)))
}

pub fn sign(order: Order) { order.ann.send(Server.sign_offs.give(order.seen())) }

pub fn take_back_sign_off(order: Order) { order.ann.send(Server.sign_offs.take_back(order.seen())) }

pub fn write_to_loft(order: Order, text: Str) {
  order.ann.send(Server.history.write(order.id, text))
}

// ## What the loft does

pub fn start_sail(
  sam: TestClient,
  boat_id: Str,
  name: Str,
  source: Source = :standard(:mainsail),
) -> Text {
  sam.send(Server.orders.start(boat_id, SailDetails { name }, source))
}

// A second draft, for the same boat.
pub fn another_sail(like: Order, name: Str, source: Source = :standard(:mainsail)) -> Order {
  Order { ..like, id: start_sail(like.sam, like.boat_id, name, source) }
}

pub fn send_sheet(order: Order) { order.sam.send(Server.orders.send(order.seen())) }

pub fn write_to_owner(order: Order, text: Str) {
  order.sam.send(Server.history.write(order.id, text))
}

pub const shortened = "Mast was shortened in 2019."

pub fn accept(order: Order, id: Int, reason: Str = shortened) {
  order.sam.send(Server.acceptances.give(order.id, finding(order, id), reason))
}

pub fn unaccept(order: Order, id: Int) {
  order.sam.send(Server.acceptances.take_back(order.id, finding(order, id)))
}

pub fn mark_as_cut(order: Order) { order.sam.send(Server.sign_offs.mark_cut(order.seen())) }

// Ann becomes Bo, and her Tern becomes Petrel. Sam becomes Max.
pub fn rename_everything(order: Order) {
  was = copy order.ann.send(Server.boats.one(order.boat_id)).details
  petrel = BoatDetails { name: "Petrel", design: "J/24", berth: "Mooring 9", tape: :imperial }
  _ = order.ann.send(Server.boats.update(order.boat_id, calls.Edit.of(was, petrel)))
  for (client, name) in [(order.ann, "Bo"), (order.sam, "Max")] {
    _ = client.send(
      Server.account.rename(calls.Edit.of(client.send(Server.account.my_name()), name))
    )
  }
}

// ## Edits of a sheet

pub fn add_named(order: Order, name: Str) -> Int {
  order.sam.send(Server.sheets.add_measurement(order.id, MeasurementDetails { name }))
  sheet_of(order).next_id - 1
}

pub fn remove(order: Order, id: Int) {
  order.sam.send(
    Server.sheets.remove_measurement(order.id, Seen.of(sheet_of(order).measurement(id) else never))
  )
}

pub fn revise(order: Order, id: Int, details: MeasurementDetails) {
  change = Edit.of(details_of(order, id), details)
  _ = order.sam.send(Server.sheets.update_measurement(order.id, id, change))
}

pub fn rename(order: Order, id: Int, name: Str) {
  revise(order, id, MeasurementDetails { ..details_of(order, id), name })
}

pub fn reword(order: Order, id: Int, instructions: Str) {
  revise(order, id, MeasurementDetails { ..details_of(order, id), instructions })
}

pub fn swap_luff_and_leech(order: Order) {
  for (id, name) in [(luff, "Spare"), (leech, "Luff"), (luff, "Leech")] { rename(order, id, name) }
}

pub fn give_range(order: Order, id: Int, shortest: Length, longest: Length) {
  range = LengthRange { shortest, longest }
  order.sam.send(Server.sheets.set_range(order.id, expectation(order, id), range))
}

pub fn remove_range(order: Order, id: Int) {
  order.sam.send(Server.sheets.set_range(order.id, expectation(order, id), none))
}

pub fn add_terms(order: Order, parts: List<Int>, whole: Int, kind: CheckKind = :adds_up) {
  order.sam.send(Server.sheets.add_check(order.id, CheckDetails {
    name: "Extra",
    kind,
    parts,
    whole,
    tolerance: 5,
  }))
}

pub fn set_first_tolerance(order: Order, tolerance: Int) {
  Check { id, details } = copy sheet_of(order).checks[0]
  change = Edit.of(details, CheckDetails { ..details, tolerance })
  _ = order.sam.send(Server.sheets.update_check(order.id, id, change))
}

// One edit of each kind that suits the standard mainsail.
pub type SheetEdit = add | reword | move | give_range | add_check | loosen | remove_check

pub fn edit_sheet(order: Order, change: SheetEdit) {
  match change {
    :add => _ = add_named(order, "Reef height")
    :reword => reword(order, luff, "Measure to the tack pin.")
    :move => order.sam.send(Server.sheets.move_measurement(order.id, luff, none))
    :give_range => give_range(order, luff, 10_250, 10_450)
    :add_check => add_terms(order, [luff], 3, :fits_within)
    :loosen => set_first_tolerance(order, 21)
    :remove_check =>
      order.sam.send(Server.sheets.remove_check(order.id, Seen.of(sheet_of(order).checks[0])))
  }
}

// ## Mail

// `to` is a name, such as "sam".
data Mail { to: Text, first_line: Text }

// This gives the server time to send what's waiting.
fn mail_since(since: Checkpoint) -> List<Mail> {
  wait(30s)
  since.outgoing_calls("MAIL ").map(it => Mail {
    to: it.text.cut(' ').1?.cut('@').0 else never,
    first_line: it.body.lines()[0],
  })
}

// The first line of each mail that someone has been sent.
pub fn mail_to(name: Str, since: Checkpoint) -> List<Text> {
  mail_since(since).filter(it => it.to == name).map(it => it.first_line)
}

// Whom an action sets off mail to, with a name for each mail.
pub fn mailed_by(action: fn()) -> List<Text> {
  since = checkpoint()
  action()
  mail_since(since).map(it => it.to).sorted()
}

// ## On the page

pub fn asked_for(tab: BrowserTab) -> List<Text> { tab.texts(css(".in-hand hgroup > *")) }

pub fn answer(tab: BrowserTab, meters: Str) {
  tab.type("Meters", meters)
  tab.click("Save")
}

// Whether every match is inside a window of this width.
pub fn fits(tab: BrowserTab, target: Str, width: Int) -> Bool {
  tab.bounding_boxes(target).all(box => box.x >= 0.0 and box.x + box.width <= F64(width))
}
