// How a sailmaker edits a sail's sheet. Any change to it withdraws the owner's sign-off.
import calls { Edit, Seen }
import server/backend { Staff, Tx }
import ../share/length { LengthRange }
import ../share/sheet { Check, CheckDetails, max_rows, Measurement, MeasurementDetails, Sheet }
import ./access
import ./sail { Sail }
import ./saving { save_sail }
import ./state { State }

// ## Measurements

export mutation add_measurement(
  staff: Staff,
  edit db: State,
  edit tx: Tx,
  sail_id: Text,
  details: MeasurementDetails,
) {
  saved = access.managed_sail(db, staff, sail_id)
  var edited = copy saved.survey.sheet
  if edited.measurements.size >= max_rows {
    fail calls.invalid("A sheet has room for {max_rows} measurements.")
  }

  check_span(details)
  _ = edited.add_measurement(details)
  save(edit db, edit tx, sail_id, saved, edited)
}

export mutation update_measurement(
  staff: Staff,
  edit db: State,
  edit tx: Tx,
  sail_id: Text,
  id: Int,
  change: Edit<MeasurementDetails>,
) -> MeasurementDetails {
  saved = access.managed_sail(db, staff, sail_id)
  var edited = copy saved.survey.sheet
  at = find_measurement(edited, id)
  details = change.over(edited.measurements[at].details)
  check_span(details)
  edited.measurements[at].details = details
  save(edit db, edit tx, sail_id, saved, edited)
  details
}

// Puts it before another, or else last. The owner is asked for them in this order.
export mutation move_measurement(
  staff: Staff,
  edit db: State,
  edit tx: Tx,
  sail_id: Text,
  id: Int,
  before_id: Int?,
) {
  saved = access.managed_sail(db, staff, sail_id)
  var edited = copy saved.survey.sheet
  moved = edited.measurements.remove(find_measurement(edited, id))
  to = if before_id is some(other) {
    find_measurement(edited, other)
  } else {
    edited.measurements.size
  }

  edited.measurements.insert(to, moved)
  save(edit db, edit tx, sail_id, saved, edited)
}

export mutation remove_measurement(
  staff: Staff,
  edit db: State,
  edit tx: Tx,
  sail_id: Text,
  seen: Seen<Measurement>,
) {
  saved = access.managed_sail(db, staff, sail_id)
  var edited = copy saved.survey.sheet
  removed = edited.measurements.remove(find_measurement(edited, seen.value.id))
  seen.check_unchanged(removed)
  edited.set_range(removed.id, none)
  if edited.checks_on(removed.id).first() is some(check) {
    fail calls.invalid(
      "The check “{check.details.name}” uses {removed.details.name}. Change or remove that first."
    )
  }

  if edited.measurements.is_empty() and saved.stage is not :draft {
    fail calls.invalid("A sheet that has been sent needs at least one measurement.")
  }

  save(edit db, edit tx, sail_id, saved, edited)
}

fn find_measurement(edited: Sheet, id: Int) -> Int {
  edited.measurements.find_where(it => it.id == id)
    else fail calls.invalid("That measurement has been removed.")
}

fn check_span(details: MeasurementDetails) {
  if details.span is some(span) and span.start == span.end {
    fail calls.invalid("Choose two different places.", field: "span.end")
  }
}

// ## Ranges

// A measurement and its range, as the sailmaker saw them.
pub data Expectation { measurement: Measurement, range: LengthRange? }

// Passing none removes it.
export mutation set_range(
  staff: Staff,
  edit db: State,
  edit tx: Tx,
  sail_id: Text,
  seen: Seen<Expectation>,
  range: LengthRange?,
) {
  saved = access.managed_sail(db, staff, sail_id)
  var edited = copy saved.survey.sheet
  id = seen.value.measurement.id
  measurement = edited.measurements[find_measurement(edited, id)]
  seen.check_unchanged(Expectation { measurement, range: edited.ranges.get(id) })
  edited.set_range(id, range)
  save(edit db, edit tx, sail_id, saved, edited)
}

// ## Checks

export mutation add_check(
  staff: Staff,
  edit db: State,
  edit tx: Tx,
  sail_id: Text,
  details: CheckDetails,
) {
  saved = access.managed_sail(db, staff, sail_id)
  var edited = copy saved.survey.sheet
  if edited.checks.size >= max_rows {
    fail calls.invalid("A sheet has room for {max_rows} checks.")
  }

  check_terms(edited, details)
  edited.add_check(details)
  save(edit db, edit tx, sail_id, saved, edited)
}

export mutation update_check(
  staff: Staff,
  edit db: State,
  edit tx: Tx,
  sail_id: Text,
  id: Int,
  change: Edit<CheckDetails>,
) -> CheckDetails {
  saved = access.managed_sail(db, staff, sail_id)
  var edited = copy saved.survey.sheet
  at = find_check(edited, id)
  details = change.over(edited.checks[at].details)
  check_terms(edited, details)
  edited.checks[at].details = details
  save(edit db, edit tx, sail_id, saved, edited)
  details
}

export mutation remove_check(
  staff: Staff,
  edit db: State,
  edit tx: Tx,
  sail_id: Text,
  seen: Seen<Check>,
) {
  saved = access.managed_sail(db, staff, sail_id)
  var edited = copy saved.survey.sheet
  seen.check_unchanged(edited.checks.remove(find_check(edited, seen.value.id)))
  save(edit db, edit tx, sail_id, saved, edited)
}

fn find_check(edited: Sheet, id: Int) -> Int {
  edited.checks.find_where(it => it.id == id)
    else fail calls.invalid("That check has been removed.")
}

fn check_terms(edited: Sheet, details: CheckDetails) {
  CheckDetails { kind, parts, whole, .. } = details
  if not edited.can_judge(details) {
    fail calls.invalid("One of those measurements has been removed.")
  }

  if parts.is_empty() or Set.of(parts).size < parts.size {
    fail calls.invalid("Choose one or more different measurements.", field: "parts")
  }

  if kind is :right_angle and parts.size != 2 {
    fail calls.invalid("A right angle has exactly two sides.", field: "parts")
  }

  if parts.has(whole) {
    fail calls.invalid("A measurement can't be checked against itself.", field: "whole")
  }
}

// ## Saving

fn save(edit db: State, edit tx: Tx, sail_id: Str, saved: Sail, edited: Sheet) {
  // Saving a form as it was mustn't cost the owner their sign-off.
  if edited == saved.survey.sheet { return }

  // Every edit comes through here, so none can give the ticket two rows with one name.
  if edited.repeated_name(saved.survey.sheet.measurements) is not none {
    fail calls.invalid("Another measurement has that name.", field: "name")
  }

  var changed = copy saved
  changed.set_sheet(edited)
  save_sail(edit db, edit tx, sail_id, saved, changed)
}
