// How a sailmaker starts a sail, sends its sheet to the owner, or cancels it.
import calls { Edit, Seen }
import server/backend { Staff, Tx, User }
import ../share/length { Units }
import ../share/sheet { Sheet }
import ../share/survey { Survey }
import ./access
import ./sail { Sail, SailDetails }
import ./sails { Snapshot }
import ./saving { add_draft, remove_sail, save_sail }
import ./standard_sheets { StandardSheet }
import ./state { State }

// `copy_of` has a sail's id. Only its sheet is copied, and never its numbers.
pub type Source = standard(StandardSheet) | copy_of(Text)

export mutation start(
  staff: Staff,
  edit db: State,
  edit tx: Tx,
  boat_id: Text,
  details: SailDetails,
  source: Source,
) -> Text {
  user = User.of_staff(staff)
  its_boat = access.boat(db, user, boat_id)
  first_sheet = sheet_from(db, user, source, its_boat.details.tape)
  draft = Sail { boat_id, sailmaker_id: staff.id, details, survey: Survey { sheet: first_sheet } }
  add_draft(edit db, edit tx, its_boat.owner_id, draft)
}

fn sheet_from(db: State, user: User, source: Source, units: Units) -> Sheet {
  made = match source {
    :standard(standard) => standard_sheets.build(standard, units)
    :copy_of(other_id) => access.sail(db, user, other_id, :read).survey.sheet.in_units(units)
  }

  // An earlier release may have let the other sail have such a pair.
  if made.repeated_name([]) is some(name) {
    fail calls.invalid(
      "That sheet has two measurements named “{name}”. Rename one, or start from another sheet."
    )
  }

  made
}

export mutation update(
  staff: Staff,
  edit db: State,
  edit tx: Tx,
  id: Text,
  change: Edit<SailDetails>,
) -> SailDetails {
  saved = access.managed_sail(db, staff, id)
  details = change.over(saved.details)
  save_sail(edit db, edit tx, id, saved, Sail { ..saved, details })
  details
}

export mutation send(staff: Staff, edit db: State, edit tx: Tx, seen: Seen<Snapshot>) {
  id = seen.value.id
  saved = access.managed_sail(db, staff, id)
  if saved.stage is not :draft { fail calls.invalid("This sheet has already been sent.") }
  seen.check_unchanged(Snapshot(id, saved))
  if saved.survey.sheet.measurements.is_empty() {
    fail calls.invalid("Add at least one measurement before you send the sheet.")
  }

  save_sail(edit db, edit tx, id, saved, Sail { ..saved, stage: :measuring })
}

export mutation cancel(staff: Staff, edit db: State, edit tx: Tx, seen: Seen<Snapshot>) {
  id = seen.value.id
  saved = access.managed_sail(db, staff, id)
  seen.check_unchanged(Snapshot(id, saved))
  remove_sail(edit db, edit tx, id, saved)
}
