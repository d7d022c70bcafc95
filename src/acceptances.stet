// How a sailmaker accepts a number that's outside its range, or takes that back.
import calls { Seen }
import server/backend { Staff, Tx }
import ../share/checking { is_unexpected }
import ../share/survey { Acceptance, Finding, Reason }
import ./access
import ./account { name_of }
import ./sail { Sail }
import ./sail_rules
import ./saving { save_sail }
import ./state { State }

export mutation give(
  staff: Staff,
  edit db: State,
  edit tx: Tx,
  sail_id: Text,
  seen: Seen<Finding>,
  reason: Reason,
) {
  saved = access.managed_sail(db, staff, sail_id)
  save_sail(
    edit db,
    edit tx,
    sail_id,
    saved,
    accepted(saved, seen, reason, name_of(db, tx.user_id)),
  )
}

fn accepted(saved: Sail, seen: Seen<Finding>, reason: Reason, by: Str) -> Sail {
  claim if succeeds { sail_rules.accepts_what_was_saved(saved, result, by) }

  // If their screen is up to date, and the number is unexpected and the same twice, they aren't
  // refused.
  spec seen_id = seen.value.measurement.id
  claim if saved.survey.finding(seen_id) == seen.value {
    succeeds == (is_unexpected(saved.survey, seen_id) and saved.same_twice.has(seen_id))
  }

  check_as_seen(saved, seen)
  Finding { measurement, length, range, .. } = seen.value
  (id, name) = (measurement.id, measurement.details.name)
  if not is_unexpected(saved.survey, id) { fail calls.invalid("{name} doesn't need accepting.") }
  if not saved.same_twice.has(id) {
    fail calls.invalid("You can accept {name} once it has come out the same twice.")
  }

  (some(number), some(expected)) = (length, range) else panic("an unexpected number has a range")
  var changed = copy saved
  changed.set_acceptance(id, Acceptance { length: number, range: expected, reason, by })
  changed
}

export mutation take_back(
  staff: Staff,
  edit db: State,
  edit tx: Tx,
  sail_id: Text,
  seen: Seen<Finding>,
) {
  saved = access.managed_sail(db, staff, sail_id)
  id = seen.value.measurement.id
  if not saved.survey.acceptances.has(id) { return }
  check_as_seen(saved, seen)
  var changed = copy saved
  changed.set_acceptance(id, none)
  save_sail(edit db, edit tx, sail_id, saved, changed)
}

fn check_as_seen(saved: Sail, seen: Seen<Finding>) {
  now = saved.survey.finding(seen.value.measurement.id)
    else fail calls.invalid("That measurement has been removed.")
  seen.check_unchanged(now, message: "This has changed since you saw it. Look at it again.")
}
