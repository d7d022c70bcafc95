// How an owner enters their numbers.
import calls { Seen }
import server/backend { Tx, User }
import ../share/asking { failures }
import ../share/length { Length }
import ../share/sheet { Measurement }
import ./access
import ./history { save_sail }
import ./sail { Sail }
import ./state { State }

// A measurement and its number, as the owner saw them. So a number can't be saved for something
// that the sailmaker has just reworded, or over one from another device.
pub data Reading { sail_id: Text, measurement: Measurement, length: Length? }

// The same number again changes nothing, but for a suspect it shows that the fault lies elsewhere.
export mutation record(
  user: User,
  edit db: State,
  edit tx: Tx,
  seen: Seen<Reading>,
  length: Length,
) {
  Reading { sail_id, measurement, .. } = seen.value
  saved = sail_as_seen(db, user, seen)
  var changed = copy saved
  if saved.survey.numbers.get(measurement.id) != length {
    changed.set_number(measurement.id, length)
  } else if failures(saved.survey, measurement.id) > 0 {
    changed.confirm(measurement.id)
  }

  save_sail(edit db, edit tx, sail_id, saved, changed)
}

export mutation clear(user: User, edit db: State, edit tx: Tx, seen: Seen<Reading>) {
  saved = sail_as_seen(db, user, seen)
  if seen.value.length is none { return }
  var changed = copy saved
  changed.set_number(seen.value.measurement.id, none)
  save_sail(edit db, edit tx, seen.value.sail_id, saved, changed)
}

fn sail_as_seen(db: State, user: User, seen: Seen<Reading>) -> Sail {
  (sail_id, id) = (seen.value.sail_id, seen.value.measurement.id)
  saved = access.sail(db, user, sail_id, :measure)
  measurement = saved.survey.sheet.measurement(id)
    else fail calls.invalid("The sailmaker no longer needs that measurement.")
  seen.check_unchanged(Reading { sail_id, measurement, length: saved.survey.numbers.get(id) })
  saved
}
