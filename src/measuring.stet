// How an owner enters their numbers.
import calls { Seen }
import server/backend { User }
import ../share/asking { failures }
import ../share/length { Length }
import ../share/sheet { Measurement }
import ./access
import ./sail { Sail }
import ./state { State }

// A measurement and its number, as the owner saw them. So a number can't be saved for something
// that the sailmaker has just reworded, or over one from another device.
pub data Reading { sail_id: Text, measurement: Measurement, length: Length? }

// The same number again changes nothing, but for a suspect it shows that the fault lies elsewhere.
export mutation record(user: User, edit db: State, seen: Seen<Reading>, length: Length) {
  Reading { sail_id, measurement, .. } = seen.value
  var saved = sail_as_seen(db, user, seen)
  if saved.survey.numbers.get(measurement.id) != length {
    saved.set_number(measurement.id, length)
  } else if failures(saved.survey, measurement.id) > 0 and not saved.confirmed.has(measurement.id) {
    saved.confirmed.push(measurement.id)
  }

  db.replace_sail(sail_id, saved)
}

export mutation clear(user: User, edit db: State, seen: Seen<Reading>) {
  var saved = sail_as_seen(db, user, seen)
  if seen.value.length is none { return }
  saved.set_number(seen.value.measurement.id, none)
  db.replace_sail(seen.value.sail_id, saved)
}

fn sail_as_seen(db: State, user: User, seen: Seen<Reading>) -> Sail {
  (sail_id, id) = (seen.value.sail_id, seen.value.measurement.id)
  saved = access.sail(db, user, sail_id, :measure)
  measurement = saved.survey.sheet.measurement(id)
    else fail calls.invalid("The sailmaker no longer needs that measurement.")
  seen.check_unchanged(Reading { sail_id, measurement, length: saved.survey.numbers.get(id) })
  saved
}
