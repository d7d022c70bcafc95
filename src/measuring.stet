// How an owner enters their numbers.
import calls { Seen }
import server/backend { Tx, User }
import ../share/asking { failures }
import ../share/length { Length }
import ../share/sheet { Measurement }
import ./access
import ./sail { Sail }
import ./saving { save_sail }
import ./state { State }

// A measurement and its number, as the owner saw them. So a number can't be saved for something
// that the sailmaker has just reworded, or over one from another device.
pub data Reading { sail_id: Text, measurement: Measurement, length: Length? }

// The newer reading always stands, since people take more care the second time.
export mutation record(
  user: User,
  edit db: State,
  edit tx: Tx,
  seen: Seen<Reading>,
  length: Length,
) {
  Reading { sail_id, measurement, .. } = seen.value
  saved = sail_as_seen(db, user, seen)
  save_sail(edit db, edit tx, sail_id, saved, after_reading(saved, measurement.id, length))
}

pub fn after_reading(saved: Sail, id: Int, length: Length) -> Sail {
  claim result.survey.numbers.get(id) == length

  // It's the same twice just when it's close to the number that stood, and that one was the same
  // twice or had a failure.
  claim result.same_twice.has(id)
    == (saved.survey.numbers.get(id) is some(earlier)
      and saved.survey.sheet.units.are_close(earlier, length)
      and (saved.same_twice.has(id) or failures(saved.survey, id) > 0))
  claim every other: Int {
    other == id or result.same_twice.has(other) == saved.same_twice.has(other)
  }

  var changed = copy saved
  if saved.survey.numbers.get(id) != length { changed.set_number(id, length) }
  if is_same_twice(saved, id, length) { changed.set_same_twice(id) }
  changed
}

// A close reading of a suspect shows that the fault lies elsewhere. Any other number is only the
// same twice if it already was.
fn is_same_twice(saved: Sail, id: Int, length: Length) -> Bool {
  standing = saved.survey.numbers.get(id) else return false
  saved.survey.sheet.units.are_close(standing, length)
    and (saved.same_twice.has(id) or failures(saved.survey, id) > 0)
}

export mutation clear(user: User, edit db: State, edit tx: Tx, seen: Seen<Reading>) {
  saved = sail_as_seen(db, user, seen)
  if seen.value.length is none { return }
  var changed = copy saved
  changed.set_number(seen.value.measurement.id, none)
  save_sail(edit db, edit tx, seen.value.sail_id, saved, changed)
}

fn sail_as_seen(db: State, user: User, seen: Seen<Reading>) -> Sail {
  (sail_id, id) = (seen.value.sail_id, seen.value.measurement.id)
  saved = access.sail(db, user, sail_id, :measure)
  measurement = saved.survey.sheet.measurement(id)
    else fail calls.invalid("The sailmaker no longer needs that measurement.")
  seen.check_unchanged(Reading { sail_id, measurement, length: saved.survey.numbers.get(id) })
  saved
}
