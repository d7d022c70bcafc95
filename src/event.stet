// What has happened to a sail. Its history is worked out by comparing it before and after each
// change, so that no mutation has to remember what to record.
import json { Json }
import server/store
import ../share/length { Length, LengthRange }
import ../share/sheet { Measurement, Sheet }
import ../share/survey { Reason, Survey }
import ./sail { Sail }

pub type Message = Text
  where not it.is_blank() and it.char_count() <= 2_000, "Write a message of up to 2,000 characters."

// Names are copied, since a measurement may later be renamed or removed.
pub data NumberChange { name: Text, was: Length?, now: Length? }

pub type Happening =
  | sent
  | number_changed(NumberChange)
  | same_twice(Text)
  | added(Text)
  | edited(Text)
  | removed(Text)
  | reordered
  | signed
  | withdrawn
  | cut
  | message(Message)
  | voided(name: Text, length: Length)  // by an edit to the sheet, with the name it was taken for
  | accepted(name: Text, length: Length, reason: Reason)
  | acceptance_ended(name: Text, length: Length)
  | came_close(name: Text, was: Length, now: Length)  // a new number that counts as the same

// Saved events, and a page that was opened before a deploy, have this case under its first name.
pub Happening is store.Row { same_twice as "confirmed" }
pub Happening is Json { same_twice as "confirmed" }

// `author` is their name at the time. It's none in an event from a release that didn't save it.
pub data Event { at: Moment, author_id: Text, what: Happening, author: Text? = none }

// A history begins when the sheet is sent, so the owner never sees how the draft was written.
pub fn happenings(was: Sail, now: Sail) -> List<Happening> {
  if was.stage is :draft {
    return if now.stage is :draft { [] } else { [:sent] }
  }

  var found = sheet_changes(was.survey.sheet, now.survey.sheet)
    + number_changes(was, now)
    + acceptance_changes(was.survey, now.survey)
  match (was.stage, now.stage) {
    (:measuring, :signed(_)) => found.push(:signed)
    (:signed(_), :measuring) => found.push(:withdrawn)
    (:signed(_), :cut(_)) => found.push(:cut)
    else => {}
  }

  found
}

fn number_changes(was: Sail, now: Sail) -> List<Happening> {
  var found = List<Happening>()
  for measurement in now.survey.sheet.measurements {
    (id, name) = (measurement.id, Text(measurement.details.name))
    change = NumberChange { name, was: was.survey.numbers.get(id), now: now.survey.numbers.get(id) }
    if change.was == change.now {
      if now.same_twice.has(id) and not was.same_twice.has(id) { found.push(:same_twice(name)) }
    } else if change.was is some(first) and change.now is some(second) and now.same_twice.has(id) {
      found.push(:came_close(name, first, second))
    } else if change.was is some(length)
        and was.survey.sheet.measurement(id) is some(earlier)
        and earlier != measurement {
      found.push(:voided(earlier.details.name, length))
    } else {
      found.push(:number_changed(change))
    }
  }

  found
}

// An ending has the name that the number was accepted under, since that may be what has changed.
fn acceptance_changes(was: Survey, now: Survey) -> List<Happening> {
  var found = List<Happening>()
  for measurement in was.sheet.measurements {
    (id, name) = (measurement.id, measurement.details.name)
    if was.acceptances.get(id) == now.acceptances.get(id) { continue }
    if was.acceptances.get(id) is some(ended) { found.push(:acceptance_ended(name, ended.length)) }
    if now.acceptances.get(id) is some(given) {
      found.push(:accepted(name, given.length, given.reason))
    }
  }

  found
}

fn sheet_changes(was: Sheet, now: Sheet) -> List<Happening> {
  found = row_changes(
    with_ranges(was),
    with_ranges(now),
    ((it, _)) => (it.id, Text(it.details.name)),
  ) + row_changes(was.checks, now.checks, it => (it.id, Text(it.details.name)))
  if found.is_empty() and was != now { [:reordered] } else { found }
}

// A new range is told as an edit, without its lengths, which could lead the owner's reading.
fn with_ranges(of: Sheet) -> List<(Measurement, LengthRange?)> {
  of.measurements.map(it => (it, of.ranges.get(it.id)))
}

// `label` gives a row's id and name.
fn row_changes<T: Equal>(was: [T], now: [T], label: fn(T) -> (Int, Text)) -> List<Happening> {
  var found = List<Happening>()
  for row in was {
    (id, name) = label(row)
    if not now.any(it => label(it).0 == id) { found.push(:removed(name)) }
  }

  for row in now {
    (id, name) = label(row)
    if was.has(row) { continue }
    found.push(if was.any(it => label(it).0 == id) { :edited(name) } else { :added(name) })
  }

  found
}
