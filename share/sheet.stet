// A sail's sheet is the sailmaker's list of what to measure, and of how the numbers should agree.
import ./length { Length, LengthRange, Units }
import ./names { name_key }
import ./rig { Span }

pub type Title = Text
  where not it.is_blank() and it.char_count() <= 80, "Enter a name of up to 80 characters."

pub type Instructions = Text where it.char_count() <= 600, "Keep this to 600 characters."

const max_tolerance = 10_000

pub type Tolerance = Int where 0 <= it <= max_tolerance, "Enter a whole number from 0 to 10,000."

// `span` is where it goes on the drawing of the rig, if anywhere.
pub data MeasurementDetails { name: Title, instructions: Instructions = "", span: Span? = none }
pub data Measurement { key id: Int, details: MeasurementDetails }

// Whether a number that was taken for one will do for the other. We can't tell a typo from a
// different length, so any other name, or any other place on the drawing, counts as different.
pub fn MeasurementDetails.is_same_length(self, other: MeasurementDetails) -> Bool {
  @span == other.span and (@name == other.name or name_key(@name) == name_key(other.name))
}

// How a check's parts should compare with its whole.
pub table CheckKind | label: Str                                 | sign: Str {
  adds_up           | "They add up to another length"            | "="
  fits_within       | "They fit within another length"           | "≤"
  right_angle       | "They make a right angle, with a diagonal" | "="
}

// `parts` and `whole` are the ids of measurements.
pub data CheckDetails {
  name: Title,
  kind: CheckKind,
  parts: List<Int>,
  whole: Int,
  tolerance: Tolerance,
}

pub data Check { key id: Int, details: CheckDetails }

pub fn CheckDetails.involves(self, measurement_id: Int) -> Bool {
  claim result == (measurement_id == @whole or any id in @parts { id == measurement_id })

  @whole == measurement_id or @parts.has(measurement_id)
}

// The most measurements that a sheet may have, and the most checks.
pub const max_rows = 100

// An id is never used twice, so a new measurement can't inherit the number of one that was removed.
pub data Sheet {
  units: Units,
  measurements: List<Measurement> = [],
  checks: List<Check> = [],
  next_id: Int = 1,
  ranges: Map<Int, LengthRange> = Map(),  // by the ids of the measurements that have one
}

pub fn Sheet.has_measurement(self, id: Int) -> Bool {
  // The rules and the claims go by this, so only this claim would notice a mistake in it.
  claim result == any measurement in @measurements { measurement.id == id }

  @measurements.any(it => it.id == id)
}

pub fn Sheet.measurement(self, id: Int) -> Measurement? {
  claim if result is some(found) {
    found.id == id and @measurements.has(found)
  } else {
    not @has_measurement(id)
  }

  @measurements.first_where(it => it.id == id)
}

// Whether this measurement is on both sheets, and is the same length on each.
pub fn Sheet.asks_same_length(self, earlier: Sheet, id: Int) -> Bool {
  // The rules and the code both go by this, so only this claim would notice a mistake in it.
  claim result
    == (@measurement(id) is some(a)
      and earlier.measurement(id) is some(b)
      and a.details.span == b.details.span
      and name_key(a.details.name) == name_key(b.details.name))

  (some(now), some(was)) = (@measurement(id), earlier.measurement(id)) else return false
  now.details.is_same_length(was.details)
}

// Finds a name that this sheet has twice. One that a measurement already had in `earlier` is let
// by, since an earlier release may have allowed it.
pub fn Sheet.repeated_name(self, earlier: [Measurement]) -> Title? {
  // The rules and the code both go by this, so only this claim would notice a mistake in it.
  claim (result is none) == every it in @measurements {
    (any was in earlier { was.id == it.id and was.details.name == it.details.name })
      or every other in @measurements {
        other.id == it.id or name_key(other.details.name) != name_key(it.details.name)
      }
  }

  newly_named = @measurements.filter(
    it => not earlier.any(was => was.id == it.id and was.details.name == it.details.name)
  )
  if newly_named.is_empty() { return none }
  keys = @measurements.map(it => (it.id, name_key(it.details.name)))
  repeated = try newly_named.first_where(it => {
    own_key = name_key(it.details.name)
    keys.any(((id, other_key)) => id != it.id and other_key == own_key)
  })

  repeated.details.name
}

pub fn Sheet.instructions(self, id: Int) -> Instructions? {
  // The same goes for this.
  claim if @measurement(id) is some(found) { result == found.details.instructions }

  @measurement(id)?.details.instructions
}

// Whether all that a check compares is on this sheet.
pub fn Sheet.can_judge(self, check: CheckDetails) -> Bool {
  @has_measurement(check.whole) and check.parts.all(id => @has_measurement(id))
}

pub fn Sheet.checks_on(self, measurement_id: Int) -> List<Check> {
  @checks.filter(it => it.details.involves(measurement_id))
}

// Returns its id.
pub fn Sheet.add_measurement(edit self, details: MeasurementDetails) -> Int {
  id = @next_id
  @measurements.push(Measurement { id, details })
  @next_id += 1
  id
}

// Passing none removes it.
pub fn Sheet.set_range(edit self, id: Int, range: LengthRange?) {
  claim @ranges.get(id) == range and identical(self, Sheet { ..old self, ranges: @ranges })

  if range is some(given) { @ranges[id] = given } else { _ = @ranges.swap_remove(id) }
}

pub fn Sheet.add_check(edit self, details: CheckDetails) {
  @checks.push(Check { id: @next_id, details })
  @next_id += 1
}

// The same sheet for another tape, with each tolerance and range at that tape's nearest step.
pub fn Sheet.in_units(self, units: Units) -> Sheet {
  var converted = Sheet { ..self, units }
  for edit check in converted.checks {
    check.details.tolerance = min(max_tolerance, @units.convert(check.details.tolerance, units))
  }

  for id, range in @ranges { converted.ranges[id] = @units.convert_range(range, units) }

  converted
}
