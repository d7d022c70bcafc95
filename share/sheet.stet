// A sail's sheet is the sailmaker's list of what to measure, and of how the numbers should agree.
import ./length { Length, Units }

pub type Title = Text
  where not it.is_blank() and it.char_count() <= 80, "Enter a name of up to 80 characters."

pub type Instructions = Text where it.char_count() <= 600, "Keep this to 600 characters."
pub type Tolerance = Int where 0 <= it <= 10_000, "Enter a whole number from 0 to 10,000."

pub data MeasurementDetails { name: Title, instructions: Instructions = "" }
pub data Measurement { key id: Int, details: MeasurementDetails }

// How a check's parts should compare with its whole.
pub table CheckKind | label: Str                                 | sign: Str {
  adds_up           | "They add up to another length"            | "="
  fits_within       | "They fit within another length"           | "≤"
  right_angle       | "They make a right angle, with a diagonal" | "="
}

// `parts` and `whole` are the ids of measurements.
pub data CheckDetails {
  name: Title,
  kind: CheckKind,
  parts: List<Int>,
  whole: Int,
  tolerance: Tolerance,
}

pub data Check { key id: Int, details: CheckDetails }

pub fn CheckDetails.involves(self, measurement_id: Int) -> Bool {
  @whole == measurement_id or @parts.has(measurement_id)
}

// An id is never used twice, so a new measurement can't inherit the number of one that was removed.
pub data Sheet {
  units: Units,
  measurements: List<Measurement> = [],
  checks: List<Check> = [],
  next_id: Int = 1,
}

pub fn Sheet.has_measurement(self, id: Int) -> Bool { @measurements.any(it => it.id == id) }

pub fn Sheet.checks_on(self, measurement_id: Int) -> List<Check> {
  @checks.filter(it => it.details.involves(measurement_id))
}

// The owner's numbers, by the ids of their measurements.
pub type Numbers = Map<Int, Length>

// A sheet with the numbers that have been entered on it. This is what an owner signs off.
pub data Survey { sheet: Sheet, numbers: Numbers = Map() }
