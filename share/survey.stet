// A sheet as it's been filled in, with the owner's numbers and the loft's acceptances.
import ./length { Length, LengthRange }
import ./sheet { Measurement, Sheet }

// The owner's numbers, by the ids of their measurements.
pub type Numbers = Map<Int, Length>

pub type Reason = Text
  where not it.is_blank() and it.char_count() <= 200, "Give a reason of up to 200 characters."

// A sailmaker's word that a number is right, though it's outside its range. It has its own copy of
// both, so it can't come to mean others. `by` is their name at the time.
pub data Acceptance { length: Length, range: LengthRange, reason: Reason, by: Text }

// A sheet with the numbers that have been entered on it, and those that the loft has accepted. This
// is what an owner signs off.
pub data Survey {
  sheet: Sheet,
  numbers: Numbers = Map(),
  acceptances: Map<Int, Acceptance> = Map(),
}

// All that a sailmaker goes by when they accept a number, or take that back.
pub data Finding {
  measurement: Measurement,
  length: Length?,
  range: LengthRange?,
  acceptance: Acceptance?,
}

pub fn Survey.finding(self, id: Int) -> Finding? {
  Finding {
    measurement: try @sheet.measurement(id),
    length: @numbers.get(id),
    range: @sheet.ranges.get(id),
    acceptance: @acceptances.get(id),
  }
}
