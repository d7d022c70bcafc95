// Lengths, and how people read and type them.
//
// All the lengths of one sail are whole numbers of its tape's smallest step, which is a millimeter
// or a sixteenth of an inch. So no number is converted or rounded on its way from dock to loft.

// `allowance` is how many steps apart two readings may be, and still count as the same.
pub table Units | label: Str        | steps: Str              | allowance: Size {
  metric        | "Meters"          | "millimeters"           | 5
  imperial      | "Feet and inches" | "sixteenths of an inch" | 3
}

// That's 200 m or 1,041 ft, either of which is well over the tallest mast.
const max_steps = 200_000

// Zero isn't a length, so that it can't stand in for one that nobody took.
pub type Length = Int where 1 <= it <= max_steps

// Nobody reads a hoisted tape to the same step twice.
pub fn Units.are_close(self, first: Length, second: Length) -> Bool {
  // The rules and the code both go by this, so only this claim would notice a mistake in it.
  claim result
    == if self is :metric { -5 <= first - second <= 5 } else { -3 <= first - second <= 3 }

  (first - second).abs() <= @allowance
}

// What the loft expects a length to be. Both ends count as inside.
pub data LengthRange { shortest: Length, longest: Length } where shortest <= longest

pub fn LengthRange.has(self, length: Length) -> Bool { @shortest <= length <= @longest }

const steps_per_meter = 1000
pub const steps_per_inch = 16
const steps_per_foot = 12 * steps_per_inch

// A sixteenth of an inch is exactly 127/80 mm. This rounds, so it's never for an owner's number.
pub fn Units.convert(self, steps: Size, to: Units) -> Size {
  if to == self { return steps }
  if to is :imperial { (steps * 80 + 63) / 127 } else { (steps * 127 + 40) / 80 }
}

// Each end goes to the nearest step that's a length.
pub fn Units.convert_range(self, range: LengthRange, to: Units) -> LengthRange {
  LengthRange {
    shortest: min(max_steps, @convert(range.shortest, to)),
    longest: min(max_steps, @convert(range.longest, to)),
  }
}

// A space that a line can't break at, so that a length stays in one piece with its units.
const tie = "\u{a0}"

// Gives "12.450 m" or "40 ft 10 1/4 in".
pub fn Units.show(self, steps: Size) -> Text {
  if self is :metric { return "{write_meters(steps)}{tie}m" }
  (feet, inches, sixteenths) = feet_and_inches(steps)
  rest = show_inches(inches, sixteenths)
  if feet == 0 { rest } else { "{feet}{tie}ft{tie}{rest}" }
}

// For a difference or a tolerance, which reads better as "20 mm" than as "0.020 m".
pub fn Units.show_small(self, steps: Size) -> Text {
  if self is :metric and steps < steps_per_meter { "{steps}{tie}mm" } else { @show(steps) }
}

pub fn Units.show_range(self, range: LengthRange) -> Text {
  "{@show(range.shortest)} to {@show(range.longest)}"
}

// Gives "12.450", which `read_meters` reads.
pub fn write_meters(steps: Size) -> Text {
  "{steps / steps_per_meter}.{(steps % steps_per_meter).zero_pad(3)}"
}

// Gives the whole feet, the whole inches that are left, and then the sixteenths.
pub fn feet_and_inches(steps: Size) -> (Int, Int, Int) {
  (steps / steps_per_foot, steps % steps_per_foot / steps_per_inch, steps % steps_per_inch)
}

fn show_inches(whole: Int, sixteenths: Int) -> Text {
  if sixteenths == 0 { return "{whole}{tie}in" }
  part = "{fraction(sixteenths)}{tie}in"
  if whole == 0 { part } else { "{whole}{tie}{part}" }
}

// Gives some sixteenths in their lowest terms, such as "3/4".
pub fn fraction(sixteenths: Int) -> Text {
  factor = [8, 4, 2].first_where(it => sixteenths % it == 0) else 1
  "{sixteenths / factor}/{steps_per_inch / factor}"
}

// Reads "12.45" or "12,45". Anything finer than a millimeter is refused, and not rounded.
pub fn read_meters(text: Str) -> Length? {
  with_point = text.trim().replace(",", ".")
  (whole, after_point) = with_point.cut('.')
  decimals = after_point else ""
  if decimals.size > 3 { return none }
  millimeters = try read_count(decimals + "0".repeat(3 - decimals.size))
  Length.of((try read_count(whole)) * steps_per_meter + millimeters)
}

// Some tapes count only inches, so those may be 12 or more if there are no feet.
pub fn read_feet_and_inches(feet: Str, inches: Str, sixteenths: Int) -> Length? {
  (whole_feet, whole_inches) = (try read_count(feet.trim()), try read_count(inches.trim()))
  if (whole_feet > 0 and whole_inches >= 12) or not (0 <= sixteenths < steps_per_inch) {
    return none
  }

  Length.of(whole_feet * steps_per_foot + whole_inches * steps_per_inch + sixteenths)
}

// A blank counts as 0.
fn read_count(digits: Str) -> Int? {
  if digits.is_empty() { return 0 }
  count = try digits.parse_digits(10)
  if count <= max_steps { Int(count) } else { none }
}
