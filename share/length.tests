// The text with a no-break space for each space.
pub fn tied(text: Str) -> Text { text.replace(" ", "\u{a0}") }

expect Units.metric.show(12_450) == tied("12.450 m")
expect Units.metric.show(45) == tied("0.045 m")
expect Units.metric.show_small(999) == tied("999 mm")
expect Units.metric.show_small(1_000) == tied("1.000 m")
expect Units.imperial.show(7_844) == tied("40 ft 10 1/4 in")
expect Units.imperial.show(192) == tied("1 ft 0 in")
expect Units.imperial.show(191) == tied("11 15/16 in")
expect Units.imperial.show_small(6) == tied("3/8 in")
expect Units.imperial.show_small(0) == tied("0 in")

test "meters are read with a point or a comma" {
  expect read_meters(each("12.45", "12,45", " 12.450 ", "012.45")) == 12_450
  expect read_meters(".045") == 45
  expect read_meters(each("3", "3.")) == 3_000
}

test "meters that would need a guess or rounding are refused" {
  expect read_meters(each("", ".", "0", "-1", "1.-5", "1.2345", "1.2.3", "1e2", "12 45", "1.é"))
    is none
  expect read_meters(each("12450", "200.001", "9223372036854775807")) is none
}

test "feet and inches are read with either left blank" {
  expect read_feet_and_inches("40", "10", 4) == 7_844
  expect read_feet_and_inches("2", "", 0) == 384
  expect read_feet_and_inches("", "24", 0) == 384
  expect read_feet_and_inches("", "", 0) is none
  expect read_feet_and_inches("1", each("12", "1.5", "-1"), 0) is none
  expect read_feet_and_inches("1", "1", each(-1, 16)) is none
}

test "every length in meters reads back as it's shown" (length: Length) {
  expect read_meters(Units.metric.show(length).replace(tied(" m"), "")) == length
}

test "every length reads back from the fields that it's put in" (length: Length) {
  (feet, inches, sixteenths) = feet_and_inches(length)
  expect read_feet_and_inches("{feet}", "{inches}", sixteenths) == length
  expect read_meters(write_meters(length)) == length
}

// Adds up text such as "40 ft 10 1/4 in", in sixteenths, as someone would at the cutting table.
fn read_off_ticket(shown: Str) -> Int {
  var total = 0, pending = 0
  for word in shown.split_text(tied(" ")) {
    if word is "ft" | "in" {
      total += pending * if word == "ft" { 12 } else { 1 }
      pending = 0
    } else {
      (over, under) = word.cut('/')
      pending += 16 * (over.to_int() else never) / ((under else "1").to_int() else never)
    }
  }

  total
}

test "feet and inches are saved and shown as the length that was typed" (feet: u8) {
  for inches in 0..12 {
    for sixteenths in 0..16 {
      typed = (Int(feet) * 12 + inches) * 16 + sixteenths
      expect read_feet_and_inches("{feet}", "{inches}", sixteenths) == Length.of(typed)
      expect read_off_ticket(Units.imperial.show(typed)) == typed
    }
  }
}

test "no two lengths are shown alike" (units: Units, length: Length, step: u8) {
  expect units.show(length) != units.show(length + step + 1)
}

test "no length has a space that a line could break at" (units: Units, length: Length) {
  expect not units.show(length).has(' ') and not units.show_small(length).has(' ')
}

test "a range is converted to the nearest steps that are lengths" (range: LengthRange) {
  // In eightieths of a millimeter, a millimeter is 80 and a sixteenth of an inch is 127.
  (from, to, step, new_step) =
    each((Units.metric, Units.imperial, 80, 127), (Units.imperial, Units.metric, 127, 80))
  converted = from.convert_range(range, to)
  for (was, now) in [(range.shortest, converted.shortest), (range.longest, converted.longest)] {
    for other in [now - 1, now + 1] {
      if Length.of(other) is none { continue }
      expect (now * new_step - was * step).abs() <= (other * new_step - was * step).abs()
    }
  }

  expect from.convert_range(range, from) == range
}

expect Units.metric.convert_range(LengthRange { shortest: 1, longest: 1 }, :imperial).shortest == 1
