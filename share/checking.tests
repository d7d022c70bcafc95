import ./sheet { Check, Measurement, MeasurementDetails, Sheet }

pub fn check_of(parts: List<Int>, whole: Int, kind: CheckKind = :adds_up) -> CheckDetails {
  CheckDetails { name: "A check", kind, parts, whole, tolerance: 10 }
}

// Gives the lengths the ids 1, 2 and so on. A 0 is one that's missing.
pub fn numbers_of(lengths: [Int]) -> Numbers {
  var numbers = Numbers()
  for at, steps in lengths {
    if Length.of(steps) is some(length) { numbers[at + 1] = length }
  }

  numbers
}

pub fn survey_of(lengths: [Int], checks: [CheckDetails]) -> Survey {
  sheet = Sheet {
    units: :metric,
    measurements: List.filled_by(lengths.size, at => Measurement {
      id: at + 1,
      details: MeasurementDetails { name: "Length {at + 1}" },
    }),
    checks: List.filled_by(checks.size, at => Check { id: 101 + at, details: checks[at] }),
    next_id: 200,
  }

  Survey { sheet, numbers: numbers_of(lengths) }
}

fn verdict(kind: CheckKind, lengths: [Int]) -> Verdict {
  judge(check_of([1, 2], 3, kind), numbers_of(lengths))
}

test "a sum passes up to its tolerance, on either side" {
  expect verdict(:adds_up, [300, 400, each(690, 700, 710)]) is :passes(_)
  expect verdict(:adds_up, [300, 400, each(689, 711)]) is :disagrees(_)
}

test "parts may fall short of what they fit within, by any amount" {
  expect verdict(:fits_within, [300, 400, each(690, 9_000)]) is :passes(_)
  expect verdict(:fits_within, [300, 400, 689]) is :disagrees(_)
}

test "a right angle is checked by its diagonal, to the nearest step" {
  expect verdict(:right_angle, [300, 400, each(490, 510)]) is :passes(_)
  expect verdict(:right_angle, [300, 400, each(489, 511, 700)]) is :disagrees(_)

  // These diagonals are 141.42 and 282.84.
  expect verdict(:right_angle, [100, 100, 141])
    == :passes(Comparison { expected: 141, measured: 141 })
  expect verdict(:right_angle, [200, 200, 283])
    == :passes(Comparison { expected: 283, measured: 283 })
}

test "a check waits for a missing measurement, even if the rest would pass without it" (
  kind: CheckKind,
) {
  expect verdict(kind, each([0, 700, 700], [700, 0, 700], [3, 4, 0], [0, 0, 0])) is :waiting
}

test "a survey agrees only when it has every number and passes every check" {
  checks = [check_of([1, 2], 3), check_of([3], 4)]
  expect agrees(survey_of([300, 400, 700, 705, 50], checks))
  expect not agrees(survey_of([300, 400, 700, 711, 50], checks))
  expect not agrees(survey_of([300, 400, 700, 705, 0], checks))
  expect not agrees(survey_of([], []))
}
