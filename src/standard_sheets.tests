import ../share/asking { next_request }
import ../share/checking { agrees, numbers_of }
import ../share/survey { Survey }

// The true lengths of a 32-foot sloop, in the order of the mainsail's sheet.
pub const true_mainsail = [11_450, 10_350, 10_860, 1_100, 3_280, 170, 3_450, 4_020]

fn survey(standard: StandardSheet, lengths: [Int]) -> Survey {
  Survey { sheet: build(standard, :metric), numbers: numbers_of(lengths) }
}

test "a real boat's lengths agree on each standard sheet" {
  expect agrees(survey(:mainsail, true_mainsail))
  expect agrees(survey(:headsail, [11_200, 11_850, 11_540, 310, 3_860, 5_100, 1_500, 6_580]))
  expect agrees(survey(:spinnaker, [11_600, 12_520, 12_810, 3_860, 850, 4_710, 5_430]))
}

test "every standard measurement is covered by a check" (standard: StandardSheet) {
  built = build(standard, :metric)
  expect built.measurements.all(it => not built.checks_on(it.id).is_empty())
}

test "two swapped digits in the luff make it the first to be measured again" {
  var lengths = copy true_mainsail
  lengths[1] = 10_530
  expect next_request(survey(:mainsail, lengths), []) == :measure_again(2)
}

test "tolerances are turned into the nearest sixteenth of an inch, and back" {
  imperial = build(:mainsail, :imperial)
  expect imperial.checks.map(it => Int(it.details.tolerance)) == [13, 6, 38, 0]
  expect imperial.in_units(:metric).checks.map(it => Int(it.details.tolerance)) == [21, 10, 60, 0]
}
