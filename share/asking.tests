import ./checking { check_of, survey_of }

// 1 + 2 = 3, and 2 + 4 = 5. Nothing checks 6.
fn two_sums(lengths: [Int]) -> Survey {
  survey_of(lengths, [check_of([1, 2], 3), check_of([2, 4], 5)])
}

test "missing measurements are asked for in the sheet's order" {
  expect next_request(two_sums([0, 0, 0, 0, 0, 0]), []) == :measure(1)
  expect next_request(two_sums([100, 0, 300, 0, 0, 0]), []) == :measure(2)
  expect next_request(two_sums([100, 200, 300, 400, 600, 0]), []) == :measure(6)
  expect next_request(two_sums([100, 200, 300, 400, 600, 50]), []) is none
  expect next_request(survey_of([], []), []) is none
}

test "the measurement in the most failures comes first, even before a missing one" {
  expect next_request(two_sums([100, 250, 300, 400, 600, 0]), []) == :measure_again(2)
}

test "a tie goes to a measurement that no passing check vouches for" {
  expect next_request(two_sums([100, 200, 300, 450, 600, 50]), []) == :measure_again(4)
}

test "a number that came out the same twice isn't asked for again" {
  survey = two_sums([100, 250, 300, 400, 600, 0])
  expect next_request(survey, [2]) == :measure_again(1)
  expect next_request(survey, [1, 2, 3, 4, 5]) == :measure(6)
}

test "whichever number is wrong, answering each request truly ends in agreement" (slip: u8) {
  (truth, wrong_at) = ([100, 200, 300, 400, 600], each(0..5))
  var lengths = copy truth, same_twice = List<Int>()
  lengths[wrong_at] += 11 + Int(slip)
  for _ in 0..5 {
    request = next_request(two_sums(lengths), same_twice) else break
    at = request.id() - 1
    if lengths[at] == truth[at] { same_twice.push(request.id()) } else { lengths[at] = truth[at] }
  }

  expect lengths == truth
}

test "a waiting check counts as neither passing nor failing" {
  expect progress(two_sums([100, 250, 300, 400, 0, 0]))
    == Progress { measurements: 6, entered: 4, checks: 2, passing: 0, failing: 1, unexpected: 0 }
}
