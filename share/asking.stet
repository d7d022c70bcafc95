// Which measurement to ask the owner for next.
import ./checking { breaks_range, is_unexpected, judge }
import ./sheet { CheckDetails }
import ./survey { Survey }

// Each has the id of a measurement.
pub type Request = measure_again(Int) | measure(Int)

pub fn Request.id(self) -> Int {
  claim self == :measure_again(result) or self == :measure(result)

  match self {
    :measure_again(id) | :measure(id) => id
  }
}

// One for each failing check that uses this measurement, and one more if its number is unexpected.
pub fn failures(survey: Survey, id: Int) -> Int {
  claim result == all_failures(survey, id)

  check_failures(survey, id) + if is_unexpected(survey, id) { 1 } else { 0 }
}

// How many of the checks that use this measurement disagree.
pub fn check_failures(survey: Survey, id: Int) -> Int {
  claim result == failing_checks(survey, id)

  // It blames no number that no check disputes.
  claim (result > 0) == any check in survey.sheet.checks {
    check.details.involves(id) and judge(check.details, survey.numbers) is :disagrees(_)
  }

  survey.sheet.checks.count(
    it => it.details.involves(id) and judge(it.details, survey.numbers) is :disagrees(_)
  )
}

// How many of them pass, and so vouch for it.
pub fn passes(survey: Survey, id: Int) -> Int {
  claim result == passing_checks(survey, id)

  survey.sheet.checks.count(
    it => it.details.involves(id) and judge(it.details, survey.numbers) is :passes(_)
  )
}

// `same_twice` has the measurements that were taken again and came out close. To ask for one of
// those a third time would tell us nothing.
pub fn next_request(survey: Survey, same_twice: [Int]) -> Request? {
  // It asks again for a measurement in the most failures, and does that before anything else.
  claim if result is some(:measure_again(id)) {
    all_failures(survey, id) > 0
      and not same_twice.has(id)
      and every other in survey.sheet.measurements {
        same_twice.has(other.id) or all_failures(survey, other.id) <= all_failures(survey, id)
      }
  } else {
    every other in survey.sheet.measurements {
      same_twice.has(other.id) or all_failures(survey, other.id) == 0
    }
  }

  // A tie goes to the one that the fewest checks vouch for.
  claim if result is some(:measure_again(id)) {
    every other in survey.sheet.measurements {
      same_twice.has(other.id)
        or all_failures(survey, other.id) < all_failures(survey, id)
        or passing_checks(survey, other.id) >= passing_checks(survey, id)
    }
  }

  // What's asked for again has a number. What's asked for as missing has none, and is the first
  // such.
  claim if result is some(:measure_again(id)) { survey.numbers.has(id) }
  claim if result is some(:measure(id)) {
    not survey.numbers.has(id) and any at, asked in survey.sheet.measurements {
      asked.id == id
        and every earlier in survey.sheet.measurements[..at] { survey.numbers.has(earlier.id) }
    }
  }

  // The owner is never sent for something that isn't on the sheet, or let go with a number missing.
  claim if result is some(request) {
    survey.sheet.has_measurement(request.id())
  } else {
    every measurement in survey.sheet.measurements { survey.numbers.has(measurement.id) }
  }

  if likeliest_culprit(survey, same_twice) is some(id) { return :measure_again(id) }
  missing = try survey.sheet.measurements.first_where(it => not survey.numbers.has(it.id))
  :measure(missing.id)
}

// A tie goes to the one that the fewest checks vouch for, and then to the first on the sheet.
fn likeliest_culprit(survey: Survey, same_twice: [Int]) -> Int? {
  suspects = survey.sheet.measurements.filter(
    it => failures(survey, it.id) > 0 and not same_twice.has(it.id)
  )
  worst = try suspects.max_by(it => failures(survey, it.id))
  tied = suspects.filter(it => failures(survey, it.id) == failures(survey, worst.id))
  (tied.min_by(it => passes(survey, it.id)) else worst).id
}

// Measuring again has settled nothing about these, so the loft has to decide on them.
pub fn to_decide(survey: Survey, same_twice: [Int]) -> List<Int> {
  claim every id: Int {
    result.has(id) == (same_twice.has(id) and breaks_range(survey, id))
  }

  same_twice.filter(id => is_unexpected(survey, id))
}

pub data Progress {
  measurements: Int,
  entered: Int,
  checks: Int,
  passing: Int,
  failing: Int,
  unexpected: Int,
}

pub fn Progress.has_failures(self) -> Bool { @failing > 0 or @unexpected > 0 }

pub fn progress(survey: Survey) -> Progress {
  spec measurements = survey.sheet.measurements
  spec checks = survey.sheet.checks
  spec numbers = survey.numbers
  claim result.measurements == measurements.size and result.checks == checks.size
  claim result.entered == measurements.count(it => numbers.has(it.id))
  claim result.passing == checks.count(it => judge(it.details, numbers) is :passes(_))
  claim result.failing == checks.count(it => judge(it.details, numbers) is :disagrees(_))
  claim result.unexpected == measurements.count(it => breaks_range(survey, it.id))

  verdicts = survey.sheet.checks.map(it => judge(it.details, survey.numbers))
  Progress {
    measurements: survey.sheet.measurements.size,
    entered: survey.sheet.measurements.count(it => survey.numbers.has(it.id)),
    checks: verdicts.size,
    passing: verdicts.count(it => it is :passes(_)),
    failing: verdicts.count(it => it is :disagrees(_)),
    unexpected: survey.sheet.measurements.count(it => is_unexpected(survey, it.id)),
  }
}

// ## What the claims are written in

spec fn all_failures(survey: Survey, id: Int) -> Int {
  failing_checks(survey, id) + if breaks_range(survey, id) { 1 } else { 0 }
}

spec fn failing_checks(survey: Survey, id: Int) -> Int {
  survey.sheet.checks.count(
    it => compares(it.details, id) and judge(it.details, survey.numbers) is :disagrees(_)
  )
}

spec fn passing_checks(survey: Survey, id: Int) -> Int {
  survey.sheet.checks.count(
    it => compares(it.details, id) and judge(it.details, survey.numbers) is :passes(_)
  )
}

spec fn compares(check: CheckDetails, id: Int) -> Bool { check.whole == id or check.parts.has(id) }
