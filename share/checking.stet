// Whether the numbers agree. The server decides by this, and the page shows its working.
import ./length { Length }
import ./sheet { CheckDetails, CheckKind }
import ./survey { Numbers, Survey }

// What a check's parts come to, and what its whole was measured as.
pub data Comparison { expected: Size, measured: Length }

// This is positive if the parts come to more than the whole.
pub fn Comparison.excess(self) -> Int { @expected - @measured }

pub type Verdict = waiting | passes(Comparison) | disagrees(Comparison)

pub fn judge(check: CheckDetails, numbers: Numbers) -> Verdict {
  // A check with a missing measurement never passes, and no other check is left waiting.
  claim (result is :waiting) == not is_measured(check, numbers)

  // Any other passes just when its whole is within the tolerance of what the parts come to.
  claim if result is :passes(found) { is_true_to(found, check, numbers) and is_close(found, check) }
  claim if result is :disagrees(found) {
    is_true_to(found, check, numbers) and not is_close(found, check)
  }

  measured = numbers.get(check.whole) else return :waiting
  if not check.parts.all(id => numbers.has(id)) { return :waiting }

  comparison = Comparison { expected: combine(check, numbers), measured }
  gap = if check.kind is :fits_within { comparison.excess() } else { comparison.excess().abs() }
  if gap <= check.tolerance { :passes(comparison) } else { :disagrees(comparison) }
}

fn combine(check: CheckDetails, numbers: Numbers) -> Size {
  lengths = check.parts.map(id => Int(numbers.get(id) else panic("judge has found every part")))
  if check.kind is :right_angle { nearest_root(lengths.sum(it => it * it)) } else { lengths.sum() }
}

// A diagonal is rounded to the tape's nearest step, so that the gap which is shown is the very one
// that's judged.
fn nearest_root(square: Int) -> Int {
  claim is_nearest_root(result, square)

  root = square.isqrt()
  if square - root * root > root { root + 1 } else { root }
}

// Whether this measurement's number is outside its range, and hasn't been accepted.
pub fn is_unexpected(survey: Survey, id: Int) -> Bool {
  claim result == breaks_range(survey, id)

  (some(range), some(length)) =
    (survey.sheet.ranges.get(id), survey.numbers.get(id)) else return false
  if range.has(length) { return false }
  given = survey.acceptances.get(id) else return true
  given.length != length or given.range != range
}

// Whether a survey is ready to be signed off.
pub fn agrees(survey: Survey) -> Bool {
  // Nothing is left to guess: there's a number for all that the loft asked for, or that a check
  // uses.
  claim if result {
    not survey.sheet.measurements.is_empty()
      and (every measurement in survey.sheet.measurements { survey.numbers.has(measurement.id) })
      and (every check in survey.sheet.checks { is_measured(check.details, survey.numbers) })
  }

  // It's held up by a missing or unexpected number or a check that doesn't pass, and by nothing
  // else.
  claim if not survey.sheet.measurements.is_empty() {
    result
      == ((every measurement in survey.sheet.measurements { survey.numbers.has(measurement.id) })
        and (every check in survey.sheet.checks {
          judge(check.details, survey.numbers) is :passes(_)
        })
        and (every id, _ in survey.sheet.ranges { not breaks_range(survey, id) }))
  }

  not survey.sheet.measurements.is_empty()
    and survey.sheet.measurements.all(it => survey.numbers.has(it.id))
    and survey.sheet.checks.all(it => judge(it.details, survey.numbers) is :passes(_))
    and survey.sheet.ranges.all((id, _) => not is_unexpected(survey, id))
}

// ## What the claims are written in

pub spec fn breaks_range(survey: Survey, id: Int) -> Bool {
  survey.sheet.ranges.get(id) is some(range)
    and survey.numbers.get(id) is some(length)
    and (length < range.shortest or length > range.longest)
    and not (survey.acceptances.get(id) is some(given)
      and given.length == length
      and given.range == range)
}

spec fn is_measured(check: CheckDetails, numbers: Numbers) -> Bool {
  numbers.has(check.whole) and every id in check.parts { numbers.has(id) }
}

spec fn number(numbers: Numbers, id: Int) -> Int { numbers.get(id) else 0 }

spec fn is_true_to(found: Comparison, check: CheckDetails, numbers: Numbers) -> Bool {
  found.measured == number(numbers, check.whole)
    and if check.kind is :right_angle {
      is_nearest_root(
        found.expected,
        check.parts.sum(id => number(numbers, id) * number(numbers, id)),
      )
    } else {
      found.expected == check.parts.sum(id => number(numbers, id))
    }
}

spec fn is_close(found: Comparison, check: CheckDetails) -> Bool {
  found.expected <= found.measured + check.tolerance
    and (check.kind is :fits_within or found.expected >= found.measured - check.tolerance)
}

// The true root is within a half of `root`. Both sides are doubled, to keep the halves whole.
spec fn is_nearest_root(root: Int, square: Int) -> Bool {
  (below, above) = (2 * root - 1, 2 * root + 1)
  root >= 0 and (root == 0 or below * below < 4 * square) and 4 * square < above * above
}
