// How a number compares with the range that the loft expects.
import ../../share/checking { is_unexpected }
import ../../share/survey { Acceptance, Survey }

// Gives "The loft expects 10.250 m to 10.450 m. It's 200 mm under." A range could lead the owner's
// reading, so this is none until there's a number.
pub fn range_working(survey: Survey, id: Int) -> Text? {
  (length, range) = (try survey.numbers.get(id), try survey.sheet.ranges.get(id))
  units = survey.sheet.units
  gap = if length < range.shortest {
    " It's {units.show_small(range.shortest - length)} under."
  } else if length > range.longest {
    " It's {units.show_small(length - range.longest)} over."
  } else {
    ""
  }

  "The loft expects {units.show_range(range)}.{gap}"
}

pub view RangeBadge(survey: Survey, id: Int) {
  if is_unexpected(survey, id) {
    <span class="badge danger">"Unexpected"</span>
  } else if survey.acceptances.has(id) {
    <span class="badge warning">"Accepted"</span>
  }
}

pub view AcceptedBy(acceptance: Acceptance) {
  <p class="reason">
    "Accepted by " <bdi>{acceptance.by}</bdi> ": “" <bdi>{acceptance.reason}</bdi> "”"
  </p>
}

pub view AcceptedNumbers(survey: Survey) {
  for measurement in survey.sheet.measurements {
    acceptance = survey.acceptances.get(measurement.id) else continue
    <div class="alert warning">
      <div class="accepted">
        <p>
          <strong>
            <bdi>{measurement.details.name}</bdi>
            " is {survey.sheet.units.show(acceptance.length)}."
          </strong>
          " {range_working(survey, measurement.id) else ""}"
        </p>
        <AcceptedBy acceptance={acceptance}/>
      </div>
    </div>
  }
}
