// The cross-checks, each with its working and its verdict.
import icons { Icon }
import ../../share/checking { Comparison, judge, Verdict }
import ../../share/length { Units }
import ../../share/sheet { Check, CheckDetails, Sheet }
import ../../share/survey { Survey }

table rank(verdict: Verdict) -> Int {
  :disagrees(_) => 0
  :waiting      => 1
  :passes(_)    => 2
}

// Those that fail come first.
pub view CheckList(survey: Survey) {
  live checks = survey.sheet.checks.sorted_by(it => rank(judge(it.details, survey.numbers)))

  if @checks.is_empty() { <p class="muted">"This sheet has no cross-checks."</p> }
  <ul class="list checks">
    for check in @checks { <CheckRow check={check.details} survey={survey}/> }
  </ul>
}

view CheckRow(check: CheckDetails, survey: Survey) {
  live verdict = judge(check, survey.numbers)
  live units = survey.sheet.units

  <li class="check">
    match @verdict {
      :waiting => <Icon name={icons.circle_dashed} class="muted"/>
      :passes(_) => <Icon name={icons.circle_check} class="success"/>
      :disagrees(_) => <Icon name={icons.circle_x} class="danger"/>
    }
    <div>
      <strong>{check.name}</strong>
      <small class="formula">{formula(check, survey.sheet)}</small>
      match @verdict {
        :waiting => <p class="verdict muted">"Waiting for {missing_names(check, survey)}."</p>
        :passes(found) => <p class="verdict">"Passes: {working(found, check, @units)}"</p>
        :disagrees(found) => <p class="verdict danger">"Fails: {working(found, check, @units)}"</p>
      }
    </div>
  </li>
}

// Gives "Luff + Boom height = Masthead to deck, within 20 mm".
pub fn formula(check: CheckDetails, sheet: Sheet) -> Text {
  parts = check.parts.map(id => name_of(sheet, id))
  left = if check.kind is :right_angle {
    "Diagonal of {parts.join(" and ")}"
  } else {
    parts.join(" + ")
  }

  margin = if check.tolerance == 0 {
    ""
  } else {
    ", within {sheet.units.show_small(check.tolerance)}"
  }

  "{left} {check.kind.sign} {name_of(sheet, check.whole)}{margin}"
}

fn name_of(sheet: Sheet, id: Int) -> Text {
  Text((sheet.measurement(id) else panic("a check uses only what's on its sheet")).details.name)
}

fn missing_names(check: CheckDetails, survey: Survey) -> Text {
  missing =
    survey.sheet.measurements.filter(it => check.involves(it.id) and not survey.numbers.has(it.id))
  missing.map(it => Text(it.details.name)).join(", ")
}

// Gives "11.630 m against 11.450 m, 180 mm over."
fn working(found: Comparison, check: CheckDetails, units: Units) -> Text {
  gap = units.show_small(found.excess().abs())
  outcome = if found.excess() == 0 {
    "exactly the same"
  } else if found.excess() > 0 {
    "{gap} over"
  } else if check.kind is :fits_within {
    "{gap} to spare"
  } else {
    "{gap} under"
  }

  "{units.show(found.expected)} against {units.show(found.measured)}, {outcome}."
}
