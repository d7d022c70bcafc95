// A sail's numbers and checks, under the one measurement that's in hand.
import icons { Icon }
import ../../share/asking { check_failures, failures, progress, to_decide }
import ../../share/sheet { Measurement }
import ../../src/measuring { Reading }
import ../../src/sails { ShownSail }
import ./acceptance_forms { UnacceptButton }
import ./check_list { CheckList }
import ./hand { hand, Held }
import ./measure_form { MeasureForm }
import ./range_parts { AcceptedBy, range_working, RangeBadge }
import ./rig_drawing { RigDrawing }

pub view SurveyPanel(sail: ShownSail) {
  live in_hand = hand(sail)
  live survey = sail.snapshot.survey
  live tally = progress(@survey)

  if @in_hand.measurement is some(measurement) {
    <InHand
      key={measurement.id}
      sail={sail}
      measurement={measurement}
      held={@in_hand.held}
      on.retake={@in_hand.hold(measurement)}
      on.done={@in_hand.let_go(value)}
    />
  } else if @in_hand.held is not none {
    <p class="alert" role="status">"That measurement has been removed from the sheet."</p>
  }
  if @in_hand.needed_next is some(next) and next.id != @in_hand.measurement?.id {
    <div><button on.click={@in_hand.hold(none)}>"Go on to what's needed next"</button></div>
  }
  <div class="columns">
    <section>
      <header>
        <h2>"Measurements"</h2>
        <span class="muted tally">"{@tally.entered} of {@tally.measurements} in"</span>
      </header>
      <ul class="list measurements">
        for measurement in @survey.sheet.measurements {
          <MeasurementRow
            sail={sail}
            measurement={measurement}
            is_in_hand={measurement.id == @in_hand.measurement?.id}
            on.pick={@in_hand.pick(measurement)}
          />
        }
      </ul>
    </section>
    <section>
      <header>
        <h2>"Cross-checks"</h2>
        <span class="muted tally">"{@tally.passing} of {@tally.checks} passing"</span>
      </header>
      <CheckList survey={@survey}/>
    </section>
  </div>
}

view InHand(sail: ShownSail, measurement: Measurement, held: Held?, on.retake, on.done: Held?) {
  // If the loft makes this a different length, what the owner has read off the tape isn't for it.
  live asked = held?.measurement.details else measurement.details
  live survey = sail.snapshot.survey
  live length = @survey.numbers.get(measurement.id)
  live failing = check_failures(@survey, measurement.id)
  live is_with_loft = to_decide(@survey, sail.same_twice).has(measurement.id)
  live is_in_doubt = failures(@survey, measurement.id) > 0 and not @is_with_loft

  <article class="card in-hand" aria-live="polite">
    <div class="stack">
      <hgroup>
        <p class="eyebrow" class.danger={@is_in_doubt}>
          if @length is none {
            "To measure"
          } else if @is_with_loft {
            "For the loft to decide"
          } else if @is_in_doubt {
            "To measure again"
          } else {
            "Measured"
          }
        </p>
        <h2>{measurement.details.name}</h2>
      </hgroup>
      if not measurement.details.instructions.is_blank() {
        <p class="instructions">{measurement.details.instructions}</p>
      }
      if @length is some(number) {
        <p class="so-far">
          "It stands at " <strong>{@survey.sheet.units.show(number)}</strong>
          if @failing > 0 { ", and is in {@failing.with_noun("failing check")}" }
          "."
          if range_working(@survey, measurement.id) is some(working) {
            " " <RangeBadge survey={@survey} id={measurement.id}/> " {working}"
          }
          if @is_in_doubt and sail.may_measure {
            " Take it afresh, and enter what you read, even if it's the same."
          }
        </p>
      }
      if @survey.finding(measurement.id) is some(finding) and finding.acceptance is some(given) {
        <AcceptedBy acceptance={given}/>
        if sail.may_manage {
          <div><UnacceptButton sail={sail} finding={finding}/></div>
        }
      }
      if sail.may_measure and not measurement.details.is_same_length(@asked) {
        <p class="alert warning">
          "The loft has changed this one's name or place since you were asked for “{@asked.name}”. "
          "Look at it again before you enter a number."
        </p>
        <div>
          <button on.click={on.retake()}>"Measure it as it is now"</button>
        </div>
      } else if sail.may_measure {
        <MeasureForm
          reading={Reading { sail_id: sail.snapshot.id, measurement, length: @length }}
          units={@survey.sheet.units}
          is_signed={sail.status is :signed}
          on.done={on.done(held)}
        />
      }
    </div>
    if measurement.details.span is some(span) { <RigDrawing span={span}/> }
  </article>
}

view MeasurementRow(sail: ShownSail, measurement: Measurement, is_in_hand: Bool, on.pick) {
  live survey = sail.snapshot.survey
  live failing = check_failures(@survey, measurement.id)

  <li>
    <button class="plain measurement" aria-current={is_in_hand} on.click={on.pick()}>
      <span class="name">{measurement.details.name}</span>
      if sail.same_twice.has(measurement.id) { <span class="badge">"Same twice"</span> }
      if @failing > 0 { <span class="badge danger">"{@failing} failing"</span> }
      if @survey.numbers.get(measurement.id) is some(length) {
        <strong class="length number">{@survey.sheet.units.show(length)}</strong>
      } else {
        <span class="length muted">"Missing"</span>
      }
      <Icon name={if sail.may_measure { icons.pencil } else { icons.chevron_right }} class="muted"/>
      if range_working(@survey, measurement.id) is some(working) {
        <span class="range muted">
          <RangeBadge survey={@survey} id={measurement.id}/> " {working}"
        </span>
      }
    </button>
  </li>
}
