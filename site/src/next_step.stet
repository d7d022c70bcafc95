// The banner that says where a sail has got to, with the button that moves it on.
import calls
import icons { Icon }
import locale
import ../../share/asking { next_request, to_decide }
import ../../share/sheet { Measurement }
import ../../src/orders
import ../../src/sails { ShownSail }
import ../../src/sign_offs
import ./acceptance_forms { AcceptDialog, closeness }
import ./reviews { CutReview, SignOffReview }

// There's no banner while there's something to measure, since that is then the next step.
pub view NextStep(sail: ShownSail) {
  live owner = if sail.may_measure { "You" } else { sail.owner }
  var accepting_id: Int? = none

  // This is outside the banner, which comes and goes as the owner measures.
  if @accepting_id is some(id) and sail.snapshot.survey.finding(id) is some(finding) {
    <AcceptDialog key={id} sail={sail} finding={finding} on.close={@accepting_id = none}/>
  }
  match sail.status {
    :draft => <Banner
      title="{sail.owner} can't see this yet"
      detail="Check the sheet, and send it when it's ready."
    >
      <SendButton sail={sail}/>
    </Banner>
    :measuring | :failing => if next_request(sail.snapshot.survey, sail.same_twice) is none {
      <Banner
        tone="failing"
        title="Measuring again hasn't settled it"
        detail="Every number in a failing check came out the same twice. The check may not suit this boat, so talk it over."
      />
    }
    :deciding => <Banner
      tone="deciding"
      title="The loft has to decide on {undecided(sail).map(it => Text(it.details.name)).join(", ")}"
      detail={
        if sail.may_manage {
          closeness(sail.snapshot.survey.sheet.units, count: undecided(sail).size)
            + " Accept a number that's right for this boat, change its range, or talk it over."
        } else {
          "The same reading twice is outside the range that the loft expects. You can go on measuring meanwhile."
        }
      }
    >
      for measurement in undecided(sail) if sail.may_manage {
        <button class="primary named" on.click={@accepting_id = measurement.id}>
          "Review and accept {measurement.details.name}"
        </button>
      }
    </Banner>
    :agreed => if sail.may_measure {
      <Banner
        title="Everything agrees"
        detail="Look your numbers over and sign them off, so that the loft can cut."
      >
        <SignOffReview sail={sail}/>
      </Banner>
    } else {
      <Banner title="Everything agrees" detail="It can be cut once {sail.owner} has signed off."/>
    }
    :signed => <Banner
      tone="done"
      title="{@owner} signed off on {when(sail.snapshot.signed_at)}"
      detail="Any change to the numbers or the sheet withdraws that, until the sail is marked as cut."
    >
      if sail.may_measure { <TakeBackButton sail={sail}/> }
      if sail.may_manage { <CutReview sail={sail}/> }
    </Banner>
    :cut => <Banner
      tone="done"
      title="{sail.cut?.by else ""} cut this sail on {when(sail.cut?.at)}"
      detail="It was cut to the numbers that {sail.owner} signed off, which can no longer change."
    />
  }
}

fn undecided(sail: ShownSail) -> List<Measurement> {
  ids = to_decide(sail.snapshot.survey, sail.same_twice)
  sail.snapshot.survey.sheet.measurements.filter(it => ids.has(it.id))
}

fn when(moment: Moment?) -> Text { moment.map(at => locale.moment_date(at)) else "" }

view Banner(title: Str, detail: Str, tone: Literal = "", children: view()) {
  <div class="banner row {tone}">
    <div class="words" role="status"><h2>{title}</h2><p>{detail}</p></div>
    children()
  </div>
}

view SendButton(sail: ShownSail) {
  live decision = calls.deciding_on(sail.snapshot)

  <button class="primary" on.click={await Server.orders.send(@decision.seen)}>
    <Icon name={icons.send}/>"Send to {sail.owner}"
  </button>
}

view TakeBackButton(sail: ShownSail) {
  live decision = calls.deciding_on(sail.snapshot)

  <button on.click={await Server.sign_offs.take_back(@decision.seen)}>
    "Take back my sign-off"
  </button>
}
