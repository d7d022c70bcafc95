// Where a sailmaker accepts an unexpected number, or takes that back.
import calls
import widgets/dialog
import ../../share/length { Units }
import ../../share/survey { Finding }
import ../../src/acceptances
import ../../src/sails { ShownSail }
import ./layout { Field, FormButtons }
import ./range_parts { range_working }

// What "Same twice" says of the `count` numbers that a sailmaker is asked to accept.
pub fn closeness(units: Units, count: Int = 1) -> Text {
  readings = if count == 1 { "Its last two readings" } else { "The last two readings of each" }
  "{readings} were within {units.show_small(units.allowance)}."
}

// This stays open while the owner measures, so that a change to the number stops the next press.
pub view AcceptDialog(sail: ShownSail, finding: Finding, on.close) {
  live decision = calls.deciding_on(finding)
  live survey = sail.snapshot.survey

  <dialog.Dialog aria-label="Accepting a number" on.close={on.close()}>
    // A reason isn't stored, or it could come back for another number.
    <form
      data-never-store=""
      on.submit={
        await Server.acceptances.give(sail.snapshot.id, @decision.seen, form)
        await on.close()
      }
    >
      <h2>"Accept {finding.measurement.details.name}"</h2>
      <p class="finding">
        if finding.length is some(number) {
          "It stands at " <strong>{@survey.sheet.units.show(number)}</strong> ". "
          {range_working(@survey, finding.measurement.id) else ""}
        } else {
          "Its number has been cleared."
        }
      </p>
      if sail.same_twice.has(finding.measurement.id) {
        <p class="closeness">{closeness(@survey.sheet.units)}</p>
      }
      <Field label="Reason" name="reason" autocomplete="off" required/>
      <p class="muted">
        "The owner sees this before signing off, and it goes on the cutting ticket."
      </p>
      <FormButtons submit="Accept this number" on.cancel={on.close()}/>
    </form>
  </dialog.Dialog>
}

pub view UnacceptButton(sail: ShownSail, finding: Finding) {
  live decision = calls.deciding_on(finding)
  live name = finding.measurement.details.name

  fn take_back() {
    detail = if sail.status is :signed {
      "That withdraws {sail.owner}'s sign-off."
    } else {
      "The loft will have to decide on it again."
    }

    if await dialog.confirm(
      "Take back the acceptance of {@name}?",
      detail: detail,
      accept: "Take it back",
    ) {
      await Server.acceptances.take_back(sail.snapshot.id, @decision.seen)
    }
  }

  <button on.click={await take_back()}>"Take back the acceptance"</button>
}
