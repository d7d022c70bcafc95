// The two reviews of a sail's numbers: the owner's before signing off, and the sailmaker's before
// cutting. Each is a dialog, with the button that opens it.
import calls
import fields
import icons { Icon }
import locale
import extra/data_table
import widgets/dialog
import ../../share/sheet { max_rows }
import ../../share/survey { Survey }
import ../../src/history { MessagesSinceSignOff }
import ../../src/sails { ShownSail }
import ../../src/sign_offs
import ./layout { FormButtons }
import ./range_parts { AcceptedNumbers }

pub view SignOffReview(sail: ShownSail) {
  live decision = calls.deciding_on(sail.snapshot)
  var is_reviewing = false

  <button class="primary" on.click={@is_reviewing = true}>
    <Icon name={icons.pen_line}/>"Review and sign off"
  </button>
  if @is_reviewing {
    <dialog.Dialog aria-label="Your sign-off" on.close={@is_reviewing = false}>
      <form on.submit={await Server.sign_offs.give(@decision.seen)}>
        <h2 tabindex="-1" autofocus>"Sign off {sail.details.name}"</h2>
        <p>"The loft will cut your sail to exactly these numbers."</p>
        <NumberTable survey={sail.snapshot.survey}/>
        <FormButtons submit="Sign off these numbers" on.cancel={@is_reviewing = false}/>
      </form>
    </dialog.Dialog>
  }
}

pub view CutReview(sail: ShownSail) {
  live decision = calls.deciding_on(sail.snapshot)
  var is_reviewing = false

  // A connection that has died can leave the screen behind, and no message would stop the cut.
  <button
    class="primary"
    on.click={
      @is_reviewing = true
      Server.refresh()
    }
  >
    <Icon name={icons.scissors}/>"Review and cut"
  </button>
  if @is_reviewing {
    <dialog.Dialog aria-label="Cutting" on.close={@is_reviewing = false}>
      <form on.submit={await Server.sign_offs.mark_cut(@decision.seen)}>
        // The focus starts here, so that a second press of Enter can't cut.
        <h2 tabindex="-1" autofocus>"Cut {sail.details.name}"</h2>
        <p>"Mark it before you touch the cloth. That locks these numbers for good."</p>
        <OwnersMessages messages={sail.since_sign_off}/>
        <NumberTable survey={sail.snapshot.survey}/>

        // On a long sheet, one may have come while the top was out of view.
        count = sail.since_sign_off.newest.size
        if count > 0 {
          <p class="warning">
            "Read the owner's {count.with_noun("message")} above before you cut."
          </p>
        }
        <FormButtons submit="Mark as cut" on.cancel={@is_reviewing = false}/>
      </form>
    </dialog.Dialog>
  }
}

view OwnersMessages(messages: MessagesSinceSignOff) {
  <div role="status">
    if messages.newest.is_empty() {
      <p class="muted">"The owner hasn't written since signing off."</p>
    } else {
      <div class="alert warning">
        <div class="messages">
          <strong>"The owner has written since signing off."</strong>
          for message in messages.newest {
            <div class="sent">
              <time class="muted" datetime="{message.at}">{locale.date_time(message.at)}</time>
              <blockquote class="message">{message.text}</blockquote>
            </div>
          }
          if messages.has_more { <p>"There are more under “Messages and history”."</p> }
        </div>
      </div>
    }
  </div>
}

data NumberRow { id: Int, name: Text, length: Text }

NumberRow is fields.Fields

// The ticket shows this too, so it has just what was reviewed, with the acceptances.
pub view NumberTable(survey: Survey) {
  live rows = survey.sheet.measurements.map(it => NumberRow {
    id: it.id,
    name: it.details.name,
    length: survey.numbers.get(it.id).map(length => survey.sheet.units.show(length)) else "Missing",
  })

  live columns = [
    data_table.column("name", "Measurement", sortable: false, cell_class: "wrap"),
    data_table.column("length", "Length", sortable: false, numeric: true),
  ]
  live table =
    data_table.table(@rows, row => "{row.id}", @columns, data_table.Query { page_size: max_rows })

  <data_table.Table table={@table} label="Numbers" cards={false}/>
  <AcceptedNumbers survey={survey}/>
}
