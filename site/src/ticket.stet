// The cutting ticket, which is printed and goes with the cloth.
import fields
import icons { Icon }
import locale
import extra/data_table
import ../../share/sheet { max_rows }
import ../../share/survey { Survey }
import ../../src/sails { ShownSail }
import ./range_parts { AcceptedNumbers }

// There's a ticket only once a sail is marked as cut. Before that, a printout could go out of date.
pub view Ticket(sail: ShownSail) {
  <article class="ticket card stack">
    <header class="row">
      <h2>"Cutting ticket"</h2>
      <button class="end no-print" on.click={Window.print()}>
        <Icon name={icons.printer}/>"Print"
      </button>
    </header>
    <dl>
      <div><dt>"Sail"</dt><dd>{sail.details.name}</dd></div>
      <div>
        <dt>"Boat"</dt><dd>"{sail.boat.name} " <span class="muted">{sail.boat.design}</span></dd>
      </div>
      if sail.snapshot.signed_at is some(at) {
        <div><dt>"Signed off"</dt><dd>"{sail.owner}, {locale.date_time(at)}"</dd></div>
      }
      if sail.cut is some(cut) {
        <div><dt>"Marked as cut"</dt><dd>"{cut.by}, {locale.date_time(cut.at)}"</dd></div>
      }
    </dl>
    <NumberTable survey={sail.snapshot.survey}/>
  </article>
}

data NumberRow { id: Int, name: Text, length: Text }

NumberRow is fields.Fields

// Both reviews and the ticket show this, so each has the acceptances too.
pub view NumberTable(survey: Survey) {
  live rows = survey.sheet.measurements.map(it => NumberRow {
    id: it.id,
    name: it.details.name,
    length: survey.numbers.get(it.id).map(length => survey.sheet.units.show(length)) else "Missing",
  })

  live columns = [
    data_table.column("name", "Measurement", sortable: false, cell_class: "wrap"),
    data_table.column("length", "Length", sortable: false, numeric: true),
  ]
  live table =
    data_table.table(@rows, row => "{row.id}", @columns, data_table.Query { page_size: max_rows })

  <data_table.Table table={@table} label="Numbers" cards={false}/>
  <AcceptedNumbers survey={survey}/>
}
