// Where a sailmaker lists a sail's measurements and cross-checks.
import calls
import icons { Icon }
import extra/sortable { Sortable }
import widgets/dialog
import ../../share/length { Length }
import ../../share/sheet { Check, Measurement, Sheet }
import ../../share/survey { Numbers }
import ../../src/sails { ShownSail }
import ../../src/sheets { Expectation }
import ./check_forms { EditCheckDialog, NewCheckDialog }
import ./check_list { formula }
import ./measurement_forms { EditMeasurementDialog, NewMeasurementDialog }
import ./range_form { RangeDialog }

pub view SheetEditor(sail: ShownSail) {
  live sail_id = sail.snapshot.id
  live sheet = sail.snapshot.survey.sheet

  if sail.status is :signed {
    <p class="alert warning">"Any change here withdraws {sail.owner}'s sign-off."</p>
  }
  <div class="columns">
    <MeasurementsSection sail_id={@sail_id} sheet={@sheet} numbers={sail.snapshot.survey.numbers}/>
    <ChecksSection sail_id={@sail_id} sheet={@sheet}/>
  </div>
}

view MeasurementsSection(sail_id: Text, sheet: Sheet, numbers: Numbers) {
  var is_adding = false

  <section>
    <header>
      <h2>"Measurements"</h2>
      <button class="small" on.click={@is_adding = true}>
        <Icon name={icons.plus}/>"Add a measurement"
      </button>
    </header>
    if sheet.measurements.is_empty() {
      <p class="empty">"List what the owner should measure, in the order to take them."</p>
    }
    <Sortable
      items={with_pending_moves(sail_id, sheet.measurements)}
      id={it => it.id}
      name={it => Text(it.details.name)}
      label="Measurements"
      by_handle_only={true}
      on.move={Server.sheets.move_measurement(sail_id, value.id, value.before)}
    >
      view row(measurement) {
        <MeasurementRow
          sail_id={sail_id}
          sheet={sheet}
          measurement={measurement}
          length={numbers.get(measurement.id)}
        />
      }
    </Sortable>
    if @is_adding {
      <NewMeasurementDialog sail_id={sail_id} on.close={@is_adding = false}/>
    }
  </section>
}

// A row stays where it was dropped while the server is being told.
fn with_pending_moves(sail_id: Str, measurements: List<Measurement>) -> List<Measurement> {
  var rows = copy measurements
  for call in Server.sheets.move_measurement.pending {
    if call.args.sail_id != sail_id { continue }
    moved = rows.remove(rows.find_where(it => it.id == call.args.id) else continue)
    rows.insert(rows.find_where(it => it.id == call.args.before_id) else rows.size, moved)
  }

  rows
}

view MeasurementRow(sail_id: Text, sheet: Sheet, measurement: Measurement, length: Length?) {
  live decision = calls.deciding_on(measurement)
  live name = measurement.details.name
  live check_count = sheet.checks_on(measurement.id).size
  live range = sheet.ranges.get(measurement.id)
  var is_editing = false
  var is_setting_range = false

  <div class="sheet-row">
    <div>
      <strong>{@name}</strong>
      if @range is some(given) {
        <small class="range">"Expected {sheet.units.show_range(given)}"</small>
      }
      if @check_count == 0 {
        <small class="coverage warning">"No check would catch a slip in this"</small>
      } else {
        <small class="coverage muted">"In {@check_count.with_noun("check")}"</small>
      }
    </div>
    <button class="ghost small" aria-label="Range of {@name}" on.click={@is_setting_range = true}>
      "Range"
    </button>
    <RowButtons
      name={@name}
      on.edit={@is_editing = true}
      on.remove={await Server.sheets.remove_measurement(sail_id, @decision.seen)}
    />
    if @is_editing {
      <EditMeasurementDialog
        sail_id={sail_id}
        measurement={measurement}
        length={length}
        units={sheet.units}
        on.close={@is_editing = false}
      />
    }
    if @is_setting_range {
      <RangeDialog
        sail_id={sail_id}
        expectation={Expectation { measurement, range: @range }}
        units={sheet.units}
        on.close={@is_setting_range = false}
      />
    }
  </div>
}

view ChecksSection(sail_id: Text, sheet: Sheet) {
  var is_adding = false

  <section>
    <header>
      <h2>"Cross-checks"</h2>
      <button class="small" disabled={sheet.measurements.size < 2} on.click={@is_adding = true}>
        <Icon name={icons.plus}/>"Add a check"
      </button>
    </header>
    if sheet.checks.is_empty() {
      <p class="empty">
        "A check compares two or more measurements, such as two short lengths with a long one."
      </p>
    }
    <ul class="list">
      for check in sheet.checks {
        <CheckRow sail_id={sail_id} sheet={sheet} check={check}/>
      }
    </ul>
    if @is_adding {
      <NewCheckDialog sail_id={sail_id} sheet={sheet} on.close={@is_adding = false}/>
    }
  </section>
}

view CheckRow(sail_id: Text, sheet: Sheet, check: Check) {
  live decision = calls.deciding_on(check)
  var is_editing = false

  <li class="sheet-row">
    <div>
      <strong>{check.details.name}</strong>
      <small class="formula">{formula(check.details, sheet)}</small>
    </div>
    <RowButtons
      name={check.details.name}
      on.edit={@is_editing = true}
      on.remove={await Server.sheets.remove_check(sail_id, @decision.seen)}
    />
    if @is_editing {
      <EditCheckDialog
        sail_id={sail_id}
        sheet={sheet}
        check={check}
        on.close={@is_editing = false}
      />
    }
  </li>
}

view RowButtons(name: Str, on.edit, on.remove) {
  <button class="ghost icon" aria-label="Edit {name}" on.click={on.edit()}>
    <Icon name={icons.pencil}/>
  </button>
  <button
    class="ghost icon"
    aria-label="Remove {name}"
    on.click={
      if await dialog.confirm("Remove {name}?", accept: "Remove", is_destructive: true) {
        await on.remove()
      }
    }
  >
    <Icon name={icons.trash_2}/>
  </button>
}
