// The dialogs that add or edit one measurement.
import editing { Draft }
import widgets/dialog
import ../../share/length { Length, Units }
import ../../share/rig { Landmark }
import ../../share/sheet { Measurement, MeasurementDetails }
import ../../src/sheets
import ./layout { Field, FormButtons }
import ./rig_drawing { RigDrawing }

pub view NewMeasurementDialog(sail_id: Text, on.close) {
  var draft = Draft<MeasurementDetails>.blank()

  <dialog.Dialog aria-label="New measurement" on.close={on.close()}>
    <form
      edits={edit @draft}
      key={sail_id}
      on.submit={
        await Server.sheets.add_measurement(sail_id, form)
        form.reset()
        await on.close()
      }
    >
      <h2>"New measurement"</h2>
      <MeasurementFields details={edit @draft}/>
      <FormButtons submit="Add" on.cancel={on.close()}/>
    </form>
  </dialog.Dialog>
}

pub view EditMeasurementDialog(
  sail_id: Text,
  measurement: Measurement,
  length: Length?,
  units: Units,
  on.close,
) {
  var draft = Draft.of(measurement.details)

  <dialog.Dialog aria-label="Measurement" on.close={on.close()}>
    <form
      edits={edit @draft}
      key={measurement.id}
      on.submit={
        await Server.sheets.update_measurement(sail_id, measurement.id, form)
        await on.close()
      }
    >
      <h2>"Edit the measurement"</h2>
      if length is some(number) {
        <div class="alert warning">
          <p>
            "It has been measured as " <strong>{units.show(number)}</strong>
            ". Changing its name or its place on the drawing clears that number. "
            "New instructions or capitals don't."
          </p>
        </div>
      }
      <MeasurementFields details={edit @draft}/>
      <FormButtons submit="Save" on.cancel={on.close()}/>
    </form>
  </dialog.Dialog>
}

view MeasurementFields(edit details: Draft<MeasurementDetails>) {
  <Field label="Name" value={edit @details.name} required/>
  <div>
    <label>"How to take it" <textarea value={edit @details.instructions}></textarea></label>
  </div>
  <label><input type="checkbox" checked={edit @details.span}/>"Show it on the drawing"</label>
  if @details.span.is_on() {
    <div class="pair">
      <LandmarkField label="From" landmark={edit @details.span.start}/>
      <LandmarkField label="To" landmark={edit @details.span.end}/>
    </div>
    if @details.span.value() is some(span) { <div class="preview"><RigDrawing span={span}/></div> }
  }
}

view LandmarkField(label: Str, edit landmark: Draft<Landmark>) {
  <div>
    <label>
      {label}
      <select value={edit @landmark}>
        for choice in Landmark.all { <option value={choice.name}>{choice.label}</option> }
      </select>
    </label>
  </div>
}
