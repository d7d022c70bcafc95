// The dialog in which a sailmaker gives a measurement a range, changes it or removes it.
import calls
import widgets/dialog
import ../../share/length { LengthRange, Units }
import ../../src/sheets { Expectation }
import ./layout { FormButtons }
import ./tape_fields { TapeFields, Typed }

pub view RangeDialog(sail_id: Text, expectation: Expectation, units: Units, on.close) {
  live decision = calls.deciding_on(expectation)
  live range = expectation.range

  fn save(shortest: Typed, longest: Typed) {
    (low, high) = (shortest.length(units, "shortest"), longest.length(units, "longest"))
    if high < low {
      fail calls.invalid("The longest can't be less than the shortest.", field: "longest")
    }

    await set(LengthRange { shortest: low, longest: high })
  }

  fn set(to: LengthRange?) {
    await Server.sheets.set_range(sail_id, @decision.seen, to)
    await on.close()
  }

  <dialog.Dialog aria-label="Range" on.close={on.close()}>
    // What's typed isn't stored, or it could come back under another measurement's name.
    // allow(unchecked-edit): `decision` stops a save over someone else's change.
    <form data-never-store="" on.submit={await save(form)}>
      <h2>"Range of {expectation.measurement.details.name}"</h2>
      <p class="muted">
        if @range is some(saved) { "It's now {units.show_range(saved)}. " }
        "A number outside the range can't be signed off unless the loft accepts it."
      </p>
      <TapeFields
        name="shortest"
        legend="Shortest"
        units={units}
        initial={@range?.shortest}
        autofocus
      />
      <TapeFields name="longest" legend="Longest" units={units} initial={@range?.longest}/>
      <FormButtons submit="Save" on.cancel={on.close()}>
        if @range is not none {
          <button type="button" class="ghost" on.click={await set(none)}>"Remove the range"</button>
        }
      </FormButtons>
    </form>
  </dialog.Dialog>
}
