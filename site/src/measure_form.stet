// The form in which an owner types one number.
import calls
import widgets/dialog
import widgets/toasts
import ../../share/length { fraction, Length, read_feet_and_inches, read_meters, Units }
import ../../src/measuring { Reading }

pub view MeasureForm(reading: Reading, units: Units, is_signed: Bool, on.done) {
  live decision = calls.deciding_on(reading)
  live name = reading.measurement.details.name

  fn may_change() -> Bool {
    if not is_signed { return true }
    detail = "The loft won't be able to cut until you've signed off again."
    await dialog.confirm("Withdraw your sign-off?", detail: detail, accept: "Change the number")
  }

  // Returns false if the owner thinks better of it.
  fn save(meters: Text = "", feet: Text = "", inches: Text = "", sixteenths: Int = 0) -> Bool {
    length = if units is :metric {
      metric_length(meters)
    } else {
      imperial_length(feet, inches, sixteenths)
    }

    if length != reading.length and not await may_change() { return false }
    saved = "{@name}: {units.show(length)}"
    await Server.measuring.record(@decision.seen, length)
    toasts.show(saved, kind: :success, duration: 3s)
    await on.done()
    true
  }

  fn clear() {
    if not await may_change() { return }
    await Server.measuring.clear(@decision.seen)
    await on.done()
  }

  // The fields start empty even if there's a number, so that the owner has to read the tape. They
  // aren't stored, or a reload could put one measurement's number under another's name.
  <form
    data-never-store=""
    aria-label="Measure {@name}"
    on.submit={if await save(form) { form.reset() }}
  >
    <fieldset name="length" class="tape-fields">
      if units is :metric { <MetricFields/> } else { <ImperialFields/> }
    </fieldset>
    <div class="row">
      <button class="primary">"Save"</button>
      if reading.length is not none {
        <button type="button" class="ghost" on.click={await clear()}>"Clear the number"</button>
      }
    </div>
  </form>
}

fn metric_length(meters: Str) -> Length {
  read_meters(meters) else fail calls.invalid(
    "Enter meters to the nearest millimeter, such as 10.350, from 0.001 to 200.",
    field: "length",
  )
}

fn imperial_length(feet: Str, inches: Str, sixteenths: Int) -> Length {
  read_feet_and_inches(feet, inches, sixteenths) else fail calls.invalid(
    "Enter whole feet, and whole inches under 12. Then choose any fraction.",
    field: "length",
  )
}

view MetricFields() {
  <label class="input">
    <input
      name="meters"
      aria-label="Meters"
      inputmode="decimal"
      autocomplete="off"
      placeholder="0.000"
      autofocus
    />
    <span>"m"</span>
  </label>
}

view ImperialFields() {
  <label class="input">
    <input
      name="feet"
      aria-label="Feet"
      inputmode="numeric"
      autocomplete="off"
      placeholder="0"
      autofocus
    />
    <span>"ft"</span>
  </label>
  <label class="input">
    <input
      name="inches"
      aria-label="Inches"
      inputmode="numeric"
      autocomplete="off"
      placeholder="0"
    />
    <span>"in"</span>
  </label>
  <select name="sixteenths" aria-label="Fraction of an inch">
    <option value="0">"+ 0"</option>
    for sixteenths in 1..16 {
      <option value={sixteenths}>"+ {fraction(sixteenths)}"</option>
    }
  </select>
}
