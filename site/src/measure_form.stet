// The form in which an owner types one number.
import calls
import widgets/dialog
import widgets/toasts
import ../../share/length { Units }
import ../../src/measuring { Reading }
import ./tape_fields { TapeFields, Typed }
import ./typing_guard { typing_guard }

pub view MeasureForm(reading: Reading, units: Units, is_signed: Bool, on.done) {
  live decision = calls.deciding_on(reading)
  live name = reading.measurement.details.name
  live guard = typing_guard(on.done: await on.done())

  fn may_change() -> Bool {
    if not is_signed { return true }
    detail = "The loft won't be able to cut until you've signed off again."
    await dialog.confirm("Withdraw your sign-off?", detail: detail, accept: "Change the number")
  }

  // Returns false if the owner thinks better of it.
  fn save(typed: Typed) -> Bool {
    length = typed.length(units, "typed")
    if length != reading.length and not await may_change() { return false }
    saved = "{@name}: {units.show(length)}"
    await @guard.around_save(() => {
      await Server.measuring.record(@decision.seen, length)
      toasts.show(saved, kind: :success, duration: 3s)
    })

    true
  }

  fn clear() {
    if not await may_change() { return }
    await @guard.around_clearing(() => await Server.measuring.clear(@decision.seen))
  }

  // The fields start empty even if there's a number, so that the owner has to read the tape. They
  // aren't stored, or a reload could put one measurement's number under another's name.
  // allow(unchecked-edit): It gives its fields no saved value to start from.
  <form
    data-never-store=""
    aria-label="Measure {@name}"
    on.keydown={@guard.hear_key_down(event.key)}
    on.keyup={@guard.hear_key_up(event.key)}
    on.input={@guard.hear_input()}
    on.submit={if not @guard.is_closing and await save(form) { form.reset() }}
  >
    <TapeFields name="typed" units={units} readonly={@guard.is_closing} autofocus/>
    <div class="row">
      <button class="primary">"Save"</button>
      if reading.length is not none {
        <button type="button" class="ghost" on.click={await clear()}>"Clear the number"</button>
      }
    </div>
  </form>
}
