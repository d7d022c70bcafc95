// The form in which an owner types one number.
import calls
import widgets/dialog
import widgets/toasts
import ../../share/length { Units }
import ../../src/measuring { Reading }
import ./tape_fields { TapeFields, Typed }

pub view MeasureForm(reading: Reading, units: Units, is_signed: Bool, on.done) {
  live decision = calls.deciding_on(reading)
  live name = reading.measurement.details.name
  var is_altered = false  // since Save was pressed
  var keys_down = Set<Text>()

  // This runs until the owner pauses.
  action typing() {
    restart if running

    await sleep(1s)
  }

  // A form that's waiting may only hear a key come up. One that it heard go down doesn't count
  // again, since a quick typist's last digit comes up after their Enter.
  fn hear_key(key: Str, is_down: Bool) {
    if key.size != 1 { return }
    if is_down { _ = @keys_down.add(key) } else if @keys_down.swap_remove(key) { return }
    typing()
  }

  // The page holds back keys that are pressed during a save, and gives them to whichever field has
  // the focus when the handler ends. So this form stays until after that, with fields that refuse
  // them, and the page tells the owner. It also outlasts a length that they're halfway through.
  action finish() {
    skip if running

    await sleep(0s)
    await until not typing.running
    await on.done()
  }

  fn may_change() -> Bool {
    if not is_signed { return true }
    detail = "The loft won't be able to cut until you've signed off again."
    await dialog.confirm("Withdraw your sign-off?", detail: detail, accept: "Change the number")
  }

  // Returns false if the owner thinks better of it.
  fn save(typed: Typed) -> Bool {
    length = typed.length(units, "typed")
    if length != reading.length and not await may_change() { return false }
    typing.stop()
    @is_altered = false
    saved = "{@name}: {units.show(length)}"
    await Server.measuring.record(@decision.seen, length)
    toasts.show(saved, kind: :success, duration: 3s)

    // What doesn't come from a key, such as a paste, isn't held back, and goes with the reset.
    not_taken = "The form was busy, so it didn't take what you entered."
    if @is_altered { toasts.show(not_taken, kind: :warning, duration: 0s) }

    finish()
    true
  }

  fn clear() {
    if not await may_change() { return }
    typing.stop()
    await Server.measuring.clear(@decision.seen)
    await until not typing.running
    await on.done()
  }

  // The fields start empty even if there's a number, so that the owner has to read the tape. They
  // aren't stored, or a reload could put one measurement's number under another's name.
  // allow(unchecked-edit): It gives its fields no saved value to start from.
  <form
    data-never-store=""
    aria-label="Measure {@name}"
    on.keydown={hear_key(event.key, is_down: true)}
    on.keyup={hear_key(event.key, is_down: false)}
    on.input={
      @is_altered = true
      typing()
    }
    on.submit={if not finish.running and await save(form) { form.reset() }}
  >
    <TapeFields name="typed" units={units} readonly={finish.running} autofocus/>
    <div class="row">
      <button class="primary">"Save"</button>
      if reading.length is not none {
        <button type="button" class="ghost" on.click={await clear()}>"Clear the number"</button>
      }
    </div>
  </form>
}
