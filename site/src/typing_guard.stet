// Keeps what an owner types while their form waits for the server out of the next measurement's.
import widgets/toasts

// The form reports its keys and input here. `on.done` runs once the next form may take its place.
pub helper typing_guard(on.done) {
  var has_input = false  // since the save began
  var keys_down = Set<Text>()

  // While this is true, the form has to refuse typing, and not save again.
  pub live is_closing = close.running

  // This runs until the owner pauses.
  action typing() {
    restart if running

    await sleep(1s)
  }

  pub fn hear_key_down(key: Str) {
    if not is_character(key) { return }
    _ = @keys_down.add(key)
    typing()
  }

  // A form that's waiting may only hear a key come up. One that it heard go down doesn't count
  // again, since a quick typist's last digit comes up after their Enter.
  pub fn hear_key_up(key: Str) {
    if is_character(key) and not @keys_down.swap_remove(key) { typing() }
  }

  pub fn hear_input() {
    @has_input = true
    typing()
  }

  // A save makes its form busy, and the page then holds back the keys that are pressed. When the
  // handler ends, it gives them to whichever field has the focus. So this form has to still be
  // there, with fields that refuse them, and the page then tells the owner.
  pub fn around_save<E>(save: fn() fails E) {
    typing.stop()
    @has_input = false
    await save()

    // What doesn't come from a key, such as a paste, isn't held back, and goes with the reset.
    not_taken = "The form was busy, so it didn't take what you entered."
    if @has_input { toasts.show(not_taken, kind: :warning, duration: 0s) }

    close()
  }

  action close() {
    skip if running

    await sleep(0s)  // This lets the form's handler end first.
    await hand_over()
  }

  // Clearing makes only its button busy, so the fields take what's typed, and nothing is held back.
  // If they go with text in them, the page tells the owner by itself.
  pub fn around_clearing<E>(clear: fn() fails E) {
    typing.stop()
    await clear()
    await hand_over()
  }

  // The rest of a length that the owner is halfway through mustn't go to the next form.
  fn hand_over() {
    await until not typing.running
    await on.done()
  }
}

// Any key that can be part of a length is named by its one byte, unlike "Enter" or "Tab".
fn is_character(key: Str) -> Bool { key.size == 1 }
