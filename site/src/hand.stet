// Which of a sail's measurements is in hand, and so is shown above the rest.
import json { Json }
import page
import storage
import ../../share/asking { next_request }
import ../../share/sheet { Measurement }
import ../../src/sails { ShownSail }

// A measurement as it was when someone picked it or was asked for it. `turn` is new each time.
pub data Held { measurement: Measurement, turn: Text }

pub Held is Json

// The owner's eyes are on the tape, so they hold whatever they're asked for, and only what they do
// here may put another in its place. Someone who can only look holds nothing until they pick one.
pub helper hand(sail: ShownSail) {
  live place = place_to_hold(sail.snapshot.id, is_lasting: sail.may_measure)
  live sheet = sail.snapshot.survey.sheet
  live request = next_request(sail.snapshot.survey, sail.same_twice)

  pub live held = @place.value
  pub live needed_next = if @request is some(asked) { @sheet.measurement(asked.id()) } else { none }

  // What's held, as the sheet has it now, or else what's needed next.
  pub live measurement = if @held is some(it) {
    @sheet.measurement(it.measurement.id)
  } else {
    @needed_next
  }

  task hold_request {
    restart on @held?.measurement.id, @needed_next

    if @held is none and sail.may_measure { hold(@needed_next) }
  }

  // Coming back to this screen counts as picking it again.
  task resume {
    if @held is some(kept) { hold(kept.measurement) }
  }

  // Picking what's already held changes nothing, so a save that's under way still moves on.
  pub fn pick(picked: Measurement) {
    if picked.id != @held?.measurement.id { hold(picked) }
  }

  // Passing none goes on to what's needed next.
  pub fn hold(picked: Measurement?) {
    @place.set(picked.map(it => Held { measurement: it, turn: page.uuid() }))
  }

  // A slow save may end after the owner has picked another, or has picked the same one again.
  pub fn let_go(saved: Held?) { @place.forget(saved) }
}

// What's lasting is kept by the browser's tab, since an owner may look at another screen, and a
// phone may reload. Anything else goes with this screen.
helper place_to_hold(sail_id: Str, is_lasting: Bool) {
  live in_tab = storage.slot<Held?>("in hand {sail_id}", none, area: :session, shows_notice: false)
  var on_screen: Held? = none

  pub live value = if is_lasting { @in_tab.value } else { @on_screen }

  pub fn set(held: Held?) {
    if is_lasting { @in_tab.set(held) } else { @on_screen = held }
  }

  // This goes by the tab's newest value, since this screen may have gone by now.
  pub fn forget(held: Held?) {
    @in_tab.change(it => if it == held { it = none })
  }
}
