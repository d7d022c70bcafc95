// How a sail may change. `State.rules` puts every change through these. `before` is none for a sail
// that's being added, and `after` for one that's being removed.
import ../share/checking { agrees }
import ./sail { Sail }

// Whether this leaves alone all that only a sailmaker may change.
pub fn leaves_lofts_part(before: Sail?, after: Sail?) -> Bool {
  (some(was), some(now)) = (before, after) else return false
  now.survey.sheet == was.survey.sheet
    and now.details == was.details
    and now.sailmaker_id == was.sailmaker_id
    and (now.stage is :draft) == (was.stage is :draft)
    and (now.stage is :cut(_)) == (was.stage is :cut(_))
}

// Whether this leaves alone all that only the owner may change. A number may go with its
// measurement, and a sign-off may be withdrawn, but neither may be given.
pub fn leaves_owners_part(before: Sail?, after: Sail?) -> Bool {
  now = after else return true
  was = before else return now.survey.numbers.is_empty() and now.sign_off() is none
  now.survey.sheet.measurements.all(
    it => now.survey.numbers.get(it.id) == was.survey.numbers.get(it.id)
  ) and (now.sign_off() is none or now.sign_off() == was.sign_off())
}

pub fn signs_only_agreement(before: Sail?, after: Sail?) -> Bool {
  sign_off = after?.sign_off() else return true
  before?.sign_off() == sign_off or agrees(sign_off.survey)
}

// A sign-off is given for the survey that was already saved, and then only kept as it is.
pub fn withdraws_stale_sign_off(before: Sail?, after: Sail?) -> Bool {
  // A rule that allows too much is proved just as well, so this says what it must never let by. No
  // sail comes out of a change to its numbers or its sheet with a sign-off, whether old or new.
  claim if result and after?.survey != before?.survey { after?.sign_off() is none }

  now = after else return true
  sign_off = now.sign_off() else return true
  was = before else return false
  was.survey == now.survey
    and if was.sign_off() is some(given) { sign_off == given } else { sign_off.survey == now.survey }
}

pub fn cuts_only_what_was_signed(before: Sail?, after: Sail?) -> Bool {
  now = after else return true
  :cut(cutting) = now.stage else return true
  was = before else return false
  was.sign_off() == cutting.sign_off and cutting.sign_off.survey == now.survey
}

pub fn stays_on_its_boat(before: Sail?, after: Sail?) -> Bool {
  (some(was), some(now)) = (before, after) else return true
  now.boat_id == was.boat_id and now.survey.sheet.units == was.survey.sheet.units
}

pub fn is_signed_as_it_stands(saved: Sail?) -> Bool {
  sign_off = saved?.sign_off() else return true
  saved?.survey == sign_off.survey
}
