// The rules about one sail, which state.stet puts every change through. They're in the same groups
// here, and each is headed by its sentence. `before` is none for a sail that's being added, and
// `after` for one that's being removed.
import ../share/checking { agrees }
import ./sail { Sail }

// ## Orders

// Rule: a sail keeps its boat and its units.
pub fn keeps_boat_and_units(before: read Sail?, after: read Sail?) -> Bool {
  (some(was), some(now)) = (before, after) else return true
  now.boat_id == was.boat_id and now.survey.sheet.units == was.survey.sheet.units
}

// Rule: a sail that's been sent never goes back to being a draft.
// A draft is hidden from its owner, and a change to one leaves no history.
pub fn never_back_to_draft(before: read Sail?, after: read Sail?) -> Bool {
  (some(was), some(now)) = (before, after) else return true
  was.stage is :draft or now.stage is not :draft
}

// ## Sheets

// Rule: only a sailmaker writes a sheet or cuts a sail.
// Whether this leaves alone all that only a sailmaker may change.
pub fn leaves_sheet_and_cut(before: read Sail?, after: read Sail?) -> Bool {
  (some(was), some(now)) = (before, after) else return false
  now.survey.sheet == was.survey.sheet
    and now.details == was.details
    and now.sailmaker_id == was.sailmaker_id
    and (now.stage is :draft) == (was.stage is :draft)
    and (now.stage is :cut(_)) == (was.stage is :cut(_))
}

// Rule: a sheet takes no name that it already has.
// A cutting ticket tells measurements apart only by their names.
pub fn takes_no_name_it_has(before: read Sail?, after: read Sail?) -> Bool {
  claim if before is some(earlier) and after is some(later) {
    if identical(later.survey.sheet, earlier.survey.sheet) { result }
  }

  now = after else return true
  was = before else return now.survey.sheet.repeated_name([]) is none
  now.survey.sheet.repeated_name(was.survey.sheet.measurements) is none
}

// ## Numbers

// Rule: only the owner enters numbers or signs off.
// Whether this leaves alone all that only the owner may change. A number and its "Same twice" go
// when their measurement does, or becomes a different length. "Same twice" also goes when its
// instructions change, and a sign-off may be withdrawn. None of them may be given.
pub fn leaves_numbers_and_sign_off(before: read Sail?, after: read Sail?) -> Bool {
  // It never lets by a new number or a new "Same twice", even one that's off the sheet.
  claim if result and after is some(changed) {
    (every id, length in changed.survey.numbers { before?.survey.numbers.get(id) == length })
      and (every id in changed.same_twice { before?.same_twice.has(id) == true })
  }

  now = after else return true
  was = before
    else return now.survey.numbers.is_empty()
      and now.same_twice.is_empty()
      and now.sign_off() is none

  gives_nothing = now.survey.numbers.all((id, length) => was.survey.numbers.get(id) == length)
    and now.same_twice.all(id => was.same_twice.has(id))
    and (now.sign_off() is none or now.sign_off() == was.sign_off())

  // A measurement keeps what it had, and one that's new or different starts with nothing.
  keeps_the_rest = now.survey.sheet.measurements.all(it => {
    is_same = now.survey.sheet.asks_same_length(was.survey.sheet, it.id)
    is_reworded = now.survey.sheet.instructions(it.id) != was.survey.sheet.instructions(it.id)
    now.survey.numbers.has(it.id) == (is_same and was.survey.numbers.has(it.id))
      and now.same_twice.has(it.id) == (is_same and not is_reworded and was.same_twice.has(it.id))
  })

  gives_nothing and keeps_the_rest
}

// Rule: a number keeps the name and place that it was taken for.
// This binds the owner too, since a sailmaker may own the boat.
pub fn number_keeps_name_and_place(before: read Sail?, after: read Sail?) -> Bool {
  now = after else return true
  was = before else return now.survey.numbers.is_empty()
  now.survey.sheet.measurements.all(it => {
    not now.survey.numbers.has(it.id) or now.survey.sheet.asks_same_length(was.survey.sheet, it.id)
  })
}

// Rule: only a close reading counts as the same twice.
// The owner isn't asked again for a number that's the same twice, so a false one could hide a slip.
pub fn only_close_is_same_twice(before: read Sail?, after: read Sail?) -> Bool {
  now = after else return true
  was = before else return now.same_twice.is_empty()
  now.same_twice.all(id => {
    stays_close = match (was.survey.numbers.get(id), now.survey.numbers.get(id)) {
      (some(earlier), some(later)) => was.survey.sheet.units.are_close(earlier, later)
      (none, none) => was.same_twice.has(id)
      else => false
    }

    stays_close and now.survey.sheet.instructions(id) == was.survey.sheet.instructions(id)
  })
}

// ## Acceptances

// Rule: only a sailmaker accepts a number or takes that back.
// An owner gives no acceptance, and ends one only by changing its number.
pub fn leaves_acceptances(before: read Sail?, after: read Sail?) -> Bool {
  claim if before is some(earlier) and after is some(later) {
    if identical(later.survey, earlier.survey) { result }
  }

  (some(was), some(now)) = (before, after) else return false
  gives_no_acceptance(was, now) and was.survey.acceptances.all((id, _) => {
    now.survey.acceptances.has(id) or now.survey.numbers.get(id) != was.survey.numbers.get(id)
  })
}

// Rule: a sailmaker accepts what was saved, under their own name.
// An acceptance is given under the caller's `name`, for a number that was already the same twice.
// No change to a number or the sheet comes with one, so none can be copied or restored.
pub fn accepts_what_was_saved(before: read Sail?, after: read Sail?, name: Str) -> Bool {
  claim if before is some(earlier) and after is some(later) {
    if gives_no_acceptance(earlier, later) { result }
  }

  now = after else return true
  was = before else return now.survey.acceptances.is_empty()
  now.survey.acceptances.all((id, given) => {
    was.survey.acceptances.get(id) == given
      or (given.by == name
        and was.same_twice.has(id)
        and now.survey.numbers == was.survey.numbers
        and now.survey.sheet == was.survey.sheet)
  })
}

pub fn gives_no_acceptance(was: Sail, now: Sail) -> Bool {
  claim if identical(now.survey.acceptances, was.survey.acceptances) { result }

  now.survey.acceptances.all((id, given) => was.survey.acceptances.get(id) == given)
}

// ## Sign-offs

// Rule: nobody signs off until everything agrees.
pub fn signs_off_once_all_agrees(before: read Sail?, after: read Sail?) -> Bool {
  claim if identical(after?.sign_off(), before?.sign_off()) { result }

  sign_off = after?.sign_off() else return true
  before?.sign_off() == sign_off or agrees(sign_off.survey)
}

// Rule: a change withdraws the sign-off.
// A sign-off is given for the survey that was already saved, and then only kept as it is.
pub fn change_withdraws_sign_off(before: read Sail?, after: read Sail?) -> Bool {
  // A rule that allows too much is proved just as well, so this says what it must never let by. No
  // sail comes out of a change to its numbers or its sheet with a sign-off, whether old or new.
  claim if result and after?.survey != before?.survey { after?.sign_off() is none }

  // It does let by any change that leaves both alone, such as a cut.
  claim if before is some(earlier) and after is some(later) {
    if identical(later.survey, earlier.survey) and identical(later.sign_off(), earlier.sign_off()) {
      result
    }
  }

  now = after else return true
  sign_off = now.sign_off() else return true
  was = before else return false
  was.survey == now.survey
    and if was.sign_off() is some(given) {
      sign_off == given
    } else {
      sign_off.survey == now.survey
    }
}

// Rule: a sign-off has the time that it was given.
pub fn sign_off_has_its_time(before: read Sail?, after: read Sail?, now: Moment) -> Bool {
  some(:signed(sign_off)) = after?.stage else return true
  before?.stage is some(:signed(_)) or sign_off.at == now
}

// ## Cutting

// Rule: a sail is cut only on the numbers that were signed off.
pub fn cuts_only_what_was_signed(before: read Sail?, after: read Sail?) -> Bool {
  now = after else return true
  :cut(cutting) = now.stage else return true
  was = before else return false
  was.sign_off() == cutting.sign_off and cutting.sign_off.survey == now.survey
}

// ## Invariants, which hold of every saved sail

// Rule: a sign-off is for its sail's numbers.
pub fn sign_off_is_for_its_numbers(saved: read Sail?) -> Bool {
  sign_off = saved?.sign_off() else return true
  saved?.survey == sign_off.survey
}

// Rule: a number is for a measurement on the sheet.
pub fn numbers_are_on_the_sheet(saved: read Sail?) -> Bool {
  survey = saved?.survey else return true
  survey.numbers.all((id, _) => survey.sheet.has_measurement(id))
}

// Rule: an acceptance ends with its number, its range or its same twice.
pub fn acceptance_ends_with_its_number(saved: read Sail?) -> Bool {
  now = saved else return true
  now.survey.acceptances.all((id, given) => {
    now.survey.numbers.get(id) == given.length
      and now.survey.sheet.ranges.get(id) == given.range
      and now.same_twice.has(id)
  })
}

// Rule: a signed or cut number is in its range, or accepted.
// This doesn't use `agrees`, or a mistake there would change the rule along with the code.
pub fn signed_is_in_range_or_accepted(saved: read Sail?) -> Bool {
  claim if saved?.stage is some(:draft | :measuring) { result }

  now = saved else return true
  if now.stage is :draft | :measuring { return true }
  now.survey.sheet.ranges.all((id, range) => {
    length = now.survey.numbers.get(id) else return true
    range.shortest <= length <= range.longest
      or (now.survey.acceptances.get(id) is some(given)
        and given.length == length
        and given.range == range)
  })
}
