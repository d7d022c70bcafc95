// The owner signs their numbers off, and a sailmaker marks the sail as cut.
import calls { Seen }
import server/backend { Staff, Tx, User }
import ../share/checking { agrees }
import ./access
import ./account { name_of }
import ./sail { CutNames, Cutting, Sail, SignOff }
import ./sail_rules
import ./sails { Snapshot }
import ./saving { save_sail }
import ./state { State }

export mutation give(user: User, edit db: State, edit tx: Tx, seen: Seen<Snapshot>) {
  id = seen.value.id
  saved = access.sail(db, user, id, :measure)
  save_sail(edit db, edit tx, id, saved, signed(saved, seen, tx.now))
}

fn signed(saved: Sail, seen: Seen<Snapshot>, now: Moment) -> Sail {
  // An owner never signs for anything but what was on their screen.
  claim if succeeds {
    result.stage is :signed(sign_off) and sign_off.survey == seen.value.survey
  }

  claim if succeeds { identical(result, Sail { ..saved, stage: result.stage }) }

  // If their screen is up to date and everything agrees, they aren't refused.
  claim if saved.stage is :measuring and agrees(saved.survey) {
    if seen.value.survey == saved.survey and seen.value.signed_at is none { succeeds }
  }

  if saved.stage is :signed(_) { fail calls.invalid("You've already signed off.") }
  changed = "The numbers or the sheet have changed since you saw them. Look them over again."
  seen.check_unchanged(Snapshot(seen.value.id, saved), message: changed)
  if not agrees(saved.survey) {
    fail calls.invalid(
      "You can sign off once every measurement is in, every check passes and no number is unexpected."
    )
  }

  Sail { ..saved, stage: :signed(SignOff { at: now, survey: saved.survey }) }
}

export mutation take_back(user: User, edit db: State, edit tx: Tx, seen: Seen<Snapshot>) {
  id = seen.value.id
  saved = access.sail(db, user, id, :measure)
  if saved.stage is not :signed(_) { return }
  seen.check_unchanged(Snapshot(id, saved))
  save_sail(edit db, edit tx, id, saved, Sail { ..saved, stage: :measuring })
}

export mutation mark_cut(staff: Staff, edit db: State, edit tx: Tx, seen: Seen<Snapshot>) {
  id = seen.value.id
  saved = access.managed_sail(db, staff, id)
  its_boat = access.boat(db, User.of_staff(staff), saved.boat_id)
  names = CutNames {
    boat: its_boat.details,
    owner: name_of(db, its_boat.owner_id),
    sailmaker: name_of(db, saved.sailmaker_id),
    cut_by: name_of(db, tx.user_id),
  }

  save_sail(edit db, edit tx, id, saved, cut(saved, seen, tx.user_id, names, tx.now))
}

fn cut(saved: Sail, seen: Seen<Snapshot>, sailmaker_id: Str, names: CutNames, now: Moment) -> Sail {
  // A sailmaker never cuts from a screen whose numbers aren't the ones that the owner signed.
  claim if succeeds {
    saved.stage is :signed(sign_off) and sign_off.survey == seen.value.survey
  }

  claim if succeeds {
    identical(result, Sail { ..saved, stage: result.stage })
      and identical(result.sign_off(), saved.sign_off())
  }

  claim if succeeds {
    result.stage is :cut(_) and result.survey == seen.value.survey
  }

  claim if succeeds { sail_rules.leaves_numbers_and_sign_off(saved, result) }

  // If their screen is up to date and the sail is signed off, they aren't refused.
  claim if saved.stage is :signed(given) and given.survey == saved.survey {
    if seen.value.survey == saved.survey and seen.value.signed_at == given.at { succeeds }
  }

  :signed(sign_off) =
    saved.stage else fail calls.invalid("Don't cut: these numbers aren't signed off.")
  changed = "Don't cut yet: the owner has signed off again since you saw these numbers."
  seen.check_unchanged(Snapshot(seen.value.id, saved), message: changed)
  if sign_off.survey != saved.survey { panic("a change should have withdrawn this sign-off") }
  Sail { ..saved, stage: :cut(Cutting { at: now, sailmaker_id, sign_off, names }) }
}
