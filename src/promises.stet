// Proofs about what a caller asks for and is sent, which `State.rules` can't see. Nothing calls
// this code.
import calls { Edit, Seen }
import server/backend { Staff, Tx, User }
import server/private_rows { Private }
import ../share/length { Length, LengthRange }
import ../share/survey { Finding, Reason }
import ./acceptances
import ./access
import ./boat { Boat, BoatDetails }
import ./boats { ShownBoat }
import ./event { Message }
import ./history
import ./measuring { Reading }
import ./notices
import ./roles { Role }
import ./sail { Sail }
import ./sails { Snapshot }
import ./sheets { Expectation }
import ./sign_offs
import ./state { State }

// ## What each call saves
//
// These claims are here, and not on the mutations, where they'd slow the proofs of `State.rules`.

pub fn recording(user: User, edit db: State, edit tx: Tx, seen: Seen<Reading>, length: Length) {
  // The number is saved just as it came, for its own measurement and for no other.
  claim if succeeds {
    every id: Int {
      saved_number(db, user, seen.value.sail_id, id)
        == if id == seen.value.measurement.id {
          some(length)
        } else {
          saved_number(old db, user, seen.value.sail_id, id)
        }
    }
  }

  // It's saved under the name, the place and the instructions that came with it.
  claim if succeeds {
    access.saved_sail(db, user, seen.value.sail_id) is some(now)
      and now.survey.sheet.measurement(seen.value.measurement.id) == seen.value.measurement
  }

  measuring.record(user, edit db, edit tx, seen, length)
  proof owner_can_look(old db, db, user, seen.value.sail_id)
}

pub fn reading_again(user: User, edit db: State, edit tx: Tx, seen: Seen<Reading>, length: Length) {
  // What's saved is just what `after_reading` gives, so its claims about "Same twice" hold for it.
  claim if succeeds {
    access.saved_sail(old db, user, seen.value.sail_id) is some(was)
      and access.saved_sail(db, user, seen.value.sail_id) is some(now)
      and identical(now, measuring.after_reading(was, seen.value.measurement.id, length))
  }

  measuring.record(user, edit db, edit tx, seen, length)
  proof owner_can_look(old db, db, user, seen.value.sail_id)
}

pub fn clearing(user: User, edit db: State, edit tx: Tx, seen: Seen<Reading>) {
  claim if succeeds {
    saved_number(db, user, seen.value.sail_id, seen.value.measurement.id) is none
  }

  measuring.clear(user, edit db, edit tx, seen)
  proof owner_can_look(old db, db, user, seen.value.sail_id)
}

// The claims above read the sail as the caller, before the call and after it. Without being shown
// that it's theirs at both times, the prover needs its longer search, which is less steady.
proof fn owner_can_look(before: State, after: State, user: User, sail_id: Str) {
  require before.sails.row(sail_id)?.owner == user.id
  require after.sails.row(sail_id)?.owner == user.id
  claim access.saved_sail(before, user, sail_id) is not none
  claim access.saved_sail(after, user, sail_id) is not none
}

spec fn saved_number(db: State, user: User, sail_id: Str, id: Int) -> Length? {
  (try access.saved_sail(db, user, sail_id)).survey.numbers.get(id)
}

pub fn setting_range(
  staff: Staff,
  edit db: State,
  edit tx: Tx,
  sail_id: Text,
  seen: Seen<Expectation>,
  range: LengthRange?,
) {
  // The range is saved just as it came, for the measurement that came with it.
  claim if succeeds {
    access.saved_sail(db, User.of_staff(staff), sail_id) is some(now)
      and now.survey.sheet.ranges.get(seen.value.measurement.id) == range
  }

  sheets.set_range(staff, edit db, edit tx, sail_id, seen, range)
}

pub fn accepting(
  staff: Staff,
  edit db: State,
  edit tx: Tx,
  sail_id: Text,
  seen: Seen<Finding>,
  reason: Reason,
) {
  // What's saved as accepted is the number, the range and the reason that came with the call.
  claim if succeeds {
    access.saved_sail(db, User.of_staff(staff), sail_id) is some(now)
      and now.survey.acceptances.get(seen.value.measurement.id) is some(given)
      and seen.value.length == given.length
      and seen.value.range == given.range
      and given.reason == reason
  }

  acceptances.give(staff, edit db, edit tx, sail_id, seen, reason)
}

pub fn unaccepting(staff: Staff, edit db: State, edit tx: Tx, sail_id: Text, seen: Seen<Finding>) {
  // A sailmaker who is told that it worked has no acceptance left for the owner to sign off.
  claim if succeeds {
    access.saved_sail(db, User.of_staff(staff), sail_id) is some(now)
      and not now.survey.acceptances.has(seen.value.measurement.id)
  }

  acceptances.take_back(staff, edit db, edit tx, sail_id, seen)
}

pub fn signing(user: User, edit db: State, edit tx: Tx, seen: Seen<Snapshot>) {
  // What's saved as signed is what came with the call.
  claim if succeeds {
    access.saved_sail(db, user, seen.value.id)?.stage is some(:signed(sign_off))
      and sign_off.survey == seen.value.survey
  }

  sign_offs.give(user, edit db, edit tx, seen)
}

pub fn taking_back(user: User, edit db: State, edit tx: Tx, seen: Seen<Snapshot>) {
  // An owner who is told that it worked has no sign-off left for the loft to cut on.
  claim if succeeds {
    access.saved_sail(db, user, seen.value.id)?.stage is some(:measuring)
  }

  sign_offs.take_back(user, edit db, edit tx, seen)
}

pub fn cutting(staff: Staff, edit db: State, edit tx: Tx, seen: Seen<Snapshot>) {
  // What's saved as cut is what came with the call.
  claim if succeeds {
    access.saved_sail(db, User.of_staff(staff), seen.value.id) is some(now)
      and now.stage is :cut(_)
      and now.survey == seen.value.survey
  }

  sign_offs.mark_cut(staff, edit db, edit tx, seen)
}

pub fn writing(user: User, edit db: State, edit tx: Tx, sail_id: Text, text: Message) {
  // While the loft could cut, no message from the owner is saved without a mail.
  claim if succeeds and (old db).sails.row(sail_id)?.owner == user.id {
    if access.saved_sail(old db, user, sail_id)?.stage is some(:signed(_)) {
      notices.queue(news: :message) called
    }
  }

  history.write(user, edit db, edit tx, sail_id, text)
}

// ## What's let in, and what's sent

pub fn letting_in(db: State, user: User, id: Str, action: access.SailAction) {
  // An owner is never kept from their own sail, from when it's sent until it's cut.
  claim if db.sails.row(id)?.owner == user.id and action is not :manage {
    if access.saved_sail(db, user, id)?.stage is some(:measuring | :signed(_)) { succeeds }
  }

  // A sailmaker can read any sail, and manage any that isn't cut.
  claim if user.role >= Role.sailmaker.rank() and access.saved_sail(db, user, id) is some(row) {
    if action is :read or (action is :manage and row.stage is not :cut(_)) { succeeds }
  }

  _ = access.sail(db, user, id, action)
}

// A cut sail's page, with its ticket, comes from its own row, which never changes. `later` may
// differ from `db` in anything else, such as the boat's details and everyone's name.
pub fn cut_sail_reads_the_same(db: State, later: State, user: User, id: Text) -> ProofOnly<Bool>
    fails nothing {
  claim result

  saved = access.sail(db, user, id, :read) catch _ { return proof_only(true) }
  if saved.cut_names() is none { return proof_only(true) }
  (then, now) = (sails.one(user, db, id), sails.one(user, later, id)) catch _ {
    return proof_only(true)
  }

  proof_only(not identical(later.sails.get(id), db.sails.get(id)) or identical(now, then))
}

// ## An owner learns nothing of another's boat or sail

type Outcome<T, E> = replied(T) | refused(E)

fn outcome<T, E>(call: fn() -> T fails E) -> Outcome<T, E> {
  :replied(call() catch refusal { return :refused(refusal) })
}

// This doesn't use access.stet, or a mistake there would change what's proved along with the code.
fn is_hidden_from(user: User, owner_id: Str?) -> Bool {
  user.role < Role.sailmaker.rank() and owner_id != user.id
}

// Adding, changing or removing another owner's sail makes no difference to the reply or the refusal
// that an owner gets for any sail.
pub fn anothers_sail_changes_no_reply(
  edit db: State,
  user: User,
  asked_id: Text,
  hidden_id: Text,
  replacement: Private<Sail>?,
) -> ProofOnly<Bool> fails nothing {
  claim result

  if not is_hidden_from(user, db.sails.get(hidden_id)?.owner)
      or not is_hidden_from(user, replacement?.owner) {
    return proof_only(true)
  }

  before = outcome(() => sails.one(user, db, asked_id))
  if replacement is some(row) { db.sails.put(hidden_id, row) } else { db.sails.remove(hidden_id) }
  after = outcome(() => sails.one(user, db, asked_id))
  proof_only(identical(before, after))
}

// The same, for a boat.
pub fn anothers_boat_changes_no_reply(
  edit db: State,
  user: User,
  asked_id: Text,
  hidden_id: Text,
  replacement: Boat?,
) -> ProofOnly<Bool> fails nothing {
  claim result

  if not is_hidden_from(user, db.boats.get(hidden_id)?.owner_id)
      or not is_hidden_from(user, replacement?.owner_id) {
    return proof_only(true)
  }

  before =
    (outcome(() => boats.one(user, db, asked_id)), outcome(() => sails.one(user, db, asked_id)))
  if replacement is some(row) { db.boats.put(hidden_id, row) } else { db.boats.remove(hidden_id) }
  after =
    (outcome(() => boats.one(user, db, asked_id)), outcome(() => sails.one(user, db, asked_id)))
  proof_only(identical(before, after))
}

// Every other call that an owner can make with a sail's id. Add a case for each new one.
pub type SailCall =
  | read_history(Text, u16)
  | write(Text, Message)
  | record(Seen<Reading>, Length)
  | clear(Seen<Reading>)
  | give(Seen<Snapshot>)
  | take_back(Seen<Snapshot>)

fn SailCall.sail_id(self) -> Text {
  match self {
    :read_history(id, _) | :write(id, _) => id
    :record(seen, _) | :clear(seen) => seen.value.sail_id
    :give(seen) | :take_back(seen) => seen.value.id
  }
}

fn SailCall.make(self, user: User, edit db: State, edit tx: Tx) {
  match self {
    :read_history(id, count) => _ = history.latest(user, db, id, count)
    :write(id, text) => history.write(user, edit db, edit tx, id, text)
    :record(seen, length) => measuring.record(user, edit db, edit tx, seen, length)
    :clear(seen) => measuring.clear(user, edit db, edit tx, seen)
    :give(seen) => sign_offs.give(user, edit db, edit tx, seen)
    :take_back(seen) => sign_offs.take_back(user, edit db, edit tx, seen)
  }
}

// A call about another owner's sail is refused just as it is once that sail has gone. So a right
// guess at its numbers gets the same answer as a wrong one.
pub fn anothers_sail_is_refused_as_missing(
  edit db: State,
  edit tx: Tx,
  user: User,
  call: SailCall,
) -> ProofOnly<Bool> fails nothing {
  claim result

  if not is_hidden_from(user, db.sails.get(call.sail_id())?.owner) { return proof_only(true) }
  before = outcome(() => call.make(user, edit db, edit tx))
  prove before is :refused(_)
  db.sails.remove(call.sail_id())
  after = outcome(() => call.make(user, edit db, edit tx))
  proof_only(before is :refused(_) and identical(before, after))
}

// The same, for editing or removing a boat.
pub fn anothers_boat_is_refused_as_missing(
  edit db: State,
  user: User,
  seen: Seen<ShownBoat>,
  change: Edit<BoatDetails>,
) -> ProofOnly<Bool> fails nothing {
  claim result

  id = seen.value.id
  if not is_hidden_from(user, db.boats.get(id)?.owner_id) { return proof_only(true) }
  before = (
    outcome(() => boats.update(user, edit db, id, change)),
    outcome(() => boats.remove(user, edit db, seen)),
  )
  db.boats.remove(id)
  after = (
    outcome(() => boats.update(user, edit db, id, change)),
    outcome(() => boats.remove(user, edit db, seen)),
  )
  proof_only(before is (:refused(_), :refused(_)) and identical(before, after))
}
