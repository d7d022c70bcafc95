// What the server saves, and the rules that it follows. Rows are held in memory, and each change is
// synced to a log on disk before the reply is sent.
import server/members
import server/private_rows { Private }
import server/saved_state
import server/store
import ./boat { Boat, BoatIndexes, max_own_boats }
import ./event { Event }
import ./roles { Role }
import ./sail { Sail, SailIndexes }
import ./sail_rules

// A form shows the message that follows each `where`.
pub type UserName = Text
  where not it.is_blank() and it.char_count() <= 100, "Enter a name of up to 100 characters."

pub type State {
  // By user id. Show these to others, and not email addresses.
  pub names: store.Table<Text, UserName> = store.Table(),
  pub boats: store.Table<Text, Boat, store.InMemory, BoatIndexes> = store.Table(),  // by id

  // By id. Each belongs to its boat's owner, and only access.stet can look inside it.
  pub sails: store.Table<Text, Private<Sail>, store.InMemory, SailIndexes> = store.Table(),

  // By sail and then in order. These are private in the same way.
  pub events: store.Table<(Text, Text), Private<Event>> = store.Table(),
}

pub State is store.Tables

pub const database = saved_state.Database<State>.new()

// Users sign in with an email address that they've shown is theirs. Their session is in a cookie.
pub const store_options: saved_state.Options = saved_state.Options {
  members: members.Options {
    token_transport: :cookie,
    names: :confirmed_emails,
    // So that an admin who leaves can be removed by another. Any admin can then demote or disable
    // the rest, so say that in your README.
    top_role: Role.admin.rank(),
  },
}

pub State is saved_state.Stored {
  keeps_members = true
  keeps_jobs = true
  staff_role = Role.sailmaker.rank()  // The lowest rank for an export that takes `Staff`.

  // This runs after every change, whichever mutation, job or sign-up made it. If a rule is broken,
  // nothing is saved. Each `proved require` has `stet prove` show that no mutation can break one.
  // This has to keep one such line of its own, or those in its groups wouldn't reach the mutations.
  fn rules(before: State, after: State, edit tx: saved_state.Tx) {
    State { names, boats, sails, events } = after

    // Anyone but a sailmaker keeps to their own rows.
    tx.guard_rule(
      "only a sailmaker can set someone else's name",
      is_sailmaker(tx) or names.all_changes(before.names, (id, _, _) => id == tx.user_id),
    )

    only_own_boats = tx.keeps_rule(
      "an owner changes only their own boats",
      is_sailmaker(tx)
        or (boats.all_old_rows(before.boats, boat => boat.owner_id == tx.user_id)
          and boats.all_new_values(before.boats, boat => boat.owner_id, id => id == tx.user_id)),
    )
    proved require only_own_boats

    only_own_sails = tx.keeps_rule(
      "an owner changes only their own sails",
      is_sailmaker(tx) or sails.all_old_rows(before.sails, stored => stored.owner == tx.user_id),
    )
    proved require only_own_sails

    tx.guard_rule(
      "an owner writes only in their own sails' history",
      is_sailmaker(tx)
        or events.all_new_values(before.events, stored => stored.owner, id => id == tx.user_id),
    )

    boat_rules(before, after, edit tx)
    order_rules(before, after, edit tx)
    sheet_rules(before, after, edit tx)
    number_rules(before, after, edit tx)
    acceptance_rules(before, after, edit tx)
    sign_off_rules(before, after, edit tx)
    cutting_rules(before, after, edit tx)
    history_rules(before, after, edit tx)
  }

  fn invariants(before: State, after: State, edit checks: saved_state.Checks) {
    State { boats, sails, .. } = after

    belongs_to_boats_owner = checks.keeps_rule(
      "a sail belongs to its boat's owner",
      sails.all_new_values(
        before.sails,
        stored => (Text(opened(stored)?.boat_id else ""), stored.owner),
        ((boat_id, owner_id)) => boats.get(boat_id)?.owner_id == owner_id,
      ),
    )
    proved require belongs_to_boats_owner

    sign_off_is_for_its_numbers = checks.keeps_rule(
      "a sign-off is for its sail's numbers",
      all_new_sails(before, after, sail_rules.sign_off_is_for_its_numbers),
    )
    proved require sign_off_is_for_its_numbers

    numbers_are_on_the_sheet = checks.keeps_rule(
      "a number is for a measurement on the sheet",
      all_new_sails(before, after, sail_rules.numbers_are_on_the_sheet),
    )
    proved require numbers_are_on_the_sheet

    acceptance_ends_with_its_number = checks.keeps_rule(
      "an acceptance ends with its number, its range or its same twice",
      all_new_sails(before, after, sail_rules.acceptance_ends_with_its_number),
    )
    proved require acceptance_ends_with_its_number

    signed_is_in_range_or_accepted = checks.keeps_rule(
      "a signed or cut number is in its range, or accepted",
      all_new_sails(before, after, sail_rules.signed_is_in_range_or_accepted),
    )
    proved require signed_is_in_range_or_accepted

    checks_are_whole = sails.all_changes(before.sails, (_, _, stored) => {
      sheet = opened(stored)?.survey.sheet else return true
      sheet.checks.all(check => sheet.can_judge(check.details))
    })

    checks.guard_rule("a check compares only what's on its sheet", checks_are_whole)

    // If two measurements had one id, the second would have a number that nobody took for it.
    ids_differ = sails.all_changes(before.sails, (_, _, stored) => {
      sheet = opened(stored)?.survey.sheet else return true
      ids = sheet.measurements.map(it => it.id) + sheet.checks.map(it => it.id)
      Set.of(ids).size == ids.size and ids.all(id => id < sheet.next_id)
    })

    checks.guard_rule("each row of a sheet has an id of its own", ids_differ)

    boat_with_sails_stays = checks.keeps_rule(
      "a boat that has sails isn't removed",
      boats.all_changes(
        before.boats,
        (id, _, boat) => boat is not none or sails.count_by(it => it.boat, id) == 0,
      ),
    )
    proved require boat_with_sails_stays
  }
}

// ## The groups of rules
//
// A rule that calls a function in sail_rules.stet has that function's name, and its sentence stands
// above the function there. Most also have a test in state.tests, with the sentence as its title.

fn boat_rules(before: State, after: State, edit tx: saved_state.Tx) {
  boat_never_changes_hands = tx.keeps_rule(
    "a boat never changes hands",
    after.boats.all_changes(
      before.boats,
      (_, was, now) => was is none or now is none or was?.owner_id == now?.owner_id,
    ),
  )
  proved require boat_never_changes_hands

  only_so_many_boats = tx.keeps_rule(
    "an owner adds only so many boats",
    is_sailmaker(tx)
      or after.boats.all_new_values(
        before.boats,
        boat => boat.owner_id,
        id => after.boats.count_by(it => it.owner, id) <= max_own_boats,
      ),
  )
  proved require only_so_many_boats
}

// What's settled once a sail has been started, or sent.
fn order_rules(before: State, after: State, edit tx: saved_state.Tx) {
  // Otherwise a sailmaker could enter its numbers by making the sail their own.
  sail_never_changes_hands = tx.keeps_rule(
    "a sail never changes hands",
    after.sails.all_changes(
      before.sails,
      (_, was, now) => was is none or now is none or was?.owner == now?.owner,
    ),
  )
  proved require sail_never_changes_hands

  keeps_boat_and_units = tx.keeps_rule(
    "a sail keeps its boat and its units",
    all_sails(before, after, sail_rules.keeps_boat_and_units),
  )
  proved require keeps_boat_and_units

  never_back_to_draft = tx.keeps_rule(
    "a sail that's been sent never goes back to being a draft",
    all_sails(before, after, sail_rules.never_back_to_draft),
  )
  proved require never_back_to_draft
}

fn sheet_rules(before: State, after: State, edit tx: saved_state.Tx) {
  leaves_sheet_and_cut = tx.keeps_rule(
    "only a sailmaker writes a sheet or cuts a sail",
    is_sailmaker(tx) or all_sails(before, after, sail_rules.leaves_sheet_and_cut),
  )
  proved require leaves_sheet_and_cut

  takes_no_name_it_has = tx.keeps_rule(
    "a sheet takes no name that it already has",
    all_sails(before, after, sail_rules.takes_no_name_it_has),
  )
  proved require takes_no_name_it_has
}

fn number_rules(before: State, after: State, edit tx: saved_state.Tx) {
  leaves_numbers_and_sign_off = tx.keeps_rule(
    "only the owner enters numbers or signs off",
    after.sails.all_changes(before.sails, (_, was, now) => {
      now?.owner == tx.user_id or sail_rules.leaves_numbers_and_sign_off(opened(was), opened(now))
    }),
  )
  proved require leaves_numbers_and_sign_off

  number_keeps_name_and_place = tx.keeps_rule(
    "a number keeps the name and place that it was taken for",
    all_sails(before, after, sail_rules.number_keeps_name_and_place),
  )
  proved require number_keeps_name_and_place

  only_close_is_same_twice = tx.keeps_rule(
    "only a close reading counts as the same twice",
    all_sails(before, after, sail_rules.only_close_is_same_twice),
  )
  proved require only_close_is_same_twice
}

fn acceptance_rules(before: State, after: State, edit tx: saved_state.Tx) {
  leaves_acceptances = tx.keeps_rule(
    "only a sailmaker accepts a number or takes that back",
    is_sailmaker(tx) or all_sails(before, after, sail_rules.leaves_acceptances),
  )
  proved require leaves_acceptances

  accepts_what_was_saved = tx.keeps_rule(
    "a sailmaker accepts what was saved, under their own name",
    all_sails(before, after, (was, now) => {
      sail_rules.accepts_what_was_saved(was, now, after.names.get(tx.user_id) else "")
    }),
  )
  proved require accepts_what_was_saved
}

fn sign_off_rules(before: State, after: State, edit tx: saved_state.Tx) {
  signs_off_once_all_agrees = tx.keeps_rule(
    "nobody signs off until everything agrees",
    all_sails(before, after, sail_rules.signs_off_once_all_agrees),
  )
  proved require signs_off_once_all_agrees

  change_withdraws_sign_off = tx.keeps_rule(
    "a change withdraws the sign-off",
    all_sails(before, after, sail_rules.change_withdraws_sign_off),
  )
  proved require change_withdraws_sign_off

  sign_off_has_its_time = tx.keeps_rule(
    "a sign-off has the time that it was given",
    all_sails(before, after, (was, now) => sail_rules.sign_off_has_its_time(was, now, tx.now)),
  )
  proved require sign_off_has_its_time
}

fn cutting_rules(before: State, after: State, edit tx: saved_state.Tx) {
  cuts_only_what_was_signed = tx.keeps_rule(
    "a sail is cut only on the numbers that were signed off",
    all_sails(before, after, sail_rules.cuts_only_what_was_signed),
  )
  proved require cuts_only_what_was_signed

  cut_never_changes = tx.keeps_rule(
    "a sail that's been cut never changes",
    after.sails.all_old_rows(before.sails, stored => opened(stored)?.stage is not some(:cut(_))),
  )
  proved require cut_never_changes

  cut_records_who_and_when = tx.keeps_rule(
    "a cut records who, when and for which boat",
    after.sails.all_changes(
      before.sails,
      (_, _, now) => records_who_and_when(after, tx, opened(now)),
    ),
  )
  proved require cut_records_who_and_when
}

fn records_who_and_when(db: State, tx: saved_state.Tx, changed: read Sail?) -> Bool {
  now = changed else return true
  :cut(cutting) = now.stage else return true
  (some(names), some(its_boat)) = (cutting.names, db.boats.get(now.boat_id)) else return false
  cutting.at == tx.now
    and cutting.sailmaker_id == tx.user_id
    and names.boat == its_boat.details
    and names.owner == (db.names.get(its_boat.owner_id) else "")
    and names.sailmaker == (db.names.get(now.sailmaker_id) else "")
    and names.cut_by == (db.names.get(tx.user_id) else "")
}

fn history_rules(before: State, after: State, edit tx: saved_state.Tx) {
  history_only_grows = tx.keeps_rule(
    "a sail's history is its owner's, and only grows",
    after.events.all_changes(before.events, ((sail_id, _), was, now) => {
      stored = now else return not after.sails.has(sail_id)
      was is none and after.sails.get(sail_id)?.owner == stored.owner
    }),
  )
  proved require history_only_grows

  tx.guard_rule(
    "nobody writes history under another name or time",
    after.events.all_changes(before.events, (_, _, now) => {
      happened = opened(now) else return true
      happened.at == tx.now
        and happened.author_id == tx.user_id
        and happened.author == (after.names.get(tx.user_id) else "")
    }),
  )
}

// ## What the rules are written in

fn is_sailmaker(tx: saved_state.Tx) -> Bool { tx.role >= Role.sailmaker.rank() }

// Tests each sail that was added, edited or removed, as it was and as it is.
fn all_sails(before: State, after: State, holds: fn(read Sail?, read Sail?) -> Bool) -> Bool {
  after.sails.all_changes(before.sails, (_, was, now) => holds(opened(was), opened(now)))
}

// Tests each sail that was added or edited, as it is, unless it failed before too.
fn all_new_sails(before: State, after: State, holds: fn(read Sail?) -> Bool) -> Bool {
  after.sails.all_new_values(before.sails, stored => holds(opened(stored)), passed => passed)
}

// Only the rules may use this, as main.stet claims.
fn opened<T>(stored: read Private<T>?) -> read T? {
  from stored

  // Most rules pass a row that isn't there, so they'd say nothing if this lost one.
  claim (result is none) == (stored is none)

  row = try stored
  row.read(private_rows.read_as(row.owner))
}
