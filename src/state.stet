// What the server saves, and the rules that it follows. Rows are held in memory, and each change is
// synced to a log on disk before the reply is sent.
import server/members
import server/private_rows { Private }
import server/saved_state
import server/store
import ./boat { Boat, BoatIndexes, max_own_boats }
import ./event { Event }
import ./roles { Role }
import ./sail { Sail, SailIndexes }
import ./sail_rules

// A form shows the message that follows each `where`.
pub type UserName = Text
  where not it.is_blank() and it.char_count() <= 100, "Enter a name of up to 100 characters."

pub type State {
  // By user id. Show these to others, and not email addresses.
  pub names: store.Table<Text, UserName> = store.Table(),
  pub boats: store.Table<Text, Boat, store.InMemory, BoatIndexes> = store.Table(),  // by id

  // By id. Each belongs to its boat's owner, and only access.stet can look inside it.
  pub sails: store.Table<Text, Private<Sail>, store.InMemory, SailIndexes> = store.Table(),

  // By sail and then in order. These are private in the same way.
  pub events: store.Table<(Text, Text), Private<Event>> = store.Table(),
}

pub State is store.Tables

pub const database = saved_state.Database<State>.new()

// Users sign in with an email address that they've shown is theirs. Their session is in a cookie.
pub const store_options: saved_state.Options = saved_state.Options {
  members: members.Options {
    token_transport: :cookie,
    names: :confirmed_emails,
    // So that an admin who leaves can be removed by another. Any admin can then demote or disable
    // the rest, so say that in your README.
    top_role: Role.admin.rank(),
  },
}

pub State is saved_state.Stored {
  keeps_members = true
  keeps_jobs = true
  staff_role = Role.sailmaker.rank()  // The lowest rank for an export that takes `Staff`.

  // This runs after every change, whichever mutation, job or sign-up made it. If a rule is broken,
  // nothing is saved. Each `proved require` has `stet prove` show that no mutation can break one.
  fn rules(before: State, after: State, edit tx: saved_state.Tx) {
    State { names, boats, sails, events } = after
    is_sailmaker = tx.role >= Role.sailmaker.rank()

    only_own_name = names.all_changes(before.names, (member_id, _, _) => member_id == tx.user_id)
    tx.guard_rule("only a sailmaker can set someone else's name", only_own_name or is_sailmaker)

    only_own_boats = boats.all_old_rows(before.boats, boat => boat.owner_id == tx.user_id)
      and boats.all_new_values(before.boats, boat => boat.owner_id, id => id == tx.user_id)
    kept_own_boats =
      tx.keeps_rule("an owner changes only their own boats", only_own_boats or is_sailmaker)
    proved require kept_own_boats

    same_owner = boats.all_changes(before.boats, (_, old_boat, new_boat) => {
      old_boat is none or new_boat is none or old_boat?.owner_id == new_boat?.owner_id
    })

    kept_same_owner = tx.keeps_rule("a boat never changes hands", same_owner)
    proved require kept_same_owner

    few_boats = boats.all_new_values(
      before.boats,
      boat => boat.owner_id,
      id => boats.count_by(it => it.owner, id) <= max_own_boats,
    )
    kept_few_boats = tx.keeps_rule("an owner adds only so many boats", few_boats or is_sailmaker)
    proved require kept_few_boats

    only_own_sails = sails.all_old_rows(before.sails, stored => stored.owner == tx.user_id)
    kept_own_sails =
      tx.keeps_rule("an owner changes only their own sails", only_own_sails or is_sailmaker)
    proved require kept_own_sails

    lofts_part = sails.all_changes(before.sails, (_, was, now) => {
      is_sailmaker or sail_rules.leaves_lofts_part(opened(was), opened(now))
    })

    kept_lofts_part = tx.keeps_rule("only a sailmaker writes a sheet or cuts a sail", lofts_part)
    proved require kept_lofts_part

    // Otherwise a sailmaker could pass the next rule by making the sail their own.
    same_hands = sails.all_changes(
      before.sails,
      (_, was, now) => was is none or now is none or was?.owner == now?.owner,
    )
    kept_same_hands = tx.keeps_rule("a sail never changes hands", same_hands)
    proved require kept_same_hands

    owners_part = sails.all_changes(before.sails, (_, was, now) => {
      now?.owner == tx.user_id or sail_rules.leaves_owners_part(opened(was), opened(now))
    })

    kept_owners_part = tx.keeps_rule("only the owner enters numbers or signs off", owners_part)
    proved require kept_owners_part

    in_place = sails.all_changes(
      before.sails,
      (_, was, now) => sail_rules.keeps_numbers_in_place(opened(was), opened(now)),
    )
    kept_in_place =
      tx.keeps_rule("a number keeps the name and place that it was taken for", in_place)
    proved require kept_in_place

    names_differ = sails.all_changes(
      before.sails,
      (_, was, now) => sail_rules.repeats_no_name(opened(was), opened(now)),
    )
    kept_names_differ = tx.keeps_rule("a sheet takes no name that it already has", names_differ)
    proved require kept_names_differ

    same_twice = sails.all_changes(
      before.sails,
      (_, was, now) => sail_rules.only_close_is_same_twice(opened(was), opened(now)),
    )
    kept_same_twice = tx.keeps_rule("only a close reading counts as the same twice", same_twice)
    proved require kept_same_twice

    lofts_word = sails.all_changes(before.sails, (_, was, now) => {
      is_sailmaker or sail_rules.leaves_acceptances(opened(was), opened(now))
    })

    kept_lofts_word =
      tx.keeps_rule("only a sailmaker accepts a number or takes that back", lofts_word)
    proved require kept_lofts_word

    only_accepts = sails.all_changes(before.sails, (_, was, now) => {
      sail_rules.accepts_only_what_was_saved(
        opened(was),
        opened(now),
        names.get(tx.user_id) else "",
      )
    })

    kept_only_accepts =
      tx.keeps_rule("a sailmaker accepts what was saved, under their own name", only_accepts)
    proved require kept_only_accepts

    agreed = sails.all_changes(
      before.sails,
      (_, was, now) => sail_rules.signs_only_agreement(opened(was), opened(now)),
    )
    kept_agreed = tx.keeps_rule("nobody signs off until everything agrees", agreed)
    proved require kept_agreed

    withdrawn = sails.all_changes(
      before.sails,
      (_, was, now) => sail_rules.withdraws_stale_sign_off(opened(was), opened(now)),
    )
    kept_withdrawn = tx.keeps_rule("a change withdraws the sign-off", withdrawn)
    proved require kept_withdrawn

    dated = sails.all_changes(
      before.sails,
      (_, was, now) => sail_rules.dates_new_sign_off(opened(was), opened(now), tx.now),
    )
    kept_dated = tx.keeps_rule("a sign-off has the time that it was given", dated)
    proved require kept_dated

    cut_as_signed = sails.all_changes(
      before.sails,
      (_, was, now) => sail_rules.cuts_only_what_was_signed(opened(was), opened(now)),
    )
    kept_cut_as_signed =
      tx.keeps_rule("a sail is cut only on the numbers that were signed off", cut_as_signed)
    proved require kept_cut_as_signed

    still_sent = sails.all_changes(
      before.sails,
      (_, was, now) => sail_rules.stays_sent(opened(was), opened(now)),
    )
    kept_sent =
      tx.keeps_rule("a sail that's been sent never goes back to being a draft", still_sent)
    proved require kept_sent

    cut_is_final =
      sails.all_old_rows(before.sails, stored => opened(stored)?.stage is not some(:cut(_)))
    kept_cut_is_final = tx.keeps_rule("a sail that's been cut never changes", cut_is_final)
    proved require kept_cut_is_final

    cut_is_true =
      sails.all_changes(before.sails, (_, _, now) => records_cut(after, tx, opened(now)))
    kept_cut_is_true = tx.keeps_rule("a cut records who, when and for which boat", cut_is_true)
    proved require kept_cut_is_true

    same_boat = sails.all_changes(
      before.sails,
      (_, was, now) => sail_rules.stays_on_its_boat(opened(was), opened(now)),
    )
    kept_same_boat = tx.keeps_rule("a sail keeps its boat and its units", same_boat)
    proved require kept_same_boat

    is_fixed = events.all_changes(before.events, ((sail_id, _), was, now) => {
      if now is some(stored) {
        was is none and sails.get(sail_id)?.owner == stored.owner
      } else {
        not sails.has(sail_id)
      }
    })

    kept_fixed = tx.keeps_rule("a sail's history is its owner's, and only grows", is_fixed)
    proved require kept_fixed

    only_own_history =
      events.all_new_values(before.events, stored => stored.owner, id => id == tx.user_id)
    tx.guard_rule(
      "an owner writes only in their own sails' history",
      only_own_history or is_sailmaker,
    )

    is_attributed = events.all_changes(before.events, (_, _, now) => {
      happened = opened(now) else return true
      happened.at == tx.now
        and happened.author_id == tx.user_id
        and happened.author == (names.get(tx.user_id) else "")
    })

    tx.guard_rule("nobody writes history under another name or time", is_attributed)
  }

  fn invariants(before: State, after: State, edit checks: saved_state.Checks) {
    State { boats, sails, .. } = after

    owned_with_boat = sails.all_new_values(
      before.sails,
      stored => (Text(opened(stored)?.boat_id else ""), stored.owner),
      ((boat_id, owner_id)) => boats.get(boat_id)?.owner_id == owner_id,
    )
    kept_owned_with_boat = checks.keeps_rule("a sail belongs to its boat's owner", owned_with_boat)
    proved require kept_owned_with_boat

    signed_as_it_stands = sails.all_new_values(
      before.sails,
      stored => sail_rules.is_signed_as_it_stands(opened(stored)),
      holds => holds,
    )
    kept_signed_as_it_stands =
      checks.keeps_rule("a sign-off is for its sail's numbers", signed_as_it_stands)
    proved require kept_signed_as_it_stands

    no_strays = sails.all_new_values(
      before.sails,
      stored => sail_rules.has_no_stray_numbers(opened(stored)),
      holds => holds,
    )
    kept_no_strays = checks.keeps_rule("a number is for a measurement on the sheet", no_strays)
    proved require kept_no_strays

    none_stale = sails.all_new_values(
      before.sails,
      stored => sail_rules.has_no_stale_acceptances(opened(stored)),
      holds => holds,
    )
    kept_none_stale = checks.keeps_rule(
      "an acceptance ends with its number, its range or its same twice",
      none_stale,
    )
    proved require kept_none_stale

    within_ranges = sails.all_new_values(
      before.sails,
      stored => sail_rules.is_signed_within_ranges(opened(stored)),
      holds => holds,
    )
    kept_within_ranges =
      checks.keeps_rule("a signed or cut number is in its range, or accepted", within_ranges)
    proved require kept_within_ranges

    checks_are_whole = sails.all_changes(before.sails, (_, _, stored) => {
      sheet = opened(stored)?.survey.sheet else return true
      sheet.checks.all(check => sheet.can_judge(check.details))
    })

    checks.guard_rule("a check compares only what's on its sheet", checks_are_whole)

    // If two measurements had one id, the second would have a number that nobody took for it.
    ids_differ = sails.all_changes(before.sails, (_, _, stored) => {
      sheet = opened(stored)?.survey.sheet else return true
      ids = sheet.measurements.map(it => it.id) + sheet.checks.map(it => it.id)
      Set.of(ids).size == ids.size and ids.all(id => id < sheet.next_id)
    })

    checks.guard_rule("each row of a sheet has an id of its own", ids_differ)

    no_sails_left = boats.all_changes(
      before.boats,
      (id, _, boat) => boat is not none or sails.count_by(it => it.boat, id) == 0,
    )
    kept_no_sails_left = checks.keeps_rule("a boat that has sails isn't removed", no_sails_left)
    proved require kept_no_sails_left
  }
}

fn records_cut(db: State, tx: saved_state.Tx, changed: read Sail?) -> Bool {
  now = changed else return true
  :cut(cutting) = now.stage else return true
  (some(names), some(its_boat)) = (cutting.names, db.boats.get(now.boat_id)) else return false
  cutting.at == tx.now
    and cutting.sailmaker_id == tx.user_id
    and names.boat == its_boat.details
    and names.owner == (db.names.get(its_boat.owner_id) else "")
    and names.sailmaker == (db.names.get(now.sailmaker_id) else "")
    and names.cut_by == (db.names.get(tx.user_id) else "")
}

// Only the rules may use this, as main.stet claims.
fn opened<T>(stored: read Private<T>?) -> read T? {
  from stored

  // Most rules pass a row that isn't there, so they'd say nothing if this lost one.
  claim (result is none) == (stored is none)

  row = try stored
  row.read(private_rows.read_as(row.owner))
}
