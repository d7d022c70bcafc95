// What the server saves, and the rules that it follows. Rows are held in memory, and each change is
// synced to a log on disk before the reply is sent.
import server/members
import server/saved_state
import server/store
import ./boat { Boat, BoatIndexes }
import ./roles { Role }

// A form shows the message that follows each `where`.
pub type UserName = Text
  where not it.is_blank() and it.char_count() <= 100, "Enter a name of up to 100 characters."

pub type State {
  // By user id. Show these to others, and not email addresses.
  pub names: store.Table<Text, UserName> = store.Table(),
  pub boats: store.Table<Text, Boat, store.InMemory, BoatIndexes> = store.Table(),  // by id
}

pub State is store.Tables

pub const database = saved_state.Database<State>.new()

// Users sign in with an email address that they've shown is theirs. Their session is in a cookie.
pub const store_options: saved_state.Options = saved_state.Options {
  members: members.Options {
    token_transport: :cookie,
    names: :confirmed_emails,
    // So that an admin who leaves can be removed by another. Any admin can then demote or disable
    // the rest, so say that in your README.
    top_role: Role.admin.rank(),
  },
}

pub State is saved_state.Stored {
  keeps_members = true
  keeps_jobs = true
  staff_role = Role.sailmaker.rank()  // The lowest rank for an export that takes `Staff`.

  // This runs after every change, whichever mutation, job or sign-up made it. If a rule is broken,
  // nothing is saved. Each `proved require` has `stet prove` show that no mutation can break one.
  fn rules(before: State, after: State, edit tx: saved_state.Tx) {
    State { names, boats } = after
    is_sailmaker = tx.role >= Role.sailmaker.rank()

    only_own_name = names.all_changes(before.names, (member_id, _, _) => member_id == tx.user_id)
    tx.guard_rule("only a sailmaker can set someone else's name", only_own_name or is_sailmaker)

    only_own_boats = boats.all_old_rows(before.boats, boat => boat.owner_id == tx.user_id)
      and boats.all_new_values(before.boats, boat => boat.owner_id, id => id == tx.user_id)
    kept_own_boats =
      tx.keeps_rule("an owner changes only their own boats", only_own_boats or is_sailmaker)
    proved require kept_own_boats

    same_owner = boats.all_changes(before.boats, (_, old_boat, new_boat) => {
      old_boat is none or new_boat is none or old_boat?.owner_id == new_boat?.owner_id
    })

    kept_same_owner = tx.keeps_rule("a boat never changes hands", same_owner)
    proved require kept_same_owner
  }
}
