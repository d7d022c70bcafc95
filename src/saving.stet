// The three ways in which a sail's row is written. Mutations go through these, so that none has to
// remember the history or the mail.
import server/backend { Tx }
import server/private_rows { Private }
import ./access
import ./event
import ./history
import ./notices
import ./sail { Sail }
import ./state { State }

// Returns its id. Its owner can't see a draft, so there's nothing to record, and nobody to mail.
pub fn add_draft(edit db: State, edit tx: Tx, owner_id: Str, draft: Sail) -> Text {
  id = tx.new_id()
  db.sails.insert(id, Private(owner_id, draft))
  id
}

// Saves a change to a sail, records it in the history, and mails whoever should know.
pub fn save_sail(edit db: State, edit tx: Tx, id: Str, was: Sail, now: Sail) {
  happenings = event.happenings(was, now)
  for what in happenings { history.record(edit db, edit tx, id, what) }

  owner_id = access.owner_of(db, id)
  notices.on_change(db, edit tx, id, was, now, happenings, is_by_owner: tx.user_id == owner_id)
  db.sails.put(id, Private(owner_id, now))
}

// Its history goes with it.
pub fn remove_sail(edit db: State, edit tx: Tx, id: Str, saved: Sail) {
  notices.on_cancellation(db, edit tx, id, saved)
  db.sails.remove(id)
  for key in db.events.all().under(id).keys() { db.events.remove(key) }
}
