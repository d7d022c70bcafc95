// The three ways in which a sail's row is written. Mutations go through these, so that none has to
// remember the history or the mail.
import server/backend { Tx }
import server/private_rows { Private }
import ./access
import ./event
import ./history
import ./notices
import ./sail { Sail }
import ./state { State }

// Returns its id. Its owner can't see a draft, so there's nothing to record, and nobody to mail.
pub fn add_draft(edit db: State, edit tx: Tx, owner_id: Str, draft: Sail) -> Text {
  id = tx.new_id()
  db.sails.insert(id, Private(owner_id, draft))
  id
}

// Saves a change to a sail, records it in the history, and mails whoever should know.
pub fn save_sail(edit db: State, edit tx: Tx, id: Str, was: Sail, now: Sail) {
  for what in event.happenings(was, now) {
    history.record(edit db, edit tx, id, what)
    if notices.news_of(what) is some(news) { notices.queue(db, edit tx, id, now, news) }
  }

  owner_id = access.owner_of(db, id)
  notices.queue_turn(db, edit tx, id, was, now, tx.user_id == owner_id)
  db.sails.put(id, Private(owner_id, now))
}

// Its history goes with it.
pub fn remove_sail(edit db: State, edit tx: Tx, id: Str, saved: Sail) {
  if saved.stage is not :draft { notices.queue(db, edit tx, id, saved, :canceled) }
  db.sails.remove(id)
  for key in db.events.all().under(id).keys() { db.events.remove(key) }
}
