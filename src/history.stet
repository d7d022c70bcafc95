// Each sail's history, and the messages in it between its owner and the loft.
import server/backend { Tx, User }
import server/private_rows { Private }
import ./access
import ./account
import ./event { Event, Happening, Message }
import ./notices
import ./sail { Sail }
import ./state { State }

// Anyone may take any name, so only `is_by_owner` tells which side an entry is from.
pub data ShownEvent { key id: Text, at: Moment, author: Text, is_by_owner: Bool, what: Happening }
pub data History { events: List<ShownEvent>, has_earlier: Bool }

// Gives the newest first.
export query latest(user: User, db: State, sail_id: Text, count: u16) -> History {
  // An entry is the owner's exactly when the owner made it, whatever anyone's name or role is.
  claim if succeeds {
    every shown in result.events {
      db.events.row((sail_id, shown.id)) is some(stored)
        and access.open(user, stored) is some(saved)
        and shown.what == saved.what
        and shown.is_by_owner == (db.sails.row(sail_id)?.owner == saved.author_id)
    }
  }

  found = access.events(db, user, sail_id, Int(count) + 1)
  owner_id = access.owner_of(db, sail_id)
  events = found[..min(found.size, Int(count))].map(((id, saved)) => ShownEvent {
    id,
    at: saved.at,
    author: saved.author else account.name_of(db, saved.author_id),
    is_by_owner: saved.author_id == owner_id,
    what: saved.what,
  })

  History { events, has_earlier: found.size > events.size }
}

export mutation write(user: User, edit db: State, edit tx: Tx, sail_id: Text, text: Message) {
  about = access.sail(db, user, sail_id, :discuss)
  notices.on_message(db, edit tx, user, sail_id, about)
  record(edit db, edit tx, sail_id, :message(text))
}

pub fn record(edit db: State, edit tx: Tx, sail_id: Str, what: Happening) {
  author = account.name_of(db, tx.user_id)
  happened = Event { at: tx.now, author_id: tx.user_id, what, author }
  db.events.insert((sail_id, tx.new_id()), Private(access.owner_of(db, sail_id), happened))
}

// ## For the review before cutting

const max_reviewed_messages = 5

pub data SentMessage { key id: Text, at: Moment, text: Message }
pub data MessagesSinceSignOff { newest: List<SentMessage> = [], has_more: Bool = false }

// What the owner has written since the sign-off that stands, with the newest first. This goes by
// the history's order, since the clock may have been put back.
pub fn messages_since_sign_off(
  db: State,
  user: User,
  sail_id: Str,
  about: Sail,
) -> MessagesSinceSignOff {
  if about.stage is not :signed(_) { return MessagesSinceSignOff {} }
  var newest = List<SentMessage>()
  for row in db.events.all().under(sail_id).reversed() {
    stored = row.value()
    happened = access.open(user, stored) else continue
    if happened.what is :signed { break }
    if happened.what is :message(text) and happened.author_id == stored.owner {
      if newest.size == max_reviewed_messages {
        return MessagesSinceSignOff { newest, has_more: true }
      }

      newest.push(SentMessage { id: row.key().1, at: happened.at, text })
    }
  }

  MessagesSinceSignOff { newest }
}
