// Boats. An owner adds their own, or a sailmaker adds one for them.
import calls { Edit, Seen }
import server/backend { Staff, Tx, User }
import ./access
import ./account
import ./boat { Boat, max_own_boats }
import ./state { State }

pub type BoatDetails = boat.BoatDetails

pub data ShownBoat { key id: Text, owner: Text, details: BoatDetails }

fn shown(db: State, id: Str, saved: Boat) -> ShownBoat {
  ShownBoat { id, owner: account.name_of(db, saved.owner_id), details: saved.details }
}

export query list(user: User, db: State) -> List<ShownBoat> {
  access.boats(db, user).map(((id, saved)) => shown(db, id, saved))
}

export query one(user: User, db: State, id: Text) -> ShownBoat {
  shown(db, id, access.boat(db, user, id))
}

export mutation add(user: User, edit db: State, edit tx: Tx, details: BoatDetails) -> Text {
  if db.boats.count_by(it => it.owner, user.id) >= max_own_boats {
    fail calls.invalid("You can add up to {max_own_boats} boats. Ask the loft to add any more.")
  }

  id = tx.new_id()
  db.boats.insert(id, Boat { owner_id: user.id, details })
  id
}

export mutation add_for(
  _: Staff,
  edit db: State,
  edit tx: Tx,
  owner_id: Text,
  details: BoatDetails,
) -> Text {
  if not db.names.has(owner_id) {
    fail calls.invalid("Choose someone who has an account.", field: "owner_id")
  }

  id = tx.new_id()
  db.boats.insert(id, Boat { owner_id, details })
  id
}

export mutation update(
  user: User,
  edit db: State,
  id: Text,
  change: Edit<BoatDetails>,
) -> BoatDetails {
  saved = access.boat(db, user, id)
  details = change.over(saved.details)
  db.boats.put(id, Boat { ..saved, details })
  details
}

export mutation remove(user: User, edit db: State, seen: Seen<ShownBoat>) {
  id = seen.value.id
  seen.check_unchanged(shown(db, id, access.boat(db, user, id)))
  if db.sails.count_by(it => it.boat, id) > 0 {
    fail calls.invalid("The loft has a sail on record for this boat, so it can't be removed.")
  }

  db.boats.remove(id)
}
