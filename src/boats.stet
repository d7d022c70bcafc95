// Adding and listing boats.
import server/backend { Tx, User }
import ./access
import ./boat { Boat }
import ./state { State }

pub type BoatDetails = boat.BoatDetails

pub data ShownBoat { key id: Text, details: BoatDetails }

export query mine(user: User, db: State) -> List<ShownBoat> {
  access.own_boats(db, user).map(((id, saved)) => ShownBoat { id, details: saved.details })
}

export mutation add(user: User, edit db: State, edit tx: Tx, details: BoatDetails) -> Text {
  id = tx.new_id()
  db.boats.insert(id, Boat { owner_id: user.id, details })
  id
}
