// Who may see what. Queries and mutations get their rows from these functions, and don't test the
// user themselves. Something that's another owner's is refused just as if it didn't exist.
import calls
import server/backend { User }
import ./boat { Boat }
import ./roles { Role }
import ./state { State }

pub fn is_sailmaker(user: User) -> Bool { user.role >= Role.sailmaker.rank() }

pub fn own_boats(db: State, user: User) -> List<(Text, Boat)> {
  db.boats.all_with_key(it => it.owner, user.id).to_list()
}
