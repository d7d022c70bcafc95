// Who may see what. Queries and mutations get their rows from these functions, and don't test the
// user themselves. Something that's another owner's is refused just as if it didn't exist.
import calls
import server/backend { User }
import ./boat { Boat }
import ./roles { Role }
import ./state { State }

pub fn is_sailmaker(user: User) -> Bool { user.role >= Role.sailmaker.rank() }

fn may_see(user: User, owner_id: Str) -> Bool { owner_id == user.id or is_sailmaker(user) }

// By id, with the oldest first.
pub fn boats(db: State, user: User) -> List<(Text, Boat)> {
  if is_sailmaker(user) { return db.boats.all().to_list() }
  db.boats.all_with_key(it => it.owner, user.id).to_list()
}

// Whoever may see a boat may edit it too.
pub fn boat(db: State, user: User, id: Str) -> Boat {
  claim if succeeds and user.role < Role.sailmaker.rank() { result.owner_id == user.id }

  if db.boats.get(id) is some(saved) and may_see(user, saved.owner_id) { return saved }
  fail calls.not_found("We can't find that boat. It may have been removed.")
}
