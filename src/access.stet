// Who may see what. Queries and mutations get their rows from these functions, and don't test the
// user themselves. Something that's another owner's is refused just as if it didn't exist.
import calls
import server/backend { Staff, User }
import server/private_rows { Private }
import ./boat { Boat }
import ./event { Event }
import ./roles { Role }
import ./sail { Sail }
import ./state { State }

pub fn is_sailmaker(user: User) -> Bool { user.role >= Role.sailmaker.rank() }

fn may_see(user: User, owner_id: Str) -> Bool { owner_id == user.id or is_sailmaker(user) }

// This is the only way that a query or a mutation can look inside a private row.
pub fn open<T>(user: User, stored: Private<T>) -> read T? {
  from stored

  claim (result is not none) == (stored.owner == user.id or user.role >= Role.sailmaker.rank())

  if not may_see(user, stored.owner) { return none }
  stored.read(private_rows.read_as(stored.owner))
}

// ## Boats

// By id, with the oldest first.
pub fn boats(db: State, user: User) -> List<(Text, Boat)> {
  claim if user.role < Role.sailmaker.rank() {
    every listed in result { listed.1.owner_id == user.id }
  }

  claim every id: Text {
    if db.boats.row(id)?.owner_id == user.id {
      any listed in result { listed.0 == id }
    }
  }

  if is_sailmaker(user) { return db.boats.all().to_list() }
  db.boats.all_with_key(it => it.owner, user.id).to_list()
}

// Whoever may see a boat may edit it too.
pub fn boat(db: State, user: User, id: Str) -> Boat {
  claim if succeeds and user.role < Role.sailmaker.rank() { result.owner_id == user.id }
  claim succeeds
    == (db.boats.row(id) is some(row)
      and (row.owner_id == user.id or user.role >= Role.sailmaker.rank()))

  if db.boats.get(id) is some(saved) and may_see(user, saved.owner_id) { return saved }
  fail calls.not_found("We can't find that boat. It may have been removed.")
}

// ## Sails

// To measure is to enter numbers or sign them off. To manage is all that the loft does.
pub type SailAction = read | discuss | measure | manage

// Returns why `user` may not do this, or none if they may. The page is sent the same answers, so it
// offers only what the server would allow.
pub fn sail_refusal(user: User, owner_id: Str, saved: Sail, action: SailAction) -> Str? {
  match action {
    :read => none
    :discuss | :measure if saved.stage is :draft => "This sheet hasn't been sent yet."
    :discuss => none
    _ if saved.stage is :cut(_) => "This sail has been cut, so nothing about it can change."
    :measure if owner_id != user.id =>
      "Only the boat's owner can enter its numbers or sign them off."
    :manage if not is_sailmaker(user) => "Only a sailmaker can do that."
    else => none
  }
}

fn visible_sail(user: User, stored: Private<Sail>) -> Sail? {
  saved = try open(user, stored)
  if saved.stage is :draft and not is_sailmaker(user) { none } else { saved }
}

pub fn sail(db: State, user: User, id: Str, action: SailAction) -> Sail {
  claim if succeeds and user.role < Role.sailmaker.rank() {
    db.sails.row(id)?.owner == user.id and result.stage is not :draft
  }

  missing = "We can't find that sail. It may have been canceled."
  stored = db.sails.get(id) else fail calls.not_found(missing)
  saved = visible_sail(user, stored) else fail calls.not_found(missing)
  if sail_refusal(user, stored.owner, saved, action) is some(reason) {
    fail calls.forbidden(reason)
  }

  saved
}

// For a sail that the caller has already been let in to.
pub fn owner_of(db: State, sail_id: Str) -> Text {
  db.sails.get(sail_id)?.owner else panic("this sail has just been found")
}

// For claims about a sail's row.
pub spec fn saved_sail(db: State, user: User, id: Str) -> Sail? { open(user, try db.sails.row(id)) }

pub fn managed_sail(db: State, staff: Staff, id: Str) -> Sail {
  sail(db, User.of_staff(staff), id, :manage)
}

// By id, boat by boat.
pub fn sails(db: State, user: User) -> List<(Text, Sail)> {
  boats(db, user)
    .flat_map(((boat_id, _)) => db.sails.all_with_key(it => it.boat, boat_id).to_list())
    .filter_map(((id, stored)) => some((id, try visible_sail(user, stored))))
}

// A sail's latest events, by id, with the newest first.
pub fn events(db: State, user: User, sail_id: Str, count: Size) -> List<(Text, Event)> {
  claim if succeeds {
    every listed in result {
      db.events.row((sail_id, listed.0)) is some(stored) and open(user, stored) == listed.1
    }
  }

  _ = sail(db, user, sail_id, :read)
  db.events.all()
    .under(sail_id)
    .reversed()
    .limit(count)
    .to_list()
    .filter_map(((key, stored)) => some((key.1, copy (try open(user, stored)))))
}
