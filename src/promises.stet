// Proofs about what the queries send, which `State.rules` can't see. Nothing calls this code.
import server/backend { User }
import ./access
import ./sails
import ./state { State }

// A cut sail's page, with its ticket, comes from its own row, which never changes. `later` may
// differ from `db` in anything else, such as the boat's details and everyone's name.
pub fn cut_sail_reads_the_same(db: State, later: State, user: User, id: Text) -> ProofOnly<Bool>
    fails nothing {
  claim result

  saved = access.sail(db, user, id, :read) catch _ { return proof_only(true) }
  if saved.cut_names() is none { return proof_only(true) }
  (then, now) = (sails.one(user, db, id), sails.one(user, later, id)) catch _ {
    return proof_only(true)
  }

  proof_only(not identical(later.sails.get(id), db.sails.get(id)) or identical(now, then))
}
