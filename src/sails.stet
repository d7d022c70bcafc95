// Showing sails, to their owners and to the loft.
import json { Json }
import time
import server/backend { User }
import ../share/asking { Progress }
import ../share/checking { agrees, breaks_range }
import ../share/status { Status }
import ../share/survey { Survey }
import ./access
import ./account
import ./boat { BoatDetails }
import ./history { MessagesSinceSignOff }
import ./sail { Sail, SailDetails }
import ./state { State }

pub data ListedSail {
  key id: Text,
  name: Text,
  due: time.Date?,
  boat_id: Text,
  boat: Text,
  owner: Text,
  status: Status,
  progress: Progress,
  may_measure: Bool,
  may_go_on: Bool,  // Whether this user has more to measure while the loft decides.
}

// All that a decision about a sail depends on. The page passes this back as the person saw it, and
// the decision is refused if any of it has changed since.
pub data Snapshot { key id: Text, survey: Survey, signed_at: Moment? }

pub fn Snapshot.new(id: Str, saved: Sail) -> Snapshot {
  Snapshot { id, survey: saved.survey, signed_at: saved.sign_off()?.at }
}

pub data CutNote { at: Moment, by: Text }

pub data ShownSail {
  snapshot: Snapshot,
  details: SailDetails,
  status: Status,
  same_twice: List<Int>,
  boat_id: Text,
  boat: BoatDetails,
  owner: Text,
  sailmaker: Text,
  cut: CutNote?,
  since_sign_off: MessagesSinceSignOff,  // It's not in the snapshot, since it doesn't stop a cut.
  may_measure: Bool,
  may_manage: Bool,
}

// A page that was opened before a deploy still reads the names that it knows.
pub ShownSail is Json {
  same_twice as "confirmed"
  since_sign_off as "late_messages"
}

export query list(user: User, db: State) -> List<ListedSail> {
  access.sails(db, user).map(((id, saved)) => listed(db, user, id, saved))
}

fn listed(db: State, user: User, id: Str, saved: Sail) -> ListedSail {
  its_boat = access.boat(db, user, saved.boat_id)
  status = status_of(saved)
  may_measure = access.sail_refusal(user, its_boat.owner_id, saved, :measure) is none
  ListedSail {
    id,
    name: saved.details.name,
    due: saved.details.due,
    boat_id: saved.boat_id,
    boat: its_boat.details.name,
    owner: account.name_of(db, its_boat.owner_id),
    status,
    progress: asking.progress(saved.survey),
    may_measure,
    may_go_on: may_measure
      and status is :deciding
      and asking.next_request(saved.survey, saved.same_twice) is not none,
  }
}

export query one(user: User, db: State, id: Text) -> ShownSail {
  // The page is sent the numbers that are saved, and is never told of a sign-off that isn't.
  claim if succeeds {
    access.saved_sail(db, user, id) is some(row)
      and result.snapshot.id == id
      and result.snapshot.survey == row.survey
      and result.same_twice == row.same_twice
      and (result.status is :signed) == (row.stage is :signed(_))
      and (result.status is :cut) == (row.stage is :cut(_))
      and (result.status is :agreed) == (row.stage is :measuring and agrees(row.survey))
  }

  // It's the loft's turn just when a number that came out the same twice is still unexpected.
  claim if succeeds and access.saved_sail(db, user, id) is some(row) and row.stage is :measuring {
    (result.status is :deciding) == any twice in row.same_twice { breaks_range(row.survey, twice) }
  }

  saved = access.sail(db, user, id, :read)
  its_boat = access.boat(db, user, saved.boat_id)
  as_cut = saved.cut_names()
  ShownSail {
    snapshot: Snapshot(id, saved),
    details: saved.details,
    status: status_of(saved),
    same_twice: saved.same_twice,
    boat_id: saved.boat_id,
    boat: as_cut?.boat else its_boat.details,
    owner: as_cut?.owner else account.name_of(db, its_boat.owner_id),
    sailmaker: as_cut?.sailmaker else account.name_of(db, saved.sailmaker_id),
    cut: cut_note(db, saved),
    since_sign_off: history.messages_since_sign_off(db, user, id, saved),
    may_measure: access.sail_refusal(user, its_boat.owner_id, saved, :measure) is none,
    may_manage: access.sail_refusal(user, its_boat.owner_id, saved, :manage) is none,
  }
}

fn cut_note(db: State, saved: Sail) -> CutNote? {
  :cut(cutting) = saved.stage else return none
  CutNote {
    at: cutting.at,
    by: cutting.names?.cut_by else account.name_of(db, cutting.sailmaker_id),
  }
}

fn status_of(saved: Sail) -> Status {
  match saved.stage {
    :draft => :draft
    :measuring if agrees(saved.survey) => :agreed
    :measuring if saved.awaits_loft() => :deciding
    :measuring if asking.progress(saved.survey).has_failures() => :failing
    :measuring => :measuring
    :signed(_) => :signed
    :cut(_) => :cut
  }
}
