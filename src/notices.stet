// Who is mailed about a sail, and when. A mail names the sail and links to it, and has none of its
// numbers or messages.
import error
import json { Json }
import smtp
import server/backend { Tx, User }
import server/jobs
import server/mail
import server/members { Member }
import ./access
import ./account
import ./event { Happening }
import ./mail_settings { Mailer }
import ./roles { Role }
import ./sail { Sail }
import ./state { database, State }

// `deed` goes between the name of whoever did it and the sail's.
pub table News | subject: Str                         | deed: Str {
  sent         | "Your sail is ready to measure"      | "has sent you what to measure for"
  signed       | "A sail is ready to cut"             | "has signed off"
  withdrawn    | "A sign-off has been withdrawn"      | "has made a change that withdraws the sign-off of"
  cut          | "Your sail has been cut"             | "has cut"
  canceled     | "Your sail has been canceled"        | "has canceled"
  message      | "A message about a sail"             | "has written to you about"
  undecided    | "A number is for the loft to decide" | "has got the same unexpected number twice for"
  decided      | "Your sail is back with you"         | "has made the loft's decision on"
}

News is Json

// ## When
//
// A change to a sail, a message and a cancellation can each set off mail, and nothing else does.

pub fn on_change(
  db: State,
  edit tx: Tx,
  id: Str,
  was: Sail,
  now: Sail,
  happenings: [Happening],
  is_by_owner: Bool,
) {
  // This is all that the proofs of `State.rules` need, and they're lost if they look any further.
  claim tx.user_id == old tx.user_id and tx.role == old tx.role and tx.now == old tx.now

  for what in happenings {
    if change_of_stage(what) is some(news) { queue(db, edit tx, id, now, news) }
  }

  // The loft is told of its turn only if a reading passed it. An owner who takes the turn back,
  // even as a sailmaker, needs no mail to say so.
  match (was.awaits_loft(), now.awaits_loft()) {
    (false, true) if happenings.any(it => it is :same_twice(_) | :came_close(_, _, _)) =>
      queue(db, edit tx, id, now, :undecided)
    (true, false) if not is_by_owner => queue(db, edit tx, id, now, :decided)
    else => {}
  }
}

table change_of_stage(what: Happening) -> News? {
  :sent      => :sent
  :signed    => :signed
  :withdrawn => :withdrawn
  :cut       => :cut
  else       => none
}

// Call this before the message is recorded. A run of messages needs only one mail, unless any of
// them could be the owner's "Don't cut yet".
pub fn on_message(db: State, edit tx: Tx, user: User, id: Str, about: Sail) {
  may_stop_a_cut = about.stage is :signed(_) and user.id == access.owner_of(db, id)
  if may_stop_a_cut or not has_just_written(db, user, id, tx.now) {
    queue(db, edit tx, id, about, :message)
  }
}

fn has_just_written(db: State, user: User, sail_id: Str, now: Moment) -> Bool {
  access.events(db, user, sail_id, 1).any(
    ((_, last)) => last.what is :message(_) and last.author_id == user.id and now - last.at < 1h
  )
}

// An owner never knew of a draft.
pub fn on_cancellation(db: State, edit tx: Tx, id: Str, about: Sail) {
  if about.stage is not :draft { queue(db, edit tx, id, about, :canceled) }
}

// ## Who

// A mail that's waiting to be sent.
data Notice {
  recipient_id: Text,
  is_for_loft: Bool,
  news: News,
  text: Text,
  sail_id: Text,
  actor_id: Text? = none,      // whose action it reports, unless an earlier release queued it
  is_passed_on: Bool = false,  // to an admin, from a sailmaker who has left
}

Notice is Json { is_saved = true }

data Notices {}

Notices is jobs.Queue {
  name = "notices"
  Value = Notice
}

// What the owner does goes to the sailmaker who started the sail, and the rest goes to the owner.
// This is only public so that promises.stet can name it.
pub fn queue(db: State, edit tx: Tx, sail_id: Str, about: Sail, news: News) {
  its_boat = db.boats.get(about.boat_id) else panic("a boat that has sails isn't removed")
  is_for_loft = tx.user_id == its_boat.owner_id
  recipient_id = if is_for_loft { about.sailmaker_id } else { its_boat.owner_id }
  notice = Notice {
    recipient_id,
    is_for_loft,
    news,
    text: "{account.name_of(db, tx.user_id)} {news.deed} “{about.details.name}”, for {its_boat.details.name}.",
    sail_id,
    actor_id: tx.user_id,
  }

  Notices {}.add(edit tx, recipient_id, notice)
}

fn may_receive(member: Member, notice: Notice) -> Bool {
  if member.disabled { return false }

  // Someone who is only invited has no password yet, and so can't sign in.
  if notice.is_passed_on {
    return member.role >= Role.admin.rank() and not member.invited
  }

  not notice.is_for_loft or member.role >= Role.sailmaker.rank()
}

// Gives each admin a copy of what a sailmaker who has left would have had. This is saved in the
// change that removes the notice, and a copy isn't passed on again, so nobody gets two.
fn pass_on(edit db: State, edit tx: Tx, notice: Notice, delivery: Delivery) {
  if delivery is :done or not notice.is_for_loft or notice.is_passed_on { return }
  passed_on = Notice { ..notice, actor_id: actor_of(db, notice), is_passed_on: true }
  for admin in tx.members.list().items.filter(it => may_receive(it, passed_on)) {
    Notices {}.add(edit tx, admin.id, Notice { ..passed_on, recipient_id: admin.id })
  }
}

// An admin may be the boat's owner, and mustn't be mailed about their own action. A notice that an
// earlier release left waiting doesn't say whose that was, but one for the loft is always about the
// owner's.
fn actor_of(db: State, for_loft: Notice) -> Text? {
  if for_loft.actor_id is none { db.sails.get(for_loft.sail_id)?.owner } else { for_loft.actor_id }
}

// ## Sending

// Sends notices until the server stops. `account_mail.send_links` logs what's wrong with the
// settings.
pub fn send_all() {
  (mailer, site_url) = (mail_settings.mailer(), mail_settings.site_url()) catch _ { return }
  Notices {}.run(database, :one_peer, job => send(mailer, site_url, job), pass_on)
}

type Delivery = done | recipient_has_left

// Someone may leave while their mail waits, so that's looked up at each try.
fn send(mailer: Mailer, site_url: Href, job: jobs.Job<Notice>) -> Delivery {
  notice = job.value
  recipient = database.members().get(notice.recipient_id) else return :recipient_has_left
  if not may_receive(recipient, notice) { return :recipient_has_left }
  if recipient.id == notice.actor_id { return :done }  // They know what they did.

  address = smtp.Address.parse_international(recipient.name)
    else fail jobs.give_up(error.other("bad address"))
  message = smtp.Mail {
    sender: smtp.Mailbox { name: "", address: mailer.sender },
    to: [smtp.Mailbox { name: "", address }],
    subject: notice.news.subject,
    text: "{notice.text}\n\n{link_for(notice, site_url)}\n",
  }

  jobs.require_sent(mail.try_send_smtp(mailer.relay, job.idempotency_key, message))
  :done
}

fn link_for(notice: Notice, site_url: Href) -> Href {
  match notice.news {
    :canceled => "{site_url}/"
    :message => "{site_url}/sails/{notice.sail_id}?tab=history"
    else => "{site_url}/sails/{notice.sail_id}"
  }
}
