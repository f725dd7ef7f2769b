// Proves that what a member is sent doesn't depend on anyone else's answers: on what they say, on
// their dates, or on whether there are any. Nor does it depend on who else is going to an event, or
// on one that they aren't going to. Each proof calls an export in two clubs that differ only in a
// secret. Add one for each new export that takes a `User` and the State.
//
// The last two prove that a reminder depends on whether an answer fits, and on nothing else that it
// says.
//
// Nothing calls this code, but it's only proved while main.stet imports it.
import calls { Edit, Seen }
import time { Date }
import server/backend { Now, Tx, User }
import server/members { Member }
import server/private_rows { Private }
import ../share/replies { Reply }
import ./access
import ./account { UserName }
import ./answers
import ./details
import ./entries { Snapshot }
import ./events
import ./reminder_mail { Reminder }
import ./reminders
import ./scopes { Scope }
import ./state { Answer, Event, State }
import ./status { Period }

// All that's saved about one member's answer to one detail, where none means that there's no row.
// A reminder counts too, since it shows that they had something to check. So does one event's row.
pub data Secret {
  member_id: Text,
  detail_id: Text,
  answer: Answer?,
  reminded_on: Date?,
  event_id: Text,
  event: Event?,
  event_reminded_on: Date?,
  blank_revision: Int?,
}

// Someone may know all of an event that they're going to, except who else is.
fn known_to(member_id: Str, row: Event?) -> Event? {
  event = try row
  if event.going.has(member_id) { Event { ..event, going: :whole } } else { none }
}

fn Secret.is_kept_from(self, db: State, member_id: Str) -> Bool {
  @member_id != member_id
    and known_to(member_id, @event) == known_to(member_id, db.events.get(@event_id))
}

// Returns the same club, but for the secret.
fn with_secret(db: State, secret: Secret) -> State {
  Secret {
    member_id,
    detail_id,
    answer,
    reminded_on,
    event_id,
    event,
    event_reminded_on,
    blank_revision,
  } = secret

  var other = copy db
  match answer {
    some(row) => other.answers.put((member_id, detail_id), row)
    none => other.answers.remove((member_id, detail_id))
  }

  match reminded_on {
    some(day) => other.reminded_on.put(member_id, day)
    none => other.reminded_on.remove(member_id)
  }

  match event {
    some(row) => other.events.put(event_id, row)
    none => other.events.remove(event_id)
  }

  match event_reminded_on {
    some(day) => other.event_reminded_on.put((event_id, member_id), day)
    none => other.event_reminded_on.remove((event_id, member_id))
  }

  match blank_revision {
    some(revision) => other.blank_revisions.put(member_id, revision)
    none => other.blank_revisions.remove(member_id)
  }

  other
}

// A refusal could give a secret away too.
type Outcome<T, E> = replied(T) | refused(E)

fn outcome<T, E>(call: fn() -> T fails E) -> Outcome<T, E> {
  :replied(call() catch refusal { return :refused(refusal) })
}

pub fn me_hides(db: State, secret: Secret, user: User) -> ProofOnly<Bool> fails nothing {
  claim result

  if not secret.is_kept_from(db, user.id) { return proof_only(true) }
  other = with_secret(db, secret)
  here = outcome(() => account.me(user, db))
  there = outcome(() => account.me(user, other))
  proof_only(identical(here, there))
}

pub fn mine_hides(db: State, secret: Secret, user: User, now: Now) -> ProofOnly<Bool>
    fails nothing {
  claim result

  if not secret.is_kept_from(db, user.id) { return proof_only(true) }
  other = with_secret(db, secret)

  // Both clubs list the same details, and so find the same rows for this member.
  prove identical(details.in_order(db), details.in_order(other))
  (kept, period) = (details.needed(db, :whole), status.period(db, now, none))
  rows = entries.rows_of(db, user.id, kept, period)
  other_rows = entries.rows_of(other, user.id, kept, period)
  prove identical(rows, other_rows)

  here = outcome(() => entries.mine(user, db, now))
  there = outcome(() => entries.mine(user, other, now))
  proof_only(identical(here, there))
}

pub fn mine_before_hides(
  db: State,
  secret: Secret,
  user: User,
  now: Now,
  day: Date,
) -> ProofOnly<Bool> fails nothing {
  claim result

  if not secret.is_kept_from(db, user.id) { return proof_only(true) }
  other = with_secret(db, secret)

  // Both clubs list the same details, and so find the same rows for this member.
  prove identical(details.in_order(db), details.in_order(other))
  (kept, period) = (details.needed(db, :whole), status.period(db, now, day))
  rows = entries.rows_of(db, user.id, kept, period)
  other_rows = entries.rows_of(other, user.id, kept, period)
  prove identical(rows, other_rows)

  here = outcome(() => entries.mine_before(user, db, now, day))
  there = outcome(() => entries.mine_before(user, other, now, day))
  proof_only(identical(here, there))
}

pub fn mine_for_event_hides(
  db: State,
  secret: Secret,
  user: User,
  now: Now,
  id: Text,
) -> ProofOnly<Bool> fails nothing {
  claim result

  if not secret.is_kept_from(db, user.id) { return proof_only(true) }
  other = with_secret(db, secret)

  // Both clubs list the same details, and so find the same rows for this member.
  prove identical(details.in_order(db), details.in_order(other))
  if db.events.get(id) is some(event) {
    (kept, period) = (details.needed(db, event.needs), status.period(db, now, event.last_day()))
    rows = entries.rows_of(db, user.id, kept, period)
    other_rows = entries.rows_of(other, user.id, kept, period)
    prove identical(rows, other_rows)
  }

  here = outcome(() => entries.mine_for_event(user, db, now, id))
  there = outcome(() => entries.mine_for_event(user, other, now, id))
  proof_only(identical(here, there))
}

pub fn my_early_checks_hides(db: State, secret: Secret, user: User, now: Now) -> ProofOnly<Bool>
    fails nothing {
  claim result

  if not secret.is_kept_from(db, user.id) { return proof_only(true) }
  other = with_secret(db, secret)

  // Both clubs list the same details and events, and so find the same dates for this member.
  prove identical(details.in_order(db), details.in_order(other))
  (mine, other_mine) = (events.of_member(db, user.id), events.of_member(other, user.id))
  proof same_members_sorted(mine, other_mine, events.by_id)
  kept = details.in_order(db)
  (ages, other_ages) = (status.ages(db, user.id, kept), status.ages(other, user.id, kept))
  prove identical(ages, other_ages)

  here = outcome(() => events.my_early_checks(user, db, now))
  there = outcome(() => events.my_early_checks(user, other, now))
  proof_only(identical(here, there))
}

// A mutation mustn't copy a secret to where its caller could read it later.
spec fn look_alike(db: State, other: State, member_id: Str) -> Bool {
  State {
    club,
    names,
    details: kept,
    answers: saved,
    events: planned,
    reminded_on,
    blank_revisions,
    role_givers,
    event_reminded_on,
  } = db

  club == other.club
    and (every id: Text {
      names.row(id) == other.names.row(id)
        and kept.row(id) == other.details.row(id)
        and known_to(member_id, planned.row(id)) == known_to(member_id, other.events.row(id))
        and role_givers.row(id) == other.role_givers.row(id)
        and saved.row((member_id, id)) == other.answers.row((member_id, id))
        and event_reminded_on.row((id, member_id)) == other.event_reminded_on.row((id, member_id))
    })
    and reminded_on.row(member_id) == other.reminded_on.row(member_id)
    and blank_revisions.row(member_id) == other.blank_revisions.row(member_id)
}

pub fn confirm_hides(
  edit db: State,
  secret: Secret,
  user: User,
  edit tx: Tx,
  seen: Seen<Snapshot>,
) -> ProofOnly<Bool> fails nothing {
  claim result

  if not secret.is_kept_from(db, tx.user_id) { return proof_only(true) }
  var other = with_secret(db, secret), other_tx = copy tx
  here = outcome(() => answers.confirm(user, edit db, edit tx, seen))

  // allow(lost-edit): the other club is only compared.
  there = outcome(() => answers.confirm(user, edit other, edit other_tx, seen))
  proof_only(
    identical(here, there) and look_alike(db, other, tx.user_id) and identical(tx, other_tx)
  )
}

pub fn correct_hides(
  edit db: State,
  secret: Secret,
  user: User,
  edit tx: Tx,
  seen: Seen<Snapshot>,
  reply: Reply,
) -> ProofOnly<Bool> fails nothing {
  claim result

  if not secret.is_kept_from(db, tx.user_id) { return proof_only(true) }
  var other = with_secret(db, secret), other_tx = copy tx
  here = outcome(() => answers.correct(user, edit db, edit tx, seen, reply))

  // allow(lost-edit): the other club is only compared.
  there = outcome(() => answers.correct(user, edit other, edit other_tx, seen, reply))
  proof_only(
    identical(here, there) and look_alike(db, other, tx.user_id) and identical(tx, other_tx)
  )
}

pub fn rename_hides(
  edit db: State,
  secret: Secret,
  user: User,
  change: Edit<UserName>,
) -> ProofOnly<Bool> fails nothing {
  claim result

  if not secret.is_kept_from(db, user.id) { return proof_only(true) }
  var other = with_secret(db, secret)
  here = outcome(() => account.rename(user, edit db, change))

  // allow(lost-edit): the other club is only compared.
  there = outcome(() => account.rename(user, edit other, change))
  proof_only(identical(here, there) and look_alike(db, other, user.id))
}

// Whether a secretary's press would queue a reminder for this member.
fn would_remind(db: State, member: Member, now: Moment, day: Date?, event_id: Text?) -> Bool {
  scope = scopes.find(db, now, day, event_id) else return false
  reminders.needs_reminder(db, member, details.needed(db, scope.needs), scope, 1)
}

pub fn would_remind_hides(
  db: State,
  secret: Secret,
  member: Member,
  now: Moment,
  day: Date?,
  event_id: Text?,
) -> ProofOnly<Bool> fails nothing {
  claim result

  if not secret.is_kept_from(db, member.id) { return proof_only(true) }
  other = with_secret(db, secret)
  prove identical(details.in_order(db), details.in_order(other))
  if scopes.find(db, now, day, event_id) is some(scope) {
    kept = details.needed(db, scope.needs)
    statuses = status.of_details(db, member.id, kept, scope.period)
    other_statuses = status.of_details(other, member.id, kept, scope.period)
    prove identical(statuses, other_statuses)
  }

  here = would_remind(db, member, now, day, event_id)
  there = would_remind(other, member, now, day, event_id)
  proof_only(identical(here, there))
}

pub fn mail_hides(
  db: State,
  secret: Secret,
  reminder: Reminder,
  now: Moment,
  site_url: Href,
) -> ProofOnly<Bool> fails nothing {
  claim result

  if not secret.is_kept_from(db, reminder.member_id) { return proof_only(true) }
  other = with_secret(db, secret)
  prove identical(details.in_order(db), details.in_order(other))
  if scopes.find(db, now, reminder.day, reminder.event_id) is some(scope) {
    kept = details.needed(db, scope.needs)
    statuses = status.of_details(db, reminder.member_id, kept, scope.period)
    other_statuses = status.of_details(other, reminder.member_id, kept, scope.period)
    prove identical(statuses, other_statuses)
  }

  here = reminder_mail.compose(db, reminder, now, site_url)
  there = reminder_mail.compose(other, reminder, now, site_url)
  proof_only(identical(here, there))
}

// Returns the same club, but for what one answer says. It's none if that changes whether it fits.
fn reworded(db: State, key: (Text, Text), reply: Reply) -> State? {
  (detail, answer) = (try db.details.get(key.1), try db.answers.get(key))
  changed = Answer { ..answer, reply: Private(answer.reply.owner, reply) }
  if access.fits(detail.question, changed) != access.fits(detail.question, answer) { return none }
  var other = copy db
  other.answers.put(key, changed)
  other
}

pub fn needs_reminder_hides(
  db: State,
  key: (Text, Text),
  reply: Reply,
  member: Member,
  scope: Scope,
  days_apart: Int,
) -> ProofOnly<Bool> fails nothing {
  claim result

  other = reworded(db, key, reply) else return proof_only(true)
  prove identical(details.in_order(db), details.in_order(other))
  kept = details.needed(db, scope.needs)
  statuses = status.of_details(db, member.id, kept, scope.period)
  other_statuses = status.of_details(other, member.id, kept, scope.period)
  prove identical(statuses, other_statuses)

  here = reminders.needs_reminder(db, member, kept, scope, days_apart)
  there =
    reminders.needs_reminder(other, member, details.needed(other, scope.needs), scope, days_apart)
  proof_only(identical(here, there))
}

pub fn compose_hides(
  db: State,
  key: (Text, Text),
  reply: Reply,
  reminder: Reminder,
  now: Moment,
  site_url: Href,
) -> ProofOnly<Bool> fails nothing {
  claim result

  other = reworded(db, key, reply) else return proof_only(true)
  prove identical(details.in_order(db), details.in_order(other))
  if scopes.find(db, now, reminder.day, reminder.event_id) is some(scope) {
    kept = details.needed(db, scope.needs)
    statuses = status.of_details(db, reminder.member_id, kept, scope.period)
    other_statuses = status.of_details(other, reminder.member_id, kept, scope.period)
    prove identical(statuses, other_statuses)
  }

  here = reminder_mail.compose(db, reminder, now, site_url)
  there = reminder_mail.compose(other, reminder, now, site_url)
  proof_only(identical(here, there))
}
