// Who is reminded to check their details, and when. reminder_mail.stet sends the emails.
import calls
import time { Date }
import server/backend { After, Staff, Tx }
import server/members { Member }
import server/private_rows
import ./account_mail
import ./details { ListedDetail }
import ./events
import ./reminder_mail { Reminder }
import ./scopes { Scope }
import ./state { State }
import ./status { Period, Status }

const days_between_automatic = 14

// No reminder is queued twice in a day, or for a form that's empty or that can't be signed in to.
// The whole club and each event keep their own days.
pub fn may_remind(
  db: State,
  member: Member,
  stale: [Status],
  scope: Scope,
  days_apart: Int = 1,
) -> Bool {
  spec reminded_on = match scope.event {
    some(event) => db.event_reminded_on.row((event.id, member.id))
    none => db.reminded_on.row(member.id)
  }

  spec has_waited = if reminded_on is some(day) {
    day.day_number() + days_apart <= scope.period.today.day_number()
  }

  spec has_form = scope.going.has(member.id) and any it in stale { it.is_due }
  claim result == (has_waited and has_form and not member.disabled and not member.invited)

  if not scope.going.has(member.id) { return false }
  if db.last_reminded(member.id, scope.event?.id) is some(last) {
    if scope.period.today.day_number() - last.day_number() < days_apart { return false }
  }

  not member.disabled and not member.invited and stale.any(it => it.is_due)
}

// Reminds everyone who has something to check before `day`, or else for the event, and returns how
// many that was. A transaction can't read the mail settings, so this does that first.
export mutation send(_: Staff, day: Date?, event_id: Text? = none) -> After<Mailing, Int> {
  account_mail.check_can_send()
  After(Mailing { day, event_id })
}

data Mailing { day: Date?, event_id: Text? }

Mailing is backend.Change {
  fn save(self, _: Staff, edit db: State, edit tx: Tx) -> Int {
    scope =
      scopes.find(db, tx.now, @day, @event_id) else fail calls.not_found(events.over_or_removed)
    remind_all(edit db, edit tx, scope, 1)
  }
}

// The server runs this once a day.
pub fn send_automatically(edit db: State, edit tx: Tx) {
  if not db.club.reminds_automatically { return }
  scope = scopes.of_club(db, tx.now, none)
  _ = remind_all(edit db, edit tx, scope, days_between_automatic)
}

pub fn needs_reminder(
  db: State,
  member: Member,
  kept: [ListedDetail],
  scope: Scope,
  days_apart: Int,
) -> Bool {
  stale = status.stale(db, member.id, kept, scope.period)
  may_remind(db, member, stale, scope, days_apart: days_apart)
}

fn remind_all(edit db: State, edit tx: Tx, scope: Scope, days_apart: Int) -> Int {
  // privacy.stet proves that `needs_reminder` only learns whether an answer fits.
  claim never uses private_rows.read_as except [needs_reminder]

  kept = details.needed(db, scope.needs)
  recipients = tx.members.list().items.filter(it => needs_reminder(db, it, kept, scope, days_apart))
  for member in recipients {
    match scope.event {
      some(event) => db.event_reminded_on.put((event.id, member.id), scope.period.today)
      none => db.reminded_on.put(member.id, scope.period.today)
    }

    reminder = Reminder { member_id: member.id, day: scope.period.day, event_id: scope.event?.id }
    reminder_mail.queue(edit tx, reminder)
  }

  recipients.size
}
