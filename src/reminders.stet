// Who is reminded to check their details, and when. reminder_mail.stet sends the emails.
import time { Date }
import server/backend { After, Staff, Tx }
import server/members { Member }
import server/private_rows
import ./account_mail
import ./details { ListedDetail }
import ./reminder_mail
import ./state { State }
import ./status { Period, Status }

const days_between_automatic = 14

// No reminder is queued twice in a day, or for a form that's empty or that can't be signed in to.
pub fn may_remind(
  db: State,
  member: Member,
  stale: [Status],
  today: Date,
  days_apart: Int = 1,
) -> Bool {
  spec has_waited = if db.reminded_on.row(member.id) is some(day) {
    day.day_number() + days_apart <= today.day_number()
  }

  spec has_form = any it in stale { it.is_due }
  claim result == (has_waited and has_form and not member.disabled and not member.invited)

  if db.reminded_on.get(member.id) is some(last) {
    if today.day_number() - last.day_number() < days_apart { return false }
  }

  not member.disabled and not member.invited and stale.any(it => it.is_due)
}

// Reminds everyone who has something to check before `day`, and returns how many that was. A
// transaction can't read the mail settings, so this does that first.
export mutation send(_: Staff, day: Date?) -> After<Mailing, Int> {
  account_mail.check_can_send()
  After(Mailing { day })
}

data Mailing { day: Date? }

Mailing is backend.Change {
  fn save(self, _: Staff, edit db: State, edit tx: Tx) -> Int {
    period = status.period(db, tx.now, @day)
    remind_all(edit db, edit tx, period, 1)
  }
}

// The server runs this once a day.
pub fn send_automatically(edit db: State, edit tx: Tx) {
  if not db.club.reminds_automatically { return }
  period = status.period(db, tx.now, none)
  _ = remind_all(edit db, edit tx, period, days_between_automatic)
}

pub fn needs_reminder(
  db: State,
  member: Member,
  kept: [ListedDetail],
  period: Period,
  days_apart: Int,
) -> Bool {
  stale = status.stale(db, member.id, kept, period)
  may_remind(db, member, stale, period.today, days_apart: days_apart)
}

fn remind_all(edit db: State, edit tx: Tx, period: Period, days_apart: Int) -> Int {
  // privacy.stet proves that `needs_reminder` only learns whether an answer fits.
  claim never uses private_rows.read_as except [needs_reminder]

  kept = details.in_order(db)
  recipients =
    tx.members.list().items.filter(it => needs_reminder(db, it, kept, period, days_apart))
  for member in recipients {
    db.reminded_on.put(member.id, period.today)
    reminder_mail.queue(edit tx, member.id, period.day)
  }

  recipients.size
}
