// The email that asks a member to check their details. It names them, and never quotes an answer.
import error
import json { Json }
import smtp
import time { Date }
import zone
import server/backend { Tx }
import server/jobs
import server/mail
import server/private_rows
import ./access
import ./account
import ./account_mail
import ./details
import ./events { Heading }
import ./mail_settings { Mailer }
import ./scopes { Scope }
import ./state { State, database }
import ./status { Period }

// An event's reminder goes by the event as it is when the mail is sent, and not by `day`.
pub data Reminder { member_id: Text, day: Date, event_id: Text? = none }

Reminder is Json { is_saved = true }

data Reminders {}

Reminders is jobs.Queue {
  name = "reminders"
  Value = Reminder
}

// This replaces their waiting one for the same event, or else for the whole club, so an outage
// doesn't end in a heap of emails.
pub fn queue(edit tx: Tx, reminder: Reminder) {
  owner = reminder.event_id.map(id => "{reminder.member_id}/{id}") else reminder.member_id
  _ = Reminders {}.remove_for(edit tx, owner)
  Reminders {}.add(edit tx, owner, reminder)
}

// Runs until the server stops. `account_mail.send_links` logs what's wrong with the settings.
pub fn send_queued() {
  (mailer, site_url) = account_mail.read_settings() catch _ { return }
  Reminders {}.run_calls(database, :one_peer, job => send(mailer, site_url, job.value))
}

// Each try looks again, since the member may have answered or left while the relay was down, or
// the event may have changed.
fn send(mailer: Mailer, site_url: Href, reminder: Reminder) {
  // An email can't quote an answer. privacy.stet proves that `compose` only learns whether it fits.
  claim never uses private_rows.read_as except [access.fits]
  claim never uses access.fits except [compose]

  member = database.members().get(reminder.member_id) else return
  if member.disabled { return }
  (subject, text) = compose(database.state(), reminder, Clock.now(), site_url) else return
  address = smtp.Address.parse_international(member.name)
    else fail jobs.give_up(error.other("a member's address can't be mailed"))

  message = smtp.Mail {
    sender: smtp.Mailbox { name: "", address: mailer.sender },
    to: [smtp.Mailbox { name: "", address }],
    subject,
    text,
  }

  jobs.require_sent(mail.try_send_smtp(mailer.relay, "", message))
}

// Returns the subject and the text, or none if there's nothing left to ask.
pub fn compose(db: State, reminder: Reminder, now: Moment, site_url: Href) -> (Text, Text)? {
  Reminder { member_id, day, event_id } = reminder
  scope = try scopes.find(db, now, day, event_id)
  if not scope.going.has(member_id) { return none }
  needed = details.needed(db, scope.needs)
  due = status.stale(db, member_id, needed, scope.period).filter(it => it.is_due)
  if due.is_empty() { return none }

  text = """
    Hello {account.name_of(db, member_id)},

    Please check {due.size.with_noun("detail", "details")}{occasion(scope.event, scope.period)}:
    {due.map(it => "- {it.label}").join("\n")}

    {form_link(site_url, scope.event, scope.period)}

    Thank you,
    {db.club.name}
    """

  ("Are your details still correct?", text)
}

fn occasion(event: Heading?, period: Period) -> Text {
  if event is some(it) {
    until = if it.last_day == it.first_day { "" } else { " to {in_words(it.last_day)}" }
    return " for {it.name} ({in_words(it.first_day)}{until})"
  }

  if period.day == period.today { "" } else { " before {in_words(period.day)}" }
}

fn in_words(day: Date) -> Text { zone.format("%B %-d, %Y", day.start_of_day()) }

fn form_link(site_url: Href, event: Heading?, period: Period) -> Href {
  if event is some(it) { return "{site_url}/events/{it.id}" }
  if period.day == period.today { "{site_url}/" } else { "{site_url}/before/{period.day}" }
}
