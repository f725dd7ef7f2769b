// The email that asks a member to check their details. It names them, and never quotes an answer.
import error
import json { Json }
import smtp
import time { Date }
import zone
import server/backend { Tx }
import server/jobs
import server/mail
import server/private_rows
import ./access
import ./account
import ./account_mail
import ./details
import ./mail_settings { Mailer }
import ./state { State, database }
import ./status { Period }

data Reminder { member_id: Text, day: Date }

Reminder is Json { is_saved = true }

data Reminders {}

Reminders is jobs.Queue {
  name = "reminders"
  Value = Reminder
}

// This replaces any that's still waiting, so an outage doesn't end in a heap of emails.
pub fn queue(edit tx: Tx, member_id: Str, day: Date) {
  _ = Reminders {}.remove_for(edit tx, member_id)
  Reminders {}.add(edit tx, member_id, Reminder { member_id, day })
}

// Runs until the server stops. `account_mail.send_links` logs what's wrong with the settings.
pub fn send_queued() {
  (mailer, site_url) = account_mail.read_settings() catch _ { return }
  Reminders {}.run_calls(database, :one_peer, job => send(mailer, site_url, job.value))
}

// Each try looks again, since the member may have answered or left while the relay was down.
fn send(mailer: Mailer, site_url: Href, reminder: Reminder) {
  // An email can't quote an answer. privacy.stet proves that `compose` only learns whether it fits.
  claim never uses private_rows.read_as except [access.fits]
  claim never uses access.fits except [compose]

  member = database.members().get(reminder.member_id) else return
  if member.disabled { return }
  (subject, text) =
    compose(database.state(), reminder.member_id, reminder.day, Clock.now(), site_url) else return
  address = smtp.Address.parse_international(member.name)
    else fail jobs.give_up(error.other("a member's address can't be mailed"))

  message = smtp.Mail {
    sender: smtp.Mailbox { name: "", address: mailer.sender },
    to: [smtp.Mailbox { name: "", address }],
    subject,
    text,
  }

  jobs.require_sent(mail.try_send_smtp(mailer.relay, "", message))
}

// Returns the subject and the text, or none if there's nothing left to ask.
pub fn compose(db: State, member_id: Str, day: Date, now: Moment, site_url: Href) -> (Text, Text)? {
  period = status.period(db, now, day)
  due = status.stale(db, member_id, details.in_order(db), period).filter(it => it.is_due)
  if due.is_empty() { return none }

  text = """
    Hello {account.name_of(db, member_id)},

    Please check {due.size.with_noun("detail", "details")}{deadline(period)}:
    {due.map(it => "- {it.label}").join("\n")}

    {form_link(site_url, period)}

    Thank you,
    {db.club.name}
    """

  ("Are your details still correct?", text)
}

fn deadline(period: Period) -> Text {
  if period.day == period.today { return "" }
  " before {zone.format("%B %-d, %Y", period.day.start_of_day())}"
}

fn form_link(site_url: Href, period: Period) -> Href {
  if period.day == period.today { "{site_url}/" } else { "{site_url}/before/{period.day}" }
}
