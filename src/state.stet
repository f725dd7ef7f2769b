// What the server saves, and the rules that it follows. Rows are held in memory, and each change is
// synced to a log on disk before the reply is sent.
import time { Date }
import tzdata
import server/members { Member }
import server/private_rows { Private }
import server/saved_state
import server/store
import ../share/questions { Question }
import ../share/replies { Reply }
import ../share/selection { Selection }
import ./addresses
import ./roles { Role }

// A form shows the message that follows each `where`.
pub type UserName = Text
  where not it.is_blank() and it.char_count() <= 100, "Enter a name of up to 100 characters."

pub type ClubName = Text
  where not it.is_blank() and it.char_count() <= 60, "Enter a name of up to 60 characters."

// With no time zone, the club's days are UTC's.
pub data Club {
  name: ClubName = "Our club",
  time_zone: Text? = none,
  reminds_automatically: Bool = false,
}

// Dates are the club's own, so an answer expires at the same moment for everyone.
pub fn Club.today(self, now: Moment) -> Date {
  name = @time_zone else return time.date(now)
  zone = tzdata.load(name) else panic("a time zone is checked before it's saved")
  zone.to_local(now).date
}

// Something that the club keeps about each member. Forms list the details by `position`.
pub data Detail { question: Question, position: Int }

// Only what an answer says is private, so reports and reminders can use its date and can't leak it.
// `revision` goes up with each correction, which is how an old screen is noticed.
pub data Answer { reply: Private<Reply>, confirmed_on: Date, revision: Int }

pub type EventName = Text
  where not it.is_blank() and it.char_count() <= 60, "Name the event, in up to 60 characters."

// `day` is its first day. With no `until`, that's its last too. Someone who has left stays in
// `going`, and is going again if they're let back in.
pub data Event {
  name: EventName,
  day: Date,
  until: Date? = none,
  going: Selection = :whole,
  needs: Selection = :whole,
}

pub fn Event.last_day(self) -> Date { @until else @day }

pub type State {
  pub club: Club = Club {},

  // By user id. Show these to others, and not email addresses.
  pub names: store.Table<Text, UserName> = store.Table(),
  pub details: store.Table<Text, Detail> = store.Table(),          // by id
  pub answers: store.Table<(Text, Text), Answer> = store.Table(),  // by member and detail
  pub events: store.Table<Text, Event> = store.Table(),            // by id
  pub reminded_on: store.Table<Text, Date> = store.Table(),        // by member

  // By member. Once their answers have been erased, their blanks have this revision, which is above
  // any that those answers had. It's one number, so it doesn't show which details they'd answered.
  pub blank_revisions: store.Table<Text, Int> = store.Table(),

  // By member, the admin who gave them a role above a member's. Older roles have no row.
  pub role_givers: store.Table<Text, Text> = store.Table(),

  // By event and member. `reminded_on` has only the whole club's reminders, and the automatic ones.
  pub event_reminded_on: store.Table<(Text, Text), Date> = store.Table(),
}

pub State is store.Tables

pub fn State.blank_revision(self, member_id: Str) -> Int { @blank_revisions.get(member_id) else 0 }

pub fn State.last_reminded(self, member_id: Str, event_id: Text?) -> Date? {
  id = event_id else return @reminded_on.get(member_id)
  @event_reminded_on.get((id, member_id))
}

pub const database = saved_state.Database<State>.new()

// Users sign in with an email address that they've shown is theirs. Their session is in a cookie.
pub const store_options: saved_state.Options = saved_state.Options {
  members: members.Options {
    token_transport: :cookie,
    names: :confirmed_emails,
    // This lets one admin remove another who has left.
    top_role: Role.admin.rank(),
  },
}

// Whether someone's link would make them a secretary or an admin.
fn awaits_role(tx: saved_state.Tx, id: Str) -> Bool {
  tx.members.get(id) is some(member) and member.invited and member.role > Role.member.rank()
}

pub State is saved_state.Stored {
  keeps_members = true
  keeps_jobs = true
  staff_role = Role.secretary.rank()  // The lowest rank for an export that takes `Staff`.

  // This runs after every change, whichever mutation or job made it. If a rule is broken, nothing
  // is saved. Each `proved require` has `stet prove` show that no change can break that rule.
  fn rules(before: State, after: State, edit tx: saved_state.Tx) {
    State {
      club,
      names,
      details,
      answers,
      events,
      reminded_on,
      blank_revisions,
      role_givers,
      event_reminded_on,
    } = after

    is_secretary = tx.role >= Role.secretary.rank()

    only_own_name = names.all_changes(before.names, (member_id, _, _) => member_id == tx.user_id)
    kept_names =
      tx.keeps_rule("only a secretary can set someone else's name", only_own_name or is_secretary)
    proved require kept_names

    // A secretary's invitation gives the role of member. This is only guarded, since the prover
    // can't tell that a change starts with no new roles.
    gives_no_role = tx.members.new_roles().all(it => it.role == Role.member.rank())
    tx.guard_rule("only an admin gives out roles", gives_no_role or tx.role >= Role.admin.rank())

    // The next three rules are about the accounts too, and are only guarded.
    is_recorded = tx.members.new_roles().all(it => {
      not awaits_role(tx, it.id) or role_givers.get(it.id) == tx.user_id
    })

    stays_recorded = role_givers.all_changes(before.role_givers, (id, _, giver) => {
      not awaits_role(tx, id) or giver == tx.user_id
    })

    tx.guard_rule("an invitation's role is in its giver's name", is_recorded and stays_recorded)

    is_backed = role_givers.all().to_list().all(((id, giver_id)) => {
      not awaits_role(tx, id)
        or (tx.members.get(giver_id) is some(giver)
          and giver.role >= Role.admin.rank()
          and not giver.disabled)
    })

    tx.guard_rule("an invitation's role lasts only while its giver is an admin", is_backed)

    // An account gets its name as it's added. Older data may have two for a mailbox, and both stay.
    is_first = names.all_changes(before.names, (_, earlier, _) => earlier is not none)
      or addresses.sharing_a_mailbox(tx.members)
        .all(id => before.names.has(id) or not names.has(id))

    tx.guard_rule(
      "no mailbox gets a second account",
      is_first,
      message: "That address already has an account, under another spelling.",
    )

    same_setup = club == before.club
      and details.all_changes(before.details, (_, _, _) => false)
      and events.all_changes(before.events, (_, _, _) => false)
    kept_setup = tx.keeps_rule("only a secretary sets up the club", is_secretary or same_setup)
    proved require kept_setup

    only_own = answers.all_changes(before.answers, (key, _, answer) => {
      if answer is none { is_secretary } else { key.0 == tx.user_id }
    })

    kept_own = tx.keeps_rule("only I save my answers, and only a secretary erases any", only_own)
    proved require kept_own

    only_unwanted = answers.all_changes(before.answers, (key, _, answer) => {
      answer is not none or not details.has(key.1) or tx.members.get(key.0)?.disabled == true
    })

    kept_wanted = tx.keeps_rule("only a leaver's or a removed detail's answers go", only_unwanted)
    proved require kept_wanted

    dated_today = answers.all_changes(before.answers, (_, _, answer) => {
      answer is none or answer?.confirmed_on == club.today(tx.now)
    })

    kept_dates = tx.keeps_rule("an answer is dated the day that it's saved", dated_today)
    proved require kept_dates

    only_one = answers.all_changes(before.answers, (key, _, answer) => {
      answer is none or answers.all_changes(before.answers, (other_key, _, _) => other_key == key)
    })

    kept_apart = tx.keeps_rule("saving one answer never touches another", only_one)
    proved require kept_apart

    same_questions = answers.all_changes(before.answers, (key, _, _) => {
      not details.has(key.1) or details.get(key.1)?.question == before.details.get(key.1)?.question
    })

    kept_answers = tx.keeps_rule("editing a question never changes its answers", same_questions)
    proved require kept_answers

    // A removed detail leaves the events' lists, and takes its answers with it.
    same_events = answers.all_changes(before.answers, (key, _, _) => {
      not details.has(key.1) or events.all_changes(before.events, (_, _, _) => false)
    })

    kept_plans = tx.keeps_rule("planning an event never changes an answer", same_events)
    proved require kept_plans

    is_counted = answers.all_changes(before.answers, (key, old_answer, new_answer) => {
      if not details.has(key.1) { return true }  // A removed detail's id is never used again.
      earlier = old_answer?.revision else before.blank_revision(key.0)
      later = new_answer?.revision else after.blank_revision(key.0)
      later > earlier or (later == earlier and new_answer?.reply == old_answer?.reply)
    })

    kept_revisions = tx.keeps_rule("each correction or erasure gets a higher revision", is_counted)
    proved require kept_revisions

    only_rises = blank_revisions.all_changes(before.blank_revisions, (_, earlier, later) => {
      (later else 0) >= (earlier else 0)
    })

    kept_blanks = tx.keeps_rule("a blank's revision never goes back", only_rises)
    proved require kept_blanks

    is_automatic = club.reminds_automatically and tx.user_id == ""
    may_send = is_secretary
      or is_automatic
      or reminded_on.all_changes(before.reminded_on, (_, _, _) => false)
    kept_senders = tx.keeps_rule("only a secretary or the automatic job reminds anyone", may_send)
    proved require kept_senders

    none_sent = event_reminded_on.all_changes(before.event_reminded_on, (_, _, _) => false)
    kept_event_senders =
      tx.keeps_rule("only a secretary reminds anyone of an event", is_secretary or none_sent)
    proved require kept_event_senders
  }

  // These are true of all the rows, and a new release tests them on the rows that it starts with.
  fn invariants(before: State, after: State, edit checks: saved_state.Checks) {
    State { details, answers, .. } = after

    is_filed = answers.all_changes(before.answers, (key, _, answer) => {
      answer is none or (answer?.reply.owner == key.0 and details.has(key.1))
    })

    kept_filed = checks.keeps_rule("an answer is its member's, for a detail that's kept", is_filed)
    proved require kept_filed

    none_left = details.all_changes(before.details, (id, _, detail) => {
      detail is not none or answers.all().keys().all(key => key.1 != id)
    })

    kept_clean = checks.keeps_rule("a detail's answers are erased with it", none_left)
    proved require kept_clean
  }
}
