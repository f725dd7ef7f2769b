// What the server saves, and the rules that it follows. Rows are held in memory, and each change is
// synced to a log on disk before the reply is sent.
import time { Date }
import tzdata
import server/members { Member }
import server/private_rows { Private }
import server/saved_state
import server/store
import ../share/questions { Question }
import ../share/replies { Reply }
import ../share/selection { Selection }
import ./addresses
import ./roles { Role }

// A form shows the message that follows each `where`.
pub type UserName = Text
  where not it.is_blank() and it.char_count() <= 100, "Enter a name of up to 100 characters."

pub type ClubName = Text
  where not it.is_blank() and it.char_count() <= 60, "Enter a name of up to 60 characters."

// With no time zone, the club's days are UTC's.
pub data Club {
  name: ClubName = "Our club",
  time_zone: Text? = none,
  reminds_automatically: Bool = false,
}

// Dates are the club's own, so an answer expires at the same moment for everyone.
pub fn Club.today(self, now: Moment) -> Date {
  name = @time_zone else return time.date(now)
  zone = tzdata.load(name) else panic("a time zone is checked before it's saved")
  zone.to_local(now).date
}

// Something that the club keeps about each member. Forms list the details by `position`.
pub data Detail { question: Question, position: Int }

// Only what an answer says is private, so reports and reminders can use its date and can't leak it.
// `revision` goes up with each correction, which is how an old screen is noticed.
pub data Answer { reply: Private<Reply>, confirmed_on: Date, revision: Int }

pub type EventName = Text
  where not it.is_blank() and it.char_count() <= 60, "Name the event, in up to 60 characters."

// `day` is its first day. With no `until`, that's its last too. Someone who has left stays in
// `going`, and is going again if they're let back in.
pub data Event {
  name: EventName,
  day: Date,
  until: Date? = none,
  going: Selection = :whole,
  needs: Selection = :whole,
}

pub fn Event.last_day(self) -> Date { @until else @day }

pub type State {
  pub club: Club = Club {},

  // By member. Two people may have the same name, so the sheet adds each one's email address.
  pub names: store.Table<Text, UserName> = store.Table(),
  pub details: store.Table<Text, Detail> = store.Table(),          // by id
  pub answers: store.Table<(Text, Text), Answer> = store.Table(),  // by member and detail
  pub events: store.Table<Text, Event> = store.Table(),            // by id
  pub reminded_on: store.Table<Text, Date> = store.Table(),        // by member

  // By member. Once their answers have been erased, their blanks have this revision, which is above
  // any that those answers had. It's one number, so it doesn't show which details they'd answered.
  pub blank_revisions: store.Table<Text, Int> = store.Table(),

  // By member, the admin who gave them a role above a member's. Older roles have no row.
  pub role_givers: store.Table<Text, Text> = store.Table(),

  // By event and member. `reminded_on` has only the whole club's reminders, and the automatic ones.
  pub event_reminded_on: store.Table<(Text, Text), Date> = store.Table(),
}

pub State is store.Tables

pub fn State.blank_revision(self, member_id: Str) -> Int { @blank_revisions.get(member_id) else 0 }

pub fn State.last_reminded(self, member_id: Str, event_id: Text?) -> Date? {
  id = event_id else return @reminded_on.get(member_id)
  @event_reminded_on.get((id, member_id))
}

pub const database = saved_state.Database<State>.new()

// Users sign in with an email address that they've shown is theirs. Their session is in a cookie.
pub const store_options: saved_state.Options = saved_state.Options {
  members: members.Options {
    token_transport: :cookie,
    names: :confirmed_emails,
    // This lets one admin remove another who has left.
    top_role: Role.admin.rank(),
  },
}

pub State is saved_state.Stored {
  keeps_members = true
  keeps_jobs = true
  staff_role = Role.secretary.rank()  // The lowest rank for an export that takes `Staff`.

  // This runs after every change, whichever mutation or job made it. If a rule is broken, nothing
  // is saved. Each `proved require` has `stet prove` show that no change can break that rule.
  fn rules(before: State, after: State, edit tx: saved_state.Tx) {
    // A new table won't compile until it's listed here, so give it its rules too.
    State {
      club: _,
      names: _,
      details: _,
      answers: _,
      events: _,
      reminded_on: _,
      blank_revisions: _,
      role_givers: _,
      event_reminded_on: _,
    } = after

    name_rule(before, after, edit tx)
    role_rules(before, after, edit tx)
    mailbox_rule(before, after, edit tx)

    // This one stays here for the prover, which only holds every change to the other functions'
    // `proved require` lines if `rules` has one of its own.
    setup_is_unchanged = after.club == before.club
      and is_unchanged(before.details, after.details)
      and is_unchanged(before.events, after.events)
    organizer_is_allowed =
      tx.keeps_rule("only a secretary sets up the club", is_secretary(tx) or setup_is_unchanged)
    proved require organizer_is_allowed

    answer_rules(before, after, edit tx)
    side_effect_rules(before, after, edit tx)
    revision_rules(before, after, edit tx)
    reminder_rules(before, after, edit tx)
  }

  // These are true of all the rows, and a new release tests them on the rows that it starts with.
  fn invariants(before: State, after: State, edit checks: saved_state.Checks) {
    State { details, answers, .. } = after

    is_filed = answers.all_changes(before.answers, (key, _, answer) => {
      answer is none or (answer?.reply.owner == key.0 and details.has(key.1))
    })

    kept_filed = checks.keeps_rule("an answer is its member's, for a detail that's kept", is_filed)
    proved require kept_filed

    none_left = details.all_changes(before.details, (id, _, detail) => {
      detail is not none or answers.all().keys().all(key => key.1 != id)
    })

    kept_clean = checks.keeps_rule("a detail's answers are erased with it", none_left)
    proved require kept_clean
  }
}

fn is_secretary(tx: saved_state.Tx) -> Bool { tx.role >= Role.secretary.rank() }

fn is_unchanged<K: store.SavedKey, V: Copy + Owned + Equal>(
  before: store.Table<K, V>,
  after: store.Table<K, V>,
) -> Bool {
  after.all_changes(before, (_, _, _) => false)
}

fn name_rule(before: State, after: State, edit tx: saved_state.Tx) {
  renamer_is_allowed = tx.keeps_rule(
    "only a secretary can set someone else's name",
    is_secretary(tx) or after.names.all_changes(before.names, (id, _, _) => id == tx.user_id),
  )
  proved require renamer_is_allowed
}

// Who may give a role, and how long an invitation keeps one. These are only guarded, since the
// prover can't tell that a change starts with no new roles.
fn role_rules(before: State, after: State, edit tx: saved_state.Tx) {
  // A secretary's invitation gives the role of member.
  gives_no_role = tx.members.new_roles().all(it => it.role == Role.member.rank())
  tx.guard_rule("only an admin gives out roles", gives_no_role or tx.role >= Role.admin.rank())

  giver_is_recorded = tx.members.new_roles().all(it => {
    not awaits_role(tx, it.id) or after.role_givers.get(it.id) == tx.user_id
  })

  giver_stays_recorded = after.role_givers.all_changes(before.role_givers, (id, _, giver) => {
    not awaits_role(tx, id) or giver == tx.user_id
  })

  tx.guard_rule(
    "an invitation's role is in its giver's name",
    giver_is_recorded and giver_stays_recorded,
  )

  givers_are_admins = after.role_givers.all().to_list().all(((id, giver_id)) => {
    not awaits_role(tx, id)
      or (tx.members.get(giver_id) is some(giver)
        and giver.role >= Role.admin.rank()
        and not giver.disabled)
  })

  tx.guard_rule("an invitation's role lasts only while its giver is an admin", givers_are_admins)
}

// Whether someone's link would make them a secretary or an admin.
fn awaits_role(tx: saved_state.Tx, id: Str) -> Bool {
  tx.members.get(id) is some(member) and member.invited and member.role > Role.member.rank()
}

// This is only guarded, since a restart with another spelling in ADMIN_EMAIL relies on its refusal.
fn mailbox_rule(before: State, after: State, edit tx: saved_state.Tx) {
  // An account gets its name as it's added. Older data may have two for a mailbox, and both stay.
  adds_no_account = after.names.all_changes(before.names, (_, earlier, _) => earlier is not none)
  tx.guard_rule(
    "no mailbox gets a second account",
    adds_no_account
      or addresses.sharing_a_mailbox(tx.members)
        .all(id => before.names.has(id) or not after.names.has(id)),
    message: "That address already has an account, under another spelling.",
  )
}

// Who may save or erase an answer, and what date it gets.
fn answer_rules(before: State, after: State, edit tx: saved_state.Tx) {
  author_is_allowed = tx.keeps_rule(
    "only I save my answers, and only a secretary erases any",
    after.answers.all_changes(before.answers, (key, _, answer) => {
      if answer is none { is_secretary(tx) } else { key.0 == tx.user_id }
    }),
  )
  proved require author_is_allowed

  wanted_answers_stay = tx.keeps_rule(
    "only a leaver's or a removed detail's answers go",
    after.answers.all_changes(before.answers, (key, _, answer) => {
      answer is not none or not after.details.has(key.1) or tx.members.get(key.0)?.disabled == true
    }),
  )
  proved require wanted_answers_stay

  answers_are_dated_today = tx.keeps_rule(
    "an answer is dated the day that it's saved",
    after.answers.all_changes(before.answers, (_, _, answer) => {
      answer is none or answer?.confirmed_on == after.club.today(tx.now)
    }),
  )
  proved require answers_are_dated_today
}

// An answer never changes along with another answer, its question or an event.
fn side_effect_rules(before: State, after: State, edit tx: saved_state.Tx) {
  answer_is_saved_alone = tx.keeps_rule(
    "saving one answer never touches another",
    after.answers.all_changes(before.answers, (key, _, answer) => {
      answer is none
        or after.answers.all_changes(before.answers, (other_key, _, _) => other_key == key)
    }),
  )
  proved require answer_is_saved_alone

  edits_leave_answers_alone = tx.keeps_rule(
    "editing a question never changes its answers",
    after.answers.all_changes(before.answers, (key, _, _) => {
      not after.details.has(key.1)
        or after.details.get(key.1)?.question == before.details.get(key.1)?.question
    }),
  )
  proved require edits_leave_answers_alone

  // A removed detail leaves the events' lists, and takes its answers with it.
  events_leave_answers_alone = tx.keeps_rule(
    "planning an event never changes an answer",
    after.answers.all_changes(before.answers, (key, _, _) => {
      not after.details.has(key.1) or is_unchanged(before.events, after.events)
    }),
  )
  proved require events_leave_answers_alone
}

// Revisions only go up, which is how an old screen is noticed.
fn revision_rules(before: State, after: State, edit tx: saved_state.Tx) {
  changes_raise_revisions = tx.keeps_rule(
    "each correction or erasure gets a higher revision",
    after.answers.all_changes(before.answers, (key, old_answer, new_answer) => {
      // A removed detail's id is never used again.
      if not after.details.has(key.1) { return true }
      earlier = old_answer?.revision else before.blank_revision(key.0)
      later = new_answer?.revision else after.blank_revision(key.0)
      later > earlier or (later == earlier and new_answer?.reply == old_answer?.reply)
    }),
  )
  proved require changes_raise_revisions

  blank_revisions_never_fall = tx.keeps_rule(
    "a blank's revision never goes back",
    after.blank_revisions.all_changes(before.blank_revisions, (_, earlier, later) => {
      (later else 0) >= (earlier else 0)
    }),
  )
  proved require blank_revisions_never_fall
}

// Who may mark someone as reminded.
fn reminder_rules(before: State, after: State, edit tx: saved_state.Tx) {
  is_automatic = after.club.reminds_automatically and tx.user_id == ""
  sender_is_allowed = tx.keeps_rule(
    "only a secretary or the automatic job reminds anyone",
    is_secretary(tx) or is_automatic or is_unchanged(before.reminded_on, after.reminded_on),
  )
  proved require sender_is_allowed

  event_sender_is_allowed = tx.keeps_rule(
    "only a secretary reminds anyone of an event",
    is_secretary(tx) or is_unchanged(before.event_reminded_on, after.event_reminded_on),
  )
  proved require event_sender_is_allowed
}
