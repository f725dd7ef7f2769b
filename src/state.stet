// What the server saves, and the rules that it follows. Rows are held in memory, and each change is
// synced to a log on disk before the reply is sent.
import time { Date }
import tzdata
import server/members
import server/saved_state
import server/store
import ../share/questions { Question }
import ./roles { Role }

// A form shows the message that follows each `where`.
pub type UserName = Text
  where not it.is_blank() and it.char_count() <= 100, "Enter a name of up to 100 characters."

pub type ClubName = Text
  where not it.is_blank() and it.char_count() <= 60, "Enter a name of up to 60 characters."

// With no time zone, the club's days are UTC's.
pub data Club { name: ClubName = "Our club", time_zone: Text? = none }

// Dates are the club's own, so an answer expires at the same moment for everyone.
pub fn Club.today(self, now: Moment) -> Date {
  name = @time_zone else return time.date(now)
  zone = tzdata.load(name) else panic("a time zone is checked before it's saved")
  zone.to_local(now).date
}

// Something that the club keeps about each member. Forms list the details by `position`.
pub data Detail { question: Question, position: Int }

pub type State {
  pub club: Club = Club {},

  // By user id. Show these to others, and not email addresses.
  pub names: store.Table<Text, UserName> = store.Table(),
  pub details: store.Table<Text, Detail> = store.Table(),  // by id
}

pub State is store.Tables

pub const database = saved_state.Database<State>.new()

// Users sign in with an email address that they've shown is theirs. Their session is in a cookie.
pub const store_options: saved_state.Options = saved_state.Options {
  members: members.Options {
    token_transport: :cookie,
    names: :confirmed_emails,
    // This lets one admin remove another who has left.
    top_role: Role.admin.rank(),
  },
}

pub State is saved_state.Stored {
  keeps_members = true
  keeps_jobs = true
  staff_role = Role.secretary.rank()  // The lowest rank for an export that takes `Staff`.

  // This runs after every change, whichever mutation or job made it. If a rule is broken, nothing
  // is saved. Each `proved require` has `stet prove` show that no change can break that rule.
  fn rules(before: State, after: State, edit tx: saved_state.Tx) {
    State { club, names, details } = after
    is_secretary = tx.role >= Role.secretary.rank()

    only_own_name = names.all_changes(before.names, (member_id, _, _) => member_id == tx.user_id)
    tx.guard_rule("only a secretary can set someone else's name", only_own_name or is_secretary)

    same_setup = club == before.club and details.all_changes(before.details, (_, _, _) => false)
    kept_setup = tx.keeps_rule("only a secretary sets up the club", is_secretary or same_setup)
    proved require kept_setup
  }
}
