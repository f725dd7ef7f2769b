// A member's details, as the screens show them.
import time { Date }
import server/backend { Now, User }
import server/private_rows { Private }
import ../share/questions { Question }
import ../share/replies { Reply }
import ../share/selection { Selection }
import ./access
import ./details { ListedDetail }
import ./events { Heading }
import ./state { Answer, State }
import ./status { Period, Status }

// A question and its answer as a member saw them. The page sends this back with a confirmation or a
// correction, which is refused if any of it has changed since. It leaves out the date, because a
// confirmation from another screen does no harm. A blank has no reply.
pub data Snapshot { key id: Text, question: Question, reply: Reply?, revision: Int }

pub data Entry { snapshot: Snapshot, status: Status }

// The club's details, or those that an event needs, in order and as they stand for one member.
pub data Record { period: Period, entries: List<Entry> }

export query mine(user: User, db: State, now: Now) -> Record {
  claim if succeeds {
    is_record_of(result, db, user.id, :whole)
      and status.looks_ahead(result.period, db.club.today(now), none)
  }

  record(db, user, user.id, :whole, status.period(db, now, none))
}

// The same, looking ahead to a date.
export query mine_before(user: User, db: State, now: Now, day: Date) -> Record {
  claim if succeeds {
    is_record_of(result, db, user.id, :whole)
      and status.looks_ahead(result.period, db.club.today(now), day)
  }

  record(db, user, user.id, :whole, status.period(db, now, day))
}

pub data EventForm { event: Heading, record: Record }

// This is none unless they're going, just as if there were no such event.
export query mine_for_event(user: User, db: State, now: Now, id: Text) -> EventForm? {
  spec saved = db.events.row(id)
  spec is_going = events.is_coming(db, now, id) and saved?.going.has(user.id) == true
  claim if succeeds { (result is not none) == is_going }

  // It has the needed details, as they'll stand on the last day.
  claim if succeeds and result is some(found) and saved is some(planned) {
    is_record_of(found.record, db, user.id, planned.needs)
      and found.record.period.today == db.club.today(now)
      and found.record.period.day == (planned.until else planned.day)
  }

  event = try events.as_seen_by(user.id, id, try events.coming(db, now, id))
  period = status.period(db, now, event.heading.last_day)
  EventForm { event: event.heading, record: record(db, user, user.id, event.needs, period) }
}

pub fn record(db: State, viewer: User, member_id: Str, needs: Selection, period: Period) -> Record {
  claim if succeeds {
    is_record_of(result, db, member_id, needs) and result.period == period
  }

  // An answer that its member couldn't confirm is on their form, and isn't shown as good.
  claim if succeeds {
    every entry in result.entries {
      can_confirm(entry.snapshot)
        or (entry.status.is_due and entry.status.standing is not :fresh | :expiring)
    }
  }

  rows = rows_of(db, member_id, details.needed(db, needs), period)
  Record { period, entries: show_all(viewer, rows) }
}

// Gathers one member's rows. Reading the replies can fail, and privacy.stet's proofs can only
// follow that in a function that isn't given the State.
pub fn rows_of(
  db: State,
  member_id: Str,
  kept: [ListedDetail],
  period: Period,
) -> List<(Saved, Status)> {
  kept.map(
    detail => (look_up(db, member_id, detail), status.of_detail(db, member_id, detail, period))
  )
}

pub fn snapshot(db: State, viewer: User, member_id: Str, id: Str) -> Snapshot {
  claim if succeeds { result.id == id and is_current(db, member_id, result) }

  detail = ListedDetail { id, question: details.find(db, id).question }
  show(viewer, look_up(db, member_id, detail))
}

// What's saved for one of a member's details, with the reply still unread.
pub type Saved { detail: ListedDetail, answer: Answer?, revision: Int }

fn look_up(db: State, member_id: Str, detail: ListedDetail) -> Saved {
  answer = db.answers.get((member_id, detail.id))
  Saved { detail, revision: answer?.revision else db.blank_revision(member_id), answer }
}

fn show(viewer: User, saved: Saved) -> Snapshot {
  claim if succeeds { shows(result, saved) }

  Saved { detail, answer, revision } = saved
  reply = answer.map(it => access.reply(viewer, it))
  Snapshot { id: detail.id, question: detail.question, reply, revision }
}

fn show_all(viewer: User, rows: [(Saved, Status)]) -> List<Entry> {
  claim if succeeds {
    result.size == rows.size and every i, entry in result {
      shows(entry.snapshot, rows[i].0) and entry.status == rows[i].1
    }
  }

  rows.map(row => Entry { snapshot: show(viewer, row.0), status: row.1 })
}

spec fn shows(shown: Snapshot, saved: Saved) -> Bool {
  shown.id == saved.detail.id
    and shown.question == saved.detail.question
    and shown.revision == saved.revision
    and is_reply_of(shown.reply, saved.answer)
}

spec fn is_reply_of(shown: Reply?, answer: Answer?) -> Bool {
  saved = answer else return shown is none
  shown is some(reply) and Private(saved.reply.owner, reply) == saved.reply
}

// Whether a screen shows the question and the member's answer just as they're saved.
pub spec fn is_current(db: State, member_id: Str, shown: Snapshot) -> Bool {
  answer = db.answers.row((member_id, shown.id))
  db.details.row(shown.id)?.question == shown.question
    and shown.revision == (answer?.revision else db.blank_revision(member_id))
    and is_reply_of(shown.reply, answer)
}

// Whether `answers.confirm` would accept this, if it's current.
pub spec fn can_confirm(shown: Snapshot) -> Bool {
  shown.reply is some(reply) and replies.problem(shown.question, reply) is none
}

// Whether a Record has each of the needed details once, with this member's answer and how it
// stands. That includes `is_due`, which is what puts a detail on their form.
pub spec fn is_record_of(shown: Record, db: State, member_id: Str, needs: Selection) -> Bool {
  misses_none = every id: Text {
    db.details.row(id) is none
      or not needs.has(id)
      or any entry in shown.entries { entry.snapshot.id == id }
  }

  is_true = every entry in shown.entries {
    needs.has(entry.snapshot.id) and is_entry_of(entry, db, member_id, shown.period)
  }

  size = db.details.entries().count(((id, _)) => needs.has(id))
  misses_none and is_true and shown.entries.size == size
}

spec fn is_entry_of(entry: Entry, db: State, member_id: Str, period: Period) -> Bool {
  detail = ListedDetail { id: entry.snapshot.id, question: entry.snapshot.question }
  is_current(db, member_id, entry.snapshot)
    and status.describes(entry.status, db, member_id, detail, period)
}
