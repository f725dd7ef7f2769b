// A member's details, as the screens show them.
import time { Date }
import server/backend { Now, User }
import server/private_rows { Private }
import ../share/questions { Question }
import ../share/replies { Reply }
import ./access
import ./details { ListedDetail }
import ./state { State }
import ./status { Period, Status }

// A question and its answer as a member saw them. The page sends this back with a confirmation or a
// correction, which is refused if any of it has changed since. It leaves out the date, because a
// confirmation from another screen does no harm. A blank has no reply.
pub data Snapshot { key id: Text, question: Question, reply: Reply?, revision: Int }

pub data Entry { snapshot: Snapshot, status: Status }

// Every detail that the club keeps, in order, as it stands for one member.
pub data Record { period: Period, entries: List<Entry> }

export query mine(user: User, db: State, now: Now) -> Record {
  claim if succeeds {
    is_record_of(result, db, user.id)
      and status.looks_ahead(result.period, db.club.today(now), none)
  }

  record(db, user, user.id, status.period(db, now, none))
}

// The same, looking ahead to an event.
export query mine_before(user: User, db: State, now: Now, day: Date) -> Record {
  claim if succeeds {
    is_record_of(result, db, user.id) and status.looks_ahead(result.period, db.club.today(now), day)
  }

  record(db, user, user.id, status.period(db, now, day))
}

pub fn record(db: State, viewer: User, member_id: Str, period: Period) -> Record {
  claim if succeeds {
    is_record_of(result, db, member_id) and result.period == period
  }

  kept = details.in_order(db)
  var entries = List<Entry>()
  for done, detail in kept {
    invariant entries.size == done
    invariant every i in 0..done { entries[i].snapshot.id == kept[i].id }
    invariant every entry in entries { is_entry_of(entry, db, member_id, period) }

    entries.push(Entry {
      snapshot: snapshot(db, viewer, member_id, detail.id),
      status: status.of_detail(db, member_id, detail, period),
    })
  }

  Record { period, entries }
}

pub fn snapshot(db: State, viewer: User, member_id: Str, id: Str) -> Snapshot {
  claim if succeeds { result.id == id and is_current(db, member_id, result) }

  question = details.find(db, id).question
  answer = db.answers.get((member_id, id))
    else return Snapshot { id, question, reply: none, revision: db.blank_revision(member_id) }

  Snapshot { id, question, reply: access.reply(viewer, answer), revision: answer.revision }
}

// Whether a screen shows the question and the member's answer just as they're saved.
pub spec fn is_current(db: State, member_id: Str, shown: Snapshot) -> Bool {
  db.details.row(shown.id)?.question == shown.question
    and match (db.answers.row((member_id, shown.id)), shown.reply) {
      (none, none) => shown.revision == db.blank_revision(member_id)
      (some(saved), some(reply)) =>
        shown.revision == saved.revision and Private(saved.reply.owner, reply) == saved.reply
      else => false
    }
}

// Whether a Record has each of the club's details once, with this member's answer and how it
// stands. That includes `is_due`, which is what puts a detail on their form.
spec fn is_record_of(shown: Record, db: State, member_id: Str) -> Bool {
  misses_none = every id: Text {
    db.details.row(id) is none or any entry in shown.entries { entry.snapshot.id == id }
  }

  is_true = every entry in shown.entries { is_entry_of(entry, db, member_id, shown.period) }
  misses_none and is_true and shown.entries.size == db.details.size()
}

spec fn is_entry_of(entry: Entry, db: State, member_id: Str, period: Period) -> Bool {
  detail = ListedDetail { id: entry.snapshot.id, question: entry.snapshot.question }
  is_current(db, member_id, entry.snapshot)
    and status.describes(entry.status, db, member_id, detail, period)
}
