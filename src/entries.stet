// A member's details, as the screens show them.
import time { Date }
import server/backend { Now, User }
import server/private_rows { Private }
import ../share/questions { Question }
import ../share/replies { Reply }
import ./access
import ./details
import ./state { State }
import ./status { Period, Status }

// A question and its answer as a member saw them. The page sends this back with a confirmation or a
// correction, which is refused if any of it has changed since. It leaves out the date, because a
// confirmation from another screen does no harm. A blank has no reply.
pub data Snapshot { key id: Text, question: Question, reply: Reply?, revision: Int }

pub data Entry { snapshot: Snapshot, status: Status }

// Every detail that the club keeps, in order, as it stands for one member.
pub data Record { period: Period, entries: List<Entry> }

export query mine(user: User, db: State, now: Now) -> Record {
  record(db, user, user.id, status.period(db, now, none))
}

// The same, looking ahead to an event.
export query mine_before(user: User, db: State, now: Now, day: Date) -> Record {
  record(db, user, user.id, status.period(db, now, day))
}

pub fn record(db: State, viewer: User, member_id: Str, period: Period) -> Record {
  entries = details.in_order(db).map(detail => Entry {
    snapshot: snapshot(db, viewer, member_id, detail.id),
    status: status.of_detail(db, member_id, detail, period),
  })

  Record { period, entries }
}

pub fn snapshot(db: State, viewer: User, member_id: Str, id: Str) -> Snapshot {
  claim if succeeds { result.id == id and is_current(db, member_id, result) }

  question = details.find(db, id).question
  answer = db.answers.get((member_id, id))
    else return Snapshot { id, question, reply: none, revision: db.blank_revision(member_id) }

  Snapshot { id, question, reply: access.reply(viewer, answer), revision: answer.revision }
}

// Whether a screen shows the question and the member's answer just as they're saved.
pub spec fn is_current(db: State, member_id: Str, shown: Snapshot) -> Bool {
  db.details.row(shown.id)?.question == shown.question
    and match (db.answers.row((member_id, shown.id)), shown.reply) {
      (none, none) => shown.revision == db.blank_revision(member_id)
      (some(saved), some(reply)) =>
        shown.revision == saved.revision and Private(saved.reply.owner, reply) == saved.reply
      else => false
    }
}
