// A member's details, as the screens show them.
import time { Date }
import server/backend { Now, User }
import ../share/freshness { Standing }
import ../share/questions { Question }
import ../share/replies { Reply }
import ./access
import ./details { ListedDetail }
import ./state { State }

// A question and its answer as a member saw them. The page sends this back with a confirmation or a
// correction, which is refused if any of it has changed since. It leaves out the date, because a
// confirmation from another screen does no harm. A blank has no reply, and revision 0.
pub data Snapshot { key id: Text, question: Question, reply: Reply?, revision: Int }

pub data Entry { snapshot: Snapshot, confirmed_on: Date?, standing: Standing, is_due: Bool }

// Every detail that the club keeps, in order, as it stands for one member on some day.
pub data Record { today: Date, entries: List<Entry> }

export query mine(user: User, db: State, now: Now) -> Record {
  today = db.club.today(now)
  record(db, user, user.id, today, today)
}

pub fn record(db: State, viewer: User, member_id: Str, today: Date, day: Date) -> Record {
  entries = details.in_order(db).map(detail => entry(db, viewer, member_id, detail, today, day))
  Record { today, entries }
}

fn entry(
  db: State,
  viewer: User,
  member_id: Str,
  detail: ListedDetail,
  today: Date,
  day: Date,
) -> Entry {
  confirmed_on = db.answers.get((member_id, detail.id))?.confirmed_on
  shelf_life = detail.question.shelf_life
  Entry {
    snapshot: snapshot(db, viewer, member_id, detail.id),
    confirmed_on,
    standing: freshness.standing(
      confirmed_on.map(on => freshness.expiry(on, shelf_life)),
      today,
      day,
    ),
    is_due: freshness.is_due(confirmed_on, shelf_life, today, day),
  }
}

pub fn snapshot(db: State, viewer: User, member_id: Str, id: Str) -> Snapshot {
  question = details.find(db, id).question
  answer = db.answers.get((member_id, id))
    else return Snapshot { id, question, reply: none, revision: 0 }

  Snapshot { id, question, reply: access.reply(viewer, answer), revision: answer.revision }
}
