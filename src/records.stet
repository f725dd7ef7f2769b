// A secretary reads one member's answers, and erases what a leaver had.

// An event's printed sheet is a part and not a module, since a call's address is made from its
// module's name.
part event_sheet

import calls
import server/backend { Now, Request, Staff, Tx, User }
import ./account
import ./entries { Record }
import ./state { State, database }
import ./status

pub data MemberRecord { name: Text, email: Text, has_left: Bool, record: Record }

const no_such_member = "There's no such member."

export query of_member(staff: Staff, request: Request, now: Now, id: Text) -> MemberRecord {
  member = database.members().get(id) else fail calls.not_found(no_such_member)
  database.read(request, db => MemberRecord {
    name: account.name_of(db, id),
    email: member.name,
    has_left: member.disabled,
    record: entries.record(db, User.of_staff(staff), id, :whole, status.period(db, now, none)),
  })
}

export mutation erase(_: Staff, edit db: State, edit tx: Tx, id: Text) {
  claim succeeds == ((old tx).members.get(id)?.disabled == true)

  // All of the leaver's answers go, and nobody else's.
  claim every key: (Text, Text) {
    db.answers.row(key) == if succeeds and key.0 == id { none } else { (old db.answers).row(key) }
  }

  member = tx.members.get(id) else fail calls.not_found(no_such_member)
  if not member.disabled {
    fail calls.invalid("They're still a member, so their answers stay.")
  }

  keys = db.answers.all().under(id).keys()
  for done, key in keys {
    invariant every other: (Text, Text) {
      db.answers.row(other)
        == if keys[..done].has(other) { none } else { (old db.answers).row(other) }
    }

    // If they come back, no new answer may have a revision that one of their old screens has.
    answer = db.answers.get(key) else continue
    db.blank_revisions.put(id, max(db.blank_revision(id), answer.revision + 1))
    db.answers.remove(key)
  }
}
