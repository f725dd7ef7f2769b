// A member confirms or corrects one of their own answers. Nothing else may save one (main.stet), so
// a new way of answering has to take a `Seen<Snapshot>` and pass it to one of these.
import calls { Seen }
import unicode
import server/backend { Tx, User }
import server/private_rows { Private }
import ../share/replies { Reply, ReplyText, out_of_date }
import ./entries { Snapshot, is_current }
import ./state { Answer, State }

// Says that an answer is still correct.
export mutation confirm(user: User, edit db: State, edit tx: Tx, seen: Seen<Snapshot>) {
  spec mine = (old tx.user_id, seen.value.id)

  // No other answer is touched.
  claim db.answers.differs_only_at(old db.answers, mine)

  // The screen showed the latest correction, and only the answer's date changes.
  claim if succeeds {
    (old db.answers).row(mine) is some(earlier)
      and earlier.revision == seen.value.revision
      and db.answers.row(mine) == Answer { ..earlier, confirmed_on: db.club.today(tx.now) }
  }

  // It's refused if the screen is behind or the answer no longer fits, and otherwise accepted.
  spec is_valid = is_current(old db, mine.0, seen.value) and entries.can_confirm(seen.value)
  claim if succeeds { is_valid }
  claim if is_valid and owns(old db, user, mine) { succeeds }

  key = (copy tx.user_id, copy seen.value.id)
  current = check_up_to_date(db, user, tx.user_id, seen)
  (some(saved), some(reply)) = (db.answers.get(key), current.reply)
    else fail calls.invalid("There's no answer to confirm yet.")

  if saved.reply.owner != tx.user_id { panic("an answer is saved under its owner") }
  if replies.problem(current.question, reply) is not none {
    fail calls.invalid("The question has changed, and this answer no longer fits. Give a new one.")
  }

  today = db.club.today(tx.now)
  _ = db.answers.update(key, answer => { answer.confirmed_on = today })
}

// Gives a first answer or a new one.
export mutation correct(
  user: User,
  edit db: State,
  edit tx: Tx,
  seen: Seen<Snapshot>,
  reply: Reply,
) {
  spec mine = (old tx.user_id, seen.value.id)

  // No other answer is touched.
  claim db.answers.differs_only_at(old db.answers, mine)

  // The screen showed the latest correction, and every screen like it is now out of date.
  claim if succeeds {
    ((old db.answers).row(mine)?.revision else (old db).blank_revision(mine.0))
        == seen.value.revision
      and db.answers.row(mine)?.revision == seen.value.revision + 1
  }

  // It saves what was typed, with today's date.
  claim if succeeds {
    as_typed(reply) is some(typed)
      and db.answers.row(mine) is some(saved)
      and saved.reply == Private(mine.0, typed)
      and saved.confirmed_on == db.club.today(tx.now)
  }

  // It's refused if the screen is behind or the reply doesn't fit, and otherwise accepted.
  spec is_valid = is_current(old db, mine.0, seen.value)
    and as_typed(reply) is some(typed)
    and replies.problem(seen.value.question, typed) is none
  claim if succeeds { is_valid }
  claim if is_valid and owns(old db, user, mine) { succeeds }

  current = check_up_to_date(db, user, tx.user_id, seen)
  tidy_reply = trimmed(reply)
  if replies.problem(current.question, tidy_reply) is some(problem) {
    fail calls.invalid(problem, field: "text")
  }

  answer = Answer {
    reply: Private(tx.user_id, tidy_reply),
    confirmed_on: db.club.today(tx.now),
    revision: current.revision + 1,
  }

  // `put` would do for both, but main.stet can only make its claim about `insert` if that's called.
  key = (copy tx.user_id, copy current.id)
  if current.reply is none { db.answers.insert(key, answer) } else { db.answers.put(key, answer) }
}

// Refuses a screen that's behind, and returns what's saved.
fn check_up_to_date(db: State, user: User, member_id: Str, seen: Seen<Snapshot>) -> Snapshot {
  current = entries.snapshot(db, user, member_id, seen.value.id)
  seen.check_unchanged(current, message: out_of_date)
  current
}

fn trimmed(reply: Reply) -> Reply {
  claim never panics

  :given(text) = reply else return :nothing
  :given(ReplyText.of(unicode.trim(text)) else panic("a reply isn't blank"))
}

// A reply may lose the blank space at its ends, and nothing else. This doesn't call `trimmed`, or a
// mistake there would change the claims too.
spec fn as_typed(reply: Reply) -> Reply? {
  match reply {
    :given(text) => Reply.given(try ReplyText.of(unicode.trim(text)))
    :nothing => Reply.nothing
  }
}

// Sign-in and `State.invariants` see to this for every call, but a function's proof can't know
// that.
spec fn owns(db: State, user: User, key: (Text, Text)) -> Bool {
  key.0 == user.id and (db.answers.row(key)?.reply.owner else user.id) == user.id
}
