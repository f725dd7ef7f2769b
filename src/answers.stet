// A member confirms or corrects one of their own answers.
import calls { Seen }
import unicode
import server/backend { Tx, User }
import server/private_rows { Private }
import ../share/replies { Reply, ReplyText }
import ./entries { Snapshot }
import ./state { Answer, State }

// Says that an answer is still correct.
export mutation confirm(user: User, edit db: State, edit tx: Tx, seen: Seen<Snapshot>) {
  spec mine = (old tx.user_id, seen.value.id)

  // No other answer is touched.
  claim db.answers.differs_only_at(old db.answers, mine)

  // The screen showed the latest correction, and only the answer's date changes.
  claim if succeeds {
    (old db.answers).row(mine) is some(earlier)
      and earlier.revision == seen.value.revision
      and db.answers.row(mine) == Answer { ..earlier, confirmed_on: db.club.today(tx.now) }
  }

  key = (copy tx.user_id, copy seen.value.id)
  current = check_up_to_date(db, user, tx.user_id, seen)
  (some(saved), some(reply)) = (db.answers.get(key), current.reply)
    else fail calls.invalid("There's no answer to confirm yet.")

  if saved.reply.owner != tx.user_id { panic("an answer is saved under its owner") }
  if replies.problem(current.question, reply) is not none {
    fail calls.invalid("The question has changed, and this answer no longer fits. Give a new one.")
  }

  db.answers.put(key, Answer { ..saved, confirmed_on: db.club.today(tx.now) })
}

// Gives a first answer or a new one.
export mutation correct(
  user: User,
  edit db: State,
  edit tx: Tx,
  seen: Seen<Snapshot>,
  reply: Reply,
) {
  spec mine = (old tx.user_id, seen.value.id)

  // No other answer is touched.
  claim db.answers.differs_only_at(old db.answers, mine)

  // The screen showed the latest correction, and every screen like it is now out of date.
  claim if succeeds {
    ((old db.answers).row(mine)?.revision else (old db).blank_revision(mine.0))
        == seen.value.revision
      and db.answers.row(mine)?.revision == seen.value.revision + 1
  }

  current = check_up_to_date(db, user, tx.user_id, seen)
  tidy_reply = trimmed(reply)
  if replies.problem(current.question, tidy_reply) is some(problem) {
    fail calls.invalid(problem, field: "text")
  }

  answer = Answer {
    reply: Private(tx.user_id, tidy_reply),
    confirmed_on: db.club.today(tx.now),
    revision: current.revision + 1,
  }

  db.answers.put((tx.user_id, current.id), answer)
}

const out_of_date = "This has changed since you saw it, so nothing was saved. Take another look."

// Refuses a screen that's behind, and returns what's saved.
fn check_up_to_date(db: State, user: User, member_id: Str, seen: Seen<Snapshot>) -> Snapshot {
  current = entries.snapshot(db, user, member_id, seen.value.id)
  seen.check_unchanged(current, message: out_of_date)
  current
}

fn trimmed(reply: Reply) -> Reply {
  :given(text) = reply else return :nothing
  :given(ReplyText.of(unicode.trim(text)) else panic("a reply isn't blank"))
}
