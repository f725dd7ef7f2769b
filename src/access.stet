// Who may read an answer. An export that only secretaries may call takes `Staff`.
import calls
import server/backend { User }
import server/private_rows { Private }
import ../share/questions { Question }
import ../share/replies { Reply }
import ./roles { Role }
import ./state { Answer }

// This is the only way to see what an answer says, as a claim in main.stet shows.
pub fn reply(user: User, answer: Answer) -> Reply {
  claim succeeds == (answer.reply.owner == user.id or user.role >= Role.secretary.rank())

  reading_as = if user.role >= Role.secretary.rank() { answer.reply.owner } else { user.id }
  answer.reply.read(private_rows.read_as(reading_as)) else fail calls.not_found()
}

// Whether an answer could be confirmed as it stands. That's all that the overview and the reminders
// learn of what it says.
pub fn fits(question: Question, answer: Answer) -> Bool {
  claim every said: Reply {
    if Private(answer.reply.owner, said) == answer.reply {
      result == (replies.problem(question, said) is none)
    }
  }

  reader = private_rows.read_as(answer.reply.owner)
  answer.reply.read(reader) is some(saved) and replies.problem(question, saved) is none
}
