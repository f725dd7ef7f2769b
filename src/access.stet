// Who may read an answer. An export that only secretaries may call takes `Staff`.
import calls
import server/backend { User }
import server/private_rows
import ../share/replies { Reply }
import ./roles { Role }
import ./state { Answer }

// This is the only way to see what an answer says, as a claim in main.stet shows.
pub fn reply(user: User, answer: Answer) -> Reply {
  claim succeeds == (answer.reply.owner == user.id or user.role >= Role.secretary.rank())

  reading_as = if user.role >= Role.secretary.rank() { answer.reply.owner } else { user.id }
  answer.reply.read(private_rows.read_as(reading_as)) else fail calls.not_found()
}
