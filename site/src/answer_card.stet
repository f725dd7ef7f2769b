// One detail, which its member can confirm or correct.
import calls
import icons { Icon }
import time { Date }
import ../../share/replies { Reply, ReplyText }
import ../../src/answers
import ../../src/entries { Entry }
import ./entry_summary { EntrySummary }
import ./reply_field { ReplyField }

pub view AnswerCard(entry: Entry, today: Date) {
  live question = entry.snapshot.question
  live label = @question.label
  live decision = calls.deciding_on(entry.snapshot)
  var is_changing = false

  // An answer stops fitting if the secretary changes its question, as by removing an option.
  live fits = entry.snapshot.reply is some(reply) and replies.problem(@question, reply) is none

  action save(text: ReplyText) {
    skip if running

    await Server.answers.correct(@decision.seen, :given(text))
    @is_changing = false
  }

  action declare_nothing() {
    skip if running

    await Server.answers.correct(@decision.seen, Reply.nothing)
    @is_changing = false
  }

  <li class="card entry is-{entry.status.standing.name}" tabindex="-1">
    <EntrySummary entry={entry} today={today}/>
    if entry.snapshot.reply is not none and not @fits {
      <p class="alert warning">"The question has changed, so this answer no longer fits."</p>
    }
    if @is_changing or not @fits {
      // Answers can be sensitive, and a club's computer may be shared.
      <form key={entry.snapshot.id} data-never-store="" on.submit={save(form)}>
        <ReplyField question={@question} saved={entry.snapshot.reply} autofocus={@is_changing}/>
        <div class="row">
          <button class="primary" aria-label="Save {@label}">"Save"</button>
          if @question.allows_nothing {
            <button
              type="button"
              aria-label="Nothing to declare: {@label}"
              on.click={declare_nothing()}
            >
              "Nothing to declare"
            </button>
          }
          if @fits {
            <button type="button" class="ghost" on.click={@is_changing = false}>"Cancel"</button>
          }
        </div>
      </form>
    } else {
      <div class="row">
        if entry.status.confirmed_on != today {
          <button
            class.primary={entry.status.is_due}
            aria-label="Still correct: {@label}"
            on.click={await Server.answers.confirm(@decision.seen)}
          >
            <Icon name={icons.check}/>"Still correct"
          </button>
        }
        <button aria-label="Change {@label}" on.click={@is_changing = true}>
          <Icon name={icons.pencil}/>"Change"
        </button>
      </div>
    }
  </li>
}
