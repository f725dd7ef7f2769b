// One detail, which its member can confirm or correct.
import calls
import icons { Icon }
import time { Date }
import ../../src/answers
import ../../src/entries { Entry }
import ./correction_form { CorrectionForm }
import ./entry_summary { EntrySummary }

pub view AnswerCard(entry: Entry, today: Date) {
  live label = entry.snapshot.question.label
  live decision = calls.deciding_on(entry.snapshot)
  var is_changing = false

  // An answer stops fitting if the secretary changes its question, as by removing an option.
  live fits = entry.status.standing is not :blank | :unfit

  <li class="card entry is-{entry.status.standing.name}" tabindex="-1">
    <EntrySummary entry={entry} today={today}/>
    if entry.status.standing is :unfit {
      <p class="alert warning">"The question has changed, so this answer no longer fits."</p>
    }
    if @is_changing or not @fits {
      <CorrectionForm
        key={entry.snapshot.id}
        shown={entry.snapshot}
        autofocus={@is_changing}
        may_cancel={@fits}
        on.close={@is_changing = false}
      />
    } else {
      <div class="row">
        if entry.status.confirmed_on != today {
          <button
            class.primary={entry.status.is_due}
            aria-label="Still correct: {@label}"
            on.click={await Server.answers.confirm(@decision.seen)}
          >
            <Icon name={icons.check}/>"Still correct"
          </button>
        }
        <button aria-label="Change {@label}" on.click={@is_changing = true}>
          <Icon name={icons.pencil}/>"Change"
        </button>
      </div>
    }
  </li>
}
