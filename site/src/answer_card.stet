// One detail, which its member can confirm or correct.
import calls { Seen }
import icons { Icon }
import time { Date }
import ../../share/replies { Reply, ReplyText }
import ../../src/answers
import ../../src/entries { Entry, Snapshot }
import ./entry_summary { EntrySummary }
import ./reply_field { ReplyField }

pub view AnswerCard(entry: Entry, today: Date) {
  live label = entry.snapshot.question.label
  live decision = calls.deciding_on(entry.snapshot)
  var is_changing = false

  // An answer stops fitting if the secretary changes its question, as by removing an option.
  live fits = entry.status.standing is not :blank | :unfit

  <li class="card entry is-{entry.status.standing.name}" tabindex="-1">
    <EntrySummary entry={entry} today={today}/>
    if entry.status.standing is :unfit {
      <p class="alert warning">"The question has changed, so this answer no longer fits."</p>
    }
    if @is_changing or not @fits {
      <CorrectionForm
        key={entry.snapshot.id}
        shown={entry.snapshot}
        autofocus={@is_changing}
        may_cancel={@fits}
        on.close={@is_changing = false}
      />
    } else {
      <div class="row">
        if entry.status.confirmed_on != today {
          <button
            class.primary={entry.status.is_due}
            aria-label="Still correct: {@label}"
            on.click={await Server.answers.confirm(@decision.seen)}
          >
            <Icon name={icons.check}/>"Still correct"
          </button>
        }
        <button aria-label="Change {@label}" on.click={@is_changing = true}>
          <Icon name={icons.pencil}/>"Change"
        </button>
      </div>
    }
  </li>
}

view CorrectionForm(shown: Snapshot, autofocus: Bool, may_cancel: Bool, on.close) {
  live label = shown.question.label

  // What the member set out to replace. It only catches up once a save has been refused, whereas
  // `calls.deciding_on` forgets a change after a sign-in or a long pause.
  var replacing = shown

  fn send(reply: Reply) {
    // allow(unchecked-edit): a refresh doesn't change `replacing`.
    await Server.answers.correct(Seen.of(@replacing), reply) catch refusal {
      if refusal.code == "changed_elsewhere" { @replacing = shown }
      fail refusal
    }

    await on.close()
  }

  fn send_text(text: ReplyText) { await send(:given(text)) }

  // Answers can be sensitive, and a club's computer may be shared.
  // allow(unchecked-edit): the server refuses it unless `replacing` is still what's saved.
  <form key={shown.id} data-never-store="" on.submit={await send_text(form)}>
    <ReplyField question={shown.question} saved={shown.reply} autofocus={autofocus}/>
    <div class="row">
      <button class="primary" aria-label="Save {@label}">"Save"</button>
      if shown.question.allows_nothing {
        <button
          type="button"
          aria-label="Nothing to declare: {@label}"
          on.click={await send(:nothing)}
        >
          "Nothing to declare"
        </button>
      }
      if may_cancel {
        <button type="button" class="ghost" on.click={on.close()}>"Cancel"</button>
      }
    </div>
  </form>
}
