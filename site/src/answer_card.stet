// One detail, which its member can confirm or correct.
import calls { Seen }
import icons { Icon }
import time { Date }
import widgets/dialog
import ../../share/replies { Reply, ReplyText }
import ../../share/visible
import ../../src/answers
import ../../src/entries { Entry, Snapshot }
import ./entry_summary { EntrySummary }
import ./reply_field { ReplyField }

pub view AnswerCard(entry: Entry, today: Date) {
  live label = entry.snapshot.question.label
  live decision = calls.deciding_on(entry.snapshot)
  var is_changing = false

  // An answer stops fitting if the secretary changes its question, as by removing an option.
  live fits = entry.status.standing is not :blank | :unfit

  <li class="card entry is-{entry.status.standing.name}" tabindex="-1">
    <EntrySummary entry={entry} today={today}/>
    if entry.status.standing is :unfit {
      <p class="alert warning">"The question has changed, so this answer no longer fits."</p>
    }
    if @is_changing or not @fits {
      <CorrectionForm
        key={entry.snapshot.id}
        shown={entry.snapshot}
        autofocus={@is_changing}
        may_cancel={@fits}
        on.close={@is_changing = false}
      />
    } else {
      <div class="row">
        if entry.status.confirmed_on != today {
          <button
            class.primary={entry.status.is_due}
            aria-label="Still correct: {@label}"
            on.click={await Server.answers.confirm(@decision.seen)}
          >
            <Icon name={icons.check}/>"Still correct"
          </button>
        }
        <button aria-label="Change {@label}" on.click={@is_changing = true}>
          <Icon name={icons.pencil}/>"Change"
        </button>
      </div>
    }
  </li>
}

view CorrectionForm(shown: Snapshot, autofocus: Bool, may_cancel: Bool, on.close) {
  live label = shown.question.label

  // What the member set out to replace. It only catches up once a save has been refused, whereas
  // `calls.deciding_on` forgets a change after a sign-in or a long pause.
  var replacing = shown
  var refused: Snapshot? = none

  // The correction that caused a refusal may only be drawn afterwards.
  task catch_up {
    restart on shown, @refused

    if @refused == @replacing { @replacing = shown }
  }

  fn send(replaced: Snapshot, reply: Reply) {
    // allow(unchecked-edit): only a refusal lets `replacing` change.
    await Server.answers.correct(Seen.of(replaced), reply) catch refusal {
      if refusal.code == "changed_elsewhere" { @refused = replaced }
      fail refusal
    }

    await on.close()
  }

  fn send_text(text: ReplyText) { await send(@replacing, :given(text)) }

  // The options can't be `required`, since that would stop "Nothing to declare" too.
  fn send_choice(text: ReplyText?) {
    await send_text(text else fail calls.invalid("This is required.", field: "text"))
  }

  fn declare_nothing(text: Text?) {
    replaced = copy @replacing

    // Otherwise the question would quote words that have already gone.
    if replaced != shown {
      @refused = replaced
      fail calls.invalid(replies.out_of_date)
    }

    lost = words_at_stake(replaced.reply, text else "")
    is_sure = lost.is_empty()
      or await dialog.confirm(
        "Answer “Nothing to declare” for {@label}?",
        detail: "You'll lose {lost.map(words => "“{words}”").join(" and ")}.",
        accept: "Yes, nothing to declare",
        decline: "Go back",
        is_destructive: true,
      )
    if is_sure { await send(replaced, :nothing) }
  }

  // Answers can be sensitive, and a club's computer may be shared.
  // allow(unchecked-edit): the server refuses it unless `replacing` is still what's saved.
  <form
    key={shown.id}
    data-never-store=""
    on.submit={
      is_choice = shown.question.format is :choice(_)
      if is_choice { await send_choice(form) } else { await send_text(form) }
    }
  >
    <ReplyField question={shown.question} saved={shown.reply} autofocus={autofocus}/>
    <div class="row">
      <button class="primary" aria-label="Save {@label}">"Save"</button>
      if shown.question.allows_nothing {
        <button
          type="button"
          aria-label="Nothing to declare: {@label}"
          on.click={await declare_nothing(form)}
        >
          "Nothing to declare"
        </button>
      }
      if may_cancel {
        <button type="button" class="ghost" on.click={on.close()}>"Cancel"</button>
      }
    </div>
  </form>
}

// What's saved, and then what's in the field if that reads differently.
fn words_at_stake(saved: Reply?, in_field: Str) -> List<Text> {
  var found = List<Text>()
  if saved is some(:given(words)) { found.push(words) }
  typed = visible.part(in_field)
  if not typed.is_empty() and found.all(it => visible.part(it) != typed) { found.push(in_field) }
  found
}
