// The field and the buttons with which a member gives an answer, or replaces one.
import calls
import ../../share/replies { ReplyText }
import ../../src/answers
import ../../src/entries { Snapshot }
import ./declaring_nothing
import ./old_typing
import ./reply_field { ReplyField, blank_message }

pub view CorrectionForm(shown: Snapshot, autofocus: Bool, may_cancel: Bool, on.close) {
  live label = shown.question.label
  live guard = old_typing.guard(shown)

  fn save(text: ReplyText?) {
    words = text else fail calls.invalid(blank_message(shown.question.format), field: "text")
    await @guard.attempt(seen => {
      await Server.answers.correct(seen, :given(words))
      await on.close()
    })
  }

  fn declare_nothing(text: Text?) {
    await @guard.attempt(seen => {
      // This is the server's check, made early so as not to ask about words that have gone.
      seen.check_unchanged(shown, message: replies.out_of_date)
      if not await declaring_nothing.is_agreed(seen.value, text else "") { return }
      await Server.answers.correct(seen, :nothing)
      await on.close()
    })
  }

  // Answers can be sensitive, and a club's computer may be shared.
  // allow(unchecked-edit): each save sends what `guard` says that it's replacing.
  <form key={shown.id} data-never-store="" on.submit={await save(form)}>
    <ReplyField question={shown.question} saved={shown.reply} autofocus={autofocus}/>
    <div class="row">
      <button class="primary" aria-label="Save {@label}">"Save"</button>
      if shown.question.allows_nothing {
        <button
          type="button"
          aria-label="Nothing to declare: {@label}"
          on.click={await declare_nothing(form)}
        >
          "Nothing to declare"
        </button>
      }
      if may_cancel {
        <button type="button" class="ghost" on.click={on.close()}>"Cancel"</button>
      }
    </div>
  </form>
}
