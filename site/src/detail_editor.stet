// The dialog that adds a detail or edits one.
import editing { Draft }
import widgets/dialog
import ../../share/questions { Question, shelf_life_text }
import ../../src/details { ListedDetail }

pub view NewDetailDialog(on.close) {
  var draft = Draft<Question>.blank()

  <dialog.Dialog class="detail-editor" aria-label="New detail" on.close={on.close()}>
    <form
      edits={edit @draft}
      key={1}
      on.submit={
        _ = await Server.details.add(form)
        on.close()
      }
    >
      <h2>"New detail"</h2>
      <QuestionFields question={edit @draft} on.cancel={on.close()}/>
    </form>
  </dialog.Dialog>
}

pub view EditDetailDialog(detail: ListedDetail, on.close) {
  var draft = Draft.of(detail.question)

  <dialog.Dialog class="detail-editor" aria-label="Edit detail" on.close={on.close()}>
    <form
      edits={edit @draft}
      key={detail.id}
      on.submit={
        await Server.details.update(detail.id, form)
        on.close()
      }
    >
      <hgroup>
        <h2>"Edit detail"</h2>
        <p>
          "Members' answers and their dates stay. To ask something different, add a new detail."
        </p>
      </hgroup>
      <QuestionFields question={edit @draft} on.cancel={on.close()}/>
    </form>
  </dialog.Dialog>
}

view QuestionFields(edit question: Draft<Question>, on.cancel) {
  <div>
    <label>"Name" <input id="detail-label" value={edit @question.label} required autofocus/></label>
  </div>
  <div><label>"Hint for members (optional)" <input value={edit @question.hint}/></label></div>
  <label>
    "Kind of answer"
    <select value={edit @question.format}>
      <option value="line">"One line"</option>
      <option value="paragraph">"Several lines"</option>
      <option value="phone">"A phone number"</option>
      <option value="email">"An email address"</option>
      <option value="choice">"A choice from a list"</option>
    </select>
  </label>
  if @question.format.choice.is_on() {
    <div>
      <label>
        "Options, one on each line"
        <textarea value={edit @question.format.choice}></textarea>
      </label>
    </div>
  }
  <div>
    <label>
      "Shelf life, in months"
      <input id="shelf-life" type="number" value={edit @question.shelf_life} required/>
      if @question.shelf_life.value() is some(months) {
        <small>"Each member is asked again {shelf_life_text(months)} after they confirm it."</small>
      }
    </label>
  </div>
  <label>
    <input type="checkbox" checked={edit @question.allows_nothing}/>
    "Members may answer “Nothing to declare”"
  </label>
  <footer>
    <button type="button" on.click={on.cancel()}>"Cancel"</button>
    <button class="primary">"Save detail"</button>
  </footer>
}
