// The field that suits a question. Its form reads it as `text`.
import ../../share/questions { Question, options_in }
import ../../share/replies { Reply }

pub view ReplyField(question: Question, saved: Reply?) {
  live text: Text = if saved is some(:given(words)) { words } else { "" }
  live label = question.label

  <fieldset name="text" class="reply-field">
    match question.format {
      :line => <input name="text" aria-label={@label} value={@text} autocomplete="off"/>
      :paragraph => <textarea name="text" aria-label={@label} value={@text}></textarea>
      :phone => <input name="text" type="tel" aria-label={@label} value={@text} autocomplete="off"/>
      :email => <input
        name="text"
        type="email"
        aria-label={@label}
        value={@text}
        autocomplete="off"
      />
      :choice(lines) => {
        <legend class="sr-only">{@label}</legend>
        for option in options_in(lines) {
          <label>
            <input name="text" type="radio" value={option} checked={option == @text} required/>
            {option}
          </label>
        }
      }
    }
  </fieldset>
}
