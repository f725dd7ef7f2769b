// The field that suits a question. Its form reads it as `text`.
import unicode
import ../../share/questions { Format, Question, options_in }
import ../../share/replies { Reply }
import ../../share/visible

pub view ReplyField(question: Question, saved: Reply?, autofocus: Bool) {
  live text: Text = if saved is some(:given(words)) { words } else { "" }
  live line = on_one_line(@text)
  live label = question.label

  <fieldset name="text" class="reply-field">
    match question.format {
      :line => <Line type="text" aria-label={@label} value={@line} autofocus={autofocus}/>
      :phone => <Line type="tel" aria-label={@label} value={@line} autofocus={autofocus}/>

      // As in EmailField, type="email" would refuse or rewrite an address with accents.
      :email => <Line
        inputmode="email"
        autocapitalize="none"
        spellcheck="false"
        aria-label={@label}
        value={@line}
        autofocus={autofocus}
      />
      :paragraph => <textarea
        name="text"
        aria-label={@label}
        value={@text}
        autofocus={autofocus}
      ></textarea>
      :choice(lines) => {
        <legend class="sr-only">{@label}</legend>
        for option in options_in(lines) {
          <label>
            <input name="text" type="radio" value={option} checked={option == @text}/>
            {option}
          </label>
        }
      }
    }
  </fieldset>
}

// What Save says of a field that's left blank. The field can't be `required`, since that would stop
// "Nothing to declare" too. The second message is ReplyText's, which can't be given a name.
pub table blank_message(format: Format) -> Str {
  :choice(_) => "This is required."
  else       => "Enter an answer of up to 1,000 characters."
}

view Line(...input) {<input name="text" autocomplete="off" .../>}

// An input drops line breaks, which would make Flat 2 and 14 Quay St into Flat 214.
fn on_one_line(text: Str) -> Text {
  parts = unicode.split_where(text, visible.ends_line)
  lines = parts.map(line => line.trim()).filter(line => not line.is_empty())
  lines.join("\n").replace(",\n", "\n").replace("\n", ", ")
}

expect on_one_line("Flat 2,\r\n14 Quay St \nHull") == "Flat 2, 14 Quay St, Hull"
