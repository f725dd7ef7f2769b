// What a member says in answer to a question.
import email { Email }
import unicode
import server/account
import ./questions { Format, Question }
import ./visible

pub type ReplyText = Text
  where not unicode.trim(it).is_empty() and it.char_count() <= 1_000,
    "Enter an answer of up to 1,000 characters."

// `nothing` is "Nothing to declare". Unlike a blank, it's an answer, and expires like any other.
pub type Reply = given(ReplyText) | nothing

pub fn Reply.wording(self) -> Text {
  match self {
    :given(text) => text
    :nothing => "Nothing to declare"
  }
}

// What a member is told if their screen is older than a correction.
pub const out_of_date =
  "This has changed since you saw it, so nothing was saved. Take another look."

// Returns why a reply doesn't answer the question, or none if it does.
pub fn problem(question: Question, reply: Reply) -> Text? {
  claim if reply is :nothing { (result is none) == question.allows_nothing }

  match reply {
    :given(text) => format_problem(question.format, text)
    :nothing => if question.allows_nothing { none } else { "The club needs an answer to this one." }
  }
}

fn format_problem(format: Format, text: Str) -> Text? {
  if visible.is_blank(text) { return "Enter an answer." }
  match format {
    :line | :phone | :email if not visible.is_one_line(text) => "Keep this answer to one line."

    // People write numbers in many ways, and add notes such as "evenings only".
    :phone if not has_five_digits(text) => "Enter a whole phone number."
    :email if Email.read(text) is none and not account.is_email(text) =>
      "Enter an email address, such as ann@example.com."
    :choice(lines) if not questions.has_option(lines, text) => "Choose one of the options."
    else => none
  }
}

// The digits can be in any script.
fn has_five_digits(text: Str) -> Bool {
  var count = 0
  for char in text.chars {
    if unicode.is_digit(char) { count += 1 }
    if count == 5 { return true }
  }

  false
}
