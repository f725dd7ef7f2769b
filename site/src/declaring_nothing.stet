// The question that "Nothing to declare" asks before it replaces a member's words.
import widgets/dialog
import ../../share/replies { Reply }
import ../../share/visible
import ../../src/entries { Snapshot }

// Returns true if they say yes, or if they have no words to lose.
pub fn is_agreed(answer: Snapshot, in_field: Str) -> Bool {
  lost = words_at_stake(answer.reply, in_field)
  if lost.is_empty() { return true }
  await dialog.confirm(
    "Answer “Nothing to declare” for {answer.question.label}?",
    detail: "You'll lose {lost.map(words => "“{words}”").join(" and ")}.",
    accept: "Yes, nothing to declare",
    decline: "Go back",
    is_destructive: true,
  )
}

// What's saved, and then what's in the field if that reads differently.
fn words_at_stake(saved: Reply?, in_field: Str) -> List<Text> {
  var found = List<Text>()
  if saved is some(:given(words)) { found.push(words) }
  typed = visible.part(in_field)
  if not typed.is_empty() and found.all(it => visible.part(it) != typed) { found.push(in_field) }
  found
}
