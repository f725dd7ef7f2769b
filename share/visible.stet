// What shows of a text. Pasted text can hold characters that don't, such as direction marks.
//
// The saved types' `where` clauses don't use this, since rows from before it still have to load.
import calls
import unicode

// Leaves out those characters, and puts one space between words, as a page does.
pub fn part(text: Str) -> Text {
  var inked = ""
  for char in text.chars {
    if not is_hidden(char) { inked.push_char(char) }
  }

  unicode.words(inked).join(" ")
}

expect part(" a\u{200b}b \t\u{a0}c\n") == "ab c"

fn is_hidden(char: Char) -> Bool {
  unicode.is_default_ignorable(char) or (char.is_unsafe_to_print() and not char.is_space())
}

// The overview asks this of every saved answer, so it stops at the first character that shows.
pub fn is_blank(text: Str) -> Bool {
  for char in text.chars {
    if not is_hidden(char) and not char.is_space() { return false }
  }

  true
}

test "a text is blank just if no part of it shows" (text: Text) {
  expect is_blank(text) == part(text).is_empty()
}

// Unicode's line breaks, and NUL, at which some programs stop reading.
pub fn ends_line(char: Char) -> Bool {
  char is '\u{0}' | '\n' | '\u{b}' | '\u{c}' | '\r' | '\u{85}' | '\u{2028}' | '\u{2029}'
}

pub fn is_one_line(text: Str) -> Bool {
  for char in text.chars {
    if ends_line(char) { return false }
  }

  true
}

// `was` is the saved name. It may have a line break, which mustn't hold up an edit to something
// else.
pub fn check_name(name: Str, was: Str? = none, field: Str? = none) {
  if is_blank(name) { fail calls.invalid("Enter a name.", field: field) }
  if name != was and not is_one_line(name) {
    fail calls.invalid("Keep the name to one line.", field: field)
  }
}
