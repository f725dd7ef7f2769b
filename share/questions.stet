// What the club asks about one detail. A form shows the message that follows each `where`.
import unicode

pub type Label = Text
  where not unicode.trim(it).is_empty() and it.char_count() <= 80,
    "Name the detail, in up to 80 characters."

pub type Hint = Text where it.char_count() <= 300, "Keep the hint to 300 characters."

// In calendar months.
pub type ShelfLife = Int where 1 <= it <= 120, "Choose from 1 to 120 months."

// The options of a multiple choice, one on each line.
pub type OptionLines = Text
  where it.char_count() <= 1_000 and options_in(it).size >= 2,
    "List at least two different options, in up to 1,000 characters."

pub type Format = line | paragraph | phone | email | choice(OptionLines)

pub data Question {
  label: Label,
  hint: Hint = "",
  format: Format = :line,
  shelf_life: ShelfLife = 12,
  allows_nothing: Bool = false,  // Whether "Nothing to declare" is an answer.
}

// Blank lines and repeats are left out.
pub fn options_in(lines: Str) -> List<Text> {
  var options = List<Text>()
  for line in lines.lines() {
    option = Text(unicode.trim(line))
    if not option.is_empty() and not options.has(option) { options.push(option) }
  }

  options
}

expect options_in(" Yes \r\n\nNo\nYes") == ["Yes", "No"]

// The overview asks this of every saved choice, so it doesn't build the list of options.
pub fn has_option(lines: Str, option: Str) -> Bool {
  not option.is_empty() and lines.lines().any(line => unicode.trim(line) == option)
}

test "an option is found just if it's listed" (parts: List<Text>, other: Text) {
  lines = parts.join(each("\n", " \r\n\n"))
  for part in parts + [other] {
    expect has_option(lines, part) == options_in(lines).has(part)
  }
}

pub fn shelf_life_text(months: ShelfLife) -> Text {
  if months % 12 == 0 { return (months / 12).with_noun("year", "years") }
  months.with_noun("month", "months")
}

expect shelf_life_text(1) == "1 month" and shelf_life_text(18) == "18 months"
expect shelf_life_text(12) == "1 year" and shelf_life_text(36) == "3 years"
