fn fits(format: Format, text: ReplyText) -> Bool {
  problem(Question { label: "Anything", format }, :given(text)) is none
}

test "a reply has to be the kind that's asked for" {
  expect fits(:phone, "+44 (0)20 7946 0000, evenings") and not fits(:phone, "ask me")
  expect fits(:email, "ann@example.com") and not fits(:email, "ann")
  expect fits(:paragraph, "1 Quay St\nHull") and not fits(:line, "1 Quay St\nHull")
  expect fits(:choice(" Yes \nNo"), "Yes") and not fits(:choice("Yes\nNo"), "Ye")
}

test "there's nothing to declare only where the secretary allows that" {
  allows_nothing = each(true, false)
  expect (problem(Question { label: "Diet", allows_nothing }, :nothing) is none) == allows_nothing
}

test "an answer has up to 1,000 characters, and a phone number at least five digits" {
  expect ReplyText.of("é".repeat(1_000)) is not none and ReplyText.of("e".repeat(1_001)) is none
  expect ReplyText.of(each("", " \n", "\u{a0}")) is none
  expect fits(:phone, "12 345") and not fits(:phone, "12 34")
}

test "an email answer can be any address that an account can have" {
  // An invitation can't have the last of each, but ADMIN_EMAIL can.
  mailbox = each("ann", "Zoë", "李", "o'neil+club", "a/b", "a%b")
  domain = each("example.com", "müller.example", "xn--mller-kva.example", "مثال.مصر", "-☃.example")
  address = ReplyText.of("{mailbox}@{domain}") else panic("that's short enough")
  expect fits(:email, address)
  expect not fits(:email, each("zoë", "zoë@müller", "zoë @example.com", "zoë@a@example.com"))
}

table Mark     | text: Str | is_digit: Bool {
  ascii        | "7"       | true
  arabic       | "٧"       | true
  persian      | "۷"       | true
  devanagari   | "७"       | true
  full_width   | "７"      | true
  mathematical | "𝟕"       | true
  dash         | "-"       | false
  letter       | "ب"       | false
  fraction     | "½"       | false
}

type Dialed = List<Mark> where 1 <= it.size <= 10

test "a phone number is whole just if it has five digits, in whatever scripts" (marks: Dialed) {
  number = ReplyText.of(marks.map(it => it.text).join("")) else panic("that's short enough")
  expect fits(:phone, number) == (marks.count(it => it.is_digit) >= 5)
}

// Unicode's line breaks and NUL, and then some characters that may be in a line.
pub table Between     | text: Str  | is_one_line: Bool {
  line_feed           | "\n"       | false
  carriage_return     | "\r"       | false
  vertical_tab        | "\u{b}"    | false
  form_feed           | "\u{c}"    | false
  next_line           | "\u{85}"   | false
  line_separator      | "\u{2028}" | false
  paragraph_separator | "\u{2029}" | false
  nul                 | "\u{0}"    | false
  tab                 | "\t"       | true
  no_break_space      | "\u{a0}"   | true
  joiner              | "\u{200d}" | true
  ellipsis            | "…"        | true
}

test "only a paragraph takes a line break or a NUL" {
  between = each(Between.all)
  text = ReplyText.of("01482{between.text}123456") else panic("that's short enough")
  expect fits(each(Format.line, Format.phone), text) == between.is_one_line
  expect fits(:paragraph, text)

  address = ReplyText.of("a{between.text}b@example.com") else panic("that's short enough")
  expect between.is_one_line or not fits(:email, address)
}

// Characters that leave no ink, from several parts of Unicode.
pub table Inkless    | text: Str {
  space              | " "
  no_break_space     | "\u{a0}"
  control            | "\u{1}"
  soft_hyphen        | "\u{ad}"
  zero_width_space   | "\u{200b}"
  joiner             | "\u{200d}"
  direction_mark     | "\u{200e}"
  end_of_direction   | "\u{202c}"
  hangul_filler      | "\u{3164}"
  variation_selector | "\u{fe0f}"
}

test "free text is an answer just if something in it shows" (
  before: List<Inkless>,
  after: List<Inkless>,
) {
  ink = each("", "a", "0", "-", "李", "🛶")
  text = before.map(it => it.text).join("") + ink + after.map(it => it.text).join("")
  is_taken = ReplyText.of(text) is some(typed) and fits(each(Format.line, Format.paragraph), typed)
  expect is_taken == (ink != "" and text.char_count() <= 1_000)
}
