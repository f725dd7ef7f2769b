// "Nothing to declare" never replaces a member's words until they've been shown them and said yes.
import test_tabs { BrowserTab, css }
import server/scenarios { wait }
import ../share/questions { Format, Label, Question }
import ./helpers {
  answer, answer_nothing, ask, club_with_little_to_declare, invited, jump_to, press_for_question,
  saved, signed_in,
}
import ./main { play }
import ../share/replies { ReplyText }

with scenarios, test_tabs

const yes = "Yes, nothing to declare"

fn press_nothing(tab: BrowserTab, label: Str) -> Text {
  press_for_question(tab, "Nothing to declare: {label}")
}

fn question_about(label: Str, quoted: Str) -> Text {
  "Answer “Nothing to declare” for {label}? You'll lose {quoted}."
}

test "it asks before replacing a saved answer, even if the field has been emptied" {
  play(() => {
    club_with_little_to_declare()
    ann = signed_in("ann")
    tab = ann.open_tab("/my-details")
    tab.click("Change Allergies")
    asked = press_nothing(tab, "Allergies")
    expect saved(ann, "Allergies") == "Nuts, 2027-07-01"
    expect asked == question_about("Allergies", "“Nuts”") and tab.is_focused("Go back")
    tab.click("Go back")
    expect saved(ann, "Allergies") == "Nuts, 2027-07-01"

    tab.type("Allergies", "")
    expect press_nothing(tab, "Allergies") == question_about("Allergies", "“Nuts”")
    tab.click(yes)
    expect saved(ann, "Allergies") == "Nothing to declare, 2027-08-02"

    tab.click("Change Medical")
    expect press_nothing(tab, "Medical") == ""
    expect saved(ann, "Medical") == "Nothing to declare, 2027-08-02"
  })
}

test "it asks before dropping what has been typed, and backing out keeps that" {
  play(() => {
    club_with_little_to_declare()
    di = signed_in("di")
    tab = di.open_tab("/")
    tab.type("Allergies", "Penicillin")
    asked = press_nothing(tab, "Allergies")
    expect saved(di, "Allergies") == "blank"
    expect asked == question_about("Allergies", "“Penicillin”")
    tab.click("Go back")
    expect tab.value("Allergies") == "Penicillin"
    tab.click("Save Allergies")
    expect saved(di, "Allergies") == "Penicillin, 2027-08-02"

    expect press_nothing(tab, "Diet") == ""
    expect saved(di, "Diet") == "Nothing to declare, 2027-08-02"
  })
}

test "it quotes the same words once, and doesn't need a choice, though Save does" {
  play(() => {
    club_with_little_to_declare()
    ann = signed_in("ann")
    tab = ann.open_tab("/my-details")
    tab.click("Change Allergies")
    tab.type("Allergies", " Nuts ")
    expect press_nothing(tab, "Allergies") == question_about("Allergies", "“Nuts”")
    tab.click("Go back")

    ask(Question { label: "Boat", format: :choice("Canoe\nKayak"), allows_nothing: true })
    wait(5s)
    tab.click("Save Boat")
    expect tab.texts(css(".field-error")) == ["This is required."]
    expect press_nothing(tab, "Boat") == ""
    expect saved(ann, "Boat") == "Nothing to declare, 2027-08-02"
  })
}

test "a yes doesn't replace a correction that was made while it was asking" {
  play(() => {
    club_with_little_to_declare()
    ann = signed_in("ann")
    tab = ann.open_tab("/my-details")
    tab.click("Change Allergies")
    expect press_nothing(tab, "Allergies") == question_about("Allergies", "“Nuts”")

    // If it's offline, the tab only hears of the correction when its yes is refused.
    if each(false, true) { tab.set_network(:offline) }
    answer(ann, "Allergies", "Nuts and sesame")
    wait(3s)
    tab.set_network(:ok)
    tab.click(yes)
    expect saved(ann, "Allergies") == "Nuts and sesame, 2027-08-02"
    expect tab.has_text(css("body"), "has changed since") and tab.is_visible("Nuts and sesame")

    wait(2s)
    expect press_nothing(tab, "Allergies") == question_about("Allergies", "“Nuts and sesame”")
    tab.click(yes)
    expect saved(ann, "Allergies") == "Nothing to declare, 2027-08-02"
  })
}

test "a yes doesn't replace a first answer that was given while it was asking" {
  play(() => {
    club_with_little_to_declare()
    di = signed_in("di")
    tab = di.open_tab("/")
    tab.type("Allergies", "Penicillin")
    _ = press_nothing(tab, "Allergies")
    answer(di, "Allergies", "Wasps")
    wait(each(0s, 5s))
    if tab.is_visible(yes) { tab.click(yes) }
    wait(5s)
    expect saved(di, "Allergies") == "Wasps, 2027-08-02" and tab.is_visible("Wasps")
  })
}

test "a double click isn't a yes, and the question about the longest answer fits a phone" {
  play(() => {
    label = Label.of("W".repeat(80)) else panic("that's the longest")
    words = ReplyText.of("W".repeat(1_000)) else panic("that's the longest")
    ask(Question { label, allows_nothing: true })
    (ann, _) = invited("ann")
    answer(ann, label, words)
    tab = ann.open_tab("/my-details")
    tab.resize(360, 740)
    tab.click("Change {label}")
    tab.double_click("Nothing to declare: {label}")
    expect saved(ann, label) == "{words}, 2027-03-01" and tab.is_visible("You'll lose “{words}”.")
    expect not tab.overflows_horizontally(css("dialog[open]"))
    expect not tab.overflows_horizontally(css("dialog p"))
    (title, button) = (tab.bounding_box(css("dialog h2")), tab.bounding_box(yes))
    expect title.y >= 0.0 and button.y + button.height <= 740.0
  })
}

// `earlier` is an answer that fits. `entered` can be put in the field, though it may not fit.
table Kind  | earlier: Str      | entered: Str {
  line      | "Nuts"            | "Sesame"
  paragraph | "Nuts"            | "Sesame"
  phone     | "07700 900123"    | "077"
  email     | "mum@example.com" | "dad@"
  choice    | "Canoe"           | "Kayak"
}

fn Kind.question(self) -> Question {
  format: Format = match self {
    :line => :line
    :paragraph => :paragraph
    :phone => :phone
    :email => :email
    :choice => :choice("Canoe\nKayak")
  }

  Question { label: "Notes", format, shelf_life: 1, allows_nothing: true }
}

type Earlier = blank | nothing | good | expired | unfit
type Typing = untouched | emptied | spaces | words
type Decision = go_back | escape | agree

// Gives Ann an earlier answer, and returns its words if it has any.
fn answer_earlier(kind: Kind, earlier: Earlier) -> Text? {
  ask(if earlier is :unfit { Kind.paragraph.question() } else { kind.question() })
  (ann, _) = invited("ann")
  if earlier is :nothing { answer_nothing(ann, "Notes") }
  if earlier is :blank | :nothing { return none }

  words: Text = if earlier is :unfit { "Wasp\nstings" } else { kind.earlier }
  answer(ann, "Notes", ReplyText.of(words) else panic("that's short enough"))
  ask(kind.question())
  words.replace("\n", " ")
}

// Returns the words that this leaves in the field, if it adds any.
fn fill_in(tab: BrowserTab, kind: Kind, typing: Typing) -> Text? {
  match (kind, typing) {
    (:choice, :words) => tab.click(kind.entered)
    (:choice, _) | (_, :untouched) => {}
    (_, :emptied) => tab.type("Notes", "")
    (_, :spaces) => tab.type("Notes", "  ")
    (_, :words) => tab.type("Notes", kind.entered)
  }

  if typing is :words { Text(kind.entered) } else { none }
}

fn field_contents(tab: BrowserTab, kind: Kind) -> Text {
  if kind is :choice {
    "{tab.is_checked("Canoe")} {tab.is_checked("Kayak")}"
  } else {
    tab.value("Notes")
  }
}

test "whatever is saved or in the field, no words are lost until they're quoted and agreed to" (
  kind: Kind,
  earlier: Earlier,
  typing: Typing,
  decision: Decision,
) {
  set_time_limit(5m)
  play(() => {
    earlier_words = answer_earlier(kind, earlier)
    today = if earlier is :expired { "2027-04-02" } else { "2027-03-02" }
    jump_to(today)
    ann = signed_in("ann")
    tab = ann.open_tab(if earlier is :blank | :expired { "/" } else { "/my-details" })
    if tab.is_visible("Change Notes") { tab.click("Change Notes") }
    at_stake = [earlier_words, fill_in(tab, kind, typing)].filter_map(it => it)
    before = (saved(ann, "Notes"), field_contents(tab, kind))

    asked = press_nothing(tab, "Notes")
    expect asked.is_empty() == at_stake.is_empty()
    if not at_stake.is_empty() {
      expect saved(ann, "Notes") == before.0
      expect asked.contains("Notes") and at_stake.all(words => asked.contains("“{words}”"))
      match decision {
        :go_back => tab.click("Go back")
        :escape => tab.press("escape")
        :agree => tab.click(yes)
      }
    }

    if at_stake.is_empty() or decision is :agree {
      expect saved(ann, "Notes") == "Nothing to declare, {today}"
    } else {
      expect (saved(ann, "Notes"), field_contents(tab, kind)) == before
    }
  })
}
