// "Nothing to declare" never replaces a member's words until they've been shown them and said yes.
import test_tabs { BrowserTab, css }
import server/scenarios { wait }
import ./account { signed_in }
import ./helpers { answer, club_with_little_to_declare, saved }
import ./main { play }

with scenarios, test_tabs

const yes = "Yes, nothing to declare"

// Returns the question that the button asks, or "" if it asks none.
fn press_nothing(tab: BrowserTab, label: Str) -> Text {
  tab.click("Nothing to declare: {label}")
  tab.texts(css("dialog :is(h2, p)")).join(" ")
}

fn question_about(label: Str, quoted: Str) -> Text {
  "Answer “Nothing to declare” for {label}? You'll lose {quoted}."
}

test "it asks before replacing a saved answer, even if the field has been emptied" {
  play(() => {
    club_with_little_to_declare()
    ann = signed_in("ann")
    tab = ann.open_tab("/my-details")
    tab.click("Change Allergies")
    asked = press_nothing(tab, "Allergies")
    expect saved(ann, "Allergies") == "Nuts, 2027-07-01"
    expect asked == question_about("Allergies", "“Nuts”") and tab.is_focused("Go back")
    tab.click("Go back")
    expect saved(ann, "Allergies") == "Nuts, 2027-07-01"

    tab.type("Allergies", "")
    expect press_nothing(tab, "Allergies") == question_about("Allergies", "“Nuts”")
    tab.click(yes)
    expect saved(ann, "Allergies") == "Nothing to declare, 2027-08-02"

    tab.click("Change Medical")
    expect press_nothing(tab, "Medical") == ""
    expect saved(ann, "Medical") == "Nothing to declare, 2027-08-02"
  })
}

test "it asks before dropping what has been typed, and backing out keeps that" {
  play(() => {
    club_with_little_to_declare()
    di = signed_in("di")
    tab = di.open_tab("/")
    tab.type("Allergies", "Penicillin")
    asked = press_nothing(tab, "Allergies")
    expect saved(di, "Allergies") == "blank"
    expect asked == question_about("Allergies", "“Penicillin”")
    tab.click("Go back")
    expect tab.value("Allergies") == "Penicillin"
    tab.click("Save Allergies")
    expect saved(di, "Allergies") == "Penicillin, 2027-08-02"

    expect press_nothing(tab, "Diet") == ""
    expect saved(di, "Diet") == "Nothing to declare, 2027-08-02"
  })
}

test "a yes doesn't replace a correction that was made while it was asking" {
  play(() => {
    club_with_little_to_declare()
    ann = signed_in("ann")
    tab = ann.open_tab("/my-details")
    tab.click("Change Allergies")
    expect press_nothing(tab, "Allergies") == question_about("Allergies", "“Nuts”")

    // If it's offline, the tab only hears of the correction when its yes is refused.
    if each(false, true) { tab.set_network(:offline) }
    answer(ann, "Allergies", "Nuts and sesame")
    wait(3s)
    tab.set_network(:ok)
    tab.click(yes)
    expect saved(ann, "Allergies") == "Nuts and sesame, 2027-08-02"
    expect tab.has_text(css("body"), "has changed since") and tab.is_visible("Nuts and sesame")

    wait(2s)
    expect press_nothing(tab, "Allergies") == question_about("Allergies", "“Nuts and sesame”")
    tab.click(yes)
    expect saved(ann, "Allergies") == "Nothing to declare, 2027-08-02"
  })
}
