// The server refuses a snapshot that's old. These scenes check that the page doesn't pass off old
// typing as new, whatever happens between opening a field and saving it.
import test_tabs { BrowserTab, css }
import server/scenarios { becomes_true, move_clock, wait }
import ../share/questions { Question }
import ../share/replies { ReplyText }
import ./details
import ./helpers {
  answer, ask, club_with_little_to_declare, entry_for, invited, keep, press_for_question, saved,
  sign_in_by_form, signed_in,
}
import ./main { play }

with scenarios, test_tabs

test "Cancel drops what was typed, and the field opens afresh on the latest answer" {
  play(() => {
    club_with_little_to_declare()
    ann = signed_in("ann")
    tab = ann.open_tab("/my-details")
    tab.click("Change Allergies")
    tab.type("Allergies", "Sesame")
    tab.click("Cancel")
    expect saved(ann, "Allergies") == "Nuts, 2027-07-01"
    tab.click("Change Allergies")
    expect tab.value("Allergies") == "Nuts"

    answer(ann, "Allergies", "Wasps")
    expect becomes_true(10s, () => tab.is_visible("Wasps"))
    tab.click("Cancel")
    tab.click("Change Allergies")
    expect tab.value("Allergies") == "Wasps"
    tab.type("Allergies", "Bees")
    tab.click("Save Allergies")
    expect saved(ann, "Allergies") == "Bees, 2027-08-02"
  })
}

test "an edit to the question stops one save, and the field keeps what was typed" {
  play(() => {
    club_with_little_to_declare()
    ann = signed_in("ann")
    tab = ann.open_tab("/my-details")
    tab.click("Change Allergies")
    tab.type("Allergies", "Sesame")
    ask(Question { label: "Allergies", hint: "Include medicines.", allows_nothing: true })
    wait(each(0s, 5s))
    tab.click("Save Allergies")
    expect tab.has_text(css("body"), "has changed since")
    expect saved(ann, "Allergies") == "Nuts, 2027-07-01" and tab.value("Allergies") == "Sesame"

    wait(2s)
    tab.click("Save Allergies")
    expect saved(ann, "Allergies") == "Sesame, 2027-08-02"
  })
}

type Interruption = glance_away | long_pause | other_card | hidden_tab | offline | session_ends
type Interruptions = List<Interruption> where it.size <= 3

fn interrupt<E>(tab: BrowserTab, interruption: Interruption, meanwhile: fn() fails E) {
  match interruption {
    :glance_away => meanwhile()
    :long_pause => {
      meanwhile()
      wait(11m)
    }
    :other_card => {
      tab.click("Change Boat")
      meanwhile()
      wait(2s)
      tab.click("Save Boat")
    }
    :hidden_tab => {
      tab.hide()
      meanwhile()
      tab.show()
    }
    :offline => {
      tab.set_network(:offline)
      meanwhile()
      tab.set_network(:ok)
    }
    :session_ends => {
      move_clock(24h * 31)
      wait(10s)
      meanwhile()
      sign_in_by_form(tab, "ann", "a-password")
    }
  }

  wait(5s)
}

table Press | button: Str                | saves: Str {
  save      | "Save Town"                | "Bath"
  nothing   | "Nothing to declare: Town" | "Nothing to declare"
}

fn saved_town() -> Text? {
  entry_for(signed_in("ann"), "Town").snapshot.reply?.wording()
}

// Ann types Bath on her laptop. During the first interruption, she saves York on her phone.
fn check_old_typing(first: Interruption, later: [Interruption], press: Press) {
  play(() => {
    _ = signed_in("admin")
      .send(Server.details.add(Question { label: "Town", allows_nothing: true }))
    keep("Boat", 12)
    (ann, _) = invited("ann")
    answer(ann, "Town", "Hull")
    answer(ann, "Boat", "Raft")
    laptop = ann.open_tab("/my-details")
    laptop.click("Change Town")
    laptop.type("Town", "Bath")
    interrupt(laptop, first, () => answer(signed_in("ann"), "Town", "York"))
    for interruption in later {
      interrupt(laptop, interruption, () => {})
    }

    laptop.click(press.button)
    expect saved_town() == "York"
    expect laptop.has_text(css("body"), "has changed since") and laptop.is_visible("York")

    // Now that she's been told, she may go ahead.
    wait(2s)
    laptop.click(press.button)
    if press is :nothing {
      expect laptop.is_visible("You'll lose “York” and “Bath”.") and saved_town() == "York"
      laptop.click("Yes, nothing to declare")
    }

    expect saved_town() == press.saves and not laptop.is_visible(press.button)
  })
}

test "old typing is stopped once before it replaces a correction" (
  first: Interruption,
  later: Interruptions,
  press: Press,
) {
  set_time_limit(5m)
  check_old_typing(first, later, press)
}

test "it's stopped after each kind of interruption, even if another card is saved first" {
  set_time_limit(3m)
  check_old_typing(each(Interruption.all), [:other_card], each(Press.all))
}

test "a yes to “Nothing to declare” is stopped too, whatever happens while it's being asked" {
  set_time_limit(3m)
  play(() => {
    ask(Question { label: "Town", allows_nothing: true })
    (ann, _) = invited("ann")
    answer(ann, "Town", "Hull")
    laptop = ann.open_tab("/my-details")
    laptop.click("Change Town")
    laptop.click(Press.nothing.button)

    // No other card can be reached behind the question.
    interruption = each(Interruption.all.filter(it => it is not :other_card))
    interrupt(laptop, interruption, () => answer(signed_in("ann"), "Town", "York"))
    laptop.click("Yes, nothing to declare")
    expect saved_town() == "York"
    expect laptop.has_text(css("body"), "has changed since") and laptop.is_visible("York")
  })
}

test "each new correction stops one more press, whichever button was stopped before" {
  set_time_limit(2m)
  play(() => {
    ask(Question { label: "Town", allows_nothing: true })
    (ann, _) = invited("ann")
    answer(ann, "Town", "Hull")
    tab = ann.open_tab("/my-details")
    tab.click("Change Town")
    tab.type("Town", "Bath")
    corrections: List<ReplyText> = ["York", "Leeds"]
    for town in corrections {
      answer(ann, "Town", town)
      wait(5s)
      expect press_for_question(tab, each(Press.all).button) == "" and saved_town() == Text(town)
      expect tab.texts(css(".form-error"))
        == ["This has changed since you saw it, so nothing was saved. Take another look."]
    }

    wait(2s)
    tab.click("Save Town")
    expect saved_town() == "Bath"
  })
}
